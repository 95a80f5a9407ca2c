// Checking a sheet's rows against the roster, and what a row's answer does to consent.
import json { Json }
import unicode
import ./sheet { Row }
import ./state { Consent, Name, SchoolId, State }

pub type Fault = bad_school_id | bad_name | bad_consent | repeated | possible_duplicate
pub data Problem is Json { line: Int, code: Fault }
pub data BadSheet { problems: List<Problem> }

pub type Answer = yes | no | blank

// A row that has been checked.
pub data Listing { school_id: SchoolId, name: Name, answer: Answer }

pub type Effect = unchanged | granted | withdrawn | held

// The sheet may be out of date, so it never replaces a withdrawal.
pub table effect_of(answer: Answer, earlier: Consent) -> Effect {
  :yes | :pending             => :granted
  :yes | :withdrawn           => :held
  :no  | :pending or :granted => :withdrawn
  _    | _                    => :unchanged
}

// Whether a student who has no school id goes by this name, apart from any spaces around either.
pub spec fn has_unmatched_namesake(state: State, name: Str) -> Bool {
  any id: Text {
    state.students.row(id) is some(student)
      and student.school_id is none
      and unicode.trim(student.name) == unicode.trim(name)
  }
}

pub spec fn are_from_rows(listings: [Listing], rows: [Row]) -> Bool {
  every listing in listings {
    any row in rows { row.school_id == listing.school_id }
  }
}

// Each listing either finds its student by their school id, or has no such namesake.
pub spec fn adds_no_namesake(state: State, listings: [Listing]) -> Bool {
  every listing in listings {
    (any id: Text { state.has_school_id(id, listing.school_id) })
      or not has_unmatched_namesake(state, listing.name)
  }
}

pub fn check_rows(state: State, rows: [Row]) -> List<Listing> {
  claim if succeeds {
    are_from_rows(result, rows) and adds_no_namesake(state, result)
  }

  unmatched_names = names_without_school_id(state)
  var listings = List<Listing>(), problems = List<Problem>(), seen = Set<Text>()
  for row in rows {
    invariant are_from_rows(listings, rows) and adds_no_namesake(state, listings)

    match check_row(state, row, seen, unmatched_names) {
      :good(listing) => listings.push(listing)
      :bad(code) => problems.push(Problem { line: row.line, code })
    }

    seen.add(row.school_id)
  }

  if not problems.is_empty() { fail BadSheet { problems } }
  listings
}

// A second record for one of these students could get round their withdrawal. Their names are
// saved as they were given, with any spaces around them.
fn names_without_school_id(state: State) -> Set<Text> {
  claim every id: Text {
    if state.students.row(id) is some(student) and student.school_id is none {
      result.has(unicode.trim(student.name))
    }
  }

  var names = Set<Text>()
  for student in state.students.all().values() {
    if student.school_id is none { names.add(unicode.trim(student.name)) }
  }

  names
}

type Verdict = good(Listing) | bad(Fault)

// `seen` has the school ids of the earlier rows.
fn check_row(state: State, row: Row, seen: Set<Text>, unmatched_names: Set<Text>) -> Verdict {
  school_id = SchoolId.of(row.school_id) else return :bad(:bad_school_id)
  name = Name.of(row.name) else return :bad(:bad_name)
  answer: Answer = match row.consent.lower_ascii() {
    "yes" => :yes
    "no" => :no
    "" => :blank
    else => return :bad(:bad_consent)
  }

  if seen.has(school_id) { return :bad(:repeated) }
  if state.holder_of(school_id) is none and unmatched_names.has(unicode.trim(name)) {
    return :bad(:possible_duplicate)
  }

  :good(Listing { school_id, name, answer })
}
