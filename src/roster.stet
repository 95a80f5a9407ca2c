// Loading the roster and consent from the school office's sheet.
import json { Json }
import server/saved_state { Tx }
import ./access
import ./consent
import ./sheet { Row }
import ./state { Consent, Name, SchoolId, State, Student }
import ./students

pub type Fault = bad_school_id | bad_name | bad_consent | repeated | possible_duplicate
pub data Problem is Json { line: Int, code: Fault }
pub data BadSheet { problems: List<Problem> }

type Answer = yes | no | blank

// A row that has been checked.
data Listing { school_id: SchoolId, name: Name, answer: Answer }

// What a load does. The first five have school ids, and `not_listed` has students' ids.
pub data Report is Json {
  added: List<Text>,
  renamed: List<Text>,
  granted: List<Text>,
  withdrawn: List<Text>,
  held: List<Text>,
  reopened: List<Int>,
  recalled: List<Int>,
  not_listed: List<Text>,
}

// Gives the answer or the refusal that `load` would.
pub fn dry_run(state: State, rows: [Row]) -> Report { report(state, check(state, rows)) }

pub fn load(edit state: State, edit tx: Tx, rows: [Row]) -> Report {
  access.check_adviser(tx)
  listings = check(state, rows)
  planned = report(state, listings)
  for listing in listings { apply(edit state, edit tx, listing) }
  planned
}

// Refuses the sheet unless all of it can be loaded.
fn check(state: State, rows: [Row]) -> List<Listing> {
  // A second record for one of these students could get round their withdrawal.
  var unmatched_names = Set<Text>()
  for student in state.students.all().values() {
    if student.school_id is none { unmatched_names.add(student.name) }
  }

  var listings = List<Listing>(), problems = List<Problem>(), seen = Set<Text>()
  for row in rows {
    match check_row(state, row, seen, unmatched_names) {
      :good(listing) => listings.push(listing)
      :bad(code) => problems.push(Problem { line: row.line, code })
    }

    seen.add(row.school_id)
  }

  if not problems.is_empty() { fail BadSheet { problems } }
  students.check_room(state, listings.count(listing => state.holder_of(listing.school_id) is none))
  listings
}

type Verdict = good(Listing) | bad(Fault)

// `seen` has the school ids of the earlier rows.
fn check_row(state: State, row: Row, seen: Set<Text>, unmatched_names: Set<Text>) -> Verdict {
  school_id = SchoolId.of(row.school_id) else return :bad(:bad_school_id)
  name = Name.of(row.name) else return :bad(:bad_name)
  answer: Answer = match row.consent.lower_ascii() {
    "yes" => :yes
    "no" => :no
    "" => :blank
    else => return :bad(:bad_consent)
  }

  if seen.has(school_id) { return :bad(:repeated) }
  if state.holder_of(school_id) is none and unmatched_names.has(name) {
    return :bad(:possible_duplicate)
  }

  :good(Listing { school_id, name, answer })
}

type Effect = unchanged | granted | withdrawn | held

// The sheet may be out of date, so it never replaces a withdrawal.
table effect_of(answer: Answer, earlier: Consent) -> Effect {
  :yes | :pending             => :granted
  :yes | :withdrawn           => :held
  :no  | :pending or :granted => :withdrawn
  _    | _                    => :unchanged
}

fn known_student(state: State, listing: Listing) -> Student? {
  state.students.get(try state.holder_of(listing.school_id))
}

fn effect(state: State, listing: Listing) -> Effect {
  effect_of(listing.answer, known_student(state, listing)?.consent else :pending)
}

fn school_ids_where(listings: [Listing], test: fn(Listing) -> Bool) -> List<Text> {
  listings.filter_map(listing => if test(listing) { listing.school_id } else { none })
}

// No student is in two rows, so each row's effect can be worked out from the book as it stands.
fn report(state: State, listings: [Listing]) -> Report {
  withdrawn = school_ids_where(listings, listing => effect(state, listing) == :withdrawn)
  var pages = Set<Int>()
  for school_id in withdrawn {
    if state.holder_of(school_id) is some(id) { pages.extend(state.pages_showing(id)) }
  }

  reopened = pages.keys().sorted()
  listed = Set.of(listings.filter_map(listing => state.holder_of(listing.school_id)))
  Report {
    added: school_ids_where(listings, listing => known_student(state, listing) is none),
    renamed: school_ids_where(listings, listing => {
      known_student(state, listing) is some(student) and student.name != listing.name
    }),
    granted: school_ids_where(listings, listing => effect(state, listing) == :granted),
    withdrawn,
    held: school_ids_where(listings, listing => effect(state, listing) == :held),
    reopened,
    recalled: reopened.filter(page => state.stage(page) == :released),
    not_listed: state.students.keys_in(:all).filter(id => not listed.has(id)),
  }
}

// Does for one row what the adviser's own requests would.
fn apply(edit state: State, edit tx: Tx, listing: Listing) {
  Listing { school_id, name, answer } = listing
  is_held = effect(state, listing) == :held
  id = state.holder_of(school_id)
    else students.add(edit state, edit tx, Student { name, school_id })
  if state.students.get(id)?.name != name { students.rename(edit state, tx, id, name) }
  if answer == :blank or is_held { return }
  if answer == :yes {
    consent.grant(edit state, tx, id, seen: none)
  } else {
    consent.withdraw(edit state, tx, id)
  }

  consent.log_decision(edit tx, id, granted: answer == :yes)
}
