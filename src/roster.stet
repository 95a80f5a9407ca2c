// Loading the roster and consent from the school office's sheet.
import json { Json }
import unicode
import server/saved_state { Tx }
import ./access
import ./consent {
  changes_only_consent, consent_of, is_newly_withdrawn, reopens_only_for_withdrawals,
}
import ./sheet { Row, Rows }
import ./state { Consent, Name, SchoolId, State, Student }
import ./students

pub type Fault = bad_school_id | bad_name | bad_consent | repeated | possible_duplicate
pub data Problem is Json { line: Int, code: Fault }
pub data BadSheet { problems: List<Problem> }

type Answer = yes | no | blank

// A row that has been checked.
data Listing { school_id: SchoolId, name: Name, answer: Answer }

// A sheet that can be loaded, and the ids of the students to remove, in the roster's order.
data Plan { listings: List<Listing>, leavers: List<Text> }

// What a load does. The first six have school ids, and `not_listed` has students' ids.
pub data Report is Json {
  added: List<Text>,
  renamed: List<Text>,
  granted: List<Text>,
  withdrawn: List<Text>,
  held: List<Text>,
  removed: List<Text>,
  reopened: List<Int>,
  recalled: List<Int>,
  not_listed: List<Text>,
}

// Gives the answer or the refusal that `load` would.
pub fn dry_run(state: State, rows: Rows, remove_missing: Bool) -> Report {
  report(state, make_plan(state, rows, remove_missing))
}

spec fn is_removed(before: State, after: State, id: Str) -> Bool {
  before.students.row(id) is not none and after.students.row(id) is none
}

spec fn removes_nobody(before: State, after: State) -> Bool {
  every id: Text { not is_removed(before, after, id) }
}

// The students whom a load removes, if it's asked to.
spec fn is_leaver(state: State, rows: [Row], id: Str) -> Bool {
  state.students.row(id) is some(student)
    and student.school_id is some(school_id)
    and (every row in rows { row.school_id != school_id })
    and student.consent != :withdrawn
    and every page: Int {
      not state.shows(page, id) and not state.superseded_shows(page, id)
    }
}

// Whether a student who has no school id goes by this name, apart from any spaces around either.
spec fn has_unmatched_namesake(state: State, name: Str) -> Bool {
  any id: Text {
    state.students.row(id) is some(student)
      and student.school_id is none
      and unicode.trim(student.name) == unicode.trim(name)
  }
}

// Nobody's school id has changed, and each new student has the name and school id of a listing
// that matched nobody.
spec fn adds_only_listed(before: State, after: State, listings: [Listing]) -> Bool {
  every id: Text {
    if before.students.row(id) is some(earlier) {
      after.students.row(id) is some(student) and student.school_id == earlier.school_id
    } else if after.students.row(id) is some(added) {
      any listing in listings {
        added.name == listing.name
          and added.school_id == listing.school_id
          and every other: Text { not before.has_school_id(other, listing.school_id) }
      }
    }
  }
}

// Each listing is from one of the rows, and either finds its student or has no such namesake.
spec fn has_no_duplicates(state: State, rows: [Row], listings: [Listing]) -> Bool {
  every listing in listings {
    (any row in rows { row.school_id == listing.school_id })
      and ((any id: Text { state.has_school_id(id, listing.school_id) })
        or not has_unmatched_namesake(state, listing.name))
  }
}

// Each student's consent has changed at most once, with a true record.
spec fn decides_once(before: State, after: State, by: Str, at: Moment) -> Bool {
  every id: Text {
    earlier = before.students.row(id)
    version = earlier?.consent_version() else 0
    if after.students.row(id) is some(student) {
      if student.consent == consent_of(before, id) {
        student.consent_recorded == earlier?.consent_recorded
          and student.consent_version() == version
      } else {
        consent_of(before, id) != :withdrawn
          and student.consent != :pending
          and student.consent_version() == version + 1
          and student.consent_recorded is some(recorded)
          and recorded.by.id == by
          and recorded.at == at
      }
    }
  }
}

// The only new rows among past decisions are those that have just been replaced, and a
// student's rows go only when the student does.
spec fn keeps_replaced_decisions(before: State, after: State) -> Bool {
  every id: Text {
    every version: Int {
      (earlier, later) =
        (before.past_decisions.row((id, version)), after.past_decisions.row((id, version)))
      if is_removed(before, after, id) {
        later is none
      } else if consent_of(after, id) != consent_of(before, id)
          and before.students.row(id) is some(student)
          and student.latest_decision() is some(replaced)
          and version == student.consent_version() {
        earlier is none and later == replaced
      } else {
        identical(later, earlier)
      }
    }
  }
}

// All that a sheet's rows, or any of them, may do to consent and to pages.
spec fn only_decides(before: State, after: State, by: Str, at: Moment) -> Bool {
  removes_nobody(before, after)
    and decides_once(before, after, by, at)
    and keeps_replaced_decisions(before, after)
    and reopens_only_for_withdrawals(before, after, by, at)
}

// Two parts of a load add up to one, unless they both decide for the same student.
proof fn parts_add_up(first: State, middle: State, last: State, by: Str, at: Moment) {
  require only_decides(first, middle, by, at), only_decides(middle, last, by, at)
  require identical(middle.layouts, first.layouts)
  require every id: Text {
    consent_of(middle, id) == consent_of(first, id)
      or consent_of(last, id) == consent_of(middle, id)
  }

  claim removes_nobody(first, last)
  claim decides_once(first, last, by, at)
  claim keeps_replaced_decisions(first, last)
  claim reopens_only_for_withdrawals(first, last, by, at)
}

// A page that has reopened has a new entry, which names someone who is on it.
proof fn spares_empty_pages(before: State, after: State, by: Str, at: Moment) {
  require reopens_only_for_withdrawals(before, after, by, at)
  claim every page: Int {
    if before.layouts.row(page) is none { after.stage(page) == before.stage(page) }
  }

  prove every page: Int {
    if after.version(page) > before.version(page) {
      after.history.row((page, after.version(page))) is some(entry)
        and entry.student is some(id)
        and before.shows(page, id)
    }
  }
}

pub fn load(edit state: State, edit tx: Tx, rows: Rows, remove_missing: Bool) -> Report {
  // A withdrawal is never replaced.
  claim if succeeds {
    every id: Text {
      if consent_of(old state, id) == :withdrawn { consent_of(state, id) == :withdrawn }
    }
  }

  claim if succeeds {
    every id: Text {
      is_removed(old state, state, id) == (remove_missing and is_leaver(old state, rows, id))
    }
  }

  // Nobody gets a second record just because their first has no school id.
  claim if succeeds {
    every id: Text {
      if (old state).students.row(id) is none and state.students.row(id) is some(added) {
        not has_unmatched_namesake(old state, added.name)
      }
    }
  }

  // Nobody goes while they're still on a page, or on the printer's copy of one.
  claim if succeeds {
    every id: Text {
      every page: Int {
        if is_removed(old state, state, id) {
          not state.shows(page, id) and not state.printer_shows(page, id)
        }
      }
    }
  }

  claim if succeeds { decides_once(old state, state, tx.user_id, tx.now) }
  claim if succeeds { keeps_replaced_decisions(old state, state) }
  claim if succeeds {
    reopens_only_for_withdrawals(old state, state, tx.user_id, tx.now)
  }

  claim if succeeds and (old state).has_distinct_school_ids() { state.has_distinct_school_ids() }
  claim if succeeds {
    every page: Int {
      if (old state).layouts.row(page) is none { state.stage(page) == (old state).stage(page) }
    }
  }

  access.check_adviser(tx)
  plan = make_plan(state, rows, remove_missing)
  planned = report(state, plan)

  // These go first, since the sheet's new students may need their room.
  remove_leavers(edit state, edit tx, plan.leavers)
  load_listings(edit state, edit tx, plan.listings)
  if plan.leavers.any(id => state.students.has(id)) { panic("an id is never used again") }
  proof spares_empty_pages(old state, state, tx.user_id, tx.now)
  planned
}

fn remove_leavers(edit state: State, edit tx: Tx, leavers: [Text]) {
  claim every id: Text {
    if leavers.has(id) {
      state.students.row(id) is none
    } else {
      identical(state.students.row(id), (old state).students.row(id))
    }
  }

  claim every id: Text {
    every version: Int {
      if leavers.has(id) {
        state.past_decisions.row((id, version)) is none
      } else {
        identical(
          state.past_decisions.row((id, version)),
          (old state).past_decisions.row((id, version)),
        )
      }
    }
  }

  for id in leavers {
    students.erase(edit state, id)
    students.log_removal(edit tx, id)
  }
}

fn load_listings(edit state: State, edit tx: Tx, listings: [Listing]) {
  claim if succeeds { removes_nobody(old state, state) }
  claim if succeeds { adds_only_listed(old state, state, listings) }
  claim if succeeds { decides_once(old state, state, tx.user_id, tx.now) }
  claim if succeeds { keeps_replaced_decisions(old state, state) }
  claim if succeeds {
    reopens_only_for_withdrawals(old state, state, tx.user_id, tx.now)
  }

  claim if succeeds and (old state).has_distinct_school_ids() { state.has_distinct_school_ids() }

  start = copy state
  for listing in listings {
    // The rows so far keep to all that's claimed of the whole sheet.
    invariant if (old state).has_distinct_school_ids() { state.has_distinct_school_ids() }
    invariant removes_nobody(old state, state)
    invariant adds_only_listed(old state, state, listings)
    invariant decides_once(old state, state, tx.user_id, tx.now)
    invariant keeps_replaced_decisions(old state, state)
    invariant reopens_only_for_withdrawals(old state, state, tx.user_id, tx.now)

    spec so_far = state
    id = enroll(edit state, edit tx, listing)
    proof parts_add_up(old state, so_far, state, tx.user_id, tx.now)
    current = state.students.get(id)?.consent else panic("the student has just been enrolled")
    if current != (start.students.get(id)?.consent else :pending) {
      panic("no student is in two rows")
    }

    if listing.answer != :blank and effect_of(listing.answer, current) != :held {
      spec enrolled = state
      decide(edit state, edit tx, id, granted: listing.answer == :yes)
      proof parts_add_up(old state, enrolled, state, tx.user_id, tx.now)
    }
  }
}

// Refuses the sheet unless all of it can be loaded.
fn make_plan(state: State, rows: [Row], remove_missing: Bool) -> Plan {
  claim if succeeds { has_no_duplicates(state, rows, result.listings) }
  claim if succeeds {
    every id: Text {
      result.leavers.has(id) == (remove_missing and is_leaver(state, rows, id))
    }
  }

  listings = check_rows(state, rows)
  leavers: List<Text> = if remove_missing { find_leavers(state, rows) } else { [] }
  newcomers = listings.count(listing => state.holder_of(listing.school_id) is none)
  students.check_room(state, newcomers, leavers.size)
  Plan { listings, leavers }
}

// The students who aren't in the sheet, and may be removed. No sheet could list someone who has no
// school id, and a later one could bring a withdrawn student back with an old "yes". Someone who is
// still pictured has to stay, or their consent could never be withdrawn.
fn find_leavers(state: State, rows: [Row]) -> List<Text> {
  claim every id: Text { result.has(id) == is_leaver(state, rows, id) }

  listed = Set.of(rows.map(row => row.school_id))
  at_printer = state.superseded_students()
  prove every school_id: Text {
    listed.has(school_id) == any row in rows { row.school_id == school_id }
  }

  prove every id: Text {
    if is_leaver(state, rows, id) { not at_printer.has(id) }
  }

  state.students.keys_in(:all).filter(id => {
    state.students.get(id) is some(student)
      and student.school_id is some(school_id)
      and not listed.has(school_id)
      and student.consent != :withdrawn
      and not state.is_tagged(id)
      and not at_printer.has(id)
  })
}

fn check_rows(state: State, rows: [Row]) -> List<Listing> {
  claim if succeeds { has_no_duplicates(state, rows, result) }

  unmatched_names = names_without_school_id(state)
  var listings = List<Listing>(), problems = List<Problem>(), seen = Set<Text>()
  for row in rows {
    invariant has_no_duplicates(state, rows, listings)

    match check_row(state, row, seen, unmatched_names) {
      :good(listing) => listings.push(listing)
      :bad(code) => problems.push(Problem { line: row.line, code })
    }

    seen.add(row.school_id)
  }

  if not problems.is_empty() { fail BadSheet { problems } }
  listings
}

// A second record for one of these students could get round their withdrawal. Their names are
// saved as they were given, with any spaces around them.
fn names_without_school_id(state: State) -> Set<Text> {
  claim every id: Text {
    if state.students.row(id) is some(student) and student.school_id is none {
      result.has(unicode.trim(student.name))
    }
  }

  var names = Set<Text>()
  for student in state.students.all().values() {
    if student.school_id is none { names.add(unicode.trim(student.name)) }
  }

  names
}

type Verdict = good(Listing) | bad(Fault)

// `seen` has the school ids of the earlier rows.
fn check_row(state: State, row: Row, seen: Set<Text>, unmatched_names: Set<Text>) -> Verdict {
  school_id = SchoolId.of(row.school_id) else return :bad(:bad_school_id)
  name = Name.of(row.name) else return :bad(:bad_name)
  answer: Answer = match row.consent.lower_ascii() {
    "yes" => :yes
    "no" => :no
    "" => :blank
    else => return :bad(:bad_consent)
  }

  if seen.has(school_id) { return :bad(:repeated) }
  if state.holder_of(school_id) is none and unmatched_names.has(unicode.trim(name)) {
    return :bad(:possible_duplicate)
  }

  :good(Listing { school_id, name, answer })
}

type Effect = unchanged | granted | withdrawn | held

// The sheet may be out of date, so it never replaces a withdrawal.
table effect_of(answer: Answer, earlier: Consent) -> Effect {
  :yes | :pending             => :granted
  :yes | :withdrawn           => :held
  :no  | :pending or :granted => :withdrawn
  _    | _                    => :unchanged
}

fn known_student(state: State, listing: Listing) -> Student? {
  state.students.get(try state.holder_of(listing.school_id))
}

fn effect(state: State, listing: Listing) -> Effect {
  effect_of(listing.answer, known_student(state, listing)?.consent else :pending)
}

fn school_ids_where(listings: [Listing], test: fn(Listing) -> Bool) -> List<Text> {
  listings.filter_map(listing => if test(listing) { listing.school_id } else { none })
}

// No student is in two rows, so each row's effect can be worked out from the book as it stands.
fn report(state: State, plan: Plan) -> Report {
  Plan { listings, leavers } = plan
  withdrawn = school_ids_where(listings, listing => effect(state, listing) == :withdrawn)
  var pages = Set<Int>()
  for school_id in withdrawn {
    if state.holder_of(school_id) is some(id) { pages.extend(state.pages_showing(id)) }
  }

  reopened = pages.keys().sorted()
  listed = Set.of(listings.filter_map(listing => state.holder_of(listing.school_id)))
  leaving = Set.of(leavers)
  Report {
    added: school_ids_where(listings, listing => known_student(state, listing) is none),
    renamed: school_ids_where(listings, listing => {
      known_student(state, listing) is some(student) and student.name != listing.name
    }),
    granted: school_ids_where(listings, listing => effect(state, listing) == :granted),
    withdrawn,
    held: school_ids_where(listings, listing => effect(state, listing) == :held),
    removed: leavers.map(id => {
      state.students.get(id)?.school_id else panic("a leaver has a school id")
    }),
    reopened,
    recalled: reopened.filter(page => state.stage(page) == :released),
    not_listed: state.students.keys_in(:all)
      .filter(id => not listed.has(id) and not leaving.has(id)),
  }
}

// Adds the row's student, or gives them its name. Returns their id.
fn enroll(edit state: State, edit tx: Tx, listing: Listing) -> Text {
  claim if succeeds { only_decides(old state, state, tx.user_id, tx.now) }
  claim if succeeds {
    every id: Text { consent_of(state, id) == consent_of(old state, id) }
  }

  Listing { school_id, name, .. } = listing
  id = state.holder_of(school_id)
    else return students.add(edit state, edit tx, Student { name, school_id })
  if state.students.get(id)?.name != name { students.rename(edit state, tx, id, name) }
  id
}

// Does what the adviser's own request would, if it named no version.
fn decide(edit state: State, edit tx: Tx, id: Str, granted: Bool) {
  claim if succeeds { removes_nobody(old state, state) }
  claim if succeeds { decides_once(old state, state, tx.user_id, tx.now) }
  claim if succeeds { keeps_replaced_decisions(old state, state) }
  claim if succeeds {
    reopens_only_for_withdrawals(old state, state, tx.user_id, tx.now)
  }

  claim every other: Text {
    if other != id { consent_of(state, other) == consent_of(old state, other) }
  }

  claim changes_only_consent(old state, state, id)

  if granted {
    consent.grant(edit state, tx, id, seen: none)
  } else {
    consent.withdraw(edit state, tx, id)
  }

  consent.log_decision(edit tx, id, granted)
}
