// The roster of students who may be pictured.
import error
import server/saved_state { Tx }
import ./access
import ./state { Minimum, Name, SchoolId, State, Student }

const max_students = 5_000

spec fn may_change(state: State, tx: Tx, id: Str) -> Bool {
  tx.role >= access.adviser_role and state.students.has(id)
}

// Whether nobody has the school id, unless it's the student `own_id`.
spec fn is_free(state: State, school_id: Str, own_id: Str?) -> Bool {
  every id: Text {
    if state.has_school_id(id, school_id) { own_id == id }
  }
}

fn school_id_taken() -> error.Error {
  error.conflict("Another student has that school id.", code: "school_id_taken")
}

pub fn check_room(state: State, newcomers: Size, leavers: Size = 0) {
  if state.students.size() + newcomers - leavers > max_students {
    fail error.conflict("The roster is full.", code: "roster_full")
  }
}

// Returns the new student's id.
pub fn add(edit state: State, edit tx: Tx, take student: Student) -> Text {
  claim succeeds
    == (old tx.role >= access.adviser_role
      and (old state).students.size() < 5_000
      and if (old student).school_id is some(school_id) { is_free(old state, school_id, none) })
  claim if succeeds {
    state.students.row(result) == old student
      and not (old state).students.has(result)
      and state.students.differs_only_at((old state).students, result)
  }

  access.check_adviser(tx)
  if student.school_id is some(school_id) and state.holder_of(school_id) is not none {
    fail school_id_taken()
  }

  check_room(state, 1)
  id = tx.new_id()
  state.students.insert(id, student)
  id
}

pub fn rename(edit state: State, tx: Tx, id: Str, name: Name) {
  claim succeeds == may_change(old state, tx, id)
  claim if succeeds and (old state).students.row(id) is some(earlier) {
    state.students.row(id) == Student { ..earlier, name }
      and state.students.differs_only_at((old state).students, id)
  }

  access.check_adviser(tx)
  if not state.students.update(id, student => { student.name = name }) { fail error.not_found() }
}

pub fn set_school_id(edit state: State, tx: Tx, id: Str, school_id: SchoolId) {
  claim succeeds == (may_change(old state, tx, id) and is_free(old state, school_id, id))
  claim if succeeds and (old state).students.row(id) is some(earlier) {
    state.students.row(id) == Student { ..earlier, school_id }
      and state.students.differs_only_at((old state).students, id)
  }

  access.check_adviser(tx)
  student = error.found(state.students.get(id))
  if state.holder_of(school_id) is some(holder) and holder != id { fail school_id_taken() }
  state.students.put(id, Student { ..student, school_id })
}

// With none, the book's minimum applies.
pub fn set_minimum(edit state: State, tx: Tx, id: Str, minimum: Minimum?) {
  claim succeeds == may_change(old state, tx, id)
  claim if succeeds and (old state).students.row(id) is some(earlier) {
    state.students.row(id) == Student { ..earlier, own_minimum: minimum }
      and state.students.differs_only_at((old state).students, id)
  }

  access.check_adviser(tx)
  if not state.students.update(id, student => { student.own_minimum = minimum }) {
    fail error.not_found()
  }
}

pub fn remove(edit state: State, edit tx: Tx, id: Str) {
  claim succeeds == (may_change(old state, old tx, id) and not (old state).is_pictured(id))
  claim if succeeds {
    not state.students.has(id) and state.students.differs_only_at((old state).students, id)
  }

  access.check_adviser(tx)
  _ = error.found(state.students.get(id))
  if state.is_tagged(id) {
    fail error.conflict("The student is still tagged on a page.", code: "still_tagged")
  }

  if not state.superseded_pages_showing(id).is_empty() {
    fail error.conflict(
      "The printer still has the student on a recalled page.",
      code: "still_tagged",
    )
  }

  erase(edit state, edit tx, id)
}

// The caller has to have checked that the student isn't pictured, as `State.rules` will.
pub fn erase(edit state: State, edit tx: Tx, id: Str) {
  state.students.remove(id)
  _ = state.past_decisions.remove_range(:under(id))
  tx.log_after_commit("removed student {id}")
}
