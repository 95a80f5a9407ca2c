// The roster of students who may be pictured.
import error
import server/saved_state { Tx }
import ./access
import ./state { State, Student }

const max_students = 5_000

// Returns the new student's id.
pub fn add(edit state: State, edit tx: Tx, take student: Student) -> Text {
  access.check_adviser(tx)
  if state.students.size() >= max_students {
    fail error.conflict("The roster is full.", code: "roster_full")
  }

  id = tx.new_id()
  state.students.insert(id, student)
  id
}
