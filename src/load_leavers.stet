// Finding the students who have left, for a load that's asked to remove them.
import ./sheet { Row }
import ./state { State }

// The students whom a load removes, if it's asked to.
pub spec fn is_leaver(state: State, rows: [Row], id: Str) -> Bool {
  state.students.row(id) is some(student)
    and student.school_id is some(school_id)
    and (every row in rows { row.school_id != school_id })
    and student.consent != :withdrawn
    and not state.is_pictured(id)
}

// The students who aren't in the sheet, and may be removed. No sheet could list someone who has no
// school id, and a later one could bring a withdrawn student back with an old "yes".
pub fn find_leavers(state: State, rows: [Row]) -> List<Text> {
  claim every id: Text { result.has(id) == is_leaver(state, rows, id) }

  listed = Set.of(rows.map(row => row.school_id))
  superseded_students = state.superseded_students()
  prove every school_id: Text {
    listed.has(school_id) == any row in rows { row.school_id == school_id }
  }

  prove every id: Text {
    if is_leaver(state, rows, id) { not superseded_students.has(id) }
  }

  state.students.keys_in(:all).filter(id => {
    state.students.get(id) is some(student)
      and student.school_id is some(school_id)
      and not listed.has(school_id)
      and student.consent != :withdrawn
      and not state.is_tagged(id)
      and not superseded_students.has(id)
  })
}
