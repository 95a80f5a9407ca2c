// Whether each consenting student appears often enough in the book as it's laid out.
import json { Json }
import ./state { State, Student }

pub data Shortfall is Json {
  id: Text,
  name: Text,
  school_id: Text? = none,
  appearances: Int,
  minimum: Int,
}

// The number of pages that are tagged with the student, whatever their stage.
spec fn pages_tagged(state: State, id: Str) -> Int {
  state.layouts.rows_with(it => it.student, id).size()
}

pub spec fn is_short(state: State, id: Str) -> Bool {
  state.students.row(id) is some(student)
    and student.consent == :granted
    and pages_tagged(state, id) < (student.own_minimum else state.minimum)
}

// The list has each student who is short once, with their own details, and nobody else.
pub spec fn says_who_is_short(state: State, list: [Shortfall]) -> Bool {
  (every short in list { is_short(state, short.id) and is_accurate(state, short) })
    and (every id: Text {
      if is_short(state, id) { list.any(short => short.id == id) }
    })
    and list.all_distinct(short => short.id)
}

spec fn is_accurate(state: State, short: Shortfall) -> Bool {
  state.students.row(short.id) is some(student)
    and short.name == student.name
    and short.school_id == student.school_id
    and short.appearances == pages_tagged(state, short.id)
    and short.minimum == (student.own_minimum else state.minimum)
}

pub fn appearances(state: State, id: Str) -> Int { state.layouts.count_by(it => it.student, id) }

pub fn minimum_for(state: State, student: Student) -> Int { student.own_minimum else state.minimum }

pub fn shortfalls(state: State) -> List<Shortfall> {
  claim says_who_is_short(state, result)

  state.students.all().to_list().filter_map(((id, student)) => {
    (count, minimum) = (appearances(state, id), minimum_for(state, student))
    if student.consent != :granted or count >= minimum { return none }
    Shortfall { id, name: student.name, school_id: student.school_id, appearances: count, minimum }
  })
}
