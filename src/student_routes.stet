// The routes for students: the list of them, and each one's details and consent.
import error
import json { Json }
import server/http { Created, Reply, Request, Response, SignedIn }
import server/verbs { Verbs }
import ./access { Adviser }
import ./consent
import ./coverage { Shortfall }
import ./paging { Cursor, entries_per_reply }
import ./query { NoQuery }
import ./state {
  Author, Consent, Decision, database, Minimum, Name, Recorded, SchoolId, State, Student,
}
import ./students

pub fn add_routes(edit router: http.Router<Text>) {
  router.read("GET /students", list)
  router.read("GET /students/:id", show)
  router.read("GET /students/:id/consent/history", show_consent_history)
  router.write("POST /students", add)
  router.write("PUT /students/:id/name", rename)
  router.write("PUT /students/:id/school_id", set_school_id)
  router.write("PUT /students/:id/consent", set_consent)
  router.write("PUT /students/:id/minimum", set_minimum)
  router.write("DELETE /students/:id/minimum", clear_minimum)
  router.write("DELETE /students/:id", remove)
  router.read("GET /coverage", show_coverage)
}

// A list leaves out `pages` and `recalled_pages`.
data StudentView is Json {
  id: Text,
  name: Text,
  school_id: Text?,
  consent: Consent,
  consent_version: Int,
  consent_recorded: Recorded?,
  minimum: Int,
  appearances: Int,
  pages: List<Int>? = none,
  recalled_pages: List<Int>? = none,
}

data StudentList is Json { students: List<StudentView> }

fn summary(state: State, id: Str) -> StudentView {
  student = error.found(state.students.get(id))
  StudentView {
    id,
    name: student.name,
    school_id: student.school_id,
    consent: student.consent,
    consent_version: student.consent_version(),
    consent_recorded: student.consent_recorded,
    minimum: coverage.minimum_for(state, student),
    appearances: coverage.appearances(state, id),
  }
}

fn student_view(state: State, id: Str) -> StudentView {
  (pages, recalled_pages) = (state.pages_showing(id), state.recalled_pages_showing(id))
  StudentView { ..summary(state, id), pages, recalled_pages }
}

data Search { q: Text = "", consent: Consent? = none }
Search is http.Query { null_is_none = false }  // An empty `consent` is refused like any other word.

fn Search.keeps(self, student: Student) -> Bool {
  (@consent is none or @consent == student.consent)
    and (student.name.lower_ascii().contains(@q.lower_ascii()) or student.school_id == @q)
}

fn list(_: SignedIn<Text>, request: Request, search: Search) -> StudentList {
  database.read(request, state => StudentList {
    students: state.students.all().to_list().filter_map(((id, student)) => {
      if search.keeps(student) { summary(state, id) } else { none }
    }),
  })
}

fn show(_: SignedIn<Text>, request: Request, id: Str) -> StudentView {
  database.read(request, state => student_view(state, id))
}

data DecisionView is Json { version: Int, granted: Bool, by: Author, at: Moment }
data ConsentHistory is Json { entries: List<DecisionView>, next: Text? }

// The newest entry comes first. It isn't in the same table as the rest, so the cursor is our own:
// the student's id and the version to go on from. As in a page's history, any other starts again.
fn consent_history(state: State, id: Str, cursor: Str) -> ConsentHistory {
  claim succeeds == state.students.has(id)
  claim if succeeds {
    every entry in result.entries {
      state.decision(id, entry.version) is some(decision)
        and entry.granted == decision.granted
        and entry.by == decision.recorded.by
        and entry.at == decision.recorded.at
    }
  }

  latest = error.found(state.students.get(id)).consent_version()
  newest = if cursor.strip_prefix("{id}-")?.to_int() is some(from) and 1 <= from <= latest {
    from
  } else {
    latest
  }

  count = min(newest, entries_per_reply)
  entries = List.filled_by(count, i => {
    version = newest - i
    Decision { granted, recorded } = state.decision(id, version) else panic("a history has no gaps")
    DecisionView { version, granted, by: recorded.by, at: recorded.at }
  })

  ConsentHistory { entries, next: if newest > count { "{id}-{newest - count}" } else { none } }
}

fn show_consent_history(
  _: SignedIn<Text>,
  request: Request,
  id: Str,
  cursor: Cursor,
) -> ConsentHistory {
  database.read(request, state => consent_history(state, id, cursor.from))
}

data NewStudent is Json { name: Name, school_id: SchoolId? = none }

fn add(adviser: Adviser, _: NoQuery, request: Request, new: NewStudent) -> Response {
  database.write(request, adviser, (state, tx) => {
    id = students.add(edit state, edit tx, Student { name: new.name, school_id: new.school_id })
    Created(student_view(state, id)).respond()
  })
}

data Named is Json { name: Name }

fn rename(adviser: Adviser, _: NoQuery, request: Request, id: Str, named: Named) -> Response {
  database.write(request, adviser, (state, tx) => {
    students.rename(edit state, tx, id, named.name)
    http.json_of(200, student_view(state, id))
  })
}

data NewSchoolId is Json { school_id: SchoolId }

fn set_school_id(
  adviser: Adviser,
  _: NoQuery,
  request: Request,
  id: Str,
  new: NewSchoolId,
) -> Response {
  database.write(request, adviser, (state, tx) => {
    students.set_school_id(edit state, tx, id, new.school_id)
    http.json_of(200, student_view(state, id))
  })
}

// `version` is only read for a grant, so that no value of it can get a withdrawal refused.
data NewDecision is Json { granted: Bool, version: json.RawJson? = none }

// A whole number that doesn't fit in an Int is nobody's version, so it counts as none.
fn NewDecision.seen_version(self) -> Int? {
  text = (try @version).text()
  if text == "null" or text.trim_prefix("-").bytes.all(c => c.is_digit()) { return text.to_int() }
  error.check_field("version", json.try_decode<Int>(text), "must be a whole number")
}

fn set_consent(
  adviser: Adviser,
  _: NoQuery,
  request: Request,
  id: Str,
  decision: NewDecision,
) -> Response {
  seen = if decision.granted { decision.seen_version() } else { none }
  database.write(request, adviser, (state, tx) => {
    consent.decide(edit state, edit tx, id, decision.granted, seen)
    http.json_of(200, student_view(state, id))
  })
}

data OwnMinimum is Json { minimum: Minimum }

fn set_minimum(
  adviser: Adviser,
  _: NoQuery,
  request: Request,
  id: Str,
  own: OwnMinimum,
) -> Response {
  database.write(request, adviser, (state, tx) => {
    students.set_minimum(edit state, tx, id, own.minimum)
    http.json_of(200, student_view(state, id))
  })
}

fn clear_minimum(adviser: Adviser, _: NoQuery, request: Request, id: Str) -> Response {
  database.write(request, adviser, (state, tx) => {
    students.set_minimum(edit state, tx, id, none)
    http.json_of(200, student_view(state, id))
  })
}

fn remove(adviser: Adviser, _: NoQuery, request: Request, id: Str) -> Response {
  database.write(request, adviser, (state, tx) => {
    students.remove(edit state, edit tx, id)
    http.empty(204)
  })
}

data CoverageView is Json { short: List<Shortfall> }

fn show_coverage(_: SignedIn<Text>, request: Request) -> CoverageView {
  database.read(request, state => CoverageView { short: coverage.shortfalls(state) })
}
