// The routes for one page.
import error
import json { Json }
import system
import server/http { Request, Response, SignedIn }
import server/verbs { Verbs }
import ./access { Adviser }
import ./pages
import ./paging { Cursor, entries_per_reply }
import ./query { NoQuery }
import ./state {
  Action, Author, Consent, Content, database, Entry, Layout, Note, Stage, State, Status, Tags,
}

pub fn add_routes(edit router: http.Router<Text>) {
  router.read("GET /pages/:number", show)
  router.read("GET /pages/:number/history", show_history)
  router.write("PUT /pages/:number", lay_out)
  router.write("POST /pages/:number/clear", clear)
  router.write("POST /pages/:number/finish", finish)
  router.write("POST /pages/:number/signoff", sign_off)
  router.write("POST /pages/:number/reopen", reopen)
}

// A page as it's shown in a spread or a signature.
pub data PageSummary is Json { number: Int, version: Int, stage: Stage, needs_recall: Bool }

pub fn page_summary(state: State, number: Int) -> PageSummary {
  Status { version, stage, needs_recall } = state.status(number)
  PageSummary { number, version, stage, needs_recall }
}

data TagView is Json { id: Text, name: Text, school_id: Text?, consent: Consent }

data PageView is Json {
  number: Int,
  signature: Int,
  version: Int,
  stage: Stage,
  needs_recall: Bool,
  content: Text,
  students: List<TagView>,
}

// Every page in the budget can be shown, even before it's laid out.
fn page_view(state: State, number: Int) -> PageView {
  if not state.binding.has_page(number) { fail error.not_found() }
  layout = state.layout(number)
  Status { version, stage, needs_recall } = state.status(number)
  PageView {
    number,
    signature: state.binding.signature_of(number),
    version,
    stage,
    needs_recall,
    content: layout.content,
    students: layout.students.map(id => {
      student = state.students.get(id) else panic("a tagged student stays on the roster")
      TagView { id, name: student.name, school_id: student.school_id, consent: student.consent }
    }),
  }
}

fn show(_: SignedIn<Text>, request: Request, number: Int) -> PageView {
  database.read(request, state => page_view(state, number))
}

data EntryView is Json {
  version: Int,
  action: Action,
  stage: Stage,
  needs_recall: Bool,
  by: Author,
  at: Moment,
  note: Text?,
  student: Text?,
  content: Text?,  // This and `students` are what a signoff approved.
  students: List<Text>?,
}

data HistoryView is Json { entries: List<EntryView>, next: Text? }

// The newest entry comes first.
fn show_history(_: SignedIn<Text>, request: Request, number: Int, cursor: Cursor) -> HistoryView {
  database.read(request, state => {
    if not state.binding.has_page(number) and state.version(number) == 0 { fail error.not_found() }
    entries = state.history.all().under(number).reversed()

    // Large signoffs would otherwise end a reply early. A full one is under 4 MB.
    found = entries.page(
      cursor.from,
      entries_per_reply,
      max_bytes: system.no_limit,
      ((_, version), entry) => {
        Entry { action, stage, needs_recall, by, at, note, student, approved } = entry
        (content, students) = (approved?.content, approved?.students)
        EntryView { version, action, stage, needs_recall, by, at, note, student, content, students }
      },
    )

    HistoryView { entries: found.items, next: found.next }
  })
}

// `students` has no default, so that leaving it out can't remove a page's tags.
data NewLayout is Json { version: Int, content: Content, students: Tags }

fn lay_out(
  caller: SignedIn<Text>,
  _: NoQuery,
  request: Request,
  number: Int,
  new: NewLayout,
) -> Response {
  layout = Layout { content: new.content, students: Set.of(new.students).keys() }
  database.write(request, caller, (state, tx) => {
    pages.lay_out(edit state, tx, number, new.version, layout)
    http.json_of(200, page_view(state, number))
  })
}

data Seen is Json { version: Int }

fn clear(
  caller: SignedIn<Text>,
  _: NoQuery,
  request: Request,
  number: Int,
  seen: Seen,
) -> Response {
  database.write(request, caller, (state, tx) => {
    pages.clear(edit state, tx, number, seen.version)
    http.json_of(200, page_view(state, number))
  })
}

fn finish(
  caller: SignedIn<Text>,
  _: NoQuery,
  request: Request,
  number: Int,
  seen: Seen,
) -> Response {
  database.write(request, caller, (state, tx) => {
    pages.finish(edit state, tx, number, seen.version)
    http.json_of(200, page_view(state, number))
  })
}

data Review is Json { version: Int, note: Note? = none }

fn sign_off(
  adviser: Adviser,
  _: NoQuery,
  request: Request,
  number: Int,
  review: Review,
) -> Response {
  database.write(request, adviser, (state, tx) => {
    pages.sign_off(edit state, tx, number, review.version, review.note)
    http.json_of(200, page_view(state, number))
  })
}

fn reopen(adviser: Adviser, _: NoQuery, request: Request, number: Int, review: Review) -> Response {
  database.write(request, adviser, (state, tx) => {
    pages.reopen(edit state, tx, number, review.version, review.note)
    tx.log_after_commit("reopened page {number}")
    http.json_of(200, page_view(state, number))
  })
}
