// The routes for one page.
import error
import json { Json }
import server/http { Request, Response, SignedIn }
import server/verbs { Verbs }
import ./pages
import ./state { Content, database, Layout, State, Tags }

pub fn add_routes(edit router: http.Router<Text>) {
  router.read("GET /pages/:number", show)
  router.write("PUT /pages/:number", lay_out)
  router.write("POST /pages/:number/clear", clear)
}

data TagView is Json { id: Text, name: Text }
data PageView is Json { number: Int, signature: Int, content: Text, students: List<TagView> }

// Every page in the budget can be shown, even before it's laid out.
fn page_view(state: State, number: Int) -> PageView {
  if not state.binding.has_page(number) { fail error.not_found() }
  layout = state.layouts.get(number) else Layout { content: "", students: [] }
  PageView {
    number,
    signature: state.binding.signature_of(number),
    content: layout.content,
    students: layout.students.map(id => {
      student = state.students.get(id) else panic("a tagged student stays on the roster")
      TagView { id, name: student.name }
    }),
  }
}

fn show(_: SignedIn<Text>, request: Request, number: Int) -> PageView {
  database.read(request, state => page_view(state, number))
}

// `students` has no default, so that leaving it out can't remove a page's tags.
data NewLayout is Json { content: Content, students: Tags }

fn lay_out(caller: SignedIn<Text>, request: Request, number: Int, new: NewLayout) -> Response {
  layout = Layout { content: new.content, students: Set.of(new.students).keys() }
  database.write(request, caller, (state, _) => {
    pages.lay_out(edit state, number, layout)
    http.json_of(200, page_view(state, number))
  })
}

fn clear(caller: SignedIn<Text>, request: Request, number: Int) -> Response {
  database.write(request, caller, (state, _) => {
    pages.clear(edit state, number)
    http.json_of(200, page_view(state, number))
  })
}
