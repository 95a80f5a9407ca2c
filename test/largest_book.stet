// Takes the largest book that the limits allow through the built server: 5,000 students, and 1,000
// pages that each have the longest content and 1,000 tags. One student is on every page.
import exec
import json { Json }
import tasks
import web
import ./built_server { adviser, send, start }

const student_count = 5_000
const page_count = 1_000
const signature_size = 50
const tags_per_page = 1_000
const clients = 8

data Student is Json { id: Text, recalled_pages: List<Int> = [] }
data Roster is Json { students: List<Student> }
data Coverage is Json { short: List<Student> }
data Entry is Json { version: Int, content: Text = "", students: List<Text> = [] }
data History is Json { entries: List<Entry> }
data Recall is Json { page: Int }
data Recalls is Json { recalls: List<Recall> }

fn put_book(api: web.Client, minimum: Int) {
  book = json.object().put("page_budget", page_count).put("signature_size", signature_size)
  _ = send(api, "PUT", "/book", book.put("minimum", minimum).finish())
}

fn add_student(api: web.Client) -> Text {
  name = json.object().put("name", "é".repeat(200)).finish()
  id = json.decode<Student>(send(api, "POST", "/students", name).full_body()).id
  _ = send(api, "PUT", "/students/{id}/consent", `{"granted":true}`)
  id
}

// `version` is the page's, and `ids[0]` is sure to be tagged.
fn approve(api: web.Client, page: Int, version: Int, ids: [Text]) {
  others =
    List.filled_by(tags_per_page - 1, i => ids[1 + (page * tags_per_page + i) % (ids.size - 1)])
  layout = json.object()
    .put("version", version)
    .put("content", "a".repeat(10_000))
    .put("students", others + [ids[0]])
  _ = send(api, "PUT", "/spreads/{page / 2}", `{"title":"Everyone"}`)
  _ = send(api, "PUT", "/pages/{page}", layout.finish())
  _ = send(api, "POST", "/pages/{page}/finish", json.object().put("version", version + 1).finish())
  _ = send(api, "POST", "/pages/{page}/signoff", json.object().put("version", version + 2).finish())
}

fn main() {
  api = adviser()
  var server = start()
  put_book(api, minimum: 1)
  _ = tasks.map_index(clients, _ => for _ in 0..student_count / clients { _ = add_student(api) })
  ids = api.get_json<Roster>("/students").students.map(student => student.id)
  if api.get_json<Coverage>("/coverage").short.size != student_count {
    panic("not everyone is short")
  }

  _ = tasks.map_index(clients, client => {
    for page in 1 + client..=page_count by clients { approve(api, page, 0, ids) }
  })

  // A reply is full even if it has as many of the largest signoffs as it can.
  for round in 1..=34 { approve(api, page_count, 3 * round, ids) }
  if api.get_json<History>("/pages/{page_count}/history").entries.size != 100 {
    panic("a page's history was cut short")
  }

  for signature in 1..=page_count / signature_size {
    _ = send(api, "POST", "/signatures/{signature}/release", "")
  }

  withdrawn = json.decode<Student>(
    send(api, "PUT", "/students/{ids[0]}/consent", `{"granted":false}`).full_body()
  )
  if withdrawn.recalled_pages.size != page_count { panic("a page wasn't recalled") }

  // The first two signatures are redone without that student, and the first is released again.
  for page in 1..=2 * signature_size { approve(api, page, 5, ids[1..]) }
  _ = send(api, "POST", "/signatures/1/release", "")
  still_recalled = page_count - signature_size

  // It's all really on the disk.
  _ = exec.stop(server, :kill, 0s)
  server = start()
  if api.get_json<Recalls>("/recalls").recalls.size != still_recalled { panic("a recall was lost") }
  if api.get_json<Student>("/students/{ids[0]}").recalled_pages.size != still_recalled {
    panic("a copy that the printer has was forgotten")
  }

  signoff = api.get_json<History>("/pages/1/history").entries
      .first_where(entry => entry.version == 3)
    else panic("an entry was lost")
  if signoff.content.size != 10_000
      or signoff.students.size != tags_per_page
      or not signoff.students.has(ids[0]) {
    panic("what was signed off was lost")
  }

  if api.get_json<History>("/students/{ids[0]}/consent/history").entries.size != 2 {
    panic("a decision on consent was lost")
  }

  _ = api.get("/spreads")
  _ = api.get("/signatures")
  put_book(api, minimum: 1_000)
  if api.get_json<Coverage>("/coverage").short.size != student_count - 1 {
    panic("the wrong students are short")
  }

  if exec.stop(server, :term, 10s) is not :exited(0) { panic("the server didn't stop cleanly") }
}
