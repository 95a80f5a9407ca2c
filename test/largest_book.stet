// Takes the largest book that the limits allow through the built server: 5,000 students, and 1,000
// pages that each have the longest content and 1,000 tags. One student is on every page.
import json { Json }
import tasks
import web
import ./built_server {
  adviser, approve, clients, for_each_page, kill_and_restart, page_count, put_book, release_book,
  send, signature_size, start, stop, Student, student_count, students,
}

const most_tags = 1_000

data Coverage is Json { short: List<Student> }
data Entry is Json { version: Int, content: Text = "", students: List<Text> = [] }
data History is Json { entries: List<Entry> }
data Recall is Json { page: Int }
data Recalls is Json { recalls: List<Recall> }

fn add_student(api: web.Client) -> Text {
  name = json.object().put("name", "é".repeat(200)).finish()
  id = json.decode<Student>(send(api, "POST", "/students", name).full_body()).id
  _ = send(api, "PUT", "/students/{id}/consent", `{"granted":true}`)
  id
}

// `ids[0]` is sure to be tagged.
fn approve_full(api: web.Client, page: Int, version: Int, ids: [Text]) {
  others = List.filled_by(most_tags - 1, i => ids[1 + (page * most_tags + i) % (ids.size - 1)])
  approve(api, page, version, "a".repeat(10_000), others + [ids[0]])
}

fn main() {
  api = adviser()
  var server = start()
  put_book(api, minimum: 1)
  _ = tasks.map_index(clients, _ => for _ in 0..student_count / clients { _ = add_student(api) })
  ids = students(api).map(student => student.id)
  if api.get_json<Coverage>("/coverage").short.size != student_count {
    panic("not everyone is short")
  }

  for_each_page(page => approve_full(api, page, 0, ids))

  // A reply is full even if it has as many of the largest signoffs as it can.
  for round in 1..=34 { approve_full(api, page_count, 3 * round, ids) }
  if api.get_json<History>("/pages/{page_count}/history").entries.size != 100 {
    panic("a page's history was cut short")
  }

  release_book(api)
  withdrawn = json.decode<Student>(
    send(api, "PUT", "/students/{ids[0]}/consent", `{"granted":false}`).full_body()
  )
  if withdrawn.recalled_pages.size != page_count { panic("a page wasn't recalled") }

  // The first two signatures are redone without that student, and the first is released again.
  for page in 1..=2 * signature_size { approve_full(api, page, 5, ids[1..]) }
  _ = send(api, "POST", "/signatures/1/release", "")
  still_recalled = page_count - signature_size

  kill_and_restart(edit server)
  if api.get_json<Recalls>("/recalls").recalls.size != still_recalled { panic("a recall was lost") }
  if api.get_json<Student>("/students/{ids[0]}").recalled_pages.size != still_recalled {
    panic("a copy that the printer has was forgotten")
  }

  signoff = api.get_json<History>("/pages/1/history").entries
      .first_where(entry => entry.version == 3)
    else panic("an entry was lost")
  if signoff.content.size != 10_000
      or signoff.students.size != most_tags
      or not signoff.students.has(ids[0]) {
    panic("what was signed off was lost")
  }

  if api.get_json<History>("/students/{ids[0]}/consent/history").entries.size != 2 {
    panic("a decision on consent was lost")
  }

  _ = api.get("/spreads")
  _ = api.get("/signatures")
  put_book(api, minimum: 1_000)
  if api.get_json<Coverage>("/coverage").short.size != student_count - 1 {
    panic("the wrong students are short")
  }

  stop(server)
}
