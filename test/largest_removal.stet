// Takes the largest removals through the built server. One load replaces all 5,000 students, and
// another replaces those who aren't on the printer's copies of 1,000 recalled pages.
// slow/largest_load.sh runs this with full pages.
import exec
import json { Json }
import settings
import tasks
import web
import ./built_server { adviser, send, start }

const student_count = 5_000
const page_count = 1_000
const signature_size = 50
const clients = 8

data Student is Json { id: Text, school_id: Text }
data Roster is Json { students: List<Student> }
data Report is Json { added: List<Text>, removed: List<Text>, not_listed: List<Text> }

fn school_ids(year: Int, count: Size) -> List<Text> {
  List.filled_by(count, i => "{year}-{i.zero_pad(27)}")
}

// Loads a sheet of these students, who all consent, and removes whoever else may be removed.
fn replace_roster(api: web.Client, listed: [Text]) -> Report {
  sheet = "school_id,name,consent\n" + listed.map(school_id => "{school_id},Kim,yes\n").join("")
  request = web.Request { method: "POST", body: :bytes("text/csv", sheet), timeout: 2m }
  planned = api.request("/roster?remove_missing=true&dry_run=true", request).full_body()
  done = api.request("/roster?remove_missing=true", request).full_body()
  if done != planned { panic("the dry run was wrong") }
  json.decode<Report>(done)
}

fn for_each_page<E>(work: fn(Int) fails E) {
  _ = tasks.map_index(clients, client => {
    for page in 1 + client..=page_count by clients { work(page) }
  })
}

// Releases a book that has these students on every page, and then recalls and clears all of it.
fn leave_at_printer(api: web.Client, ids: [Text]) {
  book = json.object().put("page_budget", page_count).put("signature_size", signature_size)
  _ = send(api, "PUT", "/book", book.put("minimum", 0).finish())
  layout = json.object().put("version", 0).put("content", "Everyone").put("students", ids).finish()
  for_each_page(page => {
    _ = send(api, "PUT", "/spreads/{page / 2}", `{"title":"Everyone"}`)
    _ = send(api, "PUT", "/pages/{page}", layout)
    _ = send(api, "POST", "/pages/{page}/finish", `{"version":1}`)
    _ = send(api, "POST", "/pages/{page}/signoff", `{"version":2}`)
  })

  for signature in 1..=page_count / signature_size {
    _ = send(api, "POST", "/signatures/{signature}/release", "")
  }

  for_each_page(page => {
    _ = send(api, "POST", "/pages/{page}/reopen", `{"version":4}`)
    _ = send(api, "POST", "/pages/{page}/clear", `{"version":5}`)
  })
}

fn main() {
  tags_per_page = settings.int("TAGS_PER_PAGE", 1, 1_000) else 200
  api = adviser()
  var server = start()
  (first, second) = (school_ids(2025, student_count), school_ids(2026, student_count))
  _ = replace_roster(api, first)
  if replace_roster(api, second) != (Report { added: second, removed: first, not_listed: [] }) {
    panic("not everyone was replaced")
  }

  pictured = api.get_json<Roster>("/students").students[..tags_per_page].map(student => student.id)
  leave_at_printer(api, pictured)
  third = school_ids(2027, student_count - tags_per_page)
  expected = Report { added: third, removed: second[tags_per_page..], not_listed: pictured }
  if replace_roster(api, third) != expected { panic("the wrong students were removed") }

  // It's all really on the disk.
  _ = exec.stop(server, :kill, 0s)
  server = start()
  if api.get_json<Roster>("/students").students.map(student => student.school_id)
      != second[..tags_per_page] + third {
    panic("a load was lost")
  }

  if exec.stop(server, :term, 10s) is not :exited(0) { panic("the server didn't stop cleanly") }
}
