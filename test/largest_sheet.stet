// Takes the largest sheets through the built server. One of 2,000,000 bytes adds 5,000 students,
// and another withdraws them all from 1,000 pages. slow/largest_load.sh runs this with full pages.
import exec
import json { Json }
import settings
import tasks
import web
import ./built_server { adviser, send, start }

const student_count = 5_000
const page_count = 1_000
const clients = 8

data Student is Json { id: Text, school_id: Text }
data Roster is Json { students: List<Student> }
data Page is Json { version: Int }

data Report is Json {
  added: List<Text>,
  renamed: List<Text>,
  granted: List<Text>,
  withdrawn: List<Text>,
  reopened: List<Int>,
}

fn school_ids() -> List<Text> { List.filled_by(student_count, i => i.zero_pad(32)) }

fn send_sheet(api: web.Client, path: Url, letter: Str, consent: Str) -> Report {
  var sheet = "school_id,name,consent\n"
  for school_id in school_ids() { sheet.add("{school_id},{letter.repeat(180)},{consent}\n") }
  sheet.add(",".repeat(2_000_000 - sheet.size))
  request = web.Request { method: "POST", body: :bytes("text/csv", sheet), timeout: 2m }
  json.decode<Report>(api.request(path, request).full_body())
}

fn load(api: web.Client, letter: Str, consent: Str) -> Report {
  planned = send_sheet(api, "/roster?dry_run=true", letter, consent)
  if send_sheet(api, "/roster", letter, consent) != planned { panic("the dry run was wrong") }
  planned
}

fn main() {
  tags_per_page = settings.int("TAGS_PER_PAGE", 1, 1_000) else 200
  api = adviser()
  var server = start()
  first = load(api, "é", "yes")
  students = api.get_json<Roster>("/students?consent=granted").students
  if first.added != school_ids()
      or first.granted != school_ids()
      or students.map(student => student.school_id) != school_ids() {
    panic("not everyone was added in order")
  }

  book = json.object().put("page_budget", page_count).put("signature_size", 50).put("minimum", 0)
  _ = send(api, "PUT", "/book", book.finish())
  _ = tasks.map_index(
    clients,
    client => for page in 1 + client..=page_count by clients {
      ids = List.filled_by(
        tags_per_page,
        i => students[(page * tags_per_page + i) % student_count].id,
      )
      layout = json.object().put("version", 0).put("content", "Everyone").put("students", ids)
      _ = send(api, "PUT", "/spreads/{page / 2}", `{"title":"Everyone"}`)
      _ = send(api, "PUT", "/pages/{page}", layout.finish())
    },
  )

  second = load(api, "ü", "no")
  if second.renamed != school_ids()
      or second.withdrawn != school_ids()
      or second.reopened.size != page_count {
    panic("not everyone was withdrawn")
  }

  // It's all really on the disk.
  _ = exec.stop(server, :kill, 0s)
  server = start()
  if api.get_json<Roster>("/students?q=%C3%BC&consent=withdrawn").students.size != student_count
      or api.get_json<Page>("/pages/{page_count}").version != 1 + tags_per_page {
    panic("a load was lost")
  }

  if exec.stop(server, :term, 10s) is not :exited(0) { panic("the server didn't stop cleanly") }
}
