// Takes the largest sheets through the built server. One of 2,000,000 bytes adds 5,000 students,
// and another withdraws them all from 1,000 pages. slow/largest_load.sh runs this with full pages.
import json { Json }
import web
import ./built_server {
  adviser, for_each_page, kill_and_restart, lay_out, load, page_count, put_book, start, stop,
  student_count, students, tags_per_page,
}

data Page is Json { version: Int }

data Report is Json {
  added: List<Text>,
  renamed: List<Text>,
  granted: List<Text>,
  withdrawn: List<Text>,
  reopened: List<Int>,
}

fn school_ids() -> List<Text> { List.filled_by(student_count, i => i.zero_pad(32)) }

fn load_everyone(api: web.Client, letter: Str, consent: Str) -> Report {
  var sheet = "school_id,name,consent\n"
  for school_id in school_ids() { sheet.add("{school_id},{letter.repeat(180)},{consent}\n") }
  sheet.add(",".repeat(2_000_000 - sheet.size))
  json.decode<Report>(load(api, sheet))
}

fn main() {
  (api, tag_count) = (adviser(), tags_per_page())
  var server = start()
  first = load_everyone(api, "é", "yes")
  roster = students(api, "/students?consent=granted")
  if first.added != school_ids()
      or first.granted != school_ids()
      or roster.map(student => student.school_id) != school_ids() {
    panic("not everyone was added in order")
  }

  put_book(api, minimum: 0)
  for_each_page(page => {
    ids = List.filled_by(tag_count, i => roster[(page * tag_count + i) % student_count].id)
    lay_out(api, page, 0, "Everyone", ids)
  })

  second = load_everyone(api, "ü", "no")
  if second.renamed != school_ids()
      or second.withdrawn != school_ids()
      or second.reopened.size != page_count {
    panic("not everyone was withdrawn")
  }

  kill_and_restart(edit server)
  if students(api, "/students?q=%C3%BC&consent=withdrawn").size != student_count
      or api.get_json<Page>("/pages/{page_count}").version != 1 + tag_count {
    panic("a load was lost")
  }

  stop(server)
}
