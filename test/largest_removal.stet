// Takes the largest removals through the built server. One load replaces all 5,000 students, and
// another replaces those who aren't on the printer's copies of 1,000 recalled pages.
// slow/largest_load.sh runs this with full pages.
import json { Json }
import web
import ./built_server {
  act, adviser, approve, for_each_page, kill_and_restart, load, put_book, release_book, start, stop,
  student_count, students, tags_per_page,
}

data Report is Json { added: List<Text>, removed: List<Text>, not_listed: List<Text> }

fn school_ids(year: Int, count: Size) -> List<Text> {
  List.filled_by(count, i => "{year}-{i.zero_pad(27)}")
}

// Loads a sheet of these students, who all consent, and removes whoever else may be removed.
fn replace_roster(api: web.Client, listed: [Text]) -> Report {
  sheet = "school_id,name,consent\n" + listed.map(school_id => "{school_id},Kim,yes\n").join("")
  json.decode<Report>(load(api, sheet, remove_missing: true))
}

// Releases a book that has these students on every page, and then recalls and clears all of it.
fn leave_at_printer(api: web.Client, ids: [Text]) {
  put_book(api, minimum: 0)
  for_each_page(page => approve(api, page, 0, "Everyone", ids))
  release_book(api)
  for_each_page(page => {
    act(api, page, 4, "reopen")
    act(api, page, 5, "clear")
  })
}

fn main() {
  (api, tag_count) = (adviser(), tags_per_page())
  var server = start()
  (first, second) = (school_ids(2025, student_count), school_ids(2026, student_count))
  _ = replace_roster(api, first)
  if replace_roster(api, second) != (Report { added: second, removed: first, not_listed: [] }) {
    panic("not everyone was replaced")
  }

  pictured = students(api)[..tag_count].map(student => student.id)
  leave_at_printer(api, pictured)
  third = school_ids(2027, student_count - tag_count)
  expected = Report { added: third, removed: second[tag_count..], not_listed: pictured }
  if replace_roster(api, third) != expected { panic("the wrong students were removed") }

  kill_and_restart(edit server)
  if students(api).map(student => student.school_id) != second[..tag_count] + third {
    panic("a load was lost")
  }

  stop(server)
}
