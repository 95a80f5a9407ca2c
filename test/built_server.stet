// What the scripts share: running the built server, calling it, and filling the largest book.
import exec
import json { Json }
import settings
import tasks
import web

pub const student_count = 5_000
pub const page_count = 1_000
pub const signature_size = 50
pub const clients = 8

const token: Literal = "a-long-token-for-rivera"

pub fn adviser() -> web.Client {
  url = settings.url("URL") else panic("URL isn't set")
  web.Client { site: web.site(url), auth: web.bearer_from_secret(token, url) }
}

// Starts the server, and waits until it says that it's ready.
pub fn start() -> exec.Child {
  program = settings.program("PROGRAM") else panic("PROGRAM isn't set")
  options = exec.Start {
    output: :pipe,
    error: :inherit,
    settings: [exec.EnvVar { name: "ADVISER_TOKENS", value: "rivera:{token}" }],
    overrides: exec.any_environment(),
  }

  :started(server) = exec.start(program, options) else panic("the server didn't start")
  if Exec.stream(server, :output)?.next() is none { panic("the server didn't start") }
  server
}

// Only what's really on the disk outlasts this.
pub fn kill_and_restart(edit server: exec.Child) {
  _ = exec.stop(server, :kill, 0s)
  server = start()
}

pub fn stop(server: exec.Child) {
  if exec.stop(server, :term, 10s) is not :exited(0) { panic("the server didn't stop cleanly") }
}

// This fails unless the status is a 2xx.
pub fn send(api: web.Client, method: Str, path: Url, body: Str) -> web.Response {
  api.request(path, web.Request { method, body: :bytes("application/json", body) })
}

// slow/largest_load.sh raises this to fill the pages.
pub fn tags_per_page() -> Size { settings.int("TAGS_PER_PAGE", 1, 1_000) else 200 }

pub data Student is Json { id: Text, school_id: Text = "", recalled_pages: List<Int> = [] }
data Roster is Json { students: List<Student> }

pub fn students(api: web.Client, path: Url = "/students") -> List<Student> {
  api.get_json<Roster>(path).students
}

pub fn put_book(api: web.Client, minimum: Int) {
  book = json.object().put("page_budget", page_count).put("signature_size", signature_size)
  _ = send(api, "PUT", "/book", book.put("minimum", minimum).finish())
}

// Shares the book's pages among the clients, who work at the same time.
pub fn for_each_page<E>(work: fn(Int) fails E) {
  _ = tasks.map_index(clients, client => {
    for page in 1 + client..=page_count by clients { work(page) }
  })
}

// This starts the page's spread too. `version` is the page's, here and below.
pub fn lay_out(api: web.Client, page: Int, version: Int, content: Str, tags: [Text]) {
  layout = json.object().put("version", version).put("content", content).put("students", tags)
  _ = send(api, "PUT", "/spreads/{page / 2}", `{"title":"Everyone"}`)
  _ = send(api, "PUT", "/pages/{page}", layout.finish())
}

pub fn act(api: web.Client, page: Int, version: Int, action: Str) {
  _ = send(api, "POST", "/pages/{page}/{action}", json.object().put("version", version).finish())
}

// Takes a page from its layout through to its signoff.
pub fn approve(api: web.Client, page: Int, version: Int, content: Str, tags: [Text]) {
  lay_out(api, page, version, content, tags)
  act(api, page, version + 1, "finish")
  act(api, page, version + 2, "signoff")
}

pub fn release_book(api: web.Client) {
  for signature in 1..=page_count / signature_size {
    _ = send(api, "POST", "/signatures/{signature}/release", "")
  }
}

// Loads a sheet, after a dry run that says the same. Returns the answer.
pub fn load(api: web.Client, sheet: Str, remove_missing: Bool = false) -> List<u8> {
  request = web.Request { method: "POST", body: :bytes("text/csv", sheet), timeout: 2m }
  planned = api.request("/roster?remove_missing={remove_missing}&dry_run=true", request).full_body()
  done = api.request("/roster?remove_missing={remove_missing}", request).full_body()
  if done != planned { panic("the dry run was wrong") }
  done
}
