// Helpers for the tests that run the real server on a simulated network, disk and clock.
import json { Json }
import server/scenarios { Reply, TestClient, as_user }
import ./main
import ./plain_book { Decision, Problem, Report }

const advisers_setting =
  "ADVISER_TOKENS=rivera:a-long-token-for-rivera,okafor:a-long-token-for-okafor"

pub fn with_server(scene: fn()) { with_server_on([], scene) }

// `files` are on the disk before the server starts.
pub fn with_server_on(files: [(Str, [u8])], scene: fn()) {
  scenarios.run(main.main, settings: [advisers_setting], files: files, scene)
}

pub fn with_token(name: Str, token: Str) -> TestClient {
  as_user(name).with_header("authorization", "Bearer {token}")
}

pub fn adviser() -> TestClient { with_token("rivera", "a-long-token-for-rivera") }
pub fn other_adviser() -> TestClient { with_token("okafor", "a-long-token-for-okafor") }

pub fn new_editor(name: Str) -> TestClient {
  with_token(name, adviser().post("/editors", named(name)).text_at("token"))
}

fn named(name: Str) -> Text { json.object().put("name", name).finish() }

// The status and the code of a refusal, as in "409 over_budget".
pub fn refusal(reply: Reply) -> Text { "{reply.status()} {reply.text_at("error")}" }

pub fn is_bad_request(reply: Reply, saying: Str) -> Bool {
  refusal(reply) == "400 bad_request" and reply.text_at("message").contains(saying)
}

pub fn set_book(
  client: TestClient,
  page_budget: Int,
  signature_size: Int,
  minimum: Int = 0,
) -> Reply {
  settings = json.object().put("page_budget", page_budget).put("signature_size", signature_size)
  client.put("/book", settings.put("minimum", minimum).finish())
}

pub fn start_spread(client: TestClient, number: Int) -> Reply {
  client.put("/spreads/{number}", `{"title":"Clubs"}`)
}

// Sets up a book of two signatures of four pages, with every spread started. Returns its editor.
pub fn open_desk() -> TestClient {
  editor = new_editor("Eli")
  expect set_book(adviser(), 8, 4).status() == 200
  for number in 0..=4 { expect start_spread(editor, number).status() == 200 }
  editor
}

// The same for a book of one signature of two pages.
pub fn open_small_desk(minimum: Int = 0) -> TestClient {
  editor = new_editor("Eli")
  expect set_book(adviser(), 2, 2, minimum).status() == 200
  for number in 0..=1 { expect start_spread(editor, number).status() == 200 }
  editor
}

// Returns the student's id.
pub fn new_student(name: Str) -> Text { adviser().post("/students", named(name)).text_at("id") }

pub fn post_student(name: Str, school_id: Str) -> Reply {
  adviser().post("/students", json.object().put("name", name).put("school_id", school_id).finish())
}

pub fn put_school_id(client: TestClient, student: Str, school_id: Str) -> Reply {
  client.put("/students/{student}/school_id", json.object().put("school_id", school_id).finish())
}

data Listed is Json { id: Text, name: Text }

fn listed(client: TestClient, query: Str) -> List<Listed> {
  json.decode<List<Listed>>(client.get("/students{query}").json_at("students"))
}

// The students on the roster, or those that a search such as "?q=Ann" keeps.
pub fn listed_ids(client: TestClient, query: Str = "") -> List<Text> {
  listed(client, query).map(student => student.id)
}

pub fn listed_names(client: TestClient, query: Str = "") -> List<Text> {
  listed(client, query).map(student => student.name)
}

// A student's consent and its version, as in "granted 1".
pub fn consent_status(student: Str) -> Text {
  shown = adviser().get("/students/{student}")
  "{shown.text_at("consent")} {shown.int_at("consent_version")}"
}

// A student's history of consent, as versions, decisions and names.
pub fn decisions(client: TestClient, student: Str) -> List<(Int, Bool, Text)> {
  entries = client.get("/students/{student}/consent/history").json_at("entries")
  json.decode<List<Decision>>(entries).map(entry => (entry.version, entry.granted, entry.by.name))
}

pub fn version_of(page: Int) -> Int { adviser().get("/pages/{page}").int_at("version") }

// This and `act` send the page's current version, unless they're given another.
pub fn put_page(
  client: TestClient,
  page: Int,
  students: [Text],
  version: Int? = none,
  content: Str = "Chess club",
) -> Reply {
  layout = seen(page, version).put("content", content).put("students", students)
  client.put("/pages/{page}", layout.finish())
}

pub fn act(client: TestClient, page: Int, action: Str, version: Int? = none) -> Reply {
  client.post("/pages/{page}/{action}", seen(page, version).finish())
}

fn seen(page: Int, version: Int?) -> json.Writer {
  json.object().put("version", version else version_of(page))
}

// Takes a page from its layout through to its signoff.
pub fn approve(editor: TestClient, page: Int, students: [Text]) {
  expect put_page(editor, page, students).status() == 200
  expect act(editor, page, "finish").status() == 200
  expect act(adviser(), page, "signoff").status() == 200
}

pub fn stage_of(page: Int) -> Text { adviser().get("/pages/{page}").text_at("stage") }

// A page's stage and version, as in "released 4".
pub fn page_status(page: Int) -> Text {
  shown = adviser().get("/pages/{page}")
  "{shown.text_at("stage")} {shown.int_at("version")}"
}

// The entry of a page's history that has this version, as JSON.
pub fn history_entry(page: Int, version: Int) -> Text {
  history = adviser().get("/pages/{page}/history")
  history.json_at("entries.{history.int_at("entries.size") - version}")
}

pub fn has_no_layout(entry: Str) -> Bool {
  not entry.contains(`"content"`) and not entry.contains(`"students"`)
}

// The stages of the book's eight pages, separated by spaces.
pub fn stages() -> Text { List.filled_by(8, i => stage_of(i + 1)).join(" ") }

pub fn put_consent(client: TestClient, student: Str, granted: Bool, version: Int? = none) -> Reply {
  var decision = json.object().put("granted", granted)
  if version is some(number) { decision = decision.put("version", number) }
  client.put("/students/{student}/consent", decision.finish())
}

pub fn consenting_student(name: Str) -> Text {
  put_consent(adviser(), new_student(name), true).text_at("id")
}

// In `sheet`, " | " stands for the end of a line.
pub fn send_sheet(client: TestClient, sheet: Str, query: Str = "") -> Reply {
  client.with_header("content-type", "text/csv")
    .call_with_bytes("POST", "/roster{query}", sheet.replace(" | ", "\n"))
}

pub const removing = "?remove_missing=true"

pub fn try_sheet(client: TestClient, sheet: Str, remove_missing: Bool = false) -> Reply {
  query = if remove_missing { "{removing}&dry_run=true" } else { "?dry_run=true" }
  send_sheet(client, sheet, query)
}

// The rows for the school ids from `first` to `last`, which each end with `rest`.
pub fn numbered_rows(first: Int, last: Int, rest: Str = "") -> Text {
  List.filled_by(last - first + 1, i => "{first + i},Kim {first + i}{rest}").join(" | ")
}

// Loads rows that each have a school id, a name and consent. Returns the ids of the whole roster.
pub fn load_students(rows: Str) -> List<Text> {
  expect send_sheet(adviser(), "school_id,name,consent | {rows}").status() == 200
  listed_ids(adviser())
}

pub fn expect_report(reply: Reply, expected: Report) {
  expect reply.status() == 200
  expect reply.body == json.encode(expected)
}

// Loads a sheet, after a dry run that says the same and changes nothing.
pub fn expect_load(client: TestClient, sheet: Str, expected: Report, remove_missing: Bool = false) {
  paths = ["/students", "/signatures"]
  before = paths.map(path => client.get(path).body)
  expect_report(try_sheet(client, sheet, remove_missing), expected)
  expect paths.map(path => client.get(path).body) == before
  expect_report(send_sheet(client, sheet, if remove_missing { removing } else { "" }), expected)
}

// The line and the code of each row that got a sheet refused.
pub fn problems(reply: Reply) -> List<(Int, Text)> {
  expect refusal(reply) == "400 bad_sheet"
  json.decode<List<Problem>>(reply.json_at("problems")).map(problem => (problem.line, problem.code))
}

pub fn send_release(client: TestClient, signature: Int) -> Reply {
  client.post("/signatures/{signature}/release", "")
}

// Releases the small book, with these students on its two pages.
pub fn release_small_book(editor: TestClient, first: [Text], second: [Text]) {
  approve(editor, 1, first)
  approve(editor, 2, second)
  expect send_release(adviser(), 1).status() == 200
}
