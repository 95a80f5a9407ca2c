// The owner's cases for keeping a withdrawal and an approved page, on a new book and an old one.
import json { Json }
import server/scenarios { TestClient, kill, start }
import ./desk {
  act, adviser, new_editor, new_student, other_adviser, put_consent, put_page, refusal, set_book,
  start_spread, with_server, with_server_on,
}

with scenarios

data Person is Json { name: Text }
data ShownDecision is Json { version: Int, granted: Bool, by: Person }

// A student's history of consent, as versions, decisions and names.
fn decisions(client: TestClient, student: Str) -> List<(Int, Bool, Text)> {
  entries = client.get("/students/{student}/consent/history").json_at("entries")
  json.decode<List<ShownDecision>>(entries)
    .map(entry => (entry.version, entry.granted, entry.by.name))
}

// The entry of page 1's history that has this version, as JSON.
fn entry(version: Int) -> Text {
  history = adviser().get("/pages/1/history")
  history.json_at("entries.{history.int_at("entries.size") - version}")
}

data Approved is Json { content: Text, students: List<Text> }

fn approved(version: Int) -> Approved { json.decode<Approved>(entry(version)) }

fn has_neither_field(version: Int) -> Bool {
  not entry(version).contains(`"content"`) and not entry(version).contains(`"students"`)
}

fn is_draft_at(version: Int) -> Bool {
  page = adviser().get("/pages/1")
  page.text_at("stage") == "draft" and page.int_at("version") == version
}

test "a late grant doesn't wipe out a withdrawal, and a cleared page can be brought back" {
  with_server(() => {
    (rivera, okafor, eli) = (adviser(), other_adviser(), new_editor("Eli"))
    expect set_book(rivera, 2, 2).status() == 200 and start_spread(eli, 0).status() == 200
    (ann, bo) = (new_student("Ann"), new_student("Bo"))
    chess_club = Approved { content: "Chess club", students: [ann] }

    // A first grant and a repeated one ignore the version.
    expect eli.get("/students/{ann}").int_at("consent_version") == 0
    expect decisions(eli, ann).is_empty()
    expect put_consent(rivera, ann, true).int_at("consent_version") == 1
    expect put_consent(okafor, ann, true, version: 7).int_at("consent_version") == 1
    expect decisions(eli, ann) == [(1, true, "rivera")]

    // A signoff outlasts its page's layout.
    expect put_page(eli, 1, [ann]).status() == 200 and act(eli, 1, "finish").status() == 200
    expect act(rivera, 1, "signoff").status() == 200 and act(eli, 1, "clear").status() == 200
    expect approved(3) == chess_club and [1, 2, 4].all(version => has_neither_field(version))
    expect eli.get("/students/{ann}").int_at("appearances") == 0
    expect put_page(eli, 1, approved(3).students, 4, approved(3).content).status() == 200
    expect is_draft_at(5)

    // A withdrawal ignores the version.
    expect act(eli, 1, "finish").status() == 200 and act(okafor, 1, "signoff").status() == 200
    expect put_consent(rivera, ann, false, version: 0).int_at("consent_version") == 2
    expect is_draft_at(8)

    // A grant that doesn't name it changes nothing.
    withdrawn = eli.get("/students/{ann}")
    versions: List<Int?> = [none, 1, 3]
    for version in versions {
      late = put_consent(okafor, ann, true, version)
      expect refusal(late) == "409 stale_version"
      expect late.text_at("message").contains("consent was withdrawn")
    }

    expect put_consent(eli, ann, true, version: 2).status() == 403
    expect withdrawn.text_at("consent") == "withdrawn" and withdrawn.int_at("consent_version") == 2
    expect eli.get("/students/{ann}").body == withdrawn.body
    expect refusal(act(eli, 1, "finish")) == "409 no_consent"

    // One that names it replaces that withdrawal, and not the next.
    expect put_consent(okafor, ann, true, version: 2).int_at("consent_version") == 3
    expect is_draft_at(8) and put_consent(rivera, ann, false).status() == 200
    expect refusal(put_consent(okafor, ann, true, version: 2)) == "409 stale_version"
    expect decisions(eli, ann)
      == [(4, false, "rivera"), (3, true, "okafor"), (2, false, "rivera"), (1, true, "rivera")]
    history = eli.get("/students/{ann}/consent/history")
    kill()
    start([])
    expect eli.get("/students/{ann}/consent/history").body == history.body

    // Only a decision moves the version.
    expect put_consent(rivera, bo, false).status() == 200
    expect rivera.put("/students/{bo}/name", `{"name":"Beau"}`).int_at("consent_version") == 1
    expect rivera.put("/students/{bo}/minimum", `{"minimum":1}`).int_at("consent_version") == 1
    expect refusal(put_consent(rivera, bo, true)) == "409 stale_version"
    expect put_consent(rivera, bo, true, version: 1).status() == 200

    // A signoff outlasts the students who are in it, and is kept even if it was blank.
    expect put_page(eli, 1, [], content: "").status() == 200
    expect act(eli, 1, "finish").status() == 200 and act(rivera, 1, "signoff").status() == 200
    expect rivera.delete("/students/{ann}").status() == 204
    kill()
    start([])
    expect eli.get("/students/{ann}/consent/history").status() == 404
    expect approved(3) == chess_club and approved(7) == chess_club
    expect approved(12) == Approved { content: "", students: [] }
    expect refusal(put_page(eli, 1, approved(7).students, 12, approved(7).content))
      == "409 unknown_student"
  })
}

// The last build that had no history of consent wrote this. okafor granted and then withdrew Cy's
// consent, rivera granted Di's and signed off on page 1 with her on it, and Flo has no decision.
const old_journal: [u8] = embed "../test/data/before_consent_history.journal"

test "in older data, a recorded decision is version 1, and a signoff has no content" {
  with_server_on([("data/state.1", old_journal)], () => {
    roster = adviser().get("/students")
    [cy, di, flo] = [0, 1, 2].map(i => roster.text_at("students.{i}.id")) else panic("too few")
    expect [0, 1, 2].map(i => roster.int_at("students.{i}.consent_version")) == [1, 1, 0]
    expect decisions(adviser(), cy) == [(1, false, "okafor")]
    expect decisions(adviser(), di) == [(1, true, "rivera")]
      and decisions(adviser(), flo).is_empty()
    history = "/students/{cy}/consent/history"
    expect adviser().get(history).text_at("entries.0.at") == "2027-01-06T09:42:39.984Z"
    expect entry(3).contains(`"action":"signed_off"`) and has_neither_field(3)

    expect refusal(put_consent(adviser(), cy, true)) == "409 stale_version"
    expect put_consent(adviser(), cy, true, version: 1).status() == 200
    expect put_consent(other_adviser(), di, false).status() == 200 and is_draft_at(4)
    kill()
    start([])
    expect decisions(adviser(), cy) == [(2, true, "rivera"), (1, false, "okafor")]
    expect adviser().get(history).text_at("entries.1.at") == "2027-01-06T09:42:39.984Z"
    expect decisions(adviser(), di) == [(2, false, "okafor"), (1, true, "rivera")]
    expect has_neither_field(3)
  })
}
