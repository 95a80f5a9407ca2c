// Tests of the whole server: who may use each route, what survives a failure, and a search for
// requests that break a rule.
import tasks
import server/access_test { Customer }
import server/request_search
import server/scenarios { anonymous, checkpoint }
import ./desk {
  act, adviser, approve, consenting_student, open_desk, post_student, put_consent, send_release,
  send_sheet, stages, try_sheet, version_of, with_server, with_token,
}

with scenarios

test "whatever fails, a withdrawal happens whole or not at all, and is kept once it's confirmed" {
  with_server(() => {
    (editor, ann) = (open_desk(), consenting_student("Ann"))
    for page in 1..=5 {
      approve(editor, page, if page >= 4 { [ann] } else { [] })
    }

    expect send_release(adviser(), 1).status() == 200
    reply = simulate(() => put_consent(adviser(), ann, false))

    student = editor.get("/students/{ann}")
    history = editor.get("/students/{ann}/consent/history")
    if reply.end is :status(200) or student.text_at("consent") == "withdrawn" {
      expect student.text_at("consent") == "withdrawn"
        and student.json_at("recalled_pages") == "[4]"
      expect history.int_at("entries.size") == 2 and history.json_at("entries.0.granted") == "false"
      expect stages() == "released released released draft draft empty empty empty"
    } else {
      expect student.json_at("recalled_pages") == "[]" and history.int_at("entries.size") == 1
      expect stages() == "released released released released signed_off empty empty empty"
    }
  })
}

test "whatever fails, a release happens whole or not at all, and is kept once it's confirmed" {
  with_server(() => {
    editor = open_desk()
    for page in 1..=5 { approve(editor, page, []) }
    reply = simulate(() => send_release(adviser(), 1))

    if reply.end is :status(200) or editor.get("/signatures/1").text_at("status") == "released" {
      expect stages() == "released released released released signed_off empty empty empty"
    } else {
      expect stages() == "signed_off signed_off signed_off signed_off signed_off empty empty empty"
    }
  })
}

test "whatever fails, a load happens whole or not at all, and is kept once it's confirmed" {
  with_server(() => {
    editor = open_desk()
    expect send_sheet(adviser(), "school_id,name,consent | 1,Ann,yes | 2,Bo,yes").status() == 200
    ids = [0, 1].map(i => editor.get("/students").text_at("students.{i}.id"))
    for page in 1..=5 {
      approve(editor, page, if page >= 4 { ids } else { [] })
    }

    expect send_release(adviser(), 1).status() == 200
    before = editor.get("/students").body
    sheet = "school_id,name,consent | 1,Anne,no | 3,Cy,yes | 2,Bo,no"
    reply = simulate(() => send_sheet(adviser(), sheet))

    roster = editor.get("/students")
    if reply.end is :status(200) or roster.body != before {
      expect [0, 1, 2].map(
        i => ["name", "consent"].map(field => roster.text_at("students.{i}.{field}"))
      ) == [["Anne", "withdrawn"], ["Bo", "withdrawn"], ["Cy", "granted"]]
      expect stages() == "released released released draft draft empty empty empty"
      expect version_of(4) == 6 and version_of(5) == 5
    } else {
      expect stages() == "released released released released signed_off empty empty empty"
      expect version_of(4) == 4 and version_of(5) == 3
    }
  })
}

test "whatever fails, a load's removals happen with the rest of it or not at all" {
  with_server(() => {
    editor = open_desk()
    first = "school_id,name,consent | 1,Ann,yes | 2,Bo,yes | 3,Cy,"
    expect send_sheet(adviser(), first).status() == 200
    ids = [0, 1].map(i => editor.get("/students").text_at("students.{i}.id"))
    approve(editor, 1, [ids[0]])
    before = editor.get("/students").body
    sheet = "school_id,name,consent | 1,Ann,no | 4,Di,yes"
    reply = simulate(() => send_sheet(adviser(), sheet, "?remove_missing=true"))

    (roster, history) = (editor.get("/students"), editor.get("/students/{ids[1]}/consent/history"))
    if reply.end is :status(200) or roster.body != before {
      expect roster.int_at("students.size") == 2 and roster.text_at("students.1.name") == "Di"
      expect roster.text_at("students.0.consent") == "withdrawn" and version_of(1) == 4
      expect history.status() == 404
    } else {
      expect history.int_at("entries.size") == 1 and version_of(1) == 3
    }
  })
}

// Every route that takes a value in its path or its query, with a `*` for that value.
const routes_with_values: List<Text> = [
  "DELETE /editors/*",
  "GET /students?consent=*",
  "GET /students?q=*&consent=maybe",
  "GET /students/*",
  "DELETE /students/*",
  "PUT /students/*/name",
  "PUT /students/*/school_id",
  "PUT /students/*/consent",
  "GET /students/*/consent/history",
  "GET /students/nobody/consent/history?from=*",
  "PUT /students/*/minimum",
  "DELETE /students/*/minimum",
  "POST /roster?dry_run=*",
  "POST /roster?remove_missing=*",
  "POST /roster?*=true",
  "GET /spreads/*",
  "PUT /spreads/*",
  "DELETE /spreads/*",
  "GET /pages/*",
  "PUT /pages/*",
  "GET /pages/*/history",
  "GET /pages/0/history?from=*",
  "POST /pages/*/clear",
  "POST /pages/*/finish",
  "POST /pages/*/signoff",
  "POST /pages/*/reopen",
  "GET /signatures/*",
  "POST /signatures/*/release",
]

test "what a caller puts in a URL by mistake is never logged or sent back" {
  with_server(() => {
    since = checkpoint()
    token = adviser().post("/editors", `{"name":"Eli"}`).text_at("token")
    for mistake in [token, "a-long-token-for-rivera", "Ann-Lee"] {
      for route in routes_with_values {
        (method, path) = route.cut(' ')
        url = (path else panic("a route has a path")).replace("*", mistake)
        for client in [adviser(), with_token("eli", token), anonymous()] {
          reply = client.call(method, url, "")
          expect 400 <= reply.status() <= 404 and not reply.contains(mistake)
        }
      }

      expect since.places_reached(mistake).is_empty()
    }
  })
}

test "the log has the decisions that would have to be made again after a restore" {
  with_server(() => {
    since = checkpoint()
    (editor, ann) = (open_desk(), consenting_student("Ann"))
    eli = adviser().get("/editors").text_at("editors.0.id")
    expect send_release(adviser(), 2).status() == 409
    for page in 1..=4 { approve(editor, page, []) }
    expect send_release(adviser(), 1).status() == 200
    expect act(adviser(), 3, "reopen").status() == 200
    expect put_consent(adviser(), ann, false).status() == 200
    for path in ["/students/{ann}", "/editors/{eli}"] {
      expect adviser().delete(path).status() == 204
    }

    expect since.was_logged("granted consent for student {ann}")
    expect since.was_logged("released signature 1") and not since.was_logged("released signature 2")
    expect since.was_logged("reopened page 3")
    expect since.was_logged("withdrew consent for student {ann}")
    expect since.was_logged("removed student {ann}")
    expect since.was_logged("revoked editor {eli}")
  })
}

// Takes a signature through a release and a recall, and leaves pages at several stages for the
// generated requests to work on. Everyone shares one book, so this has to work twice on it.
fn set_up_staff(name: Str) -> Customer {
  // Given this example, the access test makes up a new school id for each student that it adds.
  // Otherwise it sends one twice, is refused, and gives up on POST /students. The removal frees the
  // school id, so that the search can replay this.
  visitor = post_student(name, school_id: name).text_at("id")
  expect adviser().delete("/students/{visitor}").status() == 204

  (editor, student) = (open_desk(), consenting_student(name))
  for page in 1..=4 { approve(editor, page, [student]) }

  // The test's own requests, as the adviser, may have given an earlier student a high minimum.
  coverage = adviser().get("/coverage")
  for i in 0..coverage.int_at("short.size") {
    expect adviser().delete("/students/{coverage.text_at("short.{i}.id")}/minimum").status() == 200
  }

  expect send_release(adviser(), 1).status() == 200
  for granted in [false, true] {
    expect put_consent(adviser(), student, granted, version: 2).status() == 200
  }

  for answer in ["yes", "no"] {
    sheet = "school_id,name,consent | {student},Flo,{answer}"
    expect try_sheet(adviser(), sheet).body == send_sheet(adviser(), sheet).body
  }

  // The second sheet leaves out the student that the first one adds.
  for sheet in ["school_id,name | {visitor},Gus", "school_id,name | {student},Flo"] {
    expect send_sheet(adviser(), sheet, "?remove_missing=true").status() == 200
  }

  for page in 5..=8 { approve(editor, page, [student]) }
  expect act(adviser(), 8, "reopen").status() == 200 and act(editor, 8, "clear").status() == 200
  approve(editor, 8, [])
  expect act(editor, 1, "finish").status() == 200

  Customer {
    people: [adviser(), editor],
    refused: [
      (editor, "/editors/*"),
      (editor, "PUT /book"),
      (editor, "POST PUT DELETE /students/*"),
      (editor, "POST /roster"),
      (editor, "POST /pages/:number/signoff"),
      (editor, "POST /pages/:number/reopen"),
      (editor, "POST /signatures/*"),
    ],
  }
}

test "strangers see nothing, and editors can't do an adviser's work" {
  set_time_limit(5m)
  access_test.run(with_server, set_up_staff, [:shared("/*")])
}

test "no sequence of requests breaks a rule" (seed: request_search.Seed) {
  set_time_limit(5m)
  request_search.run(with_server, seed, set_up_staff)
}
