import tasks
import server/scenarios { Reply, kill, move_clock, start, stored_rows }
import ./desk {
  act, adviser, approve, consent_status, consenting_student, decisions, new_editor, new_student,
  open_desk, other_adviser, page_status, put_consent, put_page, refusal, removing, stage_of, stages,
  with_server,
}

with scenarios

test "a page can't be finished until an adviser has recorded consent for everyone on it" {
  with_server(() => {
    (editor, ann, bo) = (open_desk(), consenting_student("Ann"), new_student("Bo"))
    expect put_page(editor, 1, [ann, bo]).text_at("students.1.consent") == "pending"
    expect refusal(act(editor, 1, "finish")) == "409 no_consent"
    expect put_consent(editor, bo, true).status() == 403
    expect put_consent(adviser(), bo, false).text_at("consent") == "withdrawn"
    expect refusal(act(editor, 1, "finish")) == "409 no_consent"
    expect put_consent(adviser(), bo, true, version: 1).text_at("consent_recorded.by.name")
      == "rivera"
    expect act(editor, 1, "finish").status() == 200
    expect put_consent(adviser(), "nobody", false).status() == 404
  })
}

test "a withdrawal reopens every page that shows the student, and not even the facing ones" {
  with_server(() => {
    (editor, ann, bo) = (open_desk(), consenting_student("Ann"), consenting_student("Bo"))
    approve(editor, 1, [ann])  // Ann is then taken off this page.
    approve(editor, 1, [])
    approve(editor, 2, [ann, bo])
    approve(editor, 3, [bo])
    for (page, student) in [(4, bo), (5, ann), (6, ann)] {
      expect put_page(editor, page, [student]).status() == 200
    }

    for page in [4, 5] { expect act(editor, page, "finish").status() == 200 }

    // Sending it twice does no more than sending it once.
    for _ in 0..2 {
      expect put_consent(adviser(), ann, false).json_at("pages") == "[2,5,6]"
    }

    expect stages() == "signed_off draft signed_off finished draft draft empty empty"
    latest = editor.get("/pages/2/history")
    expect latest.text_at("entries.0.action") == "consent_withdrawn"
    expect latest.text_at("entries.0.student") == ann and latest.int_at("entries.0.version") == 4

    // Granting it again brings back no signoff.
    expect put_consent(adviser(), ann, true, version: 2).status() == 200 and stage_of(2) == "draft"
  })
}

test "a withdrawal that races a signoff leaves the page open" {
  with_server(() => {
    (editor, ann) = (open_desk(), consenting_student("Ann"))
    expect put_page(editor, 1, [ann]).status() == 200 and act(editor, 1, "finish").status() == 200
    _ = simulate(only: [], () => tasks.map_index(2, i => {
      if i == 0 {
        act(adviser(), 1, "signoff", version: 2)
      } else {
        put_consent(adviser(), ann, false)
      }
    }))

    expect stage_of(1) == "draft"
  })
}

test "a long history of consent comes in parts, which a new decision doesn't shift" {
  with_server(() => {
    (editor, ann, bo) = (open_desk(), new_student("Ann"), consenting_student("Bo"))
    path = "/students/{ann}/consent/history"
    for version in 0..100 {
      expect put_consent(adviser(), ann, version % 2 == 0, version).status() == 200
    }

    whole = editor.get(path)
    expect whole.int_at("entries.size") == 100 and not whole.body.contains("next")

    expect put_consent(adviser(), ann, true, version: 100).status() == 200
    first = editor.get(path)
    expect first.int_at("entries.size") == 100 and first.int_at("entries.0.version") == 101
    expect first.int_at("entries.99.version") == 2
    expect put_consent(adviser(), ann, false).status() == 200
    rest = editor.get("{path}?from={first.text_at("next")}")
    expect rest.int_at("entries.size") == 1 and rest.int_at("entries.0.version") == 1
    expect not rest.body.contains("next")

    // Any other cursor starts again, so it skips nothing.
    for cursor in ["", "1", "{bo}-1", "{ann}-", "{ann}-0", "{ann}--1", "{ann}-103"] {
      expect editor.get("{path}?from={cursor}").body == editor.get(path).body
    }
  })
}

test "an entry keeps its time, and removing a student removes their history and nobody else's" {
  with_server(() => {
    (ann, bo) = (consenting_student("Ann"), consenting_student("Bo"))
    granted_at = adviser().get("/students/{bo}").text_at("consent_recorded.at")
    move_clock(-1h)
    expect put_consent(adviser(), ann, false).status() == 200
    withdrawn_at = put_consent(adviser(), bo, false).text_at("consent_recorded.at")
    expect stored_rows("past_decisions").size == 2

    expect adviser().delete("/students/{ann}").status() == 204
    expect stored_rows("past_decisions").size == 1
    history = adviser().get("/students/{bo}/consent/history")
    expect history.text_at("entries.0.at") == withdrawn_at
    expect history.text_at("entries.1.at") == granted_at
  })
}

test "only a decision that changes consent moves its version" {
  with_server(() => {
    (rivera, editor, ann) = (adviser(), new_editor("Eli"), new_student("Ann"))
    expect consent_status(ann) == "pending 0" and decisions(editor, ann).is_empty()
    expect put_consent(rivera, ann, true).int_at("consent_version") == 1
    expect put_consent(other_adviser(), ann, true, version: 7).int_at("consent_version") == 1
    expect decisions(editor, ann) == [(1, true, "rivera")]

    bo = new_student("Bo")
    expect put_consent(rivera, bo, false).status() == 200
    expect rivera.put("/students/{bo}/name", `{"name":"Beau"}`).int_at("consent_version") == 1
    expect rivera.put("/students/{bo}/minimum", `{"minimum":1}`).int_at("consent_version") == 1
    expect refusal(put_consent(rivera, bo, true)) == "409 stale_version"
    expect put_consent(rivera, bo, true, version: 1).status() == 200
  })
}

test "a grant that doesn't name a withdrawal changes nothing" {
  with_server(() => {
    (editor, ann) = (open_desk(), consenting_student("Ann"))
    approve(editor, 1, [ann])
    expect put_consent(adviser(), ann, false, version: 0).int_at("consent_version") == 2
    withdrawn = editor.get("/students/{ann}").body
    versions: List<Int?> = [none, 1, 3]
    for version in versions {
      late = put_consent(other_adviser(), ann, true, version)
      expect refusal(late) == "409 stale_version"
      expect late.text_at("message").contains("consent was withdrawn")
    }

    expect put_consent(editor, ann, true, version: 2).status() == 403
    expect consent_status(ann) == "withdrawn 2" and editor.get("/students/{ann}").body == withdrawn
    expect page_status(1) == "draft 4" and refusal(act(editor, 1, "finish")) == "409 no_consent"
  })
}

test "a grant that names a withdrawal replaces it and not the next, and the history has them all" {
  with_server(() => {
    (editor, okafor, ann) = (open_desk(), other_adviser(), consenting_student("Ann"))
    approve(editor, 1, [ann])
    expect put_consent(adviser(), ann, false).status() == 200
    expect put_consent(okafor, ann, true, version: 2).int_at("consent_version") == 3
    expect page_status(1) == "draft 4" and put_consent(adviser(), ann, false).status() == 200
    expect refusal(put_consent(okafor, ann, true, version: 2)) == "409 stale_version"
    expect decisions(editor, ann)
      == [(4, false, "rivera"), (3, true, "okafor"), (2, false, "rivera"), (1, true, "rivera")]

    history = editor.get("/students/{ann}/consent/history").body
    kill()
    start([])
    expect editor.get("/students/{ann}/consent/history").body == history
  })
}

fn send_decision(student: Str, granted: Bool, version: Str) -> Reply {
  adviser().put("/students/{student}/consent", "\{\"granted\": {granted}, \"version\": {version} }")
}

const odd_numbers: List<Text> = [
  "null", "0", "-1", "3", "2.0", "9223372036854775807", "18446744073709551618",
  "-99999999999999999999",
]

const not_numbers: List<Text> = [`"2"`, `""`, "1.5", "1e999", "true", "[2]", "\{}"]

test "no version gets a withdrawal refused, even one that isn't a number" {
  with_server(() => {
    for version in odd_numbers + not_numbers {
      ann = consenting_student("Ann")
      for _ in 0..2 {
        withdrawn = send_decision(ann, false, version)
        expect withdrawn.text_at("consent") == "withdrawn"
          and withdrawn.int_at("consent_version") == 2
      }
    }
  })
}

test "a grant's version has to be a whole number, which only matters after a withdrawal" {
  with_server(() => {
    for version in odd_numbers {
      ann = new_student("Ann")
      for _ in 0..2 {
        expect send_decision(ann, true, version).int_at("consent_version") == 1
      }

      for _ in 0..3 {
        expect put_consent(adviser(), ann, false).int_at("consent_version") == 2
      }

      reply = send_decision(ann, true, version)
      if version == "2.0" {
        expect reply.int_at("consent_version") == 3
      } else {
        expect refusal(reply) == "409 stale_version"
      }
    }

    bo = new_student("Bo")
    for version in not_numbers {
      reply = send_decision(bo, true, version)
      expect refusal(reply) == "400 bad_request" and reply.text_at("field") == "version"
    }

    expect adviser().get("/students/{bo}").text_at("consent") == "pending"
  })
}

test "a withdrawal that races a late grant always stands" {
  with_server(() => {
    ann = new_student("Ann")
    replies = simulate(only: [], () => tasks.map_index(2, i => {
      if i == 0 {
        put_consent(adviser(), ann, false)
      } else {
        put_consent(other_adviser(), ann, true, version: 0)
      }
    }))

    student = adviser().get("/students/{ann}")
    expect replies[0].status() == 200 and student.text_at("consent") == "withdrawn"
    was_grant_first = student.int_at("consent_version") == 2
    expect replies[1].status() == if was_grant_first { 200 } else { 409 }
  })
}

test "a retry of a grant doesn't replace a later withdrawal" {
  with_server(() => {
    (ann, okafor) = (new_student("Ann"), other_adviser().with_header("idempotency-key", "k"))
    for _ in 0..2 {
      expect put_consent(adviser(), ann, false).status() == 200
      expect put_consent(okafor, ann, true, version: 1).int_at("consent_version") == 2
    }

    student = adviser().get("/students/{ann}")
    expect student.text_at("consent") == "withdrawn" and student.int_at("consent_version") == 3
  })
}
