import tasks
import server/scenarios { kill, start }
import ./desk {
  act, adviser, approve, consenting_student, has_no_layout, history_entry, load_students,
  new_editor, new_student, open_desk, open_small_desk, other_adviser, page_status, put_consent,
  put_page, refusal, release_small_book, send_release, set_book, stage_of, version_of, with_server,
}

with scenarios

test "an editor lays out a page, and tags each student once" {
  with_server(() => {
    (editor, ann, bo) = (open_desk(), new_student("Ann"), new_student("Bo"))
    expect put_page(editor, 3, [bo, ann, bo]).status() == 200
    page = adviser().get("/pages/3")
    expect page.text_at("content") == "Chess club" and page.int_at("signature") == 1
    expect page.int_at("students.size") == 2 and page.text_at("students.1.name") == "Ann"
    expect editor.get("/pages/2").int_at("students.size") == 0
    expect refusal(put_page(editor, 3, ["nobody"])) == "409 unknown_student"
  })
}

test "a page has to be within the budget, and in a spread that's been started" {
  with_server(() => {
    editor = open_desk()
    for page in [0, 9] {
      expect refusal(put_page(editor, page, [], version: 0)) == "409 over_budget"
      expect editor.get("/pages/{page}").status() == 404
    }

    expect editor.delete("/spreads/4").status() == 204
    expect refusal(put_page(editor, 8, [])) == "409 no_spread"
  })
}

test "a page has to be cleared before its spread is removed, or the budget is cut" {
  with_server(() => {
    editor = open_desk()
    expect put_page(editor, 5, []).status() == 200
    expect refusal(editor.delete("/spreads/2")) == "409 spread_not_empty"

    // Spread 2 would still have page 4, so only page 5 is in the way.
    for spread in [3, 4] { expect editor.delete("/spreads/{spread}").status() == 204 }
    expect refusal(set_book(adviser(), 4, 4)) == "409 budget_too_small"

    expect act(editor, 5, "clear").status() == 200
    expect set_book(adviser(), 4, 4).status() == 200
    expect editor.delete("/spreads/2").status() == 204
  })
}

test "when two editors change the same version of a page, only one succeeds" {
  with_server(() => {
    editors = [open_desk(), new_editor("Max")]
    replies =
      simulate(only: [], () => tasks.map_index(2, i => put_page(editors[i], 1, [], version: 0)))
    expect replies.map(reply => reply.status()).sorted() == [200, 409]
  })
}

test "history says who did what, even after the page is cleared and its editor is removed" {
  with_server(() => {
    editor = open_desk()
    expect put_page(editor, 1, []).int_at("version") == 1
    expect refusal(act(adviser(), 1, "clear", version: 0)) == "409 stale_version"
    expect act(adviser(), 1, "clear").int_at("version") == 2
    editor_id = adviser().get("/editors").text_at("editors.0.id")
    expect adviser().delete("/editors/{editor_id}").status() == 204

    history = adviser().get("/pages/1/history")
    expect history.int_at("entries.size") == 2
    expect history.text_at("entries.0.action") == "cleared"
    expect history.text_at("entries.0.by.name") == "rivera"
    expect history.text_at("entries.1.action") == "laid_out"
    expect history.text_at("entries.1.by.name") == "Eli"
    expect adviser().get("/pages/9/history").status() == 404
  })
}

test "a signoff's entry keeps the page's tags in order, and can be sent back to restore the page" {
  with_server(() => {
    editor = open_desk()
    (ann, bo, cy) = (consenting_student("Ann"), consenting_student("Bo"), consenting_student("Cy"))
    approve(editor, 1, [bo, cy, ann, bo])
    approved = editor.get("/pages/1")
    expect put_page(editor, 1, [], content: "A mistake").status() == 200

    history = editor.get("/pages/1/history")
    expect history.json_at("entries.1.students") == json.encode([bo, cy, ann])
    students = json.decode<List<Text>>(history.json_at("entries.1.students"))
    restored = put_page(editor, 1, students, content: history.text_at("entries.1.content"))
    expect restored.text_at("stage") == "draft" and restored.text_at("content") == "Chess club"
    expect restored.json_at("students") == approved.json_at("students")
  })
}

data Approved is Json { content: Text, students: List<Text> }

fn approved_at(version: Int) -> Approved { json.decode<Approved>(history_entry(1, version)) }

test "a signoff's entry outlasts its page's layout, and isn't an appearance" {
  with_server(() => {
    (editor, ann) = (open_desk(), consenting_student("Ann"))
    approve(editor, 1, [ann])
    expect act(editor, 1, "clear").status() == 200
    signoff = approved_at(3)
    expect signoff == Approved { content: "Chess club", students: [ann] }
    expect [1, 2, 4].all(version => has_no_layout(history_entry(1, version)))
    expect editor.get("/students/{ann}").int_at("appearances") == 0

    expect put_page(editor, 1, signoff.students, 4, signoff.content).status() == 200
    expect page_status(1) == "draft 5"
  })
}

test "a signoff's entry outlasts the students who are in it, and is kept even if it was blank" {
  with_server(() => {
    (editor, ann) = (open_desk(), consenting_student("Ann"))
    for _ in 0..2 { approve(editor, 1, [ann]) }
    expect put_consent(adviser(), ann, false).status() == 200
    expect put_page(editor, 1, [], content: "").status() == 200
    expect act(editor, 1, "finish").status() == 200
    expect act(other_adviser(), 1, "signoff").status() == 200
    expect adviser().delete("/students/{ann}").status() == 204
    kill()
    start([])

    expect editor.get("/students/{ann}/consent/history").status() == 404
    chess_club = Approved { content: "Chess club", students: [ann] }
    expect approved_at(3) == chess_club and approved_at(6) == chess_club
    expect approved_at(10) == Approved { content: "", students: [] }
    expect refusal(put_page(editor, 1, chess_club.students, 10, chess_club.content))
      == "409 unknown_student"
  })
}

test "a long history comes in parts" {
  with_server(() => {
    editor = open_desk()
    for version in 0..101 { expect put_page(editor, 1, [], version).status() == 200 }
    first = editor.get("/pages/1/history")
    expect first.int_at("entries.size") == 100 and first.int_at("entries.0.version") == 101
    rest = editor.get("/pages/1/history?from={first.text_at("next")}")
    expect rest.int_at("entries.size") == 1 and rest.int_at("entries.0.version") == 1
  })
}

test "a cursor that isn't ours starts a history again" {
  with_server(() => {
    release_small_book(open_small_desk(), [], [])
    history = adviser().get("/pages/1/history?from=nonsense")
    expect history.int_at("entries.size") == 4
    expect history.body == adviser().get("/pages/1/history").body
  })
}

test "only an adviser signs off, and only on a finished page" {
  with_server(() => {
    editor = open_desk()
    expect stage_of(1) == "empty" and act(editor, 1, "finish").status() == 404
    expect put_page(editor, 1, []).text_at("stage") == "draft"
    expect refusal(act(adviser(), 1, "signoff")) == "409 not_awaiting_signoff"
    expect act(editor, 1, "finish").text_at("stage") == "finished"
    expect act(editor, 1, "signoff").status() == 403
    expect act(adviser(), 1, "signoff").text_at("stage") == "signed_off"
    expect refusal(act(editor, 1, "finish")) == "409 already_finished"
  })
}

test "an edit undoes a signoff, and an adviser can't sign off on an edit that they haven't seen" {
  with_server(() => {
    editor = open_desk()
    approve(editor, 1, [])
    expect put_page(editor, 1, []).text_at("stage") == "draft"
    seen = act(editor, 1, "finish").int_at("version")

    expect put_page(editor, 1, []).status() == 200 and act(editor, 1, "finish").status() == 200
    expect refusal(act(adviser(), 1, "signoff", seen)) == "409 stale_version"
  })
}

test "every change to a page has to name its current version" {
  with_server(() => {
    editor = open_desk()
    expect put_page(editor, 1, []).int_at("version") == 1
    for action in ["finish", "signoff", "reopen", "clear"] {
      current = version_of(1)
      for other in [0, current - 1, current + 1, -1, Int.max_value()] {
        expect refusal(put_page(editor, 1, [], other)) == "409 stale_version"
        expect refusal(act(adviser(), 1, action, other)) == "409 stale_version"
      }

      expect act(adviser(), 1, action, current).int_at("version") == current + 1
    }
  })
}

test "an adviser sends a page back with a note" {
  with_server(() => {
    editor = open_desk()
    approve(editor, 1, [])
    expect act(editor, 1, "reopen").status() == 403
    reopened = adviser().post("/pages/1/reopen", `{"version":3,"note":"Fix the caption."}`)
    expect reopened.text_at("stage") == "draft"
    expect editor.get("/pages/1/history").text_at("entries.0.note") == "Fix the caption."
    expect refusal(act(adviser(), 1, "reopen")) == "409 already_open"
  })
}

test "a signoff's note is in its own entry and no other" {
  with_server(() => {
    editor = open_small_desk()
    [ann, bo] = load_students("1,Ann,yes | 2,Bo,yes") else panic("there are two")
    expect put_page(editor, 1, [ann]).status() == 200 and act(editor, 1, "finish").status() == 200
    review = `{"version":2,"note":"Checked the faces."}`
    expect adviser().post("/pages/1/signoff", review).status() == 200
    approve(editor, 2, [bo])
    expect send_release(adviser(), 1).status() == 200

    history = adviser().get("/pages/1/history")
    expect history.int_at("entries.size") == 4 and not history.body.contains(`"next"`)
    expect history.int_at("entries.1.version") == 3
      and history.text_at("entries.1.action") == "signed_off"
    expect history.text_at("entries.1.note") == "Checked the faces."
    expect history.body.count(`"note"`) == 1
    expect not adviser().get("/pages/2/history").body.contains(`"note"`)
  })
}

test "the largest page and note are accepted, and nothing larger" {
  with_server(() => {
    (editor, ann) = (open_desk(), new_student("Ann"))

    // JSON takes six bytes for each of these characters.
    for (bytes, tags, status) in [(10_001, 1, 400), (1, 1_001, 400), (10_000, 1_000, 200)] {
      layout = json.object().put("version", 0).put("content", "{Char(u8(1))}".repeat(bytes))
      body = layout.put("students", List.filled(tags, ann)).finish()
      expect editor.put("/pages/1", body).status() == status
    }

    approve(editor, 2, [])
    for (characters, status) in [(1_001, 400), (1_000, 200)] {
      review = json.object().put("version", 3).put("note", "é".repeat(characters))
      expect adviser().post("/pages/2/reopen", review.finish()).status() == status
    }
  })
}
