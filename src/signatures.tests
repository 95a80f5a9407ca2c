import json
import tasks
import server/scenarios
import ./desk {
  act, adviser, approve, consenting_student, new_student, open_desk, put_consent, put_page, refusal,
  send_release, set_book, stage_of, stages, with_server,
}

with scenarios

test "only an adviser releases a signature, once every page in it is signed off" {
  with_server(() => {
    editor = open_desk()
    approve(editor, 1, [])
    for page in [2, 3] { expect put_page(editor, page, []).status() == 200 }
    expect act(editor, 3, "finish").status() == 200
    blocked = send_release(adviser(), 1)
    expect refusal(blocked) == "409 release_blocked"
    expect blocked.json_at("pages_not_signed_off") == "[2,3,4]"
    expect editor.get("/signatures/1").text_at("status") == "in_progress"

    for page in 2..=4 { approve(editor, page, []) }
    expect editor.get("/signatures").text_at("signatures.0.status") == "signed_off"
    expect send_release(editor, 1).status() == 403
    expect send_release(adviser(), 1).text_at("status") == "released"
    expect stages() == "released released released released empty empty empty empty"
    expect editor.get("/pages/4/history").text_at("entries.0.action") == "released"
    expect refusal(send_release(adviser(), 1)) == "409 already_released"
    for number in [0, 3, Int.max_value()] { expect send_release(adviser(), number).status() == 404 }
  })
}

test "a refusal says who is short, and a draft in another signature makes up for it" {
  with_server(() => {
    (editor, ann, bo) = (open_desk(), consenting_student("Ann"), consenting_student("Bo"))
    expect set_book(adviser(), 8, 4, minimum: 1).status() == 200
    for page in 1..=4 { approve(editor, page, [ann]) }
    blocked = send_release(adviser(), 1)
    expect refusal(blocked) == "409 release_blocked" and blocked.int_at("short.size") == 1
    expect blocked.text_at("short.0.name") == "Bo" and blocked.int_at("short.0.appearances") == 0

    expect put_page(editor, 7, [bo]).status() == 200
    expect send_release(adviser(), 1).status() == 200
  })
}

test "a refusal lists each student who is short once, with their own minimum, even if names tie" {
  with_server(() => {
    editor = open_desk()
    ids = ["Ann", "Ann", "Bo", "Cy"].map(name => consenting_student(name))
    _ = new_student("Di")
    expect set_book(adviser(), 8, 4, minimum: 2).status() == 200
    expect adviser().put("/students/{ids[1]}/minimum", `{"minimum":3}`).status() == 200
    expect put_consent(adviser(), ids[3], false).status() == 200
    approve(editor, 1, [ids[0], ids[1], ids[2]])
    approve(editor, 3, [ids[1], ids[2]])

    blocked = send_release(adviser(), 1)
    expect blocked.json_at("pages_not_signed_off") == "[2,4]"
    expect blocked.json_at("short") == json.encode([
      Shortfall { id: ids[0], name: "Ann", appearances: 1, minimum: 2 },
      Shortfall { id: ids[1], name: "Ann", appearances: 2, minimum: 3 },
    ])
  })
}

test "a release locks its half of a straddling spread, and the size of a signature" {
  with_server(() => {
    editor = open_desk()
    for page in 1..=4 { approve(editor, page, []) }
    expect send_release(adviser(), 1).status() == 200
    expect refusal(put_page(editor, 4, [])) == "409 page_released"
    expect refusal(act(editor, 4, "clear")) == "409 page_released"
    expect put_page(editor, 5, []).status() == 200
    spread = editor.get("/spreads/2")
    expect spread.text_at("pages.0.stage") == "released"
      and spread.text_at("pages.1.stage") == "draft"

    expect refusal(set_book(adviser(), 8, 8)) == "409 printing_started"
    expect set_book(adviser(), 12, 4).status() == 200
  })
}

test "of an edit and a release that race, only one succeeds" {
  with_server(() => {
    editor = open_desk()
    for page in 1..=4 { approve(editor, page, []) }
    replies = simulate(only: [], () => tasks.map_index(2, i => {
      if i == 0 { send_release(adviser(), 1) } else { put_page(editor, 2, [], version: 3) }
    }))

    expect replies.map(reply => reply.status()).sorted() == [200, 409]
    expect stage_of(2) == if replies[0].status() == 200 { "released" } else { "draft" }
  })
}

test "a withdrawal flags released pages for recall, until their signature is released again" {
  with_server(() => {
    (editor, ann) = (open_desk(), consenting_student("Ann"))
    for page in 1..=5 {
      approve(editor, page, if page >= 4 { [ann] } else { [] })
    }

    expect send_release(adviser(), 1).status() == 200

    withdrawn = put_consent(adviser(), ann, false)
    expect withdrawn.json_at("pages") == "[4,5]" and withdrawn.json_at("recalled_pages") == "[4]"
    expect stages() == "released released released draft draft empty empty empty"
    expect editor.get("/recalls").json_at("recalls") == `[{"page":4,"signature":1,"stage":"draft"}]`
    expect editor.get("/pages/4/history").json_at("entries.0.needs_recall") == "true"
    expect send_release(adviser(), 1).json_at("pages_not_signed_off") == "[4]"

    // None of these changes what the printer has.
    expect put_consent(adviser(), ann, true, version: 2).json_at("recalled_pages") == "[4]"
    expect act(editor, 4, "clear").json_at("needs_recall") == "true"
    approve(editor, 4, [])
    expect editor.get("/signatures/1").text_at("status") == "recalled"

    expect send_release(adviser(), 1).text_at("status") == "released"
    expect editor.get("/recalls").int_at("recalls.size") == 0
  })
}

test "a released page that an adviser reopens is recalled, and can't be cut from the book" {
  with_server(() => {
    editor = open_desk()
    for page in 5..=8 { approve(editor, page, []) }
    expect send_release(adviser(), 2).status() == 200
    for page in 5..=8 {
      expect act(adviser(), page, "reopen").json_at("needs_recall") == "true"
      expect act(editor, page, "clear").status() == 200
    }

    for spread in [3, 4] { expect editor.delete("/spreads/{spread}").status() == 204 }
    expect refusal(set_book(adviser(), 4, 4)) == "409 budget_too_small"
    expect refusal(set_book(adviser(), 8, 8)) == "409 printing_started"
    expect editor.get("/recalls").int_at("recalls.size") == 4
  })
}

test "a withdrawal that races a release either stops it or recalls the page" {
  with_server(() => {
    (editor, ann) = (open_desk(), consenting_student("Ann"))
    for page in 1..=4 {
      approve(editor, page, if page == 2 { [ann] } else { [] })
    }

    replies = simulate(only: [], () => tasks.map_index(2, i => {
      if i == 0 { send_release(adviser(), 1) } else { put_consent(adviser(), ann, false) }
    }))

    was_released = replies[0].status() == 200
    expect stage_of(2) == "draft"
    expect editor.get("/pages/2").json_at("needs_recall") == "{was_released}"
  })
}

test "a student's recalled pages are those that the printer has of them, whatever the draft shows" {
  with_server(() => {
    editor = open_desk()
    (ann, bo, cy) = (consenting_student("Ann"), consenting_student("Bo"), consenting_student("Cy"))
    for page in 1..=4 {
      approve(editor, page, if page == 2 { [ann, bo] } else { [] })
    }

    expect send_release(adviser(), 1).status() == 200
    expect put_consent(adviser(), ann, false).json_at("recalled_pages") == "[2]"

    // The editor swaps the photo for one of Cy, but the printer still has Ann and Bo.
    expect act(editor, 2, "clear").status() == 200
    approve(editor, 2, [cy])
    expect editor.get("/students/{ann}").json_at("recalled_pages") == "[2]"
    expect editor.get("/students/{cy}").json_at("recalled_pages") == "[]"
    expect refusal(adviser().delete("/students/{bo}")) == "409 still_tagged"
    expect put_consent(adviser(), bo, false).json_at("recalled_pages") == "[2]"
    expect stage_of(2) == "signed_off"

    expect send_release(adviser(), 1).status() == 200
    expect editor.get("/students/{ann}").json_at("recalled_pages") == "[]"
    expect adviser().delete("/students/{bo}").status() == 204
    expect put_consent(adviser(), cy, false).json_at("recalled_pages") == "[2]"
  })
}
