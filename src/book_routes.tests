import server/scenarios { kill, start }
import ./desk {
  adviser, load_students, new_editor, open_small_desk, page_status, refusal, release_small_book,
  set_book, start_spread, with_server,
}

with scenarios

test "only an adviser sets the budget, which is a whole number of signatures" {
  with_server(() => {
    editor = new_editor("Eli")
    expect set_book(editor, 8, 4).status() == 403
    expect refusal(set_book(adviser(), 10, 4)) == "400 uneven_budget"
    expect set_book(adviser(), 8, 0).status() == 400
    expect set_book(adviser(), 1_004, 4).status() == 400
    expect set_book(adviser(), 8, 4).status() == 200
    expect editor.get("/book").int_at("page_budget") == 8
  })
}

test "spreads stay within the budget" {
  with_server(() => {
    editor = new_editor("Eli")
    expect refusal(start_spread(editor, 0)) == "409 over_budget"
    expect set_book(adviser(), 8, 4).status() == 200
    for number in [-1, 5, Int.max_value()] {
      expect refusal(start_spread(editor, number)) == "409 over_budget"
    }

    expect start_spread(editor, 2).json_at("signatures") == "[1,2]"
    expect start_spread(editor, 4).status() == 200
    expect refusal(set_book(adviser(), 4, 4)) == "409 budget_too_small"

    expect editor.delete("/spreads/4").status() == 204
    expect editor.get("/spreads/4").status() == 404
    expect set_book(adviser(), 4, 4).status() == 200
    expect editor.get("/spreads/2").json_at("signatures") == "[1]"
    expect editor.get("/spreads").int_at("spreads.size") == 1
  })
}

test "a released spread takes a new title, which is kept and recalls nothing" {
  with_server(() => {
    editor = open_small_desk()
    [ann, bo] = load_students("1,Ann,yes | 2,Bo,yes") else panic("there are two")
    release_small_book(editor, [ann], [bo])
    expect editor.put("/spreads/1", `{"title":"Sports"}`).status() == 200
    kill()
    start([])

    spreads = adviser().get("/spreads")
    expect [0, 1].map(i => spreads.text_at("spreads.{i}.title")) == ["Clubs", "Sports"]
    for page in 1..=2 {
      expect page_status(page) == "released 4"
      expect adviser().get("/pages/{page}").json_at("needs_recall") == "false"
    }
  })
}

test "the largest settings and title are accepted, and nothing larger" {
  with_server(() => {
    expect set_book(adviser(), 65, 65).status() == 400
    expect set_book(adviser(), 64, 64, minimum: 1_001).status() == 400
    expect set_book(adviser(), 1_001, 1).status() == 400
    expect set_book(adviser(), 1_000, 1).status() == 200
    expect set_book(adviser(), 64, 64, minimum: 1_000).status() == 200
    expect adviser().get("/book").body == `{"page_budget":64,"signature_size":64,"minimum":1000}`
    for (characters, status) in [(0, 400), (201, 400), (200, 200)] {
      details = json.object().put("title", "é".repeat(characters))
      expect adviser().put("/spreads/0", details.finish()).status() == status
    }
  })
}
