import server/scenarios
import ./desk { adviser, new_editor, start_spread, refusal, set_book, with_server }

with scenarios

test "only an adviser sets the budget, which is a whole number of signatures" {
  with_server(() => {
    editor = new_editor("Eli")
    expect set_book(editor, 8, 4).status() == 403
    expect refusal(set_book(adviser(), 10, 4)) == "400 uneven_budget"
    expect set_book(adviser(), 8, 0).status() == 400
    expect set_book(adviser(), 1_004, 4).status() == 400
    expect set_book(adviser(), 8, 4).status() == 200
    expect editor.get("/book").int_at("page_budget") == 8
  })
}

test "spreads stay within the budget" {
  with_server(() => {
    editor = new_editor("Eli")
    expect refusal(start_spread(editor, 0)) == "409 over_budget"
    expect set_book(adviser(), 8, 4).status() == 200
    for number in [-1, 5, Int.max_value()] {
      expect refusal(start_spread(editor, number)) == "409 over_budget"
    }

    expect start_spread(editor, 2).json_at("signatures") == "[1,2]"
    expect start_spread(editor, 4).status() == 200
    expect refusal(set_book(adviser(), 4, 4)) == "409 budget_too_small"

    expect editor.delete("/spreads/4").status() == 204
    expect editor.get("/spreads/4").status() == 404
    expect set_book(adviser(), 4, 4).status() == 200
    expect editor.get("/spreads/2").json_at("signatures") == "[1]"
    expect editor.get("/spreads").int_at("spreads.size") == 1
  })
}

test "the largest settings and title are accepted, and nothing larger" {
  with_server(() => {
    expect set_book(adviser(), 65, 65).status() == 400
    expect set_book(adviser(), 64, 64, minimum: 1_001).status() == 400
    expect set_book(adviser(), 1_001, 1).status() == 400
    expect set_book(adviser(), 1_000, 1).status() == 200
    expect set_book(adviser(), 64, 64, minimum: 1_000).status() == 200
    expect adviser().get("/book").body == `{"page_budget":64,"signature_size":64,"minimum":1000}`
    for (characters, status) in [(0, 400), (201, 400), (200, 200)] {
      details = json.object().put("title", "é".repeat(characters))
      expect adviser().put("/spreads/0", details.finish()).status() == status
    }
  })
}
