import server/scenarios
import ./desk { act, adviser, new_student, open_desk, put_page, refusal, set_book, with_server }

with scenarios

test "an editor lays out a page, and tags each student once" {
  with_server(() => {
    (editor, ann, bo) = (open_desk(), new_student("Ann"), new_student("Bo"))
    expect put_page(editor, 3, [bo, ann, bo]).status() == 200
    page = adviser().get("/pages/3")
    expect page.text_at("content") == "Chess club" and page.int_at("signature") == 1
    expect page.int_at("students.size") == 2 and page.text_at("students.1.name") == "Ann"
    expect editor.get("/pages/2").int_at("students.size") == 0
    expect refusal(put_page(editor, 3, ["nobody"])) == "409 unknown_student"
  })
}

test "a page has to be within the budget, and in a spread that's been started" {
  with_server(() => {
    editor = open_desk()
    for page in [0, 9] {
      expect refusal(put_page(editor, page, [])) == "409 over_budget"
      expect editor.get("/pages/{page}").status() == 404
    }

    expect editor.delete("/spreads/4").status() == 204
    expect refusal(put_page(editor, 8, [])) == "409 no_spread"
  })
}

test "a page has to be cleared before its spread is removed, or the budget is cut" {
  with_server(() => {
    editor = open_desk()
    expect put_page(editor, 5, []).status() == 200
    expect refusal(editor.delete("/spreads/2")) == "409 spread_not_empty"

    // Spread 2 would still have page 4, so only page 5 is in the way.
    for spread in [3, 4] { expect editor.delete("/spreads/{spread}").status() == 204 }
    expect refusal(set_book(adviser(), 4, 4)) == "409 budget_too_small"

    expect act(editor, 5, "clear").status() == 200
    expect set_book(adviser(), 4, 4).status() == 200
    expect editor.delete("/spreads/2").status() == 204
  })
}
