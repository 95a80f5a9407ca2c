import server/scenarios
import ./desk {
  adviser, consenting_student, new_student, open_desk, put_consent, put_page, set_book, with_server,
}

with scenarios

test "only consenting students are short, and each page counts once, even as a draft" {
  with_server(() => {
    (editor, ann, bo) = (open_desk(), consenting_student("Ann"), consenting_student("Bo"))
    _ = new_student("Cy")
    expect set_book(adviser(), 8, 4, minimum: 2).status() == 200
    expect put_page(editor, 1, [ann, ann, bo]).status() == 200
    expect put_page(editor, 8, [bo]).status() == 200

    short = json.object().put("id", ann).put("name", "Ann").put("appearances", 1).put("minimum", 2)
    expect editor.get("/coverage").json_at("short") == "[{short.finish()}]"
    expect put_consent(adviser(), ann, false).status() == 200
    expect editor.get("/coverage").int_at("short.size") == 0
  })
}

test "a student's own minimum replaces the book's, until it's cleared" {
  with_server(() => {
    (editor, ann) = (open_desk(), consenting_student("Ann"))
    expect set_book(adviser(), 8, 4, minimum: 1).status() == 200
    path = "/students/{ann}/minimum"
    expect editor.put(path, `{"minimum":0}`).status() == 403
    expect adviser().put(path, `{"minimum":-1}`).status() == 400

    expect adviser().put(path, `{"minimum":0}`).int_at("minimum") == 0
    expect editor.get("/coverage").int_at("short.size") == 0
    expect adviser().put(path, `{"minimum":3}`).status() == 200
    expect editor.get("/coverage").int_at("short.0.minimum") == 3
    expect editor.delete(path).status() == 403
    expect adviser().delete(path).int_at("minimum") == 1
  })
}
