import tasks
import server/scenarios { anonymous, kill, start }
import ./desk {
  act, adviser, load_students, new_student, open_desk, open_small_desk, post_student, put_consent,
  put_page, put_school_id, refusal, release_small_book, with_server, with_token,
}

with scenarios

test "only an adviser's token adds a student" {
  with_server(() => {
    body = `{"name":"Ann"}`
    expect anonymous().post("/students", body).status() == 401
    expect with_token("eve", "a-long-token-for-nobody").post("/students", body).status() == 401
    expect adviser().post("/students", `{"name":" "}`).status() == 400
    added = adviser().post("/students", body)
    expect added.status() == 201 and added.text_at("name") == "Ann"
  })
}

test "a retry after a crash doesn't add a student twice" {
  with_server(() => {
    client = adviser().with_header("idempotency-key", "k")
    id = client.post("/students", `{"name":"Ann"}`).text_at("id")
    kill()
    start([])
    expect client.post("/students", `{"name":"Ann"}`).text_at("id") == id
  })
}

test "editors read the roster, and see which pages show a student" {
  with_server(() => {
    (editor, ann, bo) = (open_desk(), new_student("An"), new_student("Bo"))
    expect put_page(editor, 5, [ann, bo]).status() == 200
    expect put_page(editor, 2, [ann]).status() == 200
    expect editor.put("/students/{ann}/name", `{"name":"Ann"}`).status() == 403
    expect adviser().put("/students/{ann}/name", `{"name":"Ann"}`).status() == 200

    roster = editor.get("/students")
    expect roster.int_at("students.size") == 2 and roster.text_at("students.0.name") == "Ann"
    expect editor.get("/students/{ann}").json_at("pages") == "[2,5]"
    expect editor.get("/students/nobody").status() == 404
  })
}

test "a student stays on the roster while they're tagged" {
  with_server(() => {
    (editor, ann) = (open_desk(), new_student("Ann"))
    expect put_page(editor, 1, [ann]).status() == 200
    expect refusal(adviser().delete("/students/{ann}")) == "409 still_tagged"
    expect put_page(editor, 1, []).status() == 200
    expect editor.delete("/students/{ann}").status() == 403
    expect adviser().delete("/students/{ann}").status() == 204
    expect editor.get("/students").int_at("students.size") == 0
  })
}

test "a refused removal says whether the student is on a page, or only at the printer" {
  with_server(() => {
    editor = open_small_desk()
    [ann, bo] = load_students("1,Ann,yes | 2,Bo,yes") else panic("there are two")
    release_small_book(editor, [ann], [bo])
    expect act(adviser(), 2, "reopen").status() == 200
    tagged = adviser().delete("/students/{bo}")
    expect refusal(tagged) == "409 still_tagged"
    expect tagged.text_at("message") == "The student is still tagged on a page."

    expect put_page(editor, 2, []).status() == 200
    at_printer = adviser().delete("/students/{bo}")
    expect refusal(at_printer) == "409 still_tagged"
    expect at_printer.text_at("message") == "The printer still has the student on a recalled page."

    // Only his own reply says where he is.
    shown = adviser().get("/students/{bo}")
    expect shown.json_at("pages") == "[]" and shown.json_at("recalled_pages") == "[2]"
    expect shown.int_at("appearances") == 0
    expect not adviser().get("/students").body.contains("pages")
  })
}

test "of tagging a student and removing them at the same time, only one succeeds" {
  with_server(() => {
    (editor, ann) = (open_desk(), new_student("Ann"))
    replies = simulate(only: [], () => tasks.map_index(2, i => {
      if i == 0 {
        put_page(editor, 1, [ann], version: 0)
      } else {
        adviser().delete("/students/{ann}")
      }
    }))

    is_tagged = editor.get("/pages/1").int_at("students.size") == 1
    expect replies.map(reply => reply.status()) == if is_tagged { [200, 409] } else { [409, 204] }
    expect editor.get("/students/{ann}").status() == if is_tagged { 200 } else { 404 }
  })
}

test "a school id is 1 to 32 ASCII letters, digits or hyphens" {
  with_server(() => {
    ann = new_student("Ann")
    for bad in ["", " 7", "1 1", "a_b", "é", "٧", "7\n", "a".repeat(33)] {
      expect post_student("Bo", bad).status() == 400
      expect put_school_id(adviser(), ann, bad).status() == 400
    }

    for body in [`{}`, `{"school_id":null}`, `{"school_id":7}`] {
      expect adviser().put("/students/{ann}/school_id", body).status() == 400
    }

    expect not adviser().get("/students").body.contains("school_id")
    for good in ["7", "007", "-", "ab-1", "AB-1", "a".repeat(32)] {
      expect post_student("Bo", good).text_at("school_id") == good
    }
  })
}

test "a school id is one student's, until it's changed or they're removed" {
  with_server(() => {
    (editor, ann, bo) = (open_desk(), post_student("Ann", "7").text_at("id"), new_student("Bo"))
    expect put_school_id(editor, bo, "8").status() == 403
    expect put_school_id(adviser(), "nobody", "7").status() == 404
    kill()
    start([])
    expect refusal(post_student("Cy", "7")) == "409 school_id_taken"
    expect refusal(put_school_id(adviser(), bo, "7")) == "409 school_id_taken"
    expect put_school_id(adviser(), ann, "7").status() == 200

    expect put_school_id(adviser(), ann, "8").text_at("school_id") == "8"
    expect put_school_id(adviser(), bo, "7").status() == 200
    expect adviser().delete("/students/{ann}").status() == 204
    expect post_student("Cy", "8").status() == 201
  })
}

test "of two students who are given a school id at the same time, only one gets it" {
  with_server(() => {
    ann = new_student("Ann")
    replies = simulate(only: [], () => tasks.map_index(2, i => {
      if i == 0 { put_school_id(adviser(), ann, "7") } else { post_student("Bo", "7") }
    }))

    loser = if replies[0].status() == 200 { replies[1] } else { replies[0] }
    expect refusal(loser) == "409 school_id_taken"
    expect adviser().get("/students").body.count(`"school_id":"7"`) == 1
  })
}

// The names that a search finds, separated by commas.
fn found(query: Str) -> Text {
  reply = adviser().get("/students?{query}")
  List.filled_by(reply.int_at("students.size"), i => reply.text_at("students.{i}.name")).join(",")
}

test "a search keeps a part of a name in any ASCII case, or a whole school id, in roster order" {
  with_server(() => {
    (zoe, emile) = (post_student("Zoe Lee", "ab-1"), post_student("Émile", "Lee"))
    _ = new_student("Al 100%")
    expect put_consent(adviser(), zoe.text_at("id"), true).status() == 200
    expect put_consent(adviser(), emile.text_at("id"), false).status() == 200

    expect found("q=") == "Zoe Lee,Émile,Al 100%"
    expect found("q=Lee") == "Zoe Lee,Émile" and found("q=LEE") == "Zoe Lee"
    expect found("q=ab-1") == "Zoe Lee" and found("q=AB-1") == "" and found("q=ab") == ""
    expect found("q=%C3%89M") == "Émile" and found("q=%C3%A9m") == ""
    expect found("q=E+l") == "Zoe Lee" and found("q=%25") == "Al 100%"
    expect found("consent=pending") == "Al 100%" and found("consent=granted") == "Zoe Lee"
    expect found("q=Lee&consent=withdrawn") == "Émile" and found("q=Lee&consent=pending") == ""
    for bad in ["maybe", "", "Granted", "0"] {
      expect refusal(adviser().get("/students?consent={bad}")) == "400 bad_request"
    }
  })
}
