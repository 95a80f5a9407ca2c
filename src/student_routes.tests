import tasks
import server/scenarios { anonymous, kill, start }
import ./desk {
  act, adviser, approve, listed_ids, listed_names, load_students, new_editor, new_student,
  open_desk, open_small_desk, post_student, put_consent, put_page, put_school_id, refusal,
  release_small_book, with_server, with_token,
}

with scenarios

test "only an adviser's token adds a student" {
  with_server(() => {
    body = `{"name":"Ann"}`
    expect anonymous().post("/students", body).status() == 401
    expect with_token("eve", "a-long-token-for-nobody").post("/students", body).status() == 401
    expect adviser().post("/students", `{"name":" "}`).status() == 400
    added = adviser().post("/students", body)
    expect added.status() == 201 and added.text_at("name") == "Ann"
  })
}

test "a retry after a crash doesn't add a student twice" {
  with_server(() => {
    client = adviser().with_header("idempotency-key", "k")
    id = client.post("/students", `{"name":"Ann"}`).text_at("id")
    kill()
    start([])
    expect client.post("/students", `{"name":"Ann"}`).text_at("id") == id
  })
}

test "editors read the roster, and see which pages show a student" {
  with_server(() => {
    (editor, ann, bo) = (open_desk(), new_student("An"), new_student("Bo"))
    expect put_page(editor, 5, [ann, bo]).status() == 200
    expect put_page(editor, 2, [ann]).status() == 200
    expect editor.put("/students/{ann}/name", `{"name":"Ann"}`).status() == 403
    expect adviser().put("/students/{ann}/name", `{"name":"Ann"}`).status() == 200

    roster = editor.get("/students")
    expect roster.int_at("students.size") == 2 and roster.text_at("students.0.name") == "Ann"
    expect editor.get("/students/{ann}").json_at("pages") == "[2,5]"
    expect editor.get("/students/nobody").status() == 404
  })
}

test "a student stays on the roster while they're tagged" {
  with_server(() => {
    (editor, ann) = (open_desk(), new_student("Ann"))
    expect put_page(editor, 1, [ann]).status() == 200
    expect refusal(adviser().delete("/students/{ann}")) == "409 still_tagged"
    expect put_page(editor, 1, []).status() == 200
    expect editor.delete("/students/{ann}").status() == 403
    expect adviser().delete("/students/{ann}").status() == 204
    expect editor.get("/students").int_at("students.size") == 0
  })
}

test "a refused removal says whether the student is on a page, or only at the printer" {
  with_server(() => {
    editor = open_small_desk()
    [ann, bo] = load_students("1,Ann,yes | 2,Bo,yes") else panic("there are two")
    release_small_book(editor, [ann], [bo])
    expect act(adviser(), 2, "reopen").status() == 200
    tagged = adviser().delete("/students/{bo}")
    expect refusal(tagged) == "409 still_tagged"
    expect tagged.text_at("message") == "The student is still tagged on a page."

    expect put_page(editor, 2, []).status() == 200
    at_printer = adviser().delete("/students/{bo}")
    expect refusal(at_printer) == "409 still_tagged"
    expect at_printer.text_at("message") == "The printer still has the student on a recalled page."

    // Only his own reply says where he is.
    shown = adviser().get("/students/{bo}")
    expect shown.json_at("pages") == "[]" and shown.json_at("recalled_pages") == "[2]"
    expect shown.int_at("appearances") == 0
    expect not adviser().get("/students").body.contains("pages")
  })
}

test "of tagging a student and removing them at the same time, only one succeeds" {
  with_server(() => {
    (editor, ann) = (open_desk(), new_student("Ann"))
    replies = simulate(only: [], () => tasks.map_index(2, i => {
      if i == 0 {
        put_page(editor, 1, [ann], version: 0)
      } else {
        adviser().delete("/students/{ann}")
      }
    }))

    is_tagged = editor.get("/pages/1").int_at("students.size") == 1
    expect replies.map(reply => reply.status()) == if is_tagged { [200, 409] } else { [409, 204] }
    expect editor.get("/students/{ann}").status() == if is_tagged { 200 } else { 404 }
  })
}

test "a school id is 1 to 32 ASCII letters, digits or hyphens" {
  with_server(() => {
    ann = new_student("Ann")
    for bad in ["", " 7", "1 1", "a_b", "é", "٧", "7\n", "a".repeat(33)] {
      expect post_student("Bo", bad).status() == 400
      expect put_school_id(adviser(), ann, bad).status() == 400
    }

    for body in [`{}`, `{"school_id":null}`, `{"school_id":7}`] {
      expect adviser().put("/students/{ann}/school_id", body).status() == 400
    }

    expect not adviser().get("/students").body.contains("school_id")
    for good in ["7", "007", "-", "ab-1", "AB-1", "a".repeat(32)] {
      expect post_student("Bo", good).text_at("school_id") == good
    }
  })
}

test "a school id is one student's, until it's changed or they're removed" {
  with_server(() => {
    (editor, ann, bo) = (open_desk(), post_student("Ann", "7").text_at("id"), new_student("Bo"))
    expect put_school_id(editor, bo, "8").status() == 403
    expect put_school_id(adviser(), "nobody", "7").status() == 404
    kill()
    start([])
    expect refusal(post_student("Cy", "7")) == "409 school_id_taken"
    expect refusal(put_school_id(adviser(), bo, "7")) == "409 school_id_taken"
    expect put_school_id(adviser(), ann, "7").status() == 200

    expect put_school_id(adviser(), ann, "8").text_at("school_id") == "8"
    expect put_school_id(adviser(), bo, "7").status() == 200
    expect adviser().delete("/students/{ann}").status() == 204
    expect post_student("Cy", "8").status() == 201
  })
}

test "a school id from a sheet is taken too, until its student is removed" {
  with_server(() => {
    di = new_student("Di Fox")
    [_, cy] = load_students("9,Cy Orr,no") else panic("there are two")
    expect refusal(put_school_id(adviser(), di, "9")) == "409 school_id_taken"
    for _ in 0..2 { expect put_school_id(adviser(), di, "13").status() == 200 }
    expect refusal(post_student("Di", "13")) == "409 school_id_taken"
    expect adviser().delete("/students/{cy}").status() == 204
    expect post_student("Hal", "9").status() == 201
  })
}

test "a page's tags and a list of who is short have school ids, even after a crash" {
  with_server(() => {
    editor = open_small_desk()
    [ann, other_ann, bo] =
      load_students("007,Ann,yes | 7,Ann,yes | 8,Bo,yes") else panic("there are three")
    approve(editor, 1, [ann, other_ann])
    expect [0, 1].map(i => editor.get("/pages/1").text_at("students.{i}.school_id")) == ["007", "7"]
    expect adviser().put("/students/{bo}/minimum", `{"minimum":1}`).status() == 200
    short = editor.get("/coverage")
    expect short.int_at("short.size") == 1 and short.text_at("short.0.school_id") == "8"

    roster = editor.get("/students").body
    kill()
    start([])
    expect editor.get("/coverage").body == short.body and editor.get("/students").body == roster
  })
}

test "of two students who are given a school id at the same time, only one gets it" {
  with_server(() => {
    ann = new_student("Ann")
    replies = simulate(only: [], () => tasks.map_index(2, i => {
      if i == 0 { put_school_id(adviser(), ann, "7") } else { post_student("Bo", "7") }
    }))

    loser = if replies[0].status() == 200 { replies[1] } else { replies[0] }
    expect refusal(loser) == "409 school_id_taken"
    expect adviser().get("/students").body.count(`"school_id":"7"`) == 1
  })
}

test "a search keeps a part of a name in any ASCII case, or a whole school id, in roster order" {
  with_server(() => {
    (zoe, emile) = (post_student("Zoe Lee", "ab-1"), post_student("Émile", "Lee"))
    _ = new_student("Al 100%")
    expect put_consent(adviser(), zoe.text_at("id"), true).status() == 200
    expect put_consent(adviser(), emile.text_at("id"), false).status() == 200

    expect listed_names(adviser(), "?q=") == ["Zoe Lee", "Émile", "Al 100%"]
    expect listed_names(adviser(), "?q=Lee") == ["Zoe Lee", "Émile"]
    expect listed_names(adviser(), "?q=LEE") == ["Zoe Lee"]
    expect listed_names(adviser(), "?q=ab-1") == ["Zoe Lee"]
    expect listed_names(adviser(), "?q=AB-1").is_empty()
    expect listed_names(adviser(), "?q=ab").is_empty()
    expect listed_names(adviser(), "?q=%C3%89M") == ["Émile"]
    expect listed_names(adviser(), "?q=%C3%A9m").is_empty()
    expect listed_names(adviser(), "?q=E+l") == ["Zoe Lee"]
    expect listed_names(adviser(), "?q=%25") == ["Al 100%"]
    expect listed_names(adviser(), "?consent=pending") == ["Al 100%"]
    expect listed_names(adviser(), "?consent=granted") == ["Zoe Lee"]
    expect listed_names(adviser(), "?q=Lee&consent=withdrawn") == ["Émile"]
    expect listed_names(adviser(), "?q=Lee&consent=pending").is_empty()
    for bad in ["maybe", "", "Granted", "0"] {
      expect refusal(adviser().get("/students?consent={bad}")) == "400 bad_request"
    }
  })
}

test "an editor searches too, and finds each of two students who share a name" {
  with_server(() => {
    (editor, di) = (new_editor("Eli"), new_student("Di Fox"))
    [_, ann, other_ann, bo, cy] = load_students(
      `007,Ann Lee,yes | 7,Ann Lee,yes | 8,"Ruiz, Bo", | 9,Cy Orr,no`
    ) else panic("the roster should have five")
    expect listed_ids(editor, "?q=aNN") == [ann, other_ann]
    expect listed_ids(editor, "?q=007") == [ann] and listed_ids(editor, "?q=00").is_empty()
    expect listed_ids(editor, "?consent=pending") == [di, bo]
    expect not editor.get("/students?consent=pending").json_at("students.0").contains("school_id")
    expect listed_ids(editor, "?q=o&consent=withdrawn") == [cy]
    expect editor.get("/students?consent=maybe").status() == 400
  })
}
