import sha256
import tasks
import server/scenarios { anonymous, checkpoint, count_writes_containing, kill, start, wait }
import server/two_worlds
import ./desk {
  act, send_release, adviser, approve, consenting_student, refusal, new_editor, open_desk, put_page,
  stage_of, try_sheet, with_server, with_token,
}

with scenarios

test "an editor's token outlasts a crash, and stops working when the editor is removed" {
  with_server(() => {
    added = adviser().post("/editors", `{"name":"Eli"}`)
    (id, token) = (added.text_at("id"), added.text_at("token"))
    kill()
    start([])

    // The server knows the editor, and refuses them only for their role.
    expect with_token("eli", token).get("/editors").status() == 403
    listed = adviser().get("/editors")
    expect listed.text_at("editors.0.name") == "Eli" and not listed.contains(token)

    expect adviser().delete("/editors/{id}").status() == 204
    expect with_token("eli", token).get("/editors").status() == 401
    expect adviser().delete("/editors/{id}").status() == 404
  })
}

test "an editor can't add editors or students" {
  with_server(() => {
    editor = new_editor("Eli")
    expect editor.post(each("/editors", "/students"), `{"name":"Max"}`).status() == 403
  })
}

test "an editor who is removed partway through a request saves nothing" {
  with_server(() => {
    // `check_caller` stops a quick request. The server library itself drops a slow one.
    (upload_time, status) = each((400ms, 401), (10s, 503))
    editor = open_desk().with_slow_body(upload_time)
    id = adviser().get("/editors").text_at("editors.0.id")
    replies = tasks.map_index(2, i => {
      if i == 0 { return put_page(editor, 1, [], version: 0) }
      wait(upload_time / 2)
      adviser().delete("/editors/{id}")
    })

    expect replies.map(reply => reply.status()) == [status, 204] and stage_of(1) == "empty"
  })
}

test "a token is shown once, and is never saved or logged, and its hash is never shown" {
  with_server(() => {
    since = checkpoint()
    _ = open_desk()
    client = adviser().with_header("idempotency-key", "k")
    added = client.post("/editors", `{"name":"Max"}`)
    token = added.text_at("token")
    (editor, hash) = (with_token("max", token), codec.hex(sha256.sha256(token)))
    repeated = client.post("/editors", `{"name":"Max"}`)
    expect refusal(repeated) == "409 already_done"

    replies = [
      repeated,
      put_page(editor, 1, []),
      put_page(editor, 1, [], version: 0),
      editor.get("/pages/1/history"),
      editor.get("/editors"),
      adviser().get("/editors"),
      with_token("eve", hash).get("/book"),
    ]

    expect replies.map(reply => reply.status()) == [409, 200, 409, 200, 403, 200, 401]
    expect not added.contains(hash) and count_writes_containing(hash) > 0
    for secret in [token, hash, "a-long-token-for-rivera"] {
      expect not replies.any(reply => reply.contains(secret))
      expect since.places_reached(secret).is_empty()
      if secret != hash { expect count_writes_containing(secret) == 0 }
    }
  })
}

test "no reply to an editor or a stranger depends on another editor's token" {
  set_time_limit(5m)
  two_worlds.run(with_server, worlds => {
    (editor, ann) = (open_desk(), consenting_student("Ann"))
    approve(editor, 1, [ann])
    _ = worlds.secretly(
      owner: adviser(),
      outsiders: [editor, anonymous()],
      () => adviser().post("/editors", `{"name":"Max"}`),
    )

    for (outsider, status) in [(editor, 403), (anonymous(), 401)] {
      expect act(outsider, 1, "reopen").status() == status
      expect send_release(outsider, 1).status() == status
      expect try_sheet(outsider, "school_id,name | 7,Ann").status() == status
    }
  })
}

test "there's a limit on editors, and revoking one makes room" {
  set_time_limit(120s)
  with_server(() => {
    add_one = `{"name":"Eli"}`
    for _ in 0..1_000 { expect adviser().post("/editors", add_one).status() == 201 }
    expect refusal(adviser().post("/editors", add_one)) == "409 too_many_editors"
    id = adviser().get("/editors").text_at("editors.0.id")
    expect adviser().delete("/editors/{id}").status() == 204
    expect adviser().post("/editors", add_one).status() == 201
  })
}

test "a token that's sent in place of its editor's id isn't logged" {
  with_server(() => {
    since = checkpoint()
    token = adviser().post("/editors", `{"name":"Eli"}`).text_at("token")
    expect adviser().delete("/editors/{token}").status() == 404
    expect since.places_reached(token).is_empty()
  })
}
