import tasks
import server/scenarios { kill, start, wait }
import ./desk { adviser, new_editor, open_desk, put_page, stage_of, with_server, with_token }

with scenarios

test "an editor's token outlasts a crash, and stops working when the editor is removed" {
  with_server(() => {
    added = adviser().post("/editors", `{"name":"Eli"}`)
    (id, token) = (added.text_at("id"), added.text_at("token"))
    kill()
    start([])

    // The server knows the editor, and refuses them only for their role.
    expect with_token("eli", token).get("/editors").status() == 403
    listed = adviser().get("/editors")
    expect listed.text_at("editors.0.name") == "Eli" and not listed.contains(token)

    expect adviser().delete("/editors/{id}").status() == 204
    expect with_token("eli", token).get("/editors").status() == 401
    expect adviser().delete("/editors/{id}").status() == 404
  })
}

test "an editor can't add editors or students" {
  with_server(() => {
    editor = new_editor("Eli")
    expect editor.post(each("/editors", "/students"), `{"name":"Max"}`).status() == 403
  })
}

test "an editor who is removed partway through a request saves nothing" {
  with_server(() => {
    // `check_caller` stops a quick request. The server library itself drops a slow one.
    (upload_time, status) = each((400ms, 401), (10s, 503))
    editor = open_desk().with_slow_body(upload_time)
    id = adviser().get("/editors").text_at("editors.0.id")
    replies = tasks.map_index(2, i => {
      if i == 0 { return put_page(editor, 1, [], version: 0) }
      wait(upload_time / 2)
      adviser().delete("/editors/{id}")
    })

    expect replies.map(reply => reply.status()) == [status, 204] and stage_of(1) == "empty"
  })
}
