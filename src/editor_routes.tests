import server/scenarios { kill, start }
import ./desk { adviser, new_editor, with_server, with_token }

with scenarios

test "an editor's token outlasts a crash, and stops working when the editor is removed" {
  with_server(() => {
    added = adviser().post("/editors", `{"name":"Eli"}`)
    (id, token) = (added.text_at("id"), added.text_at("token"))
    kill()
    start([])

    // The server knows the editor, and refuses them only for their role.
    expect with_token("eli", token).get("/editors").status() == 403
    listed = adviser().get("/editors")
    expect listed.text_at("editors.0.name") == "Eli" and not listed.contains(token)

    expect adviser().delete("/editors/{id}").status() == 204
    expect with_token("eli", token).get("/editors").status() == 401
    expect adviser().delete("/editors/{id}").status() == 404
  })
}

test "an editor can't add editors or students" {
  with_server(() => {
    editor = new_editor("Eli")
    expect editor.post(each("/editors", "/students"), `{"name":"Max"}`).status() == 403
  })
}
