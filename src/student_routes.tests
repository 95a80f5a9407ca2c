import server/scenarios { anonymous, kill, start }
import ./desk { adviser, with_server, with_token }

with scenarios

test "only an adviser's token adds a student" {
  with_server(() => {
    body = `{"name":"Ann"}`
    expect anonymous().post("/students", body).status() == 401
    expect with_token("eve", "a-long-token-for-nobody").post("/students", body).status() == 401
    expect adviser().post("/students", `{"name":" "}`).status() == 400
    added = adviser().post("/students", body)
    expect added.status() == 201 and added.text_at("name") == "Ann"
  })
}

test "a retry after a crash doesn't add a student twice" {
  with_server(() => {
    client = adviser().with_header("idempotency-key", "k")
    id = client.post("/students", `{"name":"Ann"}`).text_at("id")
    kill()
    start([])
    expect client.post("/students", `{"name":"Ann"}`).text_at("id") == id
  })
}
