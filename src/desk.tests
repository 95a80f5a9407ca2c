// Helpers for the tests that run the real server on a simulated network, disk and clock.
import json
import server/scenarios { Reply, TestClient, as_user }
import ./main

pub fn with_server(scene: fn()) {
  scenarios.run(main.main, settings: ["ADVISER_TOKENS=rivera:a-long-token-for-rivera"], scene)
}

pub fn with_token(name: Str, token: Str) -> TestClient {
  as_user(name).with_header("authorization", "Bearer {token}")
}

pub fn adviser() -> TestClient { with_token("rivera", "a-long-token-for-rivera") }

pub fn new_editor(name: Str) -> TestClient {
  with_token(name, adviser().post("/editors", named(name)).text_at("token"))
}

fn named(name: Str) -> Text { json.object().put("name", name).finish() }

// The status and the code of a refusal, as in "409 over_budget".
pub fn refusal(reply: Reply) -> Text { "{reply.status()} {reply.text_at("error")}" }

pub fn set_book(client: TestClient, page_budget: Int, signature_size: Int) -> Reply {
  settings = json.object().put("page_budget", page_budget).put("signature_size", signature_size)
  client.put("/book", settings.finish())
}

pub fn start_spread(client: TestClient, number: Int) -> Reply {
  client.put("/spreads/{number}", `{"title":"Clubs"}`)
}
