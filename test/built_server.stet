// What the scripts need to run the built server and call it.
import exec
import settings
import web

const token: Literal = "a-long-token-for-rivera"

pub fn adviser() -> web.Client {
  url = settings.url("URL") else panic("URL isn't set")
  web.Client { site: web.site(url), auth: web.bearer_from_secret(token, url) }
}

// Starts the server, and waits until it says that it's ready.
pub fn start() -> exec.Child {
  program = settings.program("PROGRAM") else panic("PROGRAM isn't set")
  options = exec.Start {
    output: :pipe,
    error: :inherit,
    settings: [exec.EnvVar { name: "ADVISER_TOKENS", value: "rivera:{token}" }],
    overrides: exec.any_environment(),
  }

  :started(server) = exec.start(program, options) else panic("the server didn't start")
  if Exec.stream(server, :output)?.next() is none { panic("the server didn't start") }
  server
}

// This fails unless the status is a 2xx.
pub fn send(api: web.Client, method: Str, path: Url, body: Str) -> web.Response {
  api.request(path, web.Request { method, body: :bytes("application/json", body) })
}
