// Refusing query parameters that a write doesn't take.
import error
import url
import server/http { Request }

// Whether the request's query has no parameters but these.
pub fn has_only(request: Request, names: [Str]) -> Bool {
  (_, query) = request.target().cut('?')
  url.parse_query(query else "").all(param => names.has(param.name))
}

// The first input of each write that takes no query. The library would ignore one, so a write that
// was sent as a dry run would really happen.
pub type NoQuery {}

pub NoQuery is http.Input {
  source = :request
  fn read(request: Request, _name: Str) -> NoQuery {
    if not has_only(request, []) {
      fail error.bad_request("This route takes no query parameters.")
    }

    NoQuery {}
  }
}
