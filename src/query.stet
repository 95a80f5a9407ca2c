// Refusing query parameters that a write doesn't take. The library would ignore them, so a write
// that was meant as a dry run would really happen.
import error
import url
import server/http { Request }

// The parameters that a write takes.
pub trait Parameters {
  const names: [Str]
  refusal() -> error.Error
}

// An input of every write, which refuses a query that has any parameters but T's.
pub type Only<T> {}

pub Only<T: Parameters> is http.Input {
  source = :request
  fn read(request: Request, _name: Str) -> Only<T> {
    if not has_only(request, T.names) { fail T.refusal() }
    Only {}
  }
}

// The first input of each write that takes no query.
pub type NoQuery = Only<NoParameters>

pub type NoParameters {}

pub NoParameters is Parameters {
  names = []
  fn refusal() -> error.Error { error.bad_request("This route takes no query parameters.") }
}

// Whether the request's query has no parameters but these.
pub fn has_only(request: Request, names: [Str]) -> Bool {
  (_, query) = request.target().cut('?')
  url.parse_query(query else "").all(param => names.has(param.name))
}
