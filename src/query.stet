// Refusing query parameters that a write doesn't take.
import url
import server/http { Request }

// Whether the request's query has no parameters but these.
pub fn has_only(request: Request, names: [Str]) -> Bool {
  (_, query) = request.target().cut('?')
  url.parse_query(query else "").all(param => names.has(param.name))
}
