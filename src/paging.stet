// How a page's history and a student's are sent in parts.
import server/http

pub const entries_per_reply = 100

// `from` is the `next` of an earlier reply. Any other value starts from the newest entry.
pub data Cursor is http.Query { from: Text = "" }
