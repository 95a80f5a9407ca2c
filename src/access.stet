// Who is calling, and what only an adviser may do.
import codec
import error
import server/auth
import server/config
import server/http
import server/saved_state { Tx }
import ./state { Author, database, State }

pub const editor_role = 0
pub const adviser_role = 1

// The caller of a route that's only for advisers.
pub type Adviser = http.Staff<Text>

// Advisers come from a setting, and editors from the store.
pub fn sign_in(advisers: config.Tokens, request: http.SignInRequest) -> auth.SignIn<Text> {
  if auth.verify_token(request.bearer(), advisers) is some(proof) {
    return auth.by_proof(proof, adviser_role)
  }

  auth.by_hash(request.bearer(), hash => {
    (id, _) =
      database.state().editors.find(it => it.token_hash, codec.hex(hash)) else return :unknown
    :found(id, editor_role)
  })
}

// Each change that's only for advisers begins with this, so that it's safe from any route.
pub fn check_adviser(tx: Tx) {
  if tx.role < adviser_role { fail error.forbidden() }
}

// Who is making this change. An adviser's id is their name.
pub fn author(state: State, tx: Tx) -> Author {
  Author { id: tx.user_id, name: state.editors.get(tx.user_id)?.name else tx.user_id }
}
