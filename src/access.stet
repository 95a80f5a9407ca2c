// Who is calling, and what only an adviser may do.
import error
import server/auth
import server/config
import server/http
import server/saved_state { Tx }

pub const adviser_role = 1

// The caller of a route that's only for advisers.
pub type Adviser = http.Staff<Text>

pub fn sign_in(advisers: config.Tokens, request: http.SignInRequest) -> auth.SignIn<Text> {
  auth.by_proof(auth.verify_token(request.bearer(), advisers), adviser_role)
}

// Each change that's only for advisers begins with this, so that it's safe from any route.
pub fn check_adviser(tx: Tx) {
  if tx.role < adviser_role { fail error.forbidden() }
}
