// The rules that every change has to follow. Each is proved of every route, and is also tested
// before a change is saved.
part of state

pub State is saved_state.Stored {
  // An editor may be removed while one of their requests is under way.
  fn check_caller(self, user: saved_state.AppUser, _now: Moment) {
    if user.key_hash is not none and not @editors.has(user.id) {
      fail error.new(401, code: "token_revoked")
    }
  }

  fn rules(before: State, after: State, edit tx: Tx) {
    State { editors, students } = after  // A new table won't compile until it's listed here.
    is_adviser = tx.role >= adviser_role

    kept_roster = tx.keeps_rule(
      "only an adviser changes the roster or the editors",
      students.all_changes(before.students, (_, _, _) => is_adviser)
        and editors.all_changes(before.editors, (_, _, _) => is_adviser),
    )
    proved require kept_roster
  }
}
