// The rules that every change has to follow. Each is proved of every route, and is also tested
// before a change is saved.
part of state

pub State is saved_state.Stored {
  fn rules(before: State, after: State, edit tx: Tx) {
    State { students } = after  // A new table won't compile until it's listed here.
    is_adviser = tx.role >= adviser_role

    kept_roster = tx.keeps_rule(
      "only an adviser changes the roster",
      students.all_changes(before.students, (_, _, _) => is_adviser),
    )
    proved require kept_roster
  }
}
