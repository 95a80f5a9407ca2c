// These tests break each rule in `State.rules` on purpose. The routes never do, so nothing else
// would notice if a rule were weakened or removed.
import ./access { editor_role }

// Returns the name of the first rule that this edit breaks.
fn broken_rule(before: State, role: Int, make_edit: fn(edit State)) -> Text? {
  var after = copy before, tx = saved_state.fake_tx("someone", Moment.epoch(), role)
  make_edit(edit after)
  saved_state.run_rules(before, after, edit tx)
  broken = try tx.broken_rule
  "{broken.text()}"
}

test "only an adviser changes the roster or the editors" {
  role = each(editor_role, adviser_role)
  changes_roster = each(true, false)
  broken = broken_rule(State {}, role, state => if changes_roster {
    state.students.put("ann", Student { name: "Ann" })
  } else {
    state.editors.put("eli", Editor { name: "Eli", token_hash: "" })
  })

  expect (broken is none) == (role == adviser_role)
}
