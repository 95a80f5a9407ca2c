test "the roster has a limit" {
  var state = State {}, tx = saved_state.fake_tx("rivera", Moment.epoch(), access.adviser_role)
  for _ in 0..max_students { _ = add(edit state, edit tx, Student { name: "Ann" }) }
  expect add(edit state, edit tx, Student { name: "Bo" }) fails error.Error { status: 409, .. }
}
