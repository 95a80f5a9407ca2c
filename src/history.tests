fn tx_of(user: Str, role: Int) -> Tx { saved_state.fake_tx(user, Moment.epoch(), role) }

test "an editor's changes have a quota, and an adviser's don't" {
  var state = State {}
  (editor, adviser) = (tx_of("eli", access.editor_role), tx_of("eli", adviser_role))
  for _ in 1..max_changes_per_editor { record(edit state, editor, 1, :laid_out, :draft) }
  check_quota(state, editor)
  record(edit state, editor, 1, :laid_out, :draft)
  expect check_quota(state, editor) fails error.Error { status: 409, .. }
  check_quota(state, adviser)
  check_quota(state, tx_of("max", access.editor_role))
}
