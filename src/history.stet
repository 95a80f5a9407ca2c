// What has been done to each page, and by whom.
import error
import server/saved_state { Tx }
import ./access { adviser_role }
import ./state { Action, Entry, Note, Stage, State, Status }

// History is kept for good, so this stops one editor from filling the server.
const max_changes_per_editor = 100_000

// Refuses a change from someone who hasn't seen the page as it is now. That keeps one editor from
// overwriting another's tags, and an adviser from signing off on work that they haven't seen.
pub fn check_version(state: State, page: Int, seen: Int) {
  claim succeeds == (seen == state.version(page))

  if seen != state.version(page) {
    fail error.conflict("The page has changed since that version.", code: "stale_version")
  }
}

pub spec fn has_quota(state: State, tx: Tx) -> Bool {
  tx.role >= adviser_role or state.history.rows_with(it => it.author, tx.user_id).size() < 100_000
}

pub fn check_quota(state: State, tx: Tx) {
  claim succeeds == has_quota(state, tx)

  if tx.role < adviser_role
      and state.history.count_by(it => it.author, tx.user_id) >= max_changes_per_editor {
    fail error.conflict("You've made too many changes. Ask for a new token.", code: "over_quota")
  }
}

// Gives a page its new stage and its next version. Every change to a page ends with this.
pub fn record(
  edit state: State,
  tx: Tx,
  page: Int,
  action: Action,
  stage: Stage,
  take note: Note? = none,
  take student: Text? = none,
) {
  earlier = state.status(page)

  // The printer's copy is out of date from when the page reopens until it's released again.
  needs_recall = earlier.is_at_printer() and stage != :released
  status = Status { stage, version: earlier.version + 1, needs_recall }
  entry = Entry {
    action,
    stage,
    needs_recall,
    by: access.author(state, tx),
    at: tx.now,
    note,
    student,
    approved: if action == :signed_off { state.layout(page) } else { none },
  }

  state.history.insert((page, status.version), entry)
  state.statuses.put(page, status)
}
