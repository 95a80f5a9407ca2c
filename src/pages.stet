// A page's way from layout to signoff. Each step takes the version that its caller last saw.
import error
import server/saved_state { Tx }
import ./access
import ./history
import ./state { Layout, Note, State }

// Replaces what's on a page. That makes it a draft again, so a signoff never outlasts an edit.
pub fn lay_out(edit state: State, tx: Tx, page: Int, version: Int, take layout: Layout) {
  if not state.binding.has_page(page) {
    fail error.conflict("That page is outside the page budget.", code: "over_budget")
  }

  if not state.spreads.has(page / 2) {
    fail error.conflict("Start the page's spread first.", code: "no_spread")
  }

  if not layout.students.all(id => state.students.has(id)) {
    fail error.conflict("A tagged student isn't on the roster.", code: "unknown_student")
  }

  check_may_edit(state, tx, page, version)
  state.layouts.put(page, layout)
  history.record(edit state, tx, page, :laid_out, :draft)
}

pub fn clear(edit state: State, tx: Tx, page: Int, version: Int) {
  _ = error.found(state.layouts.get(page))
  check_may_edit(state, tx, page, version)
  state.layouts.remove(page)
  history.record(edit state, tx, page, :cleared, :empty)
}

fn check_may_edit(state: State, tx: Tx, page: Int, version: Int) {
  if state.stage(page) == :released {
    fail error.conflict("The page is at the printer.", code: "page_released")
  }

  history.check_version(state, page, version)
  history.check_quota(state, tx)
}

pub fn finish(edit state: State, tx: Tx, page: Int, version: Int) {
  layout = error.found(state.layouts.get(page))
  history.check_version(state, page, version)
  if state.stage(page) != :draft {
    fail error.conflict("The page is already finished.", code: "already_finished")
  }

  if not layout.students.all(id => state.consents(id)) {
    fail error.conflict("The page shows a student who doesn't consent.", code: "no_consent")
  }

  history.check_quota(state, tx)
  history.record(edit state, tx, page, :finished, :finished)
}

pub fn sign_off(edit state: State, tx: Tx, page: Int, version: Int, take note: Note?) {
  claim if succeeds { version == (old state).version(page) }

  access.check_adviser(tx)
  _ = error.found(state.layouts.get(page))
  history.check_version(state, page, version)
  if state.stage(page) != :finished {
    fail error.conflict("The page isn't waiting for a signoff.", code: "not_awaiting_signoff")
  }

  history.record(edit state, tx, page, :signed_off, :signed_off, note)
}

// Sends a page back to its editors. If it was released, that flags it for recall.
pub fn reopen(edit state: State, tx: Tx, page: Int, version: Int, take note: Note?) {
  access.check_adviser(tx)
  _ = error.found(state.layouts.get(page))
  history.check_version(state, page, version)
  if state.stage(page) == :draft {
    fail error.conflict("The page is already open.", code: "already_open")
  }

  history.record(edit state, tx, page, :reopened, :draft, note)
}
