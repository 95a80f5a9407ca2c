// A page's way from layout to signoff. Each step takes the version that its caller last saw.
import error
import server/saved_state { Tx }
import ./access
import ./history
import ./state { Layout, Note, Stage, State }

// The page is now at `stage`, in its next version, and no other page has changed.
spec fn has_moved(before: State, after: State, page: Int, stage: Stage) -> Bool {
  after.stage(page) == stage
    and after.version(page) == before.version(page) + 1
    and after.statuses.differs_only_at(before.statuses, page)
}

spec fn may_edit(state: State, tx: Tx, page: Int, version: Int) -> Bool {
  version == state.version(page) and state.stage(page) != :released and history.has_quota(state, tx)
}

spec fn may_review(state: State, tx: Tx, page: Int, version: Int) -> Bool {
  version == state.version(page) and tx.role >= access.adviser_role and state.layouts.has(page)
}

// Replaces what's on a page. That makes it a draft again, so a signoff never outlasts an edit.
pub fn lay_out(edit state: State, tx: Tx, page: Int, version: Int, take layout: Layout) {
  claim succeeds
    == (may_edit(old state, tx, page, version)
      and state.binding.has_page(page)
      and state.spreads.has(page / 2)
      and every id in (old layout).students { state.students.has(id) })
  claim if succeeds {
    has_moved(old state, state, page, :draft)
      and state.layouts.row(page) == old layout
      and state.layouts.differs_only_at((old state).layouts, page)
  }

  if not state.binding.has_page(page) {
    fail error.conflict("That page is outside the page budget.", code: "over_budget")
  }

  if not state.spreads.has(page / 2) {
    fail error.conflict("Start the page's spread first.", code: "no_spread")
  }

  if not layout.students.all(id => state.students.has(id)) {
    fail error.conflict("A tagged student isn't on the roster.", code: "unknown_student")
  }

  check_may_edit(state, tx, page, version)
  keep_printers_copy(edit state, page)
  state.layouts.put(page, layout)
  history.record(edit state, tx, page, :laid_out, :draft)
}

pub fn clear(edit state: State, tx: Tx, page: Int, version: Int) {
  claim succeeds == (may_edit(old state, tx, page, version) and (old state).layouts.has(page))
  claim if succeeds {
    has_moved(old state, state, page, :empty)
      and not state.layouts.has(page)
      and state.layouts.differs_only_at((old state).layouts, page)
  }

  _ = error.found(state.layouts.get(page))
  check_may_edit(state, tx, page, version)
  keep_printers_copy(edit state, page)
  state.layouts.remove(page)
  history.record(edit state, tx, page, :cleared, :empty)
}

fn check_may_edit(state: State, tx: Tx, page: Int, version: Int) {
  if state.stage(page) == :released {
    fail error.conflict("The page is at the printer.", code: "page_released")
  }

  history.check_version(state, page, version)
  history.check_quota(state, tx)
}

// Until its first edit, a recalled page's layout is the only record of who the printer has on it.
fn keep_printers_copy(edit state: State, page: Int) {
  if state.status(page).needs_recall and not state.superseded.has(page) {
    state.superseded.put(page, state.layout(page))
  }
}

pub fn finish(edit state: State, tx: Tx, page: Int, version: Int) {
  claim succeeds
    == (may_edit(old state, tx, page, version)
      and (old state).stage(page) == :draft
      and state.layouts.has(page)
      and every id: Text {
        if state.shows(page, id) { state.consents(id) }
      })

  claim if succeeds { has_moved(old state, state, page, :finished) }

  layout = error.found(state.layouts.get(page))
  history.check_version(state, page, version)
  if state.stage(page) != :draft {
    fail error.conflict("The page is already finished.", code: "already_finished")
  }

  if not layout.students.all(id => state.consents(id)) {
    fail error.conflict("The page shows a student who doesn't consent.", code: "no_consent")
  }

  history.check_quota(state, tx)
  history.record(edit state, tx, page, :finished, :finished)
}

pub fn sign_off(edit state: State, tx: Tx, page: Int, version: Int, take note: Note?) {
  claim succeeds
    == (may_review(old state, tx, page, version) and (old state).stage(page) == :finished)
  claim if succeeds { has_moved(old state, state, page, :signed_off) }

  access.check_adviser(tx)
  _ = error.found(state.layouts.get(page))
  history.check_version(state, page, version)
  if state.stage(page) != :finished {
    fail error.conflict("The page isn't waiting for a signoff.", code: "not_awaiting_signoff")
  }

  history.record(edit state, tx, page, :signed_off, :signed_off, note)
}

// Sends a page back to its editors. If it was released, that flags it for recall.
pub fn reopen(edit state: State, tx: Tx, page: Int, version: Int, take note: Note?) {
  claim succeeds == (may_review(old state, tx, page, version) and (old state).stage(page) != :draft)
  claim if succeeds { has_moved(old state, state, page, :draft) }

  access.check_adviser(tx)
  _ = error.found(state.layouts.get(page))
  history.check_version(state, page, version)
  if state.stage(page) == :draft {
    fail error.conflict("The page is already open.", code: "already_open")
  }

  history.record(edit state, tx, page, :reopened, :draft, note)
}
