// A page's way from layout to signoff. Each step takes the version that its caller last saw.
import error
import server/saved_state { Tx }
import ./history
import ./state { Layout, State }

// Replaces what's on a page.
pub fn lay_out(edit state: State, tx: Tx, page: Int, version: Int, take layout: Layout) {
  if not state.binding.has_page(page) {
    fail error.conflict("That page is outside the page budget.", code: "over_budget")
  }

  if not state.spreads.has(page / 2) {
    fail error.conflict("Start the page's spread first.", code: "no_spread")
  }

  if not layout.students.all(id => state.students.has(id)) {
    fail error.conflict("A tagged student isn't on the roster.", code: "unknown_student")
  }

  history.check_version(state, page, version)
  history.check_quota(state, tx)
  state.layouts.put(page, layout)
  history.record(edit state, tx, page, :laid_out)
}

pub fn clear(edit state: State, tx: Tx, page: Int, version: Int) {
  _ = error.found(state.layouts.get(page))
  history.check_version(state, page, version)
  history.check_quota(state, tx)
  state.layouts.remove(page)
  history.record(edit state, tx, page, :cleared)
}
