// A page's way from layout to signoff.
import error
import ./state { Layout, State }

// Replaces what's on a page.
pub fn lay_out(edit state: State, page: Int, take layout: Layout) {
  if not state.binding.has_page(page) {
    fail error.conflict("That page is outside the page budget.", code: "over_budget")
  }

  if not state.spreads.has(page / 2) {
    fail error.conflict("Start the page's spread first.", code: "no_spread")
  }

  if not layout.students.all(id => state.students.has(id)) {
    fail error.conflict("A tagged student isn't on the roster.", code: "unknown_student")
  }

  state.layouts.put(page, layout)
}

pub fn clear(edit state: State, page: Int) {
  _ = error.found(state.layouts.get(page))
  state.layouts.remove(page)
}
