// The book's plan: its settings, and the spreads within its page budget.
import error
import server/saved_state { Tx }
import ./access
import ./binding { Binding }
import ./state { Minimum, Spread, State }

pub fn configure(edit state: State, tx: Tx, binding: Binding, minimum: Minimum) {
  // An adviser is refused only if work would be cut off, or the printer has the old signatures.
  claim succeeds
    == (tx.role >= access.adviser_role
      and (old state).has_spreads_within(binding.page_budget)
      and (old state).has_pages_within(binding.page_budget)
      and (binding.signature_size == (old state).binding.signature_size
        or every page: Int { not (old state).is_at_printer(page) }))
  claim if succeeds { state.binding == binding and state.minimum == minimum }

  access.check_adviser(tx)
  if binding.signature_size != state.binding.signature_size and state.is_printing() {
    fail error.conflict("A signature of the old size has been released.", code: "printing_started")
  }

  if not state.fits(binding) {
    fail error.conflict(
      "That would cut off pages that are in use or have been released.",
      code: "budget_too_small",
    )
  }

  state.binding = binding
  state.minimum = minimum
}

// Starts a spread, or gives it a new title.
pub fn put_spread(edit state: State, number: Int, take spread: Spread) {
  claim succeeds == state.binding.has_spread(number)
  claim if succeeds { state.spreads.row(number) == spread }

  if not state.binding.has_spread(number) {
    fail error.conflict("That spread is outside the page budget.", code: "over_budget")
  }

  state.spreads.put(number, spread)
}

pub fn remove_spread(edit state: State, number: Int) {
  claim succeeds
    == ((old state).spreads.has(number)
      and state.layouts.row(2 * number) is none
      and state.layouts.row(2 * number + 1) is none)
  claim if succeeds {
    not state.spreads.has(number) and state.spreads.differs_only_at((old state).spreads, number)
  }

  _ = error.found(state.spreads.get(number))
  if state.layouts.has(2 * number) or state.layouts.has(2 * number + 1) {
    fail error.conflict("Clear the spread's pages first.", code: "spread_not_empty")
  }

  state.spreads.remove(number)
}
