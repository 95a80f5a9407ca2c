// Releasing a signature to the printer.
import error
import server/saved_state { Tx }
import ./access
import ./coverage { Shortfall }
import ./history
import ./state { State }

// All that stands in the way of a release, so that an adviser hears of it in one refusal.
pub data Blocked { pages_not_signed_off: List<Int>, short: List<Shortfall> }

spec fn is_ready(state: State, signature: Int) -> Bool {
  every page: Int {
    if state.binding.is_in_signature(page, signature) {
      state.stage(page) is :signed_off | :released
    }
  }
}

spec fn is_covered(state: State) -> Bool {
  every id: Text { not coverage.is_short(state, id) }
}

// The refusal names just the students and the pages that are in the way, each of them once.
spec fn explains(state: State, signature: Int, pages: [Int], short: [Shortfall]) -> Bool {
  coverage.says_who_is_short(state, short)
    and pages.all_distinct(page => page)
    and every page: Int {
      pages.has(page)
        == (state.binding.is_in_signature(page, signature)
          and state.stage(page) is not :signed_off | :released)
    }
}

// A signature with a reopened page is released again in the same way. Its other pages are still
// released, and stay as they are.
pub fn release(edit state: State, tx: Tx, signature: Int) {
  claim if succeeds { is_ready(old state, signature) and is_covered(old state) }
  claim if fails Blocked(_) {
    not (is_ready(old state, signature) and is_covered(old state))
  }

  claim if fails Blocked(blocked) {
    explains(old state, signature, blocked.pages_not_signed_off, blocked.short)
  }

  // An adviser is refused for no other reason, unless there's nothing to release.
  claim every page: Int {
    is_waiting =
      state.binding.is_in_signature(page, signature) and (old state).stage(page) != :released
    if tx.role >= access.adviser_role and state.binding.has_signature(signature) and is_waiting {
      succeeds or fails Blocked(_)
    }
  }

  claim every page: Int {
    if succeeds and state.binding.is_in_signature(page, signature) {
      state.stage(page) == :released
    } else {
      state.status(page) == (old state).status(page)
    }
  }

  access.check_adviser(tx)
  if not state.binding.has_signature(signature) { fail error.not_found() }
  waiting =
    state.binding.pages_of_signature(signature).filter(page => state.stage(page) != :released)
  if waiting.is_empty() {
    fail error.conflict("The signature is already released.", code: "already_released")
  }

  pages_not_signed_off = waiting.filter(page => state.stage(page) != :signed_off)
  short = coverage.shortfalls(state)
  if not pages_not_signed_off.is_empty() or not short.is_empty() {
    fail Blocked { pages_not_signed_off, short }
  }

  mark_released(edit state, tx, waiting)
}

fn mark_released(edit state: State, tx: Tx, pages: [Int]) {
  proved require pages.all_distinct(page => page)
  claim every page: Int {
    if pages.has(page) {
      state.stage(page) == :released
    } else {
      state.status(page) == (old state).status(page)
    }
  }

  for done, page in pages {
    invariant every i in done..pages.size {
      identical(state.statuses.row(pages[i]), (old state).statuses.row(pages[i]))
    }

    state.superseded.remove(page)
    history.record(edit state, tx, page, :released, :released)
  }
}
