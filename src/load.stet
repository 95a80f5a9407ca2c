// Loading the school office's sheet, which sheet.stet has read. A load checks the rows, finds who
// has left and works out its answer, all before it changes anything.
import server/saved_state { Tx }
import ./access
import ./consent { changes_only_consent, consent_of, reopens_only_for_withdrawals }
import ./load_leavers { find_leavers, is_leaver }
import ./load_report
import ./load_rows {
  adds_no_namesake, are_from_rows, check_rows, effect_of, has_unmatched_namesake, Listing,
}
import ./load_spec {
  adds_only_listed, decides_once, is_removed, keeps_replaced_decisions, only_decides, parts_add_up,
  removes_nobody, spares_empty_pages,
}
import ./sheet { Row, Rows }
import ./state { State, Student }
import ./students

pub fn run(edit state: State, edit tx: Tx, rows: Rows, remove_missing: Bool) -> load_report.Report {
  // A withdrawal is never replaced.
  claim if succeeds {
    every id: Text {
      if consent_of(old state, id) == :withdrawn { consent_of(state, id) == :withdrawn }
    }
  }

  claim if succeeds {
    every id: Text {
      is_removed(old state, state, id) == (remove_missing and is_leaver(old state, rows, id))
    }
  }

  // Nobody gets a second record just because their first has no school id.
  claim if succeeds {
    every id: Text {
      if (old state).students.row(id) is none and state.students.row(id) is some(added) {
        not has_unmatched_namesake(old state, added.name)
      }
    }
  }

  // Nobody goes while they're still on a page, or on the printer's copy of one.
  claim if succeeds {
    every id: Text {
      every page: Int {
        if is_removed(old state, state, id) {
          not state.shows(page, id) and not state.printer_shows(page, id)
        }
      }
    }
  }

  // These are the parts of `only_decides` that still hold with removals.
  claim if succeeds { decides_once(old state, state, tx.user_id, tx.now) }
  claim if succeeds { keeps_replaced_decisions(old state, state) }
  claim if succeeds {
    reopens_only_for_withdrawals(old state, state, tx.user_id, tx.now)
  }

  claim if succeeds and (old state).has_distinct_school_ids() { state.has_distinct_school_ids() }
  claim if succeeds {
    every page: Int {
      if (old state).layouts.row(page) is none { state.stage(page) == (old state).stage(page) }
    }
  }

  access.check_adviser(tx)
  plan = make_plan(state, rows, remove_missing)
  planned = load_report.of(state, plan.listings, plan.leavers)

  // These go first, since the sheet's new students may need their room.
  remove_leavers(edit state, edit tx, plan.leavers)
  load_listings(edit state, edit tx, plan.listings)
  if plan.leavers.any(id => state.students.has(id)) { panic("an id is never used again") }
  proof spares_empty_pages(old state, state, tx.user_id, tx.now)
  planned
}

// Gives the answer or the refusal that `run` would.
pub fn dry_run(state: State, rows: Rows, remove_missing: Bool) -> load_report.Report {
  plan = make_plan(state, rows, remove_missing)
  load_report.of(state, plan.listings, plan.leavers)
}

// A sheet that can be loaded, and the ids of the students to remove, in the roster's order.
data Plan { listings: List<Listing>, leavers: List<Text> }

// Refuses the sheet unless all of it can be loaded.
fn make_plan(state: State, rows: [Row], remove_missing: Bool) -> Plan {
  claim if succeeds {
    are_from_rows(result.listings, rows) and adds_no_namesake(state, result.listings)
  }

  claim if succeeds {
    every id: Text {
      result.leavers.has(id) == (remove_missing and is_leaver(state, rows, id))
    }
  }

  listings = check_rows(state, rows)
  leavers: List<Text> = if remove_missing { find_leavers(state, rows) } else { [] }
  newcomers = listings.count(listing => state.holder_of(listing.school_id) is none)
  students.check_room(state, newcomers, leavers.size)
  Plan { listings, leavers }
}

fn remove_leavers(edit state: State, edit tx: Tx, leavers: [Text]) {
  claim every id: Text {
    if leavers.has(id) {
      state.students.row(id) is none
    } else {
      identical(state.students.row(id), (old state).students.row(id))
    }
  }

  claim every id: Text {
    every version: Int {
      if leavers.has(id) {
        state.past_decisions.row((id, version)) is none
      } else {
        identical(
          state.past_decisions.row((id, version)),
          (old state).past_decisions.row((id, version)),
        )
      }
    }
  }

  for id in leavers { students.erase(edit state, edit tx, id) }
}

fn load_listings(edit state: State, edit tx: Tx, listings: [Listing]) {
  claim if succeeds { only_decides(old state, state, tx.user_id, tx.now) }
  claim if succeeds { adds_only_listed(old state, state, listings) }
  claim if succeeds and (old state).has_distinct_school_ids() { state.has_distinct_school_ids() }

  start = copy state
  for listing in listings {
    // The rows so far keep to all that's claimed of the whole sheet.
    invariant if (old state).has_distinct_school_ids() { state.has_distinct_school_ids() }
    invariant only_decides(old state, state, tx.user_id, tx.now)
    invariant adds_only_listed(old state, state, listings)

    spec so_far = state
    id = enroll(edit state, edit tx, listing)
    proof parts_add_up(old state, so_far, state, tx.user_id, tx.now)
    current = state.students.get(id)?.consent else panic("the student has just been enrolled")
    if current != (start.students.get(id)?.consent else :pending) {
      panic("no student is in two rows")
    }

    if listing.answer != :blank and effect_of(listing.answer, current) != :held {
      spec enrolled = state
      apply_answer(edit state, edit tx, id, granted: listing.answer == :yes)
      proof parts_add_up(old state, enrolled, state, tx.user_id, tx.now)
    }
  }
}

// Adds the row's student, or gives them its name. Returns their id.
fn enroll(edit state: State, edit tx: Tx, listing: Listing) -> Text {
  claim if succeeds { only_decides(old state, state, tx.user_id, tx.now) }
  claim if succeeds {
    every id: Text { consent_of(state, id) == consent_of(old state, id) }
  }

  Listing { school_id, name, .. } = listing
  id = state.holder_of(school_id)
    else return students.add(edit state, edit tx, Student { name, school_id })
  if state.students.get(id)?.name != name { students.rename(edit state, tx, id, name) }
  id
}

// Does what the adviser's own request would, if it named no version.
fn apply_answer(edit state: State, edit tx: Tx, id: Str, granted: Bool) {
  // These four are `only_decides`. As one claim, they're too much for a single search of the
  // prover's, since this is where they're proved from the code.
  claim if succeeds { removes_nobody(old state, state) }
  claim if succeeds { decides_once(old state, state, tx.user_id, tx.now) }
  claim if succeeds { keeps_replaced_decisions(old state, state) }
  claim if succeeds {
    reopens_only_for_withdrawals(old state, state, tx.user_id, tx.now)
  }

  claim every other: Text {
    if other != id { consent_of(state, other) == consent_of(old state, other) }
  }

  claim changes_only_consent(old state, state, id)

  consent.decide(edit state, edit tx, id, granted, seen: none)
}
