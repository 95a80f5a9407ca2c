// Recording portrait consent, and what withdrawing it does to the book.
import error
import server/saved_state { Tx }
import ./access
import ./history
import ./state { Consent, Recorded, State }

// Nobody else's row has changed, and nor has this student's name, school id or minimum.
pub spec fn changes_only_consent(before: State, after: State, id: Str) -> Bool {
  after.students.differs_only_at(before.students, id)
    and after.students.row(id)?.name == before.students.row(id)?.name
    and after.students.row(id)?.school_id == before.students.row(id)?.school_id
    and after.students.row(id)?.own_minimum == before.students.row(id)?.own_minimum
}

pub spec fn consent_of(state: State, id: Str) -> Consent {
  state.students.row(id)?.consent else :pending
}

pub spec fn is_newly_withdrawn(before: State, after: State, id: Str) -> Bool {
  consent_of(before, id) != :withdrawn and consent_of(after, id) == :withdrawn
}

// Each page is as it was, or has been reopened with an entry for each of its new versions. Those
// name students who are on it and have just been withdrawn, and no such student's page is missed.
pub spec fn reopens_only_for_withdrawals(before: State, after: State, by: Str, at: Moment) -> Bool {
  (every page: Int {
    identical(after.statuses.row(page), before.statuses.row(page))
      or (after.stage(page) == :draft
        and after.version(page) > before.version(page)
        and after.status(page).needs_recall == before.status(page).is_at_printer())
  })
    and (every page: Int {
      every version: Int {
        if before.version(page) < version <= after.version(page) {
          before.history.row((page, version)) is none
            and after.history.row((page, version)) is some(entry)
            and entry.action == :consent_withdrawn
            and entry.stage == :draft
            and entry.needs_recall == before.status(page).is_at_printer()
            and entry.by.id == by
            and entry.at == at
            and entry.approved is none
            and entry.student is some(id)
            and before.shows(page, id)
            and is_newly_withdrawn(before, after, id)
        } else {
          identical(after.history.row((page, version)), before.history.row((page, version)))
        }
      }
    })
    and every page: Int {
      every id: Text {
        if before.shows(page, id) and is_newly_withdrawn(before, after, id) {
          after.version(page) > before.version(page)
        }
      }
    }
}

// Grants or withdraws consent, and logs that even if it changes nothing. `seen` is the consent
// version that the caller gave. It only matters for a grant after a withdrawal, which mustn't be
// replaced by someone who doesn't know of it.
pub fn decide(edit state: State, edit tx: Tx, id: Str, granted: Bool, seen: Int?) {
  if granted {
    grant(edit state, tx, id, seen)
    tx.log_after_commit("granted consent for student {id}")
  } else {
    withdraw(edit state, tx, id)
    tx.log_after_commit("withdrew consent for student {id}")
  }
}

fn grant(edit state: State, tx: Tx, id: Str, seen: Int?) {
  claim succeeds
    == (tx.role >= access.adviser_role
      and (old state).students.row(id) is some(earlier)
      and (earlier.consent != :withdrawn or seen == earlier.consent_version()))
  claim if fails { identical(state, old state) }
  claim if succeeds { state.consents(id) }
  claim changes_only_consent(old state, state, id)
  claim identical(state.statuses, (old state).statuses)

  access.check_adviser(tx)
  student = error.found(state.students.get(id))
  if student.consent == :withdrawn and seen != student.consent_version() {
    fail error.conflict(
      "The student's consent was withdrawn. To replace that, give their current consent_version.",
      code: "stale_version",
    )
  }

  if student.consent != :granted { record(edit state, tx, id, :granted) }
}

fn withdraw(edit state: State, tx: Tx, id: Str) {
  // An adviser's withdrawal is never refused.
  claim succeeds == (tx.role >= access.adviser_role and (old state).students.has(id))
  claim if fails { identical(state, old state) }
  claim if succeeds { not state.consents(id) }
  claim changes_only_consent(old state, state, id)

  claim if succeeds {
    reopens_only_for_withdrawals(old state, state, tx.user_id, tx.now)
  }

  // That goes by who ends up `withdrawn`. This adds that the student's pages really do reopen.
  claim if succeeds and (old state).consents(id) {
    every page: Int {
      if (old state).shows(page, id) { state.stage(page) == :draft }
    }
  }

  access.check_adviser(tx)
  student = error.found(state.students.get(id))
  if student.consent == :withdrawn { return }
  record(edit state, tx, id, :withdrawn)
  pages = state.pages_showing(id)
  for done, page in pages {
    // Each page so far has a new version. The prover is slow to find that by itself.
    invariant every i in 0..done { state.version(pages[i]) > (old state).version(pages[i]) }
    invariant every i in done..pages.size {
      identical(state.statuses.row(pages[i]), (old state).statuses.row(pages[i]))
    }

    invariant every other: Int {
      (earlier, later) = ((old state).status(other), state.status(other))
      later == earlier
        or (later.stage == :draft
          and later.needs_recall == (earlier.stage == :released or earlier.needs_recall))
    }

    history.record(edit state, tx, page, :consent_withdrawn, :draft, student: id)
  }
}

fn record(edit state: State, tx: Tx, id: Str, consent: Consent) {
  var student = state.students.get(id) else panic("the caller has just found the student")
  if student.latest_decision() is some(replaced) {
    state.past_decisions.insert((id, student.consent_version()), replaced)
  }

  student.replaced_decisions = student.consent_version()
  student.consent = consent
  student.consent_recorded = Recorded { by: access.author(state, tx), at: tx.now }
  state.students.put(id, student)
}
