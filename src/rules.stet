// The rules that every change has to follow. Each is proved of every route, and is also tested
// before a change is saved.
part of state

pub State is saved_state.Stored {
  // An editor may be removed while one of their requests is under way.
  fn check_caller(self, user: saved_state.AppUser, _now: Moment) {
    if user.key_hash is not none and not @editors.has(user.id) {
      fail error.new(401, code: "token_revoked")
    }
  }

  fn rules(before: State, after: State, edit tx: Tx) {
    // A new table won't compile until it's listed here.
    State {
      binding,
      minimum,
      editors,
      students,
      spreads: _,
      layouts: _,
      statuses: _,
      superseded: _,
      past_decisions: _,
      history: _,
    } = after

    is_adviser = tx.role >= adviser_role

    kept_settings = tx.keeps_rule(
      "only an adviser changes the settings, the roster or the editors",
      (is_adviser or (binding == before.binding and minimum == before.minimum))
        and students.all_changes(before.students, (_, _, _) => is_adviser)
        and editors.all_changes(before.editors, (_, _, _) => is_adviser),
    )
    proved require kept_settings

    kept_budget = tx.keeps_rule("nothing lies outside the page budget", keeps_budget(before, after))
    proved require kept_budget

    kept_signoff = tx.keeps_rule(
      "a signoff is an adviser's, of a finished page as it stands",
      keeps_signoff(before, after, is_adviser),
    )
    proved require kept_signoff

    kept_release = tx.keeps_rule(
      "a signature is released whole, and only if nobody is short",
      keeps_release(before, after),
    )
    proved require kept_release

    kept_pages_at_printer = tx.keeps_rule(
      "what the printer has doesn't change unnoticed",
      keeps_pages_at_printer(before, after),
    )
    proved require kept_pages_at_printer

    kept_superseded_copies = tx.keeps_rule(
      "the printer's copy of a page is remembered until its next release",
      keeps_superseded_copies(before, after),
    )
    proved require kept_superseded_copies

    kept_consent = tx.keeps_rule(
      "only a draft shows a student who doesn't consent",
      keeps_consent(before, after),
    )
    proved require kept_consent

    kept_roster = tx.keeps_rule("a tagged student stays on the roster", keeps_roster(before, after))
    proved require kept_roster

    kept_history =
      tx.keeps_rule("every change to a page stays in its history", keeps_history(before, after))
    proved require kept_history

    kept_others = tx.keeps_rule(
      "a change to the rest of the book leaves pages alone, but for those of a withdrawn student",
      changes_only_pages(before, after) or spares_other_pages(before, after),
    )
    proved require kept_others

    kept_records = tx.keeps_rule(
      "a record says what was really done, by whom and when",
      has_true_entries(before, after, tx) and has_true_consent_records(before, after, tx),
    )
    proved require kept_records

    kept_approvals = tx.keeps_rule(
      "a signoff's entry has just what was signed off",
      has_true_approvals(before, after),
    )
    proved require kept_approvals

    kept_decisions = tx.keeps_rule(
      "every change to a student's consent stays in their history",
      counts_decisions(before, after) and keeps_past_decisions(before, after),
    )
    proved require kept_decisions

    // Those only look at the rows that changed. These are about the whole book, and never run.
    if not tx.skips_proof {
      proved require if before.has_consent_outside_drafts() { after.has_consent_outside_drafts() }
      proved require if before.knows_everyone_tagged() and before.has_only_recalled_copies() {
        after.knows_everyone_tagged()
      }

      proved require if before.is_in_budget() { after.is_in_budget() }
      proved require if before.has_pages_in_place() { after.has_pages_in_place() }
      proved require if before.has_whole_signatures_at_printer() {
        after.has_whole_signatures_at_printer()
      }

      proved require if before.has_only_recalled_copies() { after.has_only_recalled_copies() }
      proved require if before.has_only_recalled_copies() {
        remembers_printers_copies(before, after)
      }

      proved require if before.has_full_history() { after.has_full_history() }
      proved require if before.has_true_latest_decisions() { after.has_true_latest_decisions() }
      proved require if before.has_distinct_school_ids() { after.has_distinct_school_ids() }

      proved require if before.has_true_latest_decisions() and before.has_full_consent_history() {
        after.has_full_consent_history() and remembers_decisions(before, after)
      }
    }
  }
}

fn keeps_budget(before: State, after: State) -> Bool {
  binding = after.binding
  after.spreads.all_changes(before.spreads, (number, _, _) => {
    binding.has_spread(number) or not after.spreads.has(number)
  })
    and after.layouts.all_changes(before.layouts, (page, _, _) => {
      binding.has_page(page) or not after.layouts.has(page)
    })
    and (binding == before.binding or after.fits(binding))
}

table may_move(from: Stage, to: Stage, is_adviser: Bool) -> Bool {
  :released   | :draft           | true => true
  :released   | _                | _    => false
  _           | :empty or :draft | _    => true
  :draft      | :finished        | _    => true
  :finished   | :signed_off      | true => true
  :signed_off | :released        | true => true
  _           | _                | _    => false
}

fn keeps_signoff(before: State, after: State, is_adviser: Bool) -> Bool {
  after.statuses.all_changes(before.statuses, (page, _, _) => {
    may_move(before.stage(page), after.stage(page), is_adviser)
  })
    and after.layouts.all_changes(
      before.layouts,
      (page, _, _) => after.stage(page) is :empty | :draft,
    )
}

fn keeps_release(before: State, after: State) -> Bool {
  if after.statuses.all_changes(before.statuses, (page, _, _) => after.stage(page) != :released) {
    return true
  }

  coverage.shortfalls(after).is_empty()
    and after.statuses.all_changes(before.statuses, (page, _, _) => {
      after.stage(page) != :released or has_released_signature(after, page)
    })
}

fn has_released_signature(state: State, page: Int) -> Bool {
  binding = state.binding
  binding.has_page(page)
    and binding.pages_of_signature(binding.signature_of(page))
      .all(other => state.stage(other) == :released)
}

fn keeps_pages_at_printer(before: State, after: State) -> Bool {
  after.layouts.all_changes(before.layouts, (page, _, _) => before.stage(page) != :released)
    and after.statuses.all_changes(before.statuses, (page, _, _) => {
      (earlier, later) = (before.status(page), after.status(page))
      if later.stage == :released {
        not later.needs_recall
      } else {
        later.needs_recall == (earlier.stage == :released or earlier.needs_recall)
      }
    })
    and (after.binding.signature_size == before.binding.signature_size or not before.is_printing())
}

fn keeps_superseded_copies(before: State, after: State) -> Bool {
  after.layouts.all_changes(before.layouts, (page, _, _) => {
    not before.status(page).needs_recall or after.superseded.has(page)
  })
    and after.superseded.all_changes(before.superseded, (page, earlier, later) => {
      printers_copy = later else return after.stage(page) == :released
      earlier is none and before.status(page).needs_recall and printers_copy == before.layout(page)
    })
    and after.statuses.all_changes(before.statuses, (page, _, _) => {
      after.stage(page) != :released or not after.superseded.has(page)
    })
}

fn keeps_consent(before: State, after: State) -> Bool {
  after.statuses.all_changes(before.statuses, (page, _, _) => {
    after.stage(page) != :finished
      or (after.layouts.get(page) is some(layout) and layout.students.all(id => after.consents(id)))
  })
    and after.students.all_changes(before.students, (id, _, _) => {
      has_lost_consent = before.consents(id) and not after.consents(id)
      not has_lost_consent or after.pages_showing(id).all(page => after.stage(page) == :draft)
    })
}

fn keeps_roster(before: State, after: State) -> Bool {
  after.layouts.all_changes(before.layouts, (_, _, later) => {
    layout = later else return true
    layout.students.all(id => after.students.has(id))
  }) and removes_nobody_pictured(before, after)
}

fn removes_nobody_pictured(before: State, after: State) -> Bool {
  if after.students.all_changes(before.students, (id, _, _) => after.students.has(id)) {
    return true
  }

  // This saves searching the superseded copies for each of the students that a load removes.
  superseded_students = after.superseded_students()
  after.students.all_changes(before.students, (id, _, _) => {
    after.students.has(id)
      or (not after.is_tagged(id)
        and (not superseded_students.has(id) or after.recalled_pages_showing(id).is_empty()))
  })
}

fn keeps_history(before: State, after: State) -> Bool {
  after.history.all_old_rows(before.history, _ => false)
    and after.layouts.all_changes(before.layouts, (page, _, _) => is_recorded(before, after, page))
    and after.statuses.all_changes(
      before.statuses,
      (page, _, _) => is_recorded(before, after, page),
    )
}

fn is_recorded(before: State, after: State, page: Int) -> Bool {
  version = after.version(page)
  version > before.version(page) and after.history.get((page, version))?.stage == after.stage(page)
}

fn changes_only_pages(before: State, after: State) -> Bool {
  after.binding == before.binding
    and after.minimum == before.minimum
    and after.students.all_changes(before.students, (_, _, _) => false)
    and after.editors.all_changes(before.editors, (_, _, _) => false)
    and after.spreads.all_changes(before.spreads, (_, _, _) => false)
}

fn spares_other_pages(before: State, after: State) -> Bool {
  after.layouts.all_changes(before.layouts, (_, _, _) => false)
    and after.statuses.all_changes(
      before.statuses,
      (page, _, _) => is_reopened_by_withdrawal(before, after, page),
    )
}

// The page's history says whose withdrawal it was, which saves looking up each of its tags.
fn is_reopened_by_withdrawal(before: State, after: State, page: Int) -> Bool {
  entry = after.history.get((page, after.version(page))) else return false
  id = entry.student else return false
  after.stage(page) == :draft
    and after.layouts.read(page, layout => layout.students.has(id)) == true
    and is_newly_withdrawn(before, after, id)
}

fn is_newly_withdrawn(before: State, after: State, id: Str) -> Bool {
  before.students.read(id, student => student.consent) != :withdrawn
    and after.students.read(id, student => student.consent) == :withdrawn
}

table leads_to(action: Action) -> Stage {
  :cleared                                     => :empty
  :laid_out or :reopened or :consent_withdrawn => :draft
  :finished                                    => :finished
  :signed_off                                  => :signed_off
  :released                                    => :released
}

// New entries take their page's next versions, with no gap. A page gets more than one only from a
// sheet that withdraws several students, and each of those leaves it as the first did.
fn has_true_entries(before: State, after: State, tx: Tx) -> Bool {
  after.history.all_changes(before.history, ((page, version), _, later) => {
    entry = later else return false
    (last_seen, status) = (before.version(page), after.status(page))
    last_seen < version <= status.version
      and (version - 1 == last_seen or after.history.has((page, version - 1)))
      and (status.version - 1 == last_seen
        or (entry.action == :consent_withdrawn
          and entry.student is some(id)
          and is_newly_withdrawn(before, after, id)))
      and entry.stage == status.stage
      and entry.needs_recall == status.needs_recall
      and leads_to(entry.action) == status.stage
      and entry.by.id == tx.user_id
      and entry.at == tx.now
  })
}

// `keeps_history` then keeps the entry as it is.
fn has_true_approvals(before: State, after: State) -> Bool {
  after.history.all_changes(before.history, ((page, _), _, later) => {
    entry = later else return false
    if entry.action != :signed_off { return entry.approved is none }
    entry.approved is not none and entry.approved == after.layouts.get(page)
  })
}

fn has_true_consent_records(before: State, after: State, tx: Tx) -> Bool {
  after.students.all_changes(before.students, (_, earlier, later) => {
    student = later else return true
    if student.consent == (earlier?.consent else :pending) {
      student.consent_recorded == earlier?.consent_recorded
    } else {
      student.consent_recorded is some(recorded)
        and recorded.by.id == tx.user_id
        and recorded.at == tx.now
    }
  })
}

// Each change of consent takes the next version, and leaves the last in the history. It's never a
// change back to `pending`, after which a grant wouldn't have to name a withdrawal.
fn counts_decisions(before: State, after: State) -> Bool {
  after.students.all_changes(before.students, (id, earlier, later) => {
    student = later else return after.past_decisions.count_under(id) == 0
    version = earlier?.consent_version() else 0
    if student.consent == (earlier?.consent else :pending) {
      student.consent_version() == version
    } else {
      student.consent != :pending
        and student.consent_version() == version + 1
        and (version == 0 or after.past_decisions.has((id, version)))
    }
  })
}

// A row is added only for the decision that has just been replaced, and goes only with its student.
fn keeps_past_decisions(before: State, after: State) -> Bool {
  after.past_decisions.all_changes(before.past_decisions, ((id, version), earlier, later) => {
    decision = later else return not after.students.has(id)
    student = before.students.get(id) else return false
    earlier is none
      and version == student.consent_version()
      and student.latest_decision() == decision
      and after.students.get(id)?.consent_version() == version + 1
  })
}
