// What's true of the whole book at all times. A new book starts out this way, and `State.rules`
// has every change prove that it stays so. None of this runs.
part of state

pub proof fn new_state_meets_every_invariant() {
  claim State {}.has_consent_outside_drafts()
  claim State {}.knows_everyone_tagged()
  claim State {}.is_in_budget()
  claim State {}.has_pages_in_place()
  claim State {}.has_whole_signatures_at_printer()
  claim State {}.has_only_recalled_copies()
  claim State {}.has_full_history()
  claim State {}.has_true_latest_decisions()
  claim State {}.has_full_consent_history()
  claim State {}.has_distinct_school_ids()
}

// Whoever is pictured on a page that has left its editors' hands consents to it.
spec fn State.has_consent_outside_drafts(self) -> Bool {
  every page: Int {
    every student: Text {
      if @shows(page, student) and @stage(page) != :draft { @consents(student) }
    }
  }
}

// Whoever is pictured, here or at the printer, is on the roster, so their consent can be withdrawn.
spec fn State.knows_everyone_tagged(self) -> Bool {
  every page: Int {
    every student: Text {
      if @shows(page, student) or @printer_shows(page, student) {
        @students.row(student) is not none
      }
    }
  }
}

// This covers a recalled page that has been cleared, which the printer still has.
spec fn State.is_in_budget(self) -> Bool {
  @has_spreads_within(@binding.page_budget) and @has_pages_within(@binding.page_budget)
}

// No page is shown as empty while it has tags, or as further along with nothing on it. And no page
// outlasts its spread.
spec fn State.has_pages_in_place(self) -> Bool {
  every page: Int {
    if @layouts.row(page) is not none {
      page >= 1 and @stage(page) != :empty and @spreads.row(page / 2) is not none
    } else {
      @stage(page) == :empty
    }
  }
}

// The printer never has part of a sheet.
spec fn State.has_whole_signatures_at_printer(self) -> Bool {
  every signature: Int {
    every page: Int {
      every other: Int {
        if @binding.is_in_signature(page, signature)
            and @binding.is_in_signature(other, signature)
            and @is_at_printer(page) {
          @is_at_printer(other)
        }
      }
    }
  }
}

// A copy is superseded only while its page is recalled.
spec fn State.has_only_recalled_copies(self) -> Bool {
  every page: Int {
    if @superseded.row(page) is not none {
      @status(page).needs_recall and @stage(page) != :released
    }
  }
}

// The printer has whoever was on a page when it was last released, whatever has been done since.
spec fn remembers_printers_copies(before: State, after: State) -> Bool {
  every page: Int {
    every student: Text {
      after.printer_shows(page, student)
        == if after.stage(page) == :released {
          after.shows(page, student)
        } else {
          before.printer_shows(page, student)
        }
    }
  }
}

// A page's history has no gaps, and no entry from its future that would block the next change.
spec fn State.has_full_history(self) -> Bool {
  every page: Int {
    @version(page) >= 0 and every version: Int {
      (@history.row((page, version)) is not none) == (1 <= version <= @version(page))
    }
  }
}

// A student's newest entry is their consent now, and they have none only while that's pending.
spec fn State.has_true_latest_decisions(self) -> Bool {
  every id: Text {
    if @students.row(id) is some(student) {
      match student.latest_decision() {
        some(newest) => student.consent == if newest.granted { :granted } else { :withdrawn }
        none => student.consent == :pending
      }
    }
  }
}

// A history of consent has no gaps, no entry from its future that would block a withdrawal, and
// nothing left once its student is removed.
spec fn State.has_full_consent_history(self) -> Bool {
  every id: Text {
    every version: Int {
      (@past_decisions.row((id, version)) is not none)
        == (@students.row(id) is some(student) and 1 <= version < student.consent_version())
    }
  }
}

// No entry that could be read is lost or altered while its student is on the roster.
spec fn remembers_decisions(before: State, after: State) -> Bool {
  every id: Text {
    every version: Int {
      if after.students.row(id) is not none and before.decision(id, version) is not none {
        after.decision(id, version) == before.decision(id, version)
      }
    }
  }
}

// The students' unique index also refuses a change that would break this.
pub spec fn State.has_distinct_school_ids(self) -> Bool {
  every school_id: Text {
    every id: Text {
      every other: Text {
        if @has_school_id(id, school_id) and @has_school_id(other, school_id) { id == other }
      }
    }
  }
}
