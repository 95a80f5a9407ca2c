// What a load may change, as terms and lemmas for the claims in load.stet. None of this runs.
import ./consent { consent_of, reopens_only_for_withdrawals }
import ./load_rows { Listing }
import ./state { State }

pub spec fn is_removed(before: State, after: State, id: Str) -> Bool {
  before.students.row(id) is not none and after.students.row(id) is none
}

pub spec fn removes_nobody(before: State, after: State) -> Bool {
  every id: Text { not is_removed(before, after, id) }
}

// Nobody's school id has changed, and each new student has the name and school id of a listing
// that matched nobody.
pub spec fn adds_only_listed(before: State, after: State, listings: [Listing]) -> Bool {
  every id: Text {
    if before.students.row(id) is some(earlier) {
      after.students.row(id) is some(student) and student.school_id == earlier.school_id
    } else if after.students.row(id) is some(added) {
      any listing in listings {
        added.name == listing.name
          and added.school_id == listing.school_id
          and every other: Text { not before.has_school_id(other, listing.school_id) }
      }
    }
  }
}

// Each student's consent has changed at most once, with a true record.
pub spec fn decides_once(before: State, after: State, by: Str, at: Moment) -> Bool {
  every id: Text {
    earlier = before.students.row(id)
    version = earlier?.consent_version() else 0
    if after.students.row(id) is some(student) {
      if student.consent == consent_of(before, id) {
        student.consent_recorded == earlier?.consent_recorded
          and student.consent_version() == version
      } else {
        consent_of(before, id) != :withdrawn
          and student.consent != :pending
          and student.consent_version() == version + 1
          and student.consent_recorded is some(recorded)
          and recorded.by.id == by
          and recorded.at == at
      }
    }
  }
}

// The only new rows among past decisions are those that have just been replaced, and a
// student's rows go only when the student does.
pub spec fn keeps_replaced_decisions(before: State, after: State) -> Bool {
  every id: Text {
    every version: Int {
      (earlier, later) =
        (before.past_decisions.row((id, version)), after.past_decisions.row((id, version)))
      if is_removed(before, after, id) {
        later is none
      } else if consent_of(after, id) != consent_of(before, id)
          and before.students.row(id) is some(student)
          and student.latest_decision() is some(replaced)
          and version == student.consent_version() {
        earlier is none and later == replaced
      } else {
        identical(later, earlier)
      }
    }
  }
}

// All that a sheet's rows, or any of them, may do to consent and to pages.
pub spec fn only_decides(before: State, after: State, by: Str, at: Moment) -> Bool {
  removes_nobody(before, after)
    and decides_once(before, after, by, at)
    and keeps_replaced_decisions(before, after)
    and reopens_only_for_withdrawals(before, after, by, at)
}

// Two parts of a load add up to one, unless they both decide for the same student.
pub proof fn parts_add_up(first: State, middle: State, last: State, by: Str, at: Moment) {
  require only_decides(first, middle, by, at), only_decides(middle, last, by, at)
  require identical(middle.layouts, first.layouts)
  require every id: Text {
    consent_of(middle, id) == consent_of(first, id)
      or consent_of(last, id) == consent_of(middle, id)
  }

  claim only_decides(first, last, by, at)
}

// A page that has reopened has a new entry, which names someone who is on it.
pub proof fn spares_empty_pages(before: State, after: State, by: Str, at: Moment) {
  require reopens_only_for_withdrawals(before, after, by, at)
  claim every page: Int {
    if before.layouts.row(page) is none { after.stage(page) == before.stage(page) }
  }

  prove every page: Int {
    if after.version(page) > before.version(page) {
      after.history.row((page, after.version(page))) is some(entry)
        and entry.student is some(id)
        and before.shows(page, id)
    }
  }
}
