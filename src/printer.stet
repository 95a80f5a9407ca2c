// What the printer has. The printer's copy of a page is its layout as it was last released.
//
// That copy is the page's own row in `layouts`, until the page is recalled and then edited or
// cleared. From then until its next release the copy is superseded, and is kept in `superseded`.
// So that table has only some of the printer's copies.
part of state

// Whether the printer has a copy of the page, be it current or recalled.
pub fn Status.is_at_printer(self) -> Bool {
  claim result == if @needs_recall { true } else { @stage is :released }

  @stage == :released or @needs_recall
}

// The same of a page of the book, for claims.
pub spec fn State.is_at_printer(self, page: Int) -> Bool {
  @statuses.row(page) is some(status) and (status.stage == :released or status.needs_recall)
}

// Whether the printer has a copy of any page.
pub fn State.is_printing(self) -> Bool {
  claim result == any page: Int { @is_at_printer(page) }

  @statuses.all().values().any(status => status.is_at_printer())
}

// Whether the page has a superseded copy that's tagged with the student.
pub spec fn State.superseded_shows(self, page: Int, student: Str) -> Bool {
  @superseded.row(page) is some(printers_copy) and printers_copy.students.has(student)
}

// Whether the student is tagged on the printer's copy of the page, be it superseded or not.
pub spec fn State.printer_shows(self, page: Int, student: Str) -> Bool {
  @is_at_printer(page)
    and if @superseded.row(page) is not none {
      @superseded_shows(page, student)
    } else {
      @shows(page, student)
    }
}

// A student who is still pictured has to stay on the roster, or their consent could never be
// withdrawn. The claims of `students.remove` and `find_leavers` both go by this.
pub spec fn State.is_pictured(self, student: Str) -> Bool {
  any page: Int { @shows(page, student) or @superseded_shows(page, student) }
}

// In any book that the desk can make, that means on a page or on the printer's copy of one.
pub proof fn pictured_means_here_or_at_printer(state: State, student: Str) {
  require state.has_only_recalled_copies()
  claim state.is_pictured(student) == any page: Int {
    state.shows(page, student) or state.printer_shows(page, student)
  }
}

// The recalled pages on which the printer has the student, in order.
pub fn State.recalled_pages_showing(self, student: Str) -> List<Int> {
  claim every page: Int {
    result.has(page) == (@status(page).needs_recall and @printer_shows(page, student))
  }

  intact = @pages_showing(student).filter(page => not @superseded.has(page))
  prove every page: Int {
    intact.has(page) == (@superseded.row(page) is none and @shows(page, student))
  }

  (intact + @superseded_pages_showing(student)).filter(page => @status(page).needs_recall).sorted()
}

// This reads every superseded copy, so for many students use `superseded_students`.
pub fn State.superseded_pages_showing(self, student: Str) -> List<Int> {
  claim every page: Int { result.has(page) == @superseded_shows(page, student) }

  @superseded.keys_in(:all).filter(page => {
    @superseded.read(page, printers_copy => printers_copy.students.has(student)) == true
  })
}

// Everyone who is tagged on a superseded copy.
pub fn State.superseded_students(self) -> Set<Text> {
  claim every id: Text {
    result.has(id) == any page: Int { @superseded_shows(page, id) }
  }

  var ids = Set<Text>()
  pages = @superseded.keys_in(:all)
  for done, page in pages {
    invariant every id: Text {
      if ids.has(id) {
        any other: Int { @superseded_shows(other, id) }
      }
    }

    invariant every id: Text {
      every i in 0..done {
        if @superseded_shows(pages[i], id) { ids.has(id) }
      }
    }

    if @superseded.get(page) is some(printers_copy) { ids.extend(printers_copy.students) }
  }

  ids
}
