// The stored data. Each change is synced to disk before its response is sent.
part invariants, printer, rules

import error
import json { Json }
import server/saved_state { Tx }
import server/store
import ./access { adviser_role }
import ./binding { Binding }
import ./coverage

pub type Name = Text
  where not it.is_blank() and it.char_count() <= 200, "must be 1 to 200 characters"

// The school office's own id for a student.
pub type SchoolId = Text
  where 1 <= it.size <= 32 and it.bytes.all(c => c.is_letter() or c.is_digit() or c == '-'),
    "must be 1 to 32 ASCII letters, digits or hyphens"

// The name is kept too, so that a record still makes sense once its editor has been removed.
pub data Author is Json { id: Text, name: Text }

// `withdrawn` also stands for consent that was refused from the start.
pub type Consent = pending | granted | withdrawn
pub data Recorded is Json { by: Author, at: Moment }

// How many pages a student has to appear on.
pub type Minimum = Int where 0 <= it <= 1_000

pub data Student {
  name: Name,
  consent: Consent = :pending,
  consent_recorded: Recorded? = none,
  own_minimum: Minimum? = none,  // This replaces the book's.

  // How many decisions came before the recorded one. Older builds kept none of those.
  replaced_decisions: Size = 0,
  school_id: SchoolId? = none,
}

pub data StudentIndexes { school_id: store.Index<Text> }

pub StudentIndexes is store.Indexes<Text, Student> {
  fn add_keys(edit self, _id: Text, student: Student) {
    if student.school_id is some(school_id) { @school_id.add_unique(school_id) }
  }
}

// A decision that changed a student's consent.
pub data Decision { granted: Bool, recorded: Recorded }

pub fn Student.latest_decision(self) -> Decision? {
  claim match result {
    some(decision) =>
      @consent_recorded == decision.recorded and decision.granted == (@consent is :granted)
    none => @consent_recorded is none
  }

  Decision { granted: @consent == :granted, recorded: try @consent_recorded }
}

// How many decisions have changed the student's consent.
pub fn Student.consent_version(self) -> Int {
  claim result == if @consent_recorded is not none { 1 + @replaced_decisions } else { 0 }

  if @consent_recorded is none { 0 } else { @replaced_decisions + 1 }
}

pub data Editor { name: Name, token_hash: Text }
pub data EditorIndexes { token_hash: store.Index<Text> }

pub EditorIndexes is store.Indexes<Text, Editor> {
  fn add_keys(edit self, _id: Text, editor: Editor) { @token_hash.add_unique(editor.token_hash) }
}

pub data Spread { title: Name }

// A page's copy, or a link to its artwork.
pub type Content = Text where it.size <= 10_000, "must be at most 10,000 bytes"

// The ids of the students who are pictured.
pub type Tags = List<Text> where it.size <= 1_000, "must have at most 1,000 students"

pub data Layout { content: Content, students: Tags }
pub data LayoutIndexes { student: store.Index<Text> }

pub LayoutIndexes is store.Indexes<Int, Layout> {
  fn add_keys(edit self, _page: Int, layout: Layout) {
    claim every id: Text {
      @student.has(id) == ((old @student).has(id) or layout.students.has(id))
    }

    for id in layout.students { @student.add(id) }
  }
}

pub type Stage = empty | draft | finished | signed_off | released

// This is kept apart from the Layout, so that changing it doesn't rewrite a page's text and tags.
// `version` counts the page's changes, and never goes back, even if the page is cleared.
pub data Status { stage: Stage = :empty, version: Int = 0, needs_recall: Bool = false }

pub type Action =
  | laid_out
  | cleared
  | finished
  | signed_off
  | released
  | reopened
  | consent_withdrawn

pub type Note = Text where it.char_count() <= 1_000, "must be at most 1,000 characters"

// `stage` and `needs_recall` are how the action left the page, and `student` is whose consent was
// withdrawn. `approved` is what was signed off, and is missing from signoffs that older builds
// saved.
pub data Entry {
  action: Action,
  stage: Stage,
  needs_recall: Bool = false,
  by: Author,
  at: Moment,
  note: Note? = none,
  student: Text? = none,
  approved: Layout? = none,
}

pub data EntryIndexes { author: store.Index<Text> }

pub EntryIndexes is store.Indexes<(Int, Int), Entry> {
  fn add_keys(edit self, _key: (Int, Int), entry: Entry) { @author.add(entry.by.id) }
}

pub type State {
  pub binding: Binding = Binding {},
  pub minimum: Minimum = 0,
  pub editors: store.Table<Text, Editor, store.InMemory, EditorIndexes> = store.Table(),
  pub students: store.Table<Text, Student, store.InMemory, StudentIndexes> = store.Table(),
  pub spreads: store.Table<Int, Spread> = store.Table(),
  pub layouts: store.Table<Int, Layout, store.InMemory, LayoutIndexes> = store.Table(),  // by page
  pub statuses: store.Table<Int, Status> = store.Table(),                                // by page

  // By page: the printer's copy, but only once the page has been edited or cleared (printer.stet).
  // It's usually tiny, and an index would slow a release, which may remove a signature's worth.
  pub superseded: store.Table<Int, Layout> = store.Table(),

  // By student, and then by consent version. The latest decision is in the student's own row.
  pub past_decisions: store.Table<(Text, Int), Decision> = store.Table(),

  // By page, and then by the version that the entry gave it.
  pub history: store.Table<(Int, Int), Entry, store.InMemory, EntryIndexes> = store.Table(),
}

pub State is store.Tables

pub const database = saved_state.Database<State>.new()

pub fn State.status(self, page: Int) -> Status {
  // The rules and the code both call this, so only this claim would notice a mistake in it.
  claim if @statuses.row(page) is some(status) {
    result == status
  } else {
    result.stage == :empty and result.version == 0 and not result.needs_recall
  }

  @statuses.get(page) else Status {}
}

pub fn State.stage(self, page: Int) -> Stage {
  claim result == (@statuses.row(page)?.stage else :empty)

  @status(page).stage
}

pub fn State.version(self, page: Int) -> Int {
  claim result == (@statuses.row(page)?.version else 0)

  @status(page).version
}

pub fn State.consents(self, student: Str) -> Bool {
  claim result == (@students.row(student) is some(row) and row.consent == :granted)

  @students.get(student)?.consent == :granted
}

pub spec fn State.has_school_id(self, id: Str, school_id: Str) -> Bool {
  @students.row(id) is some(student) and student.school_id is some(own) and own == school_id
}

// The id of the student who has this school id.
pub fn State.holder_of(self, school_id: Str) -> Text? {
  claim every id: Text { @has_school_id(id, school_id) == (result == id) }

  (id, _) = try @students.find(it => it.school_id, school_id)
  id
}

// The entry in a student's history of consent that has this version.
pub fn State.decision(self, id: Str, version: Int) -> Decision? {
  claim if @students.row(id) is some(row) {
    result
      == if version == row.consent_version() {
        row.latest_decision()
      } else {
        @past_decisions.row((id, version))
      }
  } else {
    result is none
  }

  student = try @students.get(id)
  if version == student.consent_version() { return student.latest_decision() }
  @past_decisions.get((id, version))
}

// A page that isn't laid out is blank.
pub fn State.layout(self, page: Int) -> Layout {
  @layouts.get(page) else Layout { content: "", students: [] }
}

pub spec fn State.shows(self, page: Int, student: Str) -> Bool {
  @layouts.row(page) is some(layout) and layout.students.has(student)
}

// The pages that are tagged with a student, in order.
pub fn State.pages_showing(self, student: Str) -> List<Int> {
  claim every page: Int { result.has(page) == @shows(page, student) }

  // Coverage counts the index's rows, so this makes that a count of the pages, each of them once.
  claim result.all_distinct(page => page)
    and result.size == @layouts.rows_with(it => it.student, student).size()

  @layouts.all_with_key(it => it.student, student).keys()
}

pub fn State.is_tagged(self, student: Str) -> Bool {
  claim result == any page: Int { @shows(page, student) }

  not @pages_showing(student).is_empty()
}

// Every spread has a page within the budget.
pub spec fn State.has_spreads_within(self, budget: Int) -> Bool {
  every number: Int {
    if @spreads.row(number) is not none { number >= 0 and max(2 * number, 1) <= budget }
  }
}

// Every page that's laid out or at the printer is within the budget.
pub spec fn State.has_pages_within(self, budget: Int) -> Bool {
  every page: Int {
    if @layouts.row(page) is not none or @is_at_printer(page) { 1 <= page <= budget }
  }
}

// Whether all that has been started or is at the printer is within the budget of `binding`.
pub fn State.fits(self, binding: Binding) -> Bool {
  claim result
    == (@has_spreads_within(binding.page_budget) and @has_pages_within(binding.page_budget))

  prove every (page, status) in @statuses.entries() {
    @is_at_printer(page) == status.is_at_printer()
  }

  @spreads.keys_in(:all).all(number => binding.has_spread(number))
    and @layouts.keys_in(:all).all(page => binding.has_page(page))
    and @statuses.all()
      .to_list()
      .all(((page, status)) => binding.has_page(page) or not status.is_at_printer())
}
