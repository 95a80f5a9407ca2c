// These tests break each rule in `State.rules` on purpose. The routes never do, so nothing else
// would notice if a rule were weakened or removed.
import ./access { editor_role }

// Every change here is made by Eli, in one role or the other.
const eli = Author { id: "eli", name: "Eli" }

// Returns the name of the first rule that this edit breaks.
fn broken_rule(before: State, role: Int, make_edit: fn(edit State)) -> Text? {
  var after = copy before, tx = saved_state.fake_tx("eli", Moment.epoch(), role)
  make_edit(edit after)
  saved_state.run_rules(before, after, edit tx)
  broken = try tx.broken_rule
  "{broken.text()}"
}

// A book of two signatures of two pages, with Ann on pages 1 and 3, and Bo on page 2.
fn small_book() -> State {
  var state = State { binding: Binding { page_budget: 4, signature_size: 2 } }
  for number in 0..=2 { state.spreads.put(number, Spread { title: "Clubs" }) }
  for id in ["ann", "bo"] {
    state.students.put(id, Student { name: id, consent: :granted })
  }

  for (page, id) in [(1, "ann"), (2, "bo"), (3, "ann")] {
    state.layouts.put(page, showing([id]))
    state.move(page, :draft)
  }

  state
}

fn showing(students: [Text]) -> Layout { Layout { content: "", students: copy students } }

// Sets a page's stage, with the history that the rules ask for.
fn State.move(
  edit self,
  page: Int,
  stage: Stage,
  needs_recall: Bool = false,
  take student: Text? = none,
) {
  (version, by) = (@version(page) + 1, eli)
  action = Action.all.first_where(action => leads_to(action) == stage) else panic("no such action")
  approved = if stage == :signed_off { @layouts.get(page) } else { none }
  entry = Entry { action, stage, needs_recall, by, at: Moment.epoch(), student, approved }
  @history.insert((page, version), entry)
  @statuses.put(page, Status { stage, version, needs_recall })
}

fn small_book_with(page: Int, stage: Stage) -> State {
  var state = small_book()
  state.move(page, stage)
  state
}

type Setting = budget | minimum | roster | editors

test "only an adviser changes the settings, the roster or the editors" {
  (role, setting) = (each(editor_role, adviser_role), each(Setting.all))
  broken = broken_rule(small_book(), role, state => match setting {
    :budget => state.binding = Binding { page_budget: 6, signature_size: 2 }
    :minimum => state.minimum = 2
    :roster => state.students.put("cy", Student { name: "Cy" })
    :editors => state.editors.put("eli", Editor { name: "Eli", token_hash: "" })
  })

  expect (broken is none) == (role == adviser_role)
}

type Overrun = add_spread | add_page | cut_off_spread | cut_off_page

test "nothing lies outside the page budget" {
  broken = broken_rule(small_book(), adviser_role, state => match each(Overrun.all) {
    :add_spread => state.spreads.put(3, Spread { title: "Sports" })
    :add_page => state.layouts.put(5, showing([]))
    :cut_off_spread => {
      state.binding = Binding { page_budget: 2, signature_size: 2 }
      state.layouts.remove(3)
    }
    :cut_off_page => {
      state.binding = Binding { page_budget: 2, signature_size: 2 }
      state.spreads.remove(2)
    }
  })

  expect broken == "nothing lies outside the page budget"
}

const signoff_rule = "a signoff is an adviser's, of a finished page as it stands"

test "only an adviser signs off, and only on a finished page" {
  (role, stage) = (each(editor_role, adviser_role), each(Stage.empty, :draft, :finished))
  broken = broken_rule(small_book_with(1, stage), role, state => state.move(1, :signed_off))
  if role == adviser_role and stage == :finished {
    expect broken is none
  } else {
    expect broken == signoff_rule
  }
}

test "a page doesn't keep its signoff through an edit" {
  broken = broken_rule(small_book_with(1, :signed_off), adviser_role, state => {
    state.layouts.put(1, showing([]))
    state.move(1, :signed_off)
  })

  expect broken == signoff_rule
}

// The small book, with both pages of its first signature at this stage.
fn first_signature_at(stage: Stage) -> State {
  var state = small_book()
  for page in [1, 2] { state.move(page, stage) }
  state
}

fn State.release_first(edit self) {
  for page in [1, 2] { @move(page, :released) }
}

test "only an adviser releases, and only pages that are signed off" {
  (role, stage) = (each(editor_role, adviser_role), each(Stage.draft, :finished, :signed_off))
  broken = broken_rule(first_signature_at(stage), role, state => state.release_first())
  if role == adviser_role and stage == :signed_off {
    expect broken is none
  } else {
    expect broken == signoff_rule
  }
}

test "a signature is released whole, and only if nobody is short" {
  rule = "a signature is released whole, and only if nobody is short"
  var before = first_signature_at(:signed_off)
  expect broken_rule(before, adviser_role, state => state.move(1, :released)) == rule
  before.minimum = 2
  expect broken_rule(before, adviser_role, state => state.release_first()) == rule
}

const at_printer_rule = "what the printer has doesn't change unnoticed"

test "a released page isn't edited, and its signature isn't resized" {
  broken = broken_rule(first_signature_at(:released), adviser_role, state => if each(true, false) {
    state.layouts.put(1, showing([]))
    state.move(1, :draft, needs_recall: true)
  } else {
    state.binding = Binding { page_budget: 4, signature_size: 4 }
  })

  expect broken == at_printer_rule
}

test "a released page reopens only for an adviser, and only with a recall flag" {
  before = first_signature_at(:released)
  expect broken_rule(before, adviser_role, state => state.move(1, :draft, true)) is none
  expect broken_rule(before, editor_role, state => state.move(1, :draft, true)) == signoff_rule
  expect broken_rule(before, adviser_role, state => state.move(1, :draft)) == at_printer_rule
}

test "a recall flag isn't dropped before a release" {
  var before = small_book()
  before.move(1, :draft, needs_recall: true)
  expect broken_rule(before, adviser_role, state => state.move(1, :finished)) == at_printer_rule
}

// Page 2 was released with Bo on it. It has been recalled, and is now a draft without him.
fn book_with_bo_at_printer() -> State {
  var state = first_signature_at(:released)
  state.superseded.put(2, showing(["bo"]))
  state.layouts.put(2, showing([]))
  state.move(2, :draft, needs_recall: true)
  state
}

const copies_rule = "the printer's copy of a page is remembered until its next release"

test "a recalled page isn't edited without keeping the printer's copy" {
  var before = first_signature_at(:released)
  before.move(2, :draft, needs_recall: true)
  kept: Layout? = each(none, showing([]), showing(["bo"]))
  broken = broken_rule(before, editor_role, state => {
    if kept is some(layout) { state.superseded.put(2, layout) }
    state.layouts.put(2, showing([]))
    state.move(2, :draft, needs_recall: true)
  })

  if kept == showing(["bo"]) { expect broken is none } else { expect broken == copies_rule }
}

type Slip = drop_early | overwrite | invent | keep_past_release

test "the printer's copy lasts just as long as its recall" {
  var before = book_with_bo_at_printer()
  before.move(2, :signed_off, needs_recall: true)
  broken = broken_rule(before, adviser_role, state => match each(Slip.all) {
    :drop_early => state.superseded.remove(2)
    :overwrite => state.superseded.put(2, showing([]))
    :invent => state.superseded.put(3, showing(["ann"]))
    :keep_past_release => state.move(2, :released)
  })

  expect broken == copies_rule
}

const consent_rule = "only a draft shows a student who doesn't consent"

test "a page isn't finished without consent" {
  var before = small_book()
  before.students.put("ann", Student { name: "Ann", consent: each(Consent.pending, :withdrawn) })
  expect broken_rule(before, editor_role, state => state.move(1, :finished)) == consent_rule
}

test "a withdrawal leaves no page closed" {
  before = small_book_with(3, each(Stage.finished, :signed_off))
  broken = broken_rule(before, adviser_role, state => {
    state.students.put("ann", Student { name: "Ann", consent: :withdrawn })
  })

  expect broken == consent_rule
}

test "a tagged student stays on the roster" {
  broken = broken_rule(small_book(), adviser_role, state => if each(true, false) {
    state.students.remove("bo")
  } else {
    state.layouts.put(1, showing(["ann", "nobody"]))
    state.move(1, :draft)
  })

  expect broken == "a tagged student stays on the roster"
}

test "a student who is only on the printer's copy stays on the roster" {
  expect broken_rule(book_with_bo_at_printer(), adviser_role, state => state.students.remove("bo"))
    == "a tagged student stays on the roster"
}

type Lapse = silent_edit | silent_finish | erased_entry

test "every change to a page stays in its history" {
  broken = broken_rule(small_book(), adviser_role, state => match each(Lapse.all) {
    :silent_edit => state.layouts.put(1, showing([]))
    :silent_finish => state.statuses.put(1, Status { stage: :finished, version: 2 })
    :erased_entry => state.history.remove((1, 1))
  })

  expect broken == "every change to a page stays in its history"
}

const others_rule =
  "a change to the rest of the book leaves pages alone, but for those of a withdrawn student"

type Bystander = rename | own_minimum | minimum | budget | editors | title

test "nothing but a withdrawal reopens or recalls a page as a side effect" {
  (stage, change) = (each(Stage.signed_off, :released), each(Bystander.all))
  broken = broken_rule(first_signature_at(stage), adviser_role, state => {
    match change {
      :rename => state.students.put("ann", Student { name: "Anne", consent: :granted })
      :own_minimum =>
        state.students.put("ann", Student { name: "ann", consent: :granted, own_minimum: 9 })
      :minimum => state.minimum = 9
      :budget => state.binding = Binding { page_budget: 6, signature_size: 2 }
      :editors => state.editors.put("eli", Editor { name: "Eli", token_hash: "" })
      :title => state.spreads.put(0, Spread { title: "Sports" })
    }

    state.move(1, :draft, needs_recall: stage == :released, student: "ann")
  })

  expect broken == others_rule
}

fn State.withdraw_ann(edit self) {
  recorded = Recorded { by: eli, at: Moment.epoch() }
  @students.put("ann", Student { name: "ann", consent: :withdrawn, consent_recorded: recorded })
  for page in [1, 3] { @move(page, :draft, student: "ann") }
}

test "a withdrawal reopens no other student's page, and takes nobody off a page" {
  before = first_signature_at(:signed_off)
  expect broken_rule(before, adviser_role, state => state.withdraw_ann()) is none
  broken = broken_rule(before, adviser_role, state => {
    state.withdraw_ann()
    if each(true, false) {
      state.move(2, :draft, student: each("ann", "bo"))
    } else {
      state.layouts.put(1, showing(["ann", "bo"]))
    }
  })

  expect broken == others_rule
}

const records_rule = "a record says what was really done, by whom and when"

type Forgery = author | time | action | flag | extra_entry

test "a history entry is true" {
  broken = broken_rule(small_book(), editor_role, state => {
    state.move(1, :finished)
    var entry = state.history.get((1, 2)) else panic("the move made an entry")
    match each(Forgery.all) {
      :author => entry.by.id = "rivera"
      :time => entry.at += 1s
      :action => entry.action = :signed_off
      :flag => entry.needs_recall = true
      :extra_entry => state.history.insert((2, 2), entry)
    }

    state.history.put((1, 2), entry)
  })

  expect broken == records_rule
}

// Withdraws Ann and then Bo, who are both on page 4, and gives it entries 2 and 3.
fn State.withdraw_both(edit self) {
  @withdraw_ann()
  recorded = Recorded { by: eli, at: Moment.epoch() }
  @students.put("bo", Student { name: "bo", consent: :withdrawn, consent_recorded: recorded })
  for (page, id) in [(4, "ann"), (2, "bo"), (4, "bo")] {
    @move(page, :draft, student: id)
    expect @history.update((page, @version(page)), entry => { entry.action = :consent_withdrawn })
  }
}

type Padding = skipped_version | other_action | bystander | nobody | other_flag

test "a page gets several entries at once only from withdrawals, and with no gap" {
  var before = small_book()
  before.students.put("cy", Student { name: "Cy" })
  before.layouts.put(4, showing(["ann", "bo", "cy"]))
  before.move(4, :draft)
  expect broken_rule(before, adviser_role, state => state.withdraw_both()) is none
  broken = broken_rule(before, adviser_role, state => {
    state.withdraw_both()
    var entry = state.history.get((4, 2)) else panic("the withdrawal made an entry")
    match each(Padding.all) {
      :skipped_version => return state.history.remove((4, 2))
      :other_action => entry.action = :reopened
      :bystander => entry.student = "cy"
      :nobody => entry.student = none
      :other_flag => entry.needs_recall = true
    }

    state.history.put((4, 2), entry)
  })

  expect broken == records_rule
}

test "a signoff's entry has just what was signed off, and no other entry has a page's content" {
  stage = each(Stage.signed_off, :draft)
  approved: Layout? = each(none, showing(["ann"]), showing([]), showing(["ann", "bo"]), Layout {
    content: "Chess club",
    students: ["ann"],
  })

  broken = broken_rule(small_book_with(1, :finished), adviser_role, state => {
    state.move(1, stage)
    expect state.history.update((1, 3), entry => { entry.approved = approved })
  })

  is_true = if stage == :signed_off { approved == showing(["ann"]) } else { approved is none }
  if is_true {
    expect broken is none
  } else {
    expect broken == "a signoff's entry has just what was signed off"
  }
}

test "what was signed off isn't changed afterwards" {
  broken = broken_rule(small_book_with(1, :signed_off), adviser_role, state => {
    expect state.history.update((1, 2), entry => { entry.approved = showing([]) })
  })

  expect broken == "every change to a page stays in its history"
}

test "consent isn't granted without a record of who did it and when" {
  var before = small_book()
  before.students.put("cy", Student { name: "Cy" })
  true_record = Recorded { by: eli, at: Moment.epoch() }
  recorded: Recorded? = each(
    none,
    true_record,
    Recorded { ..true_record, at: Moment.epoch() + 1s },
    Recorded { ..true_record, by: Author { id: "rivera", name: "Eli" } },
  )
  broken = broken_rule(before, adviser_role, state => {
    state.students.put(each("cy", "new"), Student {
      name: "Cy",
      consent: :granted,
      consent_recorded: recorded,
    })
  })

  if recorded == true_record { expect broken is none } else { expect broken == records_rule }
}

const decisions_rule = "every change to a student's consent stays in their history"

fn decided(granted: Bool) -> Decision {
  Decision { granted, recorded: Recorded { by: eli, at: Moment.epoch() } }
}

// Cy's consent was granted, and then withdrawn.
fn book_with_cy_withdrawn() -> State {
  var state = small_book()
  state.students.put("cy", Student {
    name: "Cy",
    consent: :withdrawn,
    consent_recorded: decided(false).recorded,
    replaced_decisions: 1,
  })

  state.past_decisions.put(("cy", 1), decided(true))
  state
}

fn State.edit_cy(edit self, change: fn(edit Student)) { expect @students.update("cy", change) }

fn State.grant_cy(edit self) {
  @past_decisions.put(("cy", 2), decided(false))
  @edit_cy(cy => {
    cy.consent = :granted
    cy.replaced_decisions = 2
  })
}

type Cover = lose_withdrawal | falsify_withdrawal | same_version | skip_version | back_to_pending

test "a change of consent takes the next version, and leaves the last one in the history" {
  before = book_with_cy_withdrawn()
  expect broken_rule(before, adviser_role, state => state.grant_cy()) is none
  broken = broken_rule(before, adviser_role, state => {
    state.grant_cy()
    match each(Cover.all) {
      :lose_withdrawal => state.past_decisions.remove(("cy", 2))
      :falsify_withdrawal => state.past_decisions.put(("cy", 2), decided(true))
      :same_version => state.edit_cy(cy => { cy.replaced_decisions = 1 })
      :skip_version => state.edit_cy(cy => { cy.replaced_decisions = 3 })
      :back_to_pending => state.edit_cy(cy => { cy.consent = :pending })
    }
  })

  expect broken == decisions_rule
}

type Tampering = rewrite | erase | invent | move_version | outlive_student

test "a history of consent is left alone between decisions, and goes with its student" {
  broken = broken_rule(book_with_cy_withdrawn(), adviser_role, state => match each(Tampering.all) {
    :rewrite => state.past_decisions.put(("cy", 1), decided(false))
    :erase => state.past_decisions.remove(("cy", 1))
    :invent => state.past_decisions.put((each("cy", "nobody"), each(2, 3)), decided(false))
    :move_version => state.edit_cy(cy => { cy.replaced_decisions = 2 })
    :outlive_student => state.students.remove("cy")
  })

  expect broken == decisions_rule
}

test "the store refuses a second student with a school id" {
  var state = small_book()
  state.students.put("cy", Student { name: "Cy", school_id: "7" })
  expect state.students.has_conflict("bo", Student { name: "Bo", school_id: "7" })
  expect not state.students.has_conflict("bo", Student { name: "Bo", school_id: "007" })
  expect not state.students.has_conflict("bo", Student { name: "Bo" })
}
