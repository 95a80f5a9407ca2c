// These tests break each rule in `State.rules` on purpose. The routes never do, so nothing else
// would notice if a rule were weakened or removed.
import ./access { editor_role }

// Returns the name of the first rule that this edit breaks.
fn broken_rule(before: State, role: Int, make_edit: fn(edit State)) -> Text? {
  var after = copy before, tx = saved_state.fake_tx("someone", Moment.epoch(), role)
  make_edit(edit after)
  saved_state.run_rules(before, after, edit tx)
  broken = try tx.broken_rule
  "{broken.text()}"
}

// A book of two signatures of two pages, with Ann on pages 1 and 3, and Bo on page 2.
fn small_book() -> State {
  var state = State { binding: Binding { page_budget: 4, signature_size: 2 } }
  for number in 0..=2 { state.spreads.put(number, Spread { title: "Clubs" }) }
  for id in ["ann", "bo"] { state.students.put(id, Student { name: id }) }
  for (page, id) in [(1, "ann"), (2, "bo"), (3, "ann")] { state.layouts.put(page, showing([id])) }
  state
}

fn showing(students: [Text]) -> Layout { Layout { content: "", students: copy students } }

fn State.add_entry(edit self, page: Int) {
  entry = Entry { action: :laid_out, by: Author { id: "eli", name: "Eli" }, at: Moment.epoch() }
  @history.insert((page, @version(page) + 1), entry)
}

type Setting = budget | roster | editors

test "only an adviser changes the settings, the roster or the editors" {
  (role, setting) = (each(editor_role, adviser_role), each(Setting.all))
  broken = broken_rule(small_book(), role, state => match setting {
    :budget => state.binding = Binding { page_budget: 6, signature_size: 2 }
    :roster => state.students.put("cy", Student { name: "Cy" })
    :editors => state.editors.put("eli", Editor { name: "Eli", token_hash: "" })
  })

  expect (broken is none) == (role == adviser_role)
}

type Overrun = add_spread | add_page | cut_off_spread | cut_off_page

test "nothing lies outside the page budget" {
  broken = broken_rule(small_book(), adviser_role, state => match each(Overrun.all) {
    :add_spread => state.spreads.put(3, Spread { title: "Sports" })
    :add_page => state.layouts.put(5, showing([]))
    :cut_off_spread => {
      state.binding = Binding { page_budget: 2, signature_size: 2 }
      state.layouts.remove(3)
    }
    :cut_off_page => {
      state.binding = Binding { page_budget: 2, signature_size: 2 }
      state.spreads.remove(2)
    }
  })

  expect broken == "nothing lies outside the page budget"
}

test "every change to a page stays in its history" {
  var before = small_book()
  before.add_entry(1)
  broken = broken_rule(before, adviser_role, state => if each(true, false) {
    state.layouts.put(1, showing([]))
  } else {
    state.history.remove((1, 1))
  })

  expect broken == "every change to a page stays in its history"
}
