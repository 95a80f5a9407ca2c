// A plain model of SPEC.md and NOTES.md, which uses none of the server's code. Each change returns
// all the reasons to refuse it, since the spec doesn't rank them, and is made if there are none.
import json { Json }
import unicode

pub type Stage = empty | draft | finished | signed_off | released
pub type Consent = pending | granted | withdrawn
pub type Move = clear | finish | signoff | reopen
pub type Refusals = List<Text>

pub data Person is Json { name: Text }

// One entry of a page's history.
pub data Event is Json {
  version: Int,
  action: Text,
  stage: Stage,
  needs_recall: Bool,
  by: Person,
  student: Text? = none,
  content: Text? = none,
  students: List<Text>? = none,
}

// A page is its content and tags, the tags on the printer's copy, and its history. All else about
// it is worked out from those.
pub data Page {
  content: Text = "",
  tags: List<Text> = [],
  tags_at_printer: List<Text> = [],
  events: List<Event> = [],
}

pub fn Page.stage(self) -> Stage { @events.last()?.stage else :empty }
pub fn Page.was_ever_released(self) -> Bool { @events.any(event => event.stage == :released) }
pub fn Page.needs_recall(self) -> Bool { @was_ever_released() and @stage() != :released }

fn Page.log(edit self, action: Str, stage: Stage, by: Str, take student: Text? = none) {
  needs_recall = @was_ever_released() and stage != :released
  version = @events.size + 1
  var event = Event { version, action, stage, needs_recall, by: Person { name: by }, student }
  if action == "signed_off" {
    event.content = @content
    event.students = @tags
  }

  @events.push(event)
}

// One entry of a student's history of consent.
pub data Decision is Json { version: Int, granted: Bool, by: Person }

pub data Member {
  id: Text,
  name: Text,
  school_id: Text? = none,
  decisions: List<Decision> = [],
  own_minimum: Int? = none,
}

pub fn Member.consent(self) -> Consent {
  latest = @decisions.last() else return :pending
  if latest.granted { :granted } else { :withdrawn }
}

pub data Short is Json { id: Text, name: Text, school_id: Text?, appearances: Int, minimum: Int }

pub data Problem is Json { line: Int, code: Text }

// The answer to a load of the office's sheet.
pub data Report {
  added: List<Text> = [],
  renamed: List<Text> = [],
  granted: List<Text> = [],
  withdrawn: List<Text> = [],
  held: List<Text> = [],
  removed: List<Text> = [],
  reopened: List<Int> = [],
  recalled: List<Int> = [],
  not_listed: List<Text> = [],
}

pub Report is Json

pub const last_page = 9
pub const the_adviser = "rivera"

pub data Book {
  budget: Int = 0,
  size: Int = 16,
  minimum: Int = 0,
  roster: List<Member> = [],
  spreads: Set<Int> = Set(),
  pages: List<Page> = List.filled(last_page + 1, Page {}),  // by page, so the first is unused
}

fn reasons(candidates: [(Bool, Str)]) -> Refusals {
  candidates.filter(candidate => candidate.0).map(candidate => "{candidate.1}")
}

fn numbers(first: Int, last: Int) -> List<Int> {
  List.filled_by(max(last - first + 1, 0), i => first + i)
}

pub fn facing_pages(spread: Int) -> List<Int> {
  if spread == 0 { [1] } else { [2 * spread, 2 * spread + 1] }
}

// The budget's pages, dealt out into signatures.
pub fn Book.signatures(self) -> List<List<Int>> {
  var signatures = List<List<Int>>()
  for page in 1..=@budget {
    if (signatures.last()?.size else @size) == @size { signatures.push([]) }
    signatures[signatures.size - 1].push(page)
  }

  signatures
}

pub fn Book.pages_with(self, id: Str) -> List<Int> {
  numbers(1, last_page).filter(page => @pages[page].tags.has(id))
}

pub fn Book.pages_at_printer_with(self, id: Str) -> List<Int> {
  numbers(1, last_page).filter(page => @pages[page].tags_at_printer.has(id))
}

pub fn Book.position(self, id: Str) -> Int? { @roster.find_where(member => member.id == id) }

pub fn Book.short(self) -> List<Short> {
  @roster
    .filter(member => member.consent() == :granted)
    .map(member => Short {
      id: member.id,
      name: member.name,
      school_id: member.school_id,
      appearances: @pages_with(member.id).size,
      minimum: member.own_minimum else @minimum,
    })
    .filter(short => short.appearances < short.minimum)
}

pub fn Book.unready(self, pages: [Int]) -> List<Int> {
  pages.filter(page => @pages[page].stage() is :empty | :draft | :finished)
}

pub fn Book.configure(edit self, budget: Int, size: Int, minimum: Int) -> Refusals {
  cuts_page = numbers(budget + 1, last_page)
    .any(page => @pages[page].stage() != :empty or @pages[page].was_ever_released())
  cuts_spread = @spreads.any(spread => facing_pages(spread).all(page => page > budget))
  refusals = reasons([
    (cuts_page or cuts_spread, "409 budget_too_small"),
    (size != @size and @pages.any(page => page.was_ever_released()), "409 printing_started"),
  ])

  if refusals.is_empty() {
    @budget = budget
    @size = size
    @minimum = minimum
  }

  refusals
}

pub fn Book.start_spread(edit self, spread: Int) -> Refusals {
  if facing_pages(spread).all(page => page > @budget) { return ["409 over_budget"] }
  @spreads.add(spread)
  []
}

pub fn Book.remove_spread(edit self, spread: Int) -> Refusals {
  if not @spreads.has(spread) { return ["404 not_found"] }
  if facing_pages(spread).any(page => @pages[page].stage() != :empty) {
    return ["409 spread_not_empty"]
  }

  @spreads.retain(other => other != spread)
  []
}

pub fn Book.lay_out(
  edit self,
  by: Str,
  page: Int,
  version: Int,
  content: Str,
  tags: [Text],
) -> Refusals {
  refusals = reasons([
    (page > @budget, "409 over_budget"),
    (not @spreads.any(spread => facing_pages(spread).has(page)), "409 no_spread"),
    (tags.any(id => @position(id) is none), "409 unknown_student"),
    (@pages[page].stage() == :released, "409 page_released"),
    (version != @pages[page].events.size, "409 stale_version"),
  ])

  if refusals.is_empty() {
    @pages[page].content = content
    @pages[page].tags = []
    for id in tags { @pages[page].tags.push_unique(id) }
    @pages[page].log("laid_out", :draft, by)
  }

  refusals
}

pub fn Book.move(edit self, by: Str, page: Int, version: Int, move: Move) -> Refusals {
  if by != the_adviser and move is :signoff | :reopen { return ["403 forbidden"] }
  stage = @pages[page].stage()
  if stage == :empty { return ["404 not_found"] }
  lacks_consent =
    @roster.any(member => member.consent() != :granted and @pages[page].tags.has(member.id))
  refusals = reasons([
    (version != @pages[page].events.size, "409 stale_version"),
    (move == :clear and stage == :released, "409 page_released"),
    (move == :finish and stage != :draft, "409 already_finished"),
    (move == :finish and lacks_consent, "409 no_consent"),
    (move == :signoff and stage != :finished, "409 not_awaiting_signoff"),
    (move == :reopen and stage == :draft, "409 already_open"),
  ])

  if not refusals.is_empty() { return refusals }
  edit moved = @pages[page]
  match move {
    :clear => {
      moved.content = ""
      moved.tags = []
      moved.log("cleared", :empty, by)
    }
    :finish => moved.log("finished", :finished, by)
    :signoff => moved.log("signed_off", :signed_off, by)
    :reopen => moved.log("reopened", :draft, by)
  }

  []
}

pub fn Book.release(edit self, signature: Int) -> Refusals {
  pages = @signatures().get(signature - 1) else return ["404 not_found"]
  waiting = pages.filter(page => @pages[page].stage() != :released)
  if waiting.is_empty() { return ["409 already_released"] }
  if @unready(pages).size > 0 or @short().size > 0 { return ["409 release_blocked"] }
  for page in waiting {
    @pages[page].tags_at_printer = @pages[page].tags
    @pages[page].log("released", :released, the_adviser)
  }

  []
}

pub fn Book.change_member(edit self, id: Str, change: fn(edit Member)) -> Refusals {
  at = @position(id) else return ["404 not_found"]
  change(edit @roster[at])
  []
}

pub fn Book.set_school_id(edit self, id: Str, school_id: Text) -> Refusals {
  at = @position(id) else return ["404 not_found"]
  if @roster.any(member => member.id != id and member.school_id == school_id) {
    return ["409 school_id_taken"]
  }

  @roster[at].school_id = school_id
  []
}

pub fn Book.set_consent(edit self, id: Str, granted: Bool, seen: Int?) -> Refusals {
  at = @position(id) else return ["404 not_found"]
  if @roster[at].decisions.last()?.granted == granted { return [] }
  if granted and @roster[at].decisions.last() is some(withdrawal) and seen != withdrawal.version {
    return ["409 stale_version"]
  }

  if not granted {
    for page in @pages_with(id) {
      @pages[page].log("consent_withdrawn", :draft, the_adviser, id)
    }
  }

  version = @roster[at].decisions.size + 1
  @roster[at].decisions.push(Decision { version, granted, by: Person { name: the_adviser } })
  []
}

pub fn Book.remove_member(edit self, id: Str) -> Refusals {
  at = @position(id) else return ["404 not_found"]
  if @pages_with(id).size > 0 or @pages_at_printer_with(id).size > 0 { return ["409 still_tagged"] }
  @roster.remove(at)
  []
}

// One row of the office's sheet, whose cells are all well formed. An empty `consent` is none.
pub data Line { school_id: Text, name: Text, consent: Bool? }

fn Book.find_school_id(self, school_id: Text) -> Int? {
  @roster.find_where(member => member.school_id == school_id)
}

pub fn Book.load_refusals(self, lines: [Line]) -> Refusals {
  reasons([(lines.is_empty(), "400 bad_request"), (@problems(lines).size > 0, "400 bad_sheet")])
}

// The header is line 1.
pub fn Book.problems(self, lines: [Line]) -> List<Problem> {
  var problems = List<Problem>()
  for i, line in lines {
    has_namesake =
      @roster.any(member => member.school_id is none and unicode.trim(member.name) == line.name)
    if lines[..i].any(earlier => earlier.school_id == line.school_id) {
      problems.push(Problem { line: i + 2, code: "repeated" })
    } else if has_namesake and @find_school_id(line.school_id) is none {
      problems.push(Problem { line: i + 2, code: "possible_duplicate" })
    }
  }

  problems
}

// Sends each row, and then each removal, as requests of their own, and reports what they turned out
// to do. This is for a sheet with no `load_refusals`. `new_id` gives the id that the server chose
// for a school id.
pub fn Book.load(
  edit self,
  lines: [Line],
  remove_missing: Bool,
  new_id: fn(Str) -> Text,
) -> Report {
  var report = Report {}
  pages_before = copy @pages
  for line in lines {
    if @find_school_id(line.school_id) is none {
      @roster.push(Member {
        id: new_id(line.school_id),
        name: line.name,
        school_id: line.school_id,
      })

      report.added.push(line.school_id)
    }

    at = @find_school_id(line.school_id) else panic("they've been added")
    earlier = copy @roster[at]
    @roster[at].name = line.name
    if earlier.name != line.name { report.renamed.push(line.school_id) }
    granted = line.consent else continue
    if not @set_consent(earlier.id, granted, seen: none).is_empty() {
      report.held.push(line.school_id)
    } else if @roster[at].consent() != earlier.consent() {
      if granted {
        report.granted.push(line.school_id)
      } else {
        report.withdrawn.push(line.school_id)
      }
    }
  }

  for member in copy @roster {
    school_id = member.school_id else continue
    if remove_missing
        and lines.all(line => line.school_id != school_id)
        and member.consent() != :withdrawn
        and @remove_member(member.id).is_empty() {
      report.removed.push(school_id)
    }
  }

  report.reopened = numbers(1, last_page).filter(page => @pages[page] != pages_before[page])
  report.recalled = report.reopened.filter(page => pages_before[page].stage() == :released)
  report.not_listed = @roster
    .filter(member => lines.all(line => member.school_id != line.school_id))
    .map(member => member.id)
  report
}
