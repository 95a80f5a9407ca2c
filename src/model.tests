// Runs generated steps on the real server and on the model in plain_book.tests, and compares them.
import json { Json }
import server/scenarios { Reply, TestClient, kill, start }
import ./desk {
  act, adviser, new_editor, new_student, put_consent, put_page, put_school_id, refusal, removing,
  send_release, send_sheet, set_book, start_spread, try_sheet, with_server,
}
import ./plain_book {
  Book, Consent, Decision, Event, facing_pages, last_page, Line, Member, Move, Refusals, Report,
  Short, Stage, the_adviser,
}

with scenarios

// Some of these lie outside the budget, whatever it is.
type PageNumber = Int where 1 <= it <= last_page
type Spread = Int where 0 <= it <= 4
type Signature = Int where 1 <= it <= 4
type Small = Int where 0 <= it <= 2
type Offset = Int where -1 <= it <= 1
type Pupil = ann | bo | cy | di
type Cast = List<Pupil> where it.size <= 3
type Rows = List<(Badge, Pupil, Bool?)> where it.size <= 4
type Role = editor | adviser

table Badge | school_id: Str {
  seven     | "7"
  padded    | "007"
  lower     | "a-1"
  upper     | "A-1"
  nine      | "9"
}

table Padding | before: Str | after: Str {
  bare        | ""          | ""
  space       | ""          | " "
  others      | "\t"        | "\u{a0}"
}

table Shape    | budget: Int | size: Int {
  three_of_two | 6           | 2
  two_of_three | 6           | 3
  two_of_four  | 8           | 4
  four_of_two  | 8           | 2
  two_of_two   | 4           | 2
  one_of_three | 3           | 3
  four_of_one  | 4           | 1
  no_pages     | 0           | 2
}

type Step =
  | lay_out(Role, PageNumber, Cast)
  | move(Role, PageNumber, Move)
  | stale(PageNumber, Move?)  // with the version before the page's own, and none for a layout
  | approve_all               // This brings a release within reach.
  | restore(PageNumber)       // Sends back what the page's first signoff approved.
  | release(Signature)
  | rework(Signature, Cast)        // Reopens that signature's first page, and gives it other tags.
  | consent(Pupil, Bool, Offset?)  // with a version that's this far from the pupil's own, or none
  | own_minimum(Pupil, Small?)
  | rename(Pupil, Pupil, Padding)  // to another's name, so that names tie
  | give_badge(Pupil, Badge)
  | load(Rows)
  | load_and_remove(Rows)
  | leave_or_join(Pupil)
  | set_minimum(Small)
  | reshape(Shape)
  | start_spread(Spread)
  | remove_spread(Spread)
  | strip_from(Spread)  // This brings a smaller budget within reach.
  | crash

type Steps = List<Step> where it.size <= 20

// `ids` has each pupil's latest id, even once they've left the roster.
data Run { editor: TestClient, ids: List<Text>, book: Book }

fn expect_outcome(reply: Reply, refusals: Refusals, success: Int = 200) {
  if refusals.is_empty() {
    expect reply.status() == success
  } else {
    expect reply.status() >= 400 and refusals.has(refusal(reply))
  }
}

fn Run.id(self, pupil: Pupil) -> Text { @ids[Int(pupil)] }
fn Run.version(self, page: Int) -> Int { @book.pages[page].events.size }

fn Run.client(self, role: Role) -> TestClient {
  if role == :editor { @editor } else { adviser() }
}

fn Role.person(self) -> Text {
  if self == :editor { "Eli" } else { the_adviser }
}

fn Run.put(edit self, role: Role, page: Int, version: Int, content: Str, tags: [Text]) {
  reply = put_page(@client(role), page, tags, version, content)
  expect_outcome(reply, @book.lay_out(role.person(), page, version, content, tags))
}

// The content differs from one version to the next, and is empty if nobody is pictured.
fn Run.lay_out(edit self, role: Role, page: Int, version: Int, cast: [Pupil]) {
  content = if cast.is_empty() { "" } else { "Take {version} of page {page}" }
  @put(role, page, version, content, cast.map(pupil => @id(pupil)))
}

fn Run.move(edit self, role: Role, page: Int, version: Int, move: Move) {
  reply = act(@client(role), page, move.name, version)
  expect_outcome(reply, @book.move(role.person(), page, version, move))
}

fn Run.move_from(edit self, stage: Stage, role: Role, page: Int, move: Move) {
  if @book.pages[page].stage() == stage { @move(role, page, @version(page), move) }
}

fn Run.configure(edit self, budget: Int, size: Int, minimum: Int) {
  expect_outcome(set_book(adviser(), budget, size, minimum), @book.configure(budget, size, minimum))
}

fn Run.release(edit self, signature: Int) {
  (reply, refusals) = (send_release(adviser(), signature), @book.release(signature))
  expect_outcome(reply, refusals)
  if refusals == ["409 release_blocked"] {
    unready = @book.unready(@book.signatures()[signature - 1])
    expect reply.json_at("pages_not_signed_off") == json.encode(unready)
    expect reply.json_at("short") == json.encode(@book.short())
  }
}

fn Run.join(edit self, pupil: Pupil) {
  id = new_student(pupil.name)
  @ids[Int(pupil)] = id
  @book.roster.push(Member { id, name: pupil.name })
}

// Each sheet is tried, loaded, and then loaded again, which the model isn't told of.
fn Run.load(edit self, rows: [(Badge, Pupil, Bool?)], remove_missing: Bool) {
  lines = rows.map(((badge, pupil, consent)) => Line {
    school_id: badge.school_id,
    name: pupil.name,
    consent,
  })

  var sheet = "school_id,name,consent"
  for line in lines {
    consent = match line.consent {
      some(true) => "yes"
      some(false) => "no"
      none => ""
    }

    sheet.add(" | {line.school_id},{line.name},{consent}")
  }

  query = if remove_missing { removing } else { "" }
  planned = try_sheet(adviser(), sheet, remove_missing)
  @compare()
  reply = send_sheet(adviser(), sheet, query)
  expect reply.status() == planned.status() and reply.body == planned.body
  refusals = @book.load_refusals(lines)
  expect_outcome(reply, refusals)
  if refusals == ["400 bad_sheet"] {
    expect reply.json_at("problems") == json.encode(@book.problems(lines))
  }

  if not refusals.is_empty() { return }

  roster = @list<ShownStudent>("/students", "students")
  report = @book.load(lines, remove_missing, school_id => {
    roster.first_where(student => student.school_id == school_id)?.id
      else panic("they weren't added")
  })

  expect reply.body == json.encode(report)
  expect send_sheet(adviser(), sheet, query).body
    == json.encode(Report { held: report.held, not_listed: report.not_listed })
}

fn Run.take_step(edit self, step: Step) {
  match step {
    :lay_out(role, page, cast) => @lay_out(role, page, @version(page), cast)
    :move(role, page, move) => @move(role, page, @version(page), move)
    :stale(page, some(move)) => @move(:adviser, page, @version(page) - 1, move)
    :stale(page, none) => @lay_out(:editor, page, @version(page) - 1, [])
    :approve_all => for page in 1..=@book.budget {
      if @book.pages[page].stage() == :empty { @lay_out(:editor, page, @version(page), []) }
      @move_from(:draft, :editor, page, :finish)
      @move_from(:finished, :adviser, page, :signoff)
    }
    :restore(page) => {
      signoff =
        @book.pages[page].events.first_where(event => event.stage == :signed_off) else return
      (content, tags) =
        (signoff.content else panic("no content"), signoff.students else panic("no tags"))
      @put(:editor, page, @version(page), content, tags)
    }
    :release(signature) => @release(signature)
    :rework(signature, cast) => {
      page = @book.signatures().get(signature - 1)?.first() else return
      @move_from(:released, :adviser, page, :reopen)
      @lay_out(:editor, page, @version(page), cast)
    }
    :consent(pupil, granted, offset) => {
      id = @id(pupil)
      current = @book.roster.first_where(member => member.id == id)?.decisions.size else 0
      seen = offset.map(by => current + by)
      expect_outcome(
        put_consent(adviser(), id, granted, seen),
        @book.set_consent(id, granted, seen),
      )
    }
    :own_minimum(pupil, minimum) => {
      (id, path) = (@id(pupil), "/students/{@id(pupil)}/minimum")
      reply = match minimum {
        some(count) => adviser().put(path, json.object().put("minimum", count).finish())
        none => adviser().delete(path)
      }

      expect_outcome(reply, @book.change_member(id, member => { member.own_minimum = minimum }))
    }
    :rename(pupil, other, padding) => {
      (id, name) = (@id(pupil), "{padding.before}{other.name}{padding.after}")
      reply = adviser().put("/students/{id}/name", json.object().put("name", name).finish())
      expect_outcome(reply, @book.change_member(id, member => { member.name = name }))
    }
    :give_badge(pupil, badge) => {
      id = @id(pupil)
      reply = put_school_id(adviser(), id, badge.school_id)
      expect_outcome(reply, @book.set_school_id(id, badge.school_id))
    }
    :load(rows) => @load(rows, remove_missing: false)
    :load_and_remove(rows) => @load(rows, remove_missing: true)
    :leave_or_join(pupil) => {
      id = @id(pupil)
      if @book.position(id) is none { return @join(pupil) }
      expect_outcome(adviser().delete("/students/{id}"), @book.remove_member(id), success: 204)
    }
    :set_minimum(minimum) => @configure(@book.budget, @book.size, minimum)
    :reshape(shape) => @configure(shape.budget, shape.size, @book.minimum)
    :start_spread(spread) =>
      expect_outcome(start_spread(@editor, spread), @book.start_spread(spread))
    :remove_spread(spread) => {
      expect_outcome(@editor.delete("/spreads/{spread}"), @book.remove_spread(spread), success: 204)
    }
    :strip_from(first) => for spread in first..=4 {
      for page in facing_pages(spread) {
        @move_from(:released, :adviser, page, :reopen)
        if @book.pages[page].stage() != :empty { @move(:editor, page, @version(page), :clear) }
      }

      @take_step(:remove_spread(spread))
    }
    :crash => {
      kill()
      start([])
    }
  }
}

// What the server's replies are read into.
data ShownPage is Json { number: Int, version: Int, stage: Stage, needs_recall: Bool }
data ShownSignature is Json { number: Int, status: Text, pages: List<ShownPage> }
data ShownSpread is Json { number: Int, signatures: List<Int>, pages: List<ShownPage> }
data ShownRecall is Json { page: Int, signature: Int, stage: Stage }
data ShownTag is Json { id: Text, name: Text, school_id: Text?, consent: Consent }

data ShownStudent is Json {
  id: Text,
  name: Text,
  school_id: Text?,
  consent: Consent,
  consent_version: Int,
  minimum: Int,
  appearances: Int,
}

fn Run.list<T: Json + Owned>(self, path: Str, field: Str) -> List<T> {
  json.decode<List<T>>(@editor.get(path).json_at(field))
}

fn shown_page(book: Book, number: Int) -> ShownPage {
  page = book.pages[number]
  ShownPage {
    number,
    version: page.events.size,
    stage: page.stage(),
    needs_recall: page.needs_recall(),
  }
}

fn signature_status(book: Book, pages: [Int]) -> Text {
  released = pages.count(page => book.pages[page].stage() == :released)
  if released == pages.size { return "released" }
  if pages.any(page => book.pages[page].was_ever_released()) { return "recalled" }
  if book.unready(pages).is_empty() { "signed_off" } else { "in_progress" }
}

// This runs after every step.
fn Run.compare(self) {
  var signatures = List<ShownSignature>(), recalls = List<ShownRecall>()
  for i, numbers in @book.signatures() {
    pages = numbers.map(page => shown_page(@book, page))
    signatures.push(ShownSignature {
      number: i + 1,
      status: signature_status(@book, numbers),
      pages,
    })

    for page in pages.filter(page => page.needs_recall) {
      recalls.push(ShownRecall { page: page.number, signature: i + 1, stage: page.stage })
    }
  }

  expect @list<ShownSignature>("/signatures", "signatures") == signatures
  expect @list<ShownRecall>("/recalls", "recalls") == recalls
  expect @list<Short>("/coverage", "short") == @book.short()
  expect @list<ShownStudent>("/students", "students") == @book.roster.map(member => ShownStudent {
    id: member.id,
    name: member.name,
    school_id: member.school_id,
    consent: member.consent(),
    consent_version: member.decisions.size,
    minimum: member.own_minimum else @book.minimum,
    appearances: @book.pages_with(member.id).size,
  })
}

// These take many requests, so they wait until the end of a run.
fn Run.compare_details(self) {
  var spreads = List<ShownSpread>()
  for number in @book.spreads.keys().sorted() {
    pages = facing_pages(number).filter(page => page <= @book.budget)
    var signatures = List<Int>()
    for i, held in @book.signatures() {
      if pages.any(page => held.has(page)) { signatures.push(i + 1) }
    }

    spreads.push(ShownSpread {
      number,
      signatures,
      pages: pages.map(page => shown_page(@book, page)),
    })
  }

  expect @list<ShownSpread>("/spreads", "spreads") == spreads
  for number, page in @book.pages {
    if page.events.is_empty() { continue }
    expect @list<Event>("/pages/{number}/history", "entries") == page.events.reversed()
    if number > @book.budget { continue }
    tagged = @book.roster.filter(member => page.tags.has(member.id))
    expect @list<ShownTag>("/pages/{number}", "students").sorted_by(tag => tag.id[..])
      == tagged.map(member => ShownTag {
        id: member.id,
        name: member.name,
        school_id: member.school_id,
        consent: member.consent(),
      })
  }

  for member in @book.roster {
    (shown, at_printer) =
      (@editor.get("/students/{member.id}"), @book.pages_at_printer_with(member.id))
    expect shown.json_at("pages") == json.encode(@book.pages_with(member.id))
    expect shown.json_at("recalled_pages")
      == json.encode(at_printer.filter(page => @book.pages[page].needs_recall()))
    expect @list<Decision>("/students/{member.id}/consent/history", "entries")
      == member.decisions.reversed()
  }
}

// Ann and Bo consent, and so does Di, who is on no page and is let off the minimum. Cy's consent
// was never recorded, and only Di has no school id. Every page is signed off, and each signature in
// `released` is at the printer.
fn opening(shape: Shape, released: [Signature]) -> List<Step> {
  var steps: List<Step> = [
    :reshape(shape),
    :set_minimum(1),
    :consent(:ann, true, none),
    :consent(:bo, true, none),
    :consent(:di, true, none),
    :own_minimum(:di, 0),
    :give_badge(:ann, :seven),
    :give_badge(:bo, :padded),
    :give_badge(:cy, :lower),
  ]

  for spread in 0..=4 { steps.push(:start_spread(spread)) }
  steps
    + [
      :lay_out(:editor, 1, [:ann]),
      :lay_out(:editor, 2, [:bo]),
      :lay_out(:editor, 3, [:ann]),
      :approve_all,
    ]
    + released.map(signature => Step.release(signature))
}

fn check_steps(shape: Shape, released: [Signature], steps: [Step]) {
  with_server(() => {
    var run = Run { editor: new_editor("Eli"), ids: Pupil.all.map(_ => ""), book: Book {} }
    for pupil in Pupil.all { run.join(pupil) }
    for step in opening(shape, released) { run.take_step(step) }
    run.compare()
    for step in steps {
      run.take_step(step)
      run.compare()
    }

    run.compare_details()
  })
}

test "the server agrees with a plain model, before any release" (shape: Shape, steps: Steps) {
  set_time_limit(5m)
  check_steps(shape, [], steps)
}

test "the server agrees with a plain model, once printing has begun" (
  shape: Shape,
  second: Signature,
  steps: Steps,
) {
  set_time_limit(5m)
  check_steps(shape, [1, second], steps)
}

// Generated steps seldom line up like this.
test "the server agrees with a plain model, through a recall, a smaller budget and a new size" {
  released: List<Signature> = each([], [1], [1, 2])
  check_steps(each(Shape.three_of_two, :two_of_three, :two_of_four), released, [
    :lay_out(:editor, 6, [:ann, :cy]),
    :move(:editor, 6, :finish),
    :consent(:cy, false, none),
    :consent(:ann, false, none),
    :release(1),
    :strip_from(2),
    :reshape(:one_of_three),
    :reshape(:two_of_two),
    :reshape(:four_of_two),
    :crash,
    :consent(:ann, true, none),
    :consent(:ann, true, -1),
    :consent(:ann, true, 0),
    :own_minimum(:bo, 2),
    :approve_all,
    :release(1),
    :own_minimum(:bo, none),
    :release(1),
    :leave_or_join(:cy),
    :lay_out(:editor, 3, [:cy]),
    :restore(3),
  ])
}

test "the server agrees with a plain model, when a sheet decides for students who share pages" {
  answers: List<Bool?> = [true, false, none]
  check_steps(
    :two_of_two,
    [1],
    [
      :rework(1, [:ann, :bo]),
      :lay_out(:editor, 3, [:bo, :ann]),
      :approve_all,
      :release(2),
      :lay_out(:editor, 1, [:cy, :ann, :bo]),
      :load([
        (:padded, :bo, each(answers)),
        (:nine, :ann, false),
        (:lower, :di, each(answers)),
        (:seven, :ann, each(answers)),
      ]),
      :load([(:seven, :ann, true), (:padded, :bo, false), (:upper, :cy, true), (:nine, :bo, true)]),
    ],
  )
}

test "the server agrees with a plain model, when those who have left are still pictured" {
  answer: Bool? = each(true, false, none)
  check_steps(:two_of_two, each([], [1]), [
    :give_badge(:di, :nine),
    :rework(1, []),
    :lay_out(:editor, 3, [:cy]),
    :load_and_remove([(:upper, :di, true), (:padded, :bo, answer)]),
    :crash,
    :move(:editor, 3, :clear),
    :own_minimum(:ann, 0),
    :load_and_remove([(:nine, :di, answer)]),
    :approve_all,
    :release(1),
    :load_and_remove([]),
    :load_and_remove([(:upper, :cy, none)]),
  ])
}

test "the server agrees with a plain model, when a name has spaces around it" {
  check_steps(
    :two_of_two,
    [],
    [
      :rename(each(Pupil.ann, :di), :cy, each(Padding.all)),
      :load([(each(Badge.seven, :nine), :cy, false)]),
    ],
  )
}
