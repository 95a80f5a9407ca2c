// Runs generated steps on the real server and on a plain model of SPEC.md and NOTES.md, which calls
// none of the server's code. The book has two signatures of two pages, and two students.
import json
import server/scenarios { Reply, TestClient, kill, start }
import ./desk {
  act, adviser, consenting_student, new_editor, put_consent, put_page, send_release, set_book,
  start_spread, with_server,
}

type Page = Int where 1 <= it <= 4
type Signature = Int where 1 <= it <= 2
type Small = Int where 0 <= it <= 2
type Pupil = ann | bo

type Step =
  | lay_out(Page, Bool, Bool)  // whether it shows Ann, and whether it shows Bo
  | clear(Page)
  | finish(Page)
  | sign_off(Page)
  | reopen(Page)
  | approve_all  // Finishing and signing off on every page brings a release within reach.
  | consent(Pupil, Bool)
  | set_minimum(Small)
  | release(Signature)
  | crash

type Steps = List<Step> where it.size <= 20

data Sheet { stage: Text = "empty", pupils: List<Pupil> = [], was_ever_released: Bool = false }

data Model {
  editor: TestClient,
  ids: List<Text>,
  sheets: List<Sheet> = List.filled(4, Sheet {}),
  consents: List<Bool> = [true, true],
  minimum: Int = 0,
}

fn expect_outcome(reply: Reply, is_allowed: Bool, refused_with: Int = 409) {
  expect reply.status() == if is_allowed { 200 } else { refused_with }
}

// Sends a page's action, which should move it to the stage `to` if it's allowed.
fn Model.move(edit self, client: TestClient, page: Int, action: Str, is_allowed: Bool, to: Str) {
  refused_with = if @sheets[page - 1].stage == "empty" { 404 } else { 409 }
  expect_outcome(act(client, page, action), is_allowed, refused_with)
  if is_allowed { @sheets[page - 1].stage = to }
}

fn Model.stage(self, page: Int) -> Text { @sheets[page - 1].stage }

fn Model.release(edit self, signature: Int) {
  pages = [2 * signature - 1, 2 * signature]
  unready = pages.filter(page => @stage(page) != "signed_off" and @stage(page) != "released")
  short = Pupil.all.filter(pupil => {
    @consents[Int(pupil)] and @sheets.count(sheet => sheet.pupils.has(pupil)) < @minimum
  })

  reply = send_release(adviser(), signature)
  if pages.all(page => @stage(page) == "released") { return expect_outcome(reply, false) }
  expect_outcome(reply, unready.is_empty() and short.is_empty())
  if reply.status() == 200 {
    for page in pages {
      @sheets[page - 1] = Sheet { ..@sheets[page - 1], stage: "released", was_ever_released: true }
    }
  } else {
    expect reply.json_at("pages_not_signed_off") == json.encode(unready)
    expect reply.int_at("short.size") == short.size
    for i, pupil in short { expect reply.text_at("short.{i}.name") == pupil.name }
  }
}

fn Model.run(edit self, step: Step) {
  match step {
    :lay_out(page, shows_ann, shows_bo) => {
      pupils = Pupil.all.filter(pupil => if pupil == :ann { shows_ann } else { shows_bo })
      is_open = @stage(page) != "released"
      expect_outcome(put_page(@editor, page, pupils.map(pupil => @ids[Int(pupil)])), is_open)
      if is_open {
        @sheets[page - 1] = Sheet { ..@sheets[page - 1], stage: "draft", pupils }
      }
    }
    :clear(page) => {
      is_allowed = @stage(page) != "empty" and @stage(page) != "released"
      @move(@editor, page, "clear", is_allowed, "empty")
      if is_allowed { @sheets[page - 1].pupils = [] }
    }
    :finish(page) => {
      all_consent = @sheets[page - 1].pupils.all(pupil => @consents[Int(pupil)])
      @move(@editor, page, "finish", @stage(page) == "draft" and all_consent, "finished")
    }
    :sign_off(page) => @move(adviser(), page, "signoff", @stage(page) == "finished", "signed_off")
    :reopen(page) => {
      @move(adviser(), page, "reopen", @stage(page) != "empty" and @stage(page) != "draft", "draft")
    }
    :approve_all => for page in 1..=4 {
      @run(:finish(page))
      @run(:sign_off(page))
    }
    :consent(pupil, granted) => {
      expect_outcome(put_consent(adviser(), @ids[Int(pupil)], granted), true)
      @consents[Int(pupil)] = granted
      for edit sheet in @sheets {
        if not granted and sheet.pupils.has(pupil) { sheet.stage = "draft" }
      }
    }
    :set_minimum(minimum) => {
      expect_outcome(set_book(adviser(), 4, 2, minimum), true)
      @minimum = minimum
    }
    :release(signature) => @release(signature)
    :crash => {
      kill()
      start([])
    }
  }
}

fn Model.compare(self) {
  shown = @editor.get("/signatures")
  for i, sheet in @sheets {
    path = "signatures.{i / 2}.pages.{i % 2}"
    needs_recall = sheet.was_ever_released and sheet.stage != "released"
    expect shown.text_at("{path}.stage") == sheet.stage
    expect shown.json_at("{path}.needs_recall") == "{needs_recall}"
  }
}

// Every run begins with the first signature released, and the second signed off.
const opening: List<Step> = [
  :lay_out(1, true, false),
  :lay_out(2, false, true),
  :lay_out(3, true, false),
  :lay_out(4, false, false),
  :approve_all,
  :release(1),
]

test "the server agrees with a plain model" (steps: Steps) with scenarios {
  set_time_limit(5m)
  with_server(() => {
    ids = Pupil.all.map(pupil => consenting_student(pupil.name))
    var model = Model { editor: new_editor("Eli"), ids }
    model.run(:set_minimum(1))
    for spread in 0..=2 { expect_outcome(start_spread(model.editor, spread), true) }
    for step in opening + steps {
      model.run(step)
      model.compare()
    }
  })
}
