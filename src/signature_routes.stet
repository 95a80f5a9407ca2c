// The routes for what goes to the printer.
import error
import json { Json }
import server/http { Request, Response, SignedIn }
import server/verbs { Verbs }
import ./access { Adviser }
import ./coverage { Shortfall }
import ./page_routes { page_summary, PageSummary }
import ./query { NoQuery }
import ./signatures { Blocked }
import ./state { database, Stage, State }

pub fn add_routes(edit router: http.Router<Text>) {
  router.read("GET /signatures", list)
  router.read("GET /signatures/:number", show)
  router.write("POST /signatures/:number/release", release)
  router.read("GET /recalls", list_recalls)
}

type Progress = in_progress | signed_off | released | recalled
data SignatureView is Json { number: Int, status: Progress, pages: List<PageSummary> }
data SignatureList is Json { signatures: List<SignatureView> }

fn progress(pages: [PageSummary]) -> Progress {
  if pages.any(page => page.needs_recall) { return :recalled }
  if pages.all(page => page.stage == :released) { return :released }
  if pages.all(page => page.stage is :signed_off | :released) { :signed_off } else { :in_progress }
}

fn signature_view(state: State, number: Int) -> SignatureView {
  if not state.binding.has_signature(number) { fail error.not_found() }
  pages = state.binding.pages_of_signature(number).map(page => page_summary(state, page))
  SignatureView { number, status: progress(pages), pages }
}

fn list(_: SignedIn<Text>, request: Request) -> SignatureList {
  database.read(request, state => SignatureList {
    signatures: List.filled_by(state.binding.signature_count(), i => signature_view(state, i + 1)),
  })
}

fn show(_: SignedIn<Text>, request: Request, number: Int) -> SignatureView {
  database.read(request, state => signature_view(state, number))
}

// This begins with the same two fields as every other refusal.
data Refusal is Json {
  error: Text = "release_blocked",
  message: Text = "Every page has to be signed off, and no consenting student may be short.",
  pages_not_signed_off: List<Int>,
  short: List<Shortfall>,
}

fn refusal_body(blocked: Blocked) -> Text {
  claim json.try_decode<Refusal>(result) is some(refusal)
    and refusal.pages_not_signed_off == blocked.pages_not_signed_off
    and refusal.short == blocked.short

  json.encode(Refusal { pages_not_signed_off: blocked.pages_not_signed_off, short: blocked.short })
}

fn release(adviser: Adviser, _: NoQuery, request: Request, number: Int) -> Response {
  database.write(request, adviser, (state, tx) => {
    signatures.release(edit state, tx, number) catch Blocked(blocked) {
      return http.json(409, refusal_body(blocked))
    }

    tx.log_after_commit("released signature {number}")
    http.json_of(200, signature_view(state, number))
  })
}

data Recall is Json { page: Int, signature: Int, stage: Stage }
data RecallList is Json { recalls: List<Recall> }

fn recalls(state: State) -> List<Recall> {
  claim every page: Int {
    result.any(recall => recall.page == page) == state.status(page).needs_recall
  }

  claim every recall in result {
    state.binding.is_in_signature(recall.page, recall.signature)
      and recall.stage == state.stage(recall.page)
  }

  claim result.all_distinct(recall => recall.page)

  state.statuses.all().to_list().filter_map(((page, status)) => {
    if not status.needs_recall { return none }
    Recall { page, signature: state.binding.signature_of(page), stage: status.stage }
  })
}

fn list_recalls(_: SignedIn<Text>, request: Request) -> RecallList {
  database.read(request, state => RecallList { recalls: recalls(state) })
}
