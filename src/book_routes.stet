// The routes for the book's settings and its spreads.
import error
import json { Json }
import server/http { Request, Response, SignedIn }
import server/verbs { Verbs }
import ./access { Adviser }
import ./binding { Binding, PageBudget, SignatureSize }
import ./book
import ./page_routes { page_summary, PageSummary }
import ./query { NoQuery }
import ./state { database, Minimum, Name, Spread, State }

pub fn add_routes(edit router: http.Router<Text>) {
  router.read("GET /book", show_settings)
  router.write("PUT /book", put_settings)
  router.read("GET /spreads", list_spreads)
  router.read("GET /spreads/:number", show_spread)
  router.write("PUT /spreads/:number", put_spread)
  router.write("DELETE /spreads/:number", remove_spread)
}

data Settings is Json { page_budget: PageBudget, signature_size: SignatureSize, minimum: Minimum }

fn show_settings(_: SignedIn<Text>, request: Request) -> Settings {
  database.read(request, state => Settings {
    page_budget: state.binding.page_budget,
    signature_size: state.binding.signature_size,
    minimum: state.minimum,
  })
}

fn put_settings(adviser: Adviser, _: NoQuery, request: Request, settings: Settings) -> Response {
  Settings { page_budget, signature_size, minimum } = settings
  if page_budget % signature_size != 0 {
    fail error.bad_request(
      "The budget has to be a whole number of signatures.",
      code: "uneven_budget",
    )
  }

  database.write(request, adviser, (state, tx) => {
    book.configure(edit state, tx, Binding { page_budget, signature_size }, minimum)
    http.json_of(200, settings)
  })
}

data SpreadView is Json {
  number: Int,
  title: Text,
  signatures: List<Int>,
  pages: List<PageSummary>,
}

data SpreadList is Json { spreads: List<SpreadView> }

fn spread_view(state: State, number: Int) -> SpreadView {
  spread = error.found(state.spreads.get(number))
  SpreadView {
    number,
    title: spread.title,
    signatures: state.binding.signatures_of_spread(number),
    pages: state.binding.pages_of_spread(number).map(page => page_summary(state, page)),
  }
}

fn list_spreads(_: SignedIn<Text>, request: Request) -> SpreadList {
  database.read(request, state => SpreadList {
    spreads: state.spreads.all().keys().map(number => spread_view(state, number)),
  })
}

fn show_spread(_: SignedIn<Text>, request: Request, number: Int) -> SpreadView {
  database.read(request, state => spread_view(state, number))
}

data SpreadDetails is Json { title: Name }

fn put_spread(
  caller: SignedIn<Text>,
  _: NoQuery,
  request: Request,
  number: Int,
  details: SpreadDetails,
) -> Response {
  database.write(request, caller, (state, _) => {
    book.put_spread(edit state, number, Spread { title: details.title })
    http.json_of(200, spread_view(state, number))
  })
}

fn remove_spread(caller: SignedIn<Text>, _: NoQuery, request: Request, number: Int) -> Response {
  database.write(request, caller, (state, _) => {
    book.remove_spread(edit state, number)
    http.empty(204)
  })
}
