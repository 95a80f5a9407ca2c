// The route that loads the school office's sheet.
import error
import json { Json }
import system
import server/http { Request, Response }
import server/verbs { Verbs }
import ./access { Adviser }
import ./load
import ./load_rows { BadSheet, Problem }
import ./query
import ./sheet
import ./state { database }

pub fn add_routes(edit router: http.Router<Text>) {
  // The largest load withdraws everyone from a full book, which adds a million entries to pages'
  // histories in one change. Other writes wait for it, and the store gives it up if one has
  // waited for 10 s.
  limits = http.Options {
    max_body: sheet.max_bytes,
    cpu: 60s,
    time_limit: 2m,
    memory: system.no_limit,
  }

  router.with(limits, group => group.write("POST /roster", load_sheet))
}

data Mode is http.Query { dry_run: Bool = false, remove_missing: Bool = false }

Mode is query.Parameters {
  names = ["dry_run", "remove_missing"]
  fn refusal() -> error.Error {
    error.bad_request("The only query parameters are dry_run and remove_missing.")
  }
}

// This begins with the same two fields as every other refusal.
data Refusal is Json {
  error: Text = "bad_sheet",
  message: Text = "Some rows can't be loaded, so none were.",
  problems: List<Problem>,
}

fn refuse(bad: BadSheet) -> Response {
  http.json(400, json.encode(Refusal { problems: bad.problems }))
}

fn load_sheet(
  adviser: Adviser,
  request: Request,
  mode: Mode,
  _: query.Only<Mode>,
  body: http.Body,
) -> Response {
  rows = request.compute(() => sheet.read(body.bytes))
  if mode.dry_run {
    return database.read(request, state => {
      report = load.dry_run(state, rows, mode.remove_missing) catch BadSheet(bad) {
        return refuse(bad)
      }

      http.json_of(200, report)
    })
  }

  database.write(request, adviser, (state, tx) => {
    report = load.run(edit state, edit tx, rows, mode.remove_missing) catch BadSheet(bad) {
      return refuse(bad)
    }

    http.json_of(200, report)
  })
}
