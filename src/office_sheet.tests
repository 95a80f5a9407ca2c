// The owner's cases for loading the office's sheet, on a new book and an old one, and for slips.
import json { Json }
import server/scenarios { Reply, TestClient, kill, start }
import ./desk {
  adviser, approve, is_bad_request, new_editor, new_student, other_adviser, post_student,
  put_consent, put_school_id, refusal, send_release, send_sheet, set_book, start_spread, try_sheet,
  with_server, with_server_on,
}
import ./plain_book { Problem, Report }

with scenarios

const first_sheet =
  `school_id,name,consent | 007,Ann Lee,yes | 7,Ann Lee,YES | 8,"Ruiz, Bo", | 9,Cy Orr,no`

fn is_answer(reply: Reply, expected: Report) -> Bool {
  reply.status() == 200 and reply.body == json.encode(expected)
}

fn problems(reply: Reply) -> List<(Int, Text)> {
  expect refusal(reply) == "400 bad_sheet"
  json.decode<List<Problem>>(reply.json_at("problems")).map(problem => (problem.line, problem.code))
}

data Listed is Json { id: Text }

fn found(client: TestClient, query: Str = "") -> List<Text> {
  json.decode<List<Listed>>(client.get("/students{query}").json_at("students")).map(it => it.id)
}

fn student(id: Str) -> Reply { adviser().get("/students/{id}") }

// A student's consent and its version, as in "granted 1".
fn consent_of(id: Str) -> Text {
  "{student(id).text_at("consent")} {student(id).int_at("consent_version")}"
}

// A page's stage and version, as in "released 4".
fn status_of(page: Int) -> Text {
  shown = adviser().get("/pages/{page}")
  "{shown.text_at("stage")} {shown.int_at("version")}"
}

fn sheet_of_newcomers(count: Size) -> Text {
  "school_id,name,consent | " + List.filled_by(count, i => "new-{i},Kim,yes").join(" | ")
}

test "the office's sheets are loaded, refused and loaded again, and no withdrawal is lost" {
  set_time_limit(120s)
  with_server(() => {
    (rivera, okafor, eli) = (adviser(), other_adviser(), new_editor("Eli"))
    expect set_book(rivera, 2, 2).status() == 200
    for number in 0..=1 { expect start_spread(eli, number).status() == 200 }
    di = new_student("Di Fox")

    // The first load does what its dry run said, and a second does nothing.
    expect send_sheet(eli, first_sheet).status() == 403
      and try_sheet(eli, first_sheet).status() == 403
    first = Report {
      added: ["007", "7", "8", "9"],
      granted: ["007", "7"],
      withdrawn: ["9"],
      not_listed: [di],
    }

    expect is_answer(try_sheet(rivera, first_sheet), first) and found(eli) == [di]
    expect is_answer(send_sheet(rivera, first_sheet), first)
    [_, ann, other_ann, bo, cy] = found(eli) else panic("the roster should have five")
    expect [ann, other_ann, bo, cy].map(id => consent_of(id))
      == ["granted 1", "granted 1", "pending 0", "withdrawn 1"]
    expect [ann, other_ann, cy].all(
      id => student(id).text_at("consent_recorded.by.name") == "rivera"
    )
    loaded = eli.get("/students").body
    expect is_answer(send_sheet(rivera, first_sheet), Report { not_listed: [di] })
    expect eli.get("/students").body == loaded

    // An editor searches.
    expect found(eli, "?q=aNN") == [ann, other_ann] and found(eli, "?q=007") == [ann]
    expect found(eli, "?q=00").is_empty() and found(eli, "?consent=pending") == [di, bo]
    expect not eli.get("/students?consent=pending").json_at("students.0").contains("school_id")
    expect found(eli, "?q=o&consent=withdrawn") == [cy]
    expect eli.get("/students?consent=maybe").status() == 400

    // A refused sheet changes nothing.
    bad_rows =
      "10,Eve,yes | 1 1,Gus,yes | ,, | 12,,no | 007,Ann Lee,maybe | 10,Eve,no | 13,Di Fox,yes"
    expect problems(send_sheet(rivera, "school_id,name,consent | {bad_rows}")) == [
      (3, "bad_school_id"),
      (5, "bad_name"),
      (6, "bad_consent"),
      (7, "repeated"),
      (8, "possible_duplicate"),
    ]
    expect refusal(send_sheet(rivera, "school_id,consent | 7,no")) == "400 bad_request"
    expect eli.get("/students").body == loaded

    // Once Di has a school id, a sheet finds her.
    expect refusal(put_school_id(rivera, di, "7")) == "409 school_id_taken"
    for _ in 0..2 { expect put_school_id(rivera, di, "13").status() == 200 }
    expect refusal(post_student("Di", "13")) == "409 school_id_taken"
    expect is_answer(
      send_sheet(rivera, "\u{feff}grade,name,school_id\r\n11, Di Fox-Hall ,13\r\n"),
      Report { renamed: ["13"], not_listed: [ann, other_ann, bo, cy] },
    )
    expect student(di).text_at("name") == "Di Fox-Hall" and consent_of(di) == "pending 0"

    // Two withdrawals recall one page, and a withdrawn student's yes is held.
    approve(eli, 1, [ann, other_ann])
    approve(eli, 2, [])
    expect [0, 1].map(i => eli.get("/pages/1").text_at("students.{i}.school_id")) == ["007", "7"]
    expect send_release(rivera, 1).status() == 200
    update =
      `school_id,name,consent | 007,Ann Lee,no | 9,Cy Orr,yes | 7,Ann Lee,no | 8,"Ruiz, Bo",yes`
    updated = Report {
      granted: ["8"],
      withdrawn: ["007", "7"],
      held: ["9"],
      reopened: [1],
      recalled: [1],
      not_listed: [di],
    }

    expect is_answer(try_sheet(okafor, update), updated) and status_of(1) == "released 4"
    expect is_answer(send_sheet(okafor, update), updated) and status_of(1) == "draft 6"
    expect eli.get("/pages/1").json_at("needs_recall") == "true"
    history = eli.get("/pages/1/history")
    for (at, version, id) in [(1, 5, ann), (0, 6, other_ann)] {
      expect history.int_at("entries.{at}.version") == version
      expect ["action", "by.name", "student"].map(field => history.text_at("entries.{at}.{field}"))
        == ["consent_withdrawn", "okafor", id]
    }

    expect status_of(2) == "released 4" and consent_of(cy) == "withdrawn 1"

    // An old sheet replaces no withdrawal, but a grant that names one does.
    expect is_answer(send_sheet(rivera, first_sheet), Report {
      held: ["007", "7"],
      not_listed: [di],
    })

    expect consent_of(bo) == "granted 1"
      and put_consent(rivera, ann, true, version: 2).status() == 200
    expect rivera.put("/students/{bo}/minimum", `{"minimum":1}`).status() == 200
    coverage = eli.get("/coverage")
    expect coverage.int_at("short.size") == 1 and coverage.text_at("short.0.school_id") == "8"
    paths = ["/students", "/coverage", "/pages/1", "/pages/1/history"]
    before = paths.map(path => eli.get(path).body)
    kill()
    start([])
    expect paths.map(path => eli.get(path).body) == before
    expect refusal(post_student("Hal", "8")) == "409 school_id_taken"

    // A removal frees a school id, and a sheet can fill the roster but not pass its limit.
    expect rivera.delete("/students/{cy}").status() == 204
      and post_student("Hal", "9").status() == 201
    for query in ["", "?dry_run=true"] {
      expect refusal(send_sheet(rivera, sheet_of_newcomers(4_996), query)) == "409 roster_full"
    }

    expect found(eli).size == 5
    expect send_sheet(rivera, sheet_of_newcomers(4_995)).status() == 200
      and found(eli).size == 5_000

    // A full roster still takes a sheet that adds nobody, and a bad row outranks its limit.
    expect send_sheet(rivera, "school_id,name,consent | 9,Hal,no").json_at("withdrawn") == `["9"]`
    expect problems(send_sheet(rivera, "school_id,name | 50,Al | 51,")) == [(3, "bad_name")]
  })
}

// The last build that had no school ids wrote this. Jo's consent was granted, and then withdrawn.
const old_journal: [u8] = embed "../test/data/before_school_ids.journal"

test "a sheet can't get round a withdrawal that's older than school ids" {
  with_server_on([("data/state.1", old_journal)], () => {
    [jo] = found(adviser()) else panic("the roster should have only Jo")
    sheet = "school_id,name,consent | 21,Jo,yes"
    expect not student(jo).body.contains("school_id")
    expect problems(send_sheet(adviser(), sheet)) == [(2, "possible_duplicate")]
    expect put_school_id(adviser(), jo, "21").status() == 200
    expect is_answer(send_sheet(adviser(), sheet), Report { held: ["21"] })
    expect consent_of(jo) == "withdrawn 2"
  })
}

test "a slip that could put a student in print is refused, and changes nothing" {
  with_server(() => {
    (rivera, eli) = (adviser(), new_editor("Eli"))
    expect set_book(rivera, 2, 2).status() == 200
    for number in 0..=1 { expect start_spread(eli, number).status() == 200 }
    whole = "school_id,name,consent | 1,Ann,yes | 2,Bo,yes | 3,Cy,yes"
    expect send_sheet(rivera, whole).status() == 200
    [ann, bo, cy] = found(eli) else panic("the roster should have three")
    approve(eli, 1, [bo])
    approve(eli, 2, [ann])

    // A sheet has no students. The first is what curl's -d makes of one that has three.
    for sheet in [
      "school_id,name,consent1,Ann,yes2,Bo,no3,Cy,yes",
      "school_id,name,consent",
      "school_id,name | , | ",
    ] {
      for query in ["", "?dry_run=true", "?remove_missing=true"] {
        expect is_bad_request(send_sheet(rivera, sheet, query), saying: "no students")
        expect send_sheet(eli, sheet, query).status() == 403
      }
    }

    expect found(eli) == [ann, bo, cy] and [ann, bo, cy].all(id => consent_of(id) == "granted 1")

    // Consent is under another heading.
    for sheet in [
      "school_id,name,Photo Consent | 2,Bo,no | 4,Eve,",
      "school_id,name,consent? | 2,,no",
      "\u{feff}\u{feff}consent,school_id,name | no,2,Bo",
    ] {
      for query in ["", "?dry_run=true"] {
        expect is_bad_request(send_sheet(rivera, sheet, query), saying: "column `consent`")
      }
    }

    expect found(eli) == [ann, bo, cy] and consent_of(bo) == "granted 1"

    // Such a heading is ignored beside the real one, and so is one that doesn't mention consent.
    expect is_answer(
      send_sheet(rivera, "school_id,name,consent date,consent | 3,Cy,2027-01-05,no"),
      Report { withdrawn: ["3"], not_listed: [ann, bo] },
    )
    expect is_answer(send_sheet(rivera, "school_id,name,permission | 1,Ann,no"), Report {
      not_listed: [bo, cy],
    })

    expect consent_of(ann) == "granted 1"

    // A name that was added by hand has a space at its end.
    di = new_student("Di Fox ")
    expect put_consent(rivera, di, false).status() == 200
    di_sheet = "school_id,name,consent | 13,Di Fox ,yes"
    for sheet in [di_sheet, "school_id,name,consent | 13,Di Fox,no"] {
      for query in ["", "?dry_run=true"] {
        expect problems(send_sheet(rivera, sheet, query)) == [(2, "possible_duplicate")]
      }
    }

    expect found(eli).size == 4 and student(di).text_at("name") == "Di Fox "
    expect put_school_id(rivera, di, "13").status() == 200
    expect is_answer(send_sheet(rivera, di_sheet), Report {
      renamed: ["13"],
      held: ["13"],
      not_listed: [ann, bo, cy],
    })

    // Other spaces are ignored too, in a name that's already saved, but letter case isn't.
    gus = new_student("\tGus\u{a0}")
    expect put_consent(rivera, gus, true).status() == 200
    kill()
    start([])
    expect problems(send_sheet(rivera, "school_id,name,consent | 14,Gus,no"))
      == [(2, "possible_duplicate")]
    expect is_answer(send_sheet(rivera, "school_id,name,consent | 14,gus,no"), Report {
      added: ["14"],
      withdrawn: ["14"],
      not_listed: [ann, bo, cy, di, gus],
    })

    expect consent_of(gus) == "granted 1"
  })
}
