// Loads that remove the students who have left, starting with the owner's cases.
import json { Json }
import tasks
import server/scenarios { Reply, checkpoint, kill, start, stored_rows }
import ./desk {
  act, adviser, approve, new_editor, new_student, open_desk, post_student, put_consent, put_page,
  refusal, send_release, send_sheet, set_book, start_spread, version_of, with_server,
}
import ./plain_book { Report }

with scenarios

const removing = "?remove_missing=true"
const trying = "?remove_missing=true&dry_run=true"

data Listed is Json { id: Text, name: Text }

fn roster() -> List<Listed> {
  json.decode<List<Listed>>(adviser().get("/students").json_at("students"))
}

fn ids() -> List<Text> { roster().map(student => student.id) }

// Loads a sheet with removals, after a dry run that says the same and changes nothing.
fn expect_load(sheet: Str, expected: Report) {
  before = adviser().get("/students").body
  expect send_sheet(adviser(), sheet, trying).body == json.encode(expected)
  expect adviser().get("/students").body == before
  expect send_sheet(adviser(), sheet, removing).body == json.encode(expected)
}

test "a load removes the students who have left, if it's asked to, and unblocks a release" {
  with_server(() => {
    (rivera, eli) = (adviser(), new_editor("Eli"))
    expect set_book(rivera, 2, 2, minimum: 1).status() == 200
    for number in 0..=1 { expect start_spread(eli, number).status() == 200 }
    _ = new_student("Di")
    first = "school_id,name,consent | 1,Ann,yes | 4,Bo,yes | 3,Cy,no | 2,Dev, | 5,Eve,yes"
    expect send_sheet(rivera, first).status() == 200
    [di, ann, bo, cy, dev, eve] = ids() else panic("the roster should have six")
    approve(eli, 1, [ann])
    approve(eli, 2, [eve])
    (sheet, before) = ("school_id,name,consent | 5,Eve,yes | 1,Ann,", eli.get("/students").body)

    // Without the option, Bo stays and holds up the release.
    blocked = send_release(rivera, 1)
    expect refusal(blocked) == "409 release_blocked"
    expect blocked.int_at("short.size") == 1 and blocked.text_at("short.0.id") == bo
    for query in ["", "?remove_missing=false"] {
      expect send_sheet(rivera, sheet, query).body
        == json.encode(Report { not_listed: [di, bo, cy, dev] })
    }

    // Neither a refusal nor a dry run removes anyone.
    expect send_sheet(eli, sheet, removing).status() == 403
      and send_sheet(eli, sheet, trying).status() == 403
    planned = Report { removed: ["4", "2"], not_listed: [di, cy] }
    expect send_sheet(rivera, sheet, trying).body == json.encode(planned)
    expect refusal(send_sheet(rivera, "school_id,name,consent | 5,Eve,maybe | 1,Ann,", removing))
      == "400 bad_sheet"
    expect eli.get("/students").body == before

    // The load does what its dry run said, and changes no page.
    expect_load(sheet, planned)
    for path in ["/students/{bo}", "/students/{bo}/consent/history"] {
      expect eli.get(path).status() == 404
    }

    for page in 1..=2 {
      expect eli.get("/pages/{page}").text_at("stage") == "signed_off" and version_of(page) == 3
    }

    expect send_release(rivera, 1).status() == 200
    expect_load(sheet, Report { not_listed: [di, cy] })
    kill()
    start([])
    expect roster().map(student => student.name) == ["Di", "Ann", "Cy", "Eve"]

    // Headings match in any case, and Bo comes back as a new student.
    expect_load("School_ID,Name,CONSENT | 1,Ann, | 5,Eve,no | 4,Bo, | 3,Cy,yes", Report {
      added: ["4"],
      withdrawn: ["5"],
      held: ["3"],
      reopened: [2],
      recalled: [2],
      not_listed: [di],
    })

    new_bo = eli.get("/students?q=4")
    expect new_bo.text_at("students.0.name") == "Bo" and new_bo.text_at("students.0.id") != bo
    expect new_bo.text_at("students.0.consent") == "pending"
      and new_bo.int_at("students.0.consent_version") == 0
    expect refusal(send_sheet(rivera, "school_id,name,consent,Consent | 1,Ann,yes,no", removing))
      == "400 bad_request"
    expect eli.get("/students/{ann}").text_at("consent") == "granted"
  })
}

// The rows for the school ids from `first` to `last`, which each end with `rest`.
fn rows(first: Int, last: Int, rest: Str = "") -> Text {
  List.filled_by(last - first + 1, i => "{first + i},Kim {first + i}{rest}").join(" | ")
}

test "a full roster has room for just as many as the load removes" {
  set_time_limit(120s)
  with_server(() => {
    expect send_sheet(adviser(), "school_id,name,consent | {rows(1, 5_000, ",yes")}").status()
      == 200
    sheet = "school_id,name | {rows(2, 5_001)}"
    expect refusal(send_sheet(adviser(), sheet)) == "409 roster_full"
    expect_load(sheet, Report { added: ["5001"], removed: ["1"] })
    full = ids()
    expect full.size == 5_000

    // Someone who is missing but has to stay makes no room, and then nobody else is removed.
    expect put_page(open_desk(), 1, [full[0]]).status() == 200
    for query in [trying, removing] {
      expect refusal(send_sheet(adviser(), "school_id,name | {rows(4, 5_003)}", query))
        == "409 roster_full"
    }

    expect ids() == full
  })
}

test "someone who has left stays while they're on a page, or on the printer's copy of one" {
  with_server(() => {
    editor = open_desk()
    sheet = "school_id,name,consent | 1,Ann,yes | 2,Bo,yes | 3,Cy, | 4,Dev,yes"
    expect send_sheet(adviser(), sheet).status() == 200
    [ann, bo, cy, dev] = ids() else panic("the roster should have four")

    // Ann is on a released page, Bo only at the printer, Cy on a draft, and Dev in an old signoff.
    approve(editor, 2, [dev])
    for (page, tags) in [(1, [ann]), (2, [bo]), (3, [ann]), (4, [ann])] {
      approve(editor, page, tags)
    }

    expect send_release(adviser(), 1).status() == 200
      and act(adviser(), 2, "reopen").status() == 200
    approve(editor, 2, [])
    expect put_page(editor, 5, [cy]).status() == 200
    pages = editor.get("/signatures").body
    expect_load("school_id,name | 5,Eve", Report {
      added: ["5"],
      removed: ["4"],
      not_listed: [ann, bo, cy],
    })

    expect editor.get("/signatures").body == pages
    expect send_release(adviser(), 1).status() == 200 and act(editor, 5, "clear").status() == 200
    expect_load("school_id,name | 5,Eve", Report { removed: ["2", "3"], not_listed: [ann] })
  })
}

test "a removal takes the whole history of consent, frees the school id, and is logged by id" {
  with_server(() => {
    [ann, bo, _] = ["1", "2", "3"].map(school_id => post_student("Kim", school_id).text_at("id"))
      else panic("there are three")
    for (id, granted) in [(ann, false), (ann, true), (bo, true), (bo, false)] {
      expect put_consent(adviser(), id, granted, version: 1).status() == 200
    }

    (since, sheet) = (checkpoint(), "school_id,name | 3,Kim")
    expect send_sheet(adviser(), sheet, trying).json_at("removed") == `["1"]`
    expect not since.was_logged("removed student")
    expect_load(sheet, Report { removed: ["1"], not_listed: [bo] })
    [line] = since.log_lines().filter(line => line.contains("removed student"))
      else panic("one removal should be logged")
    expect line.ends_with("removed student {ann}")
    expect stored_rows("past_decisions").size == 1 and post_student("Al", "1").status() == 201
  })
}

test "a retry of a load gets its first answer, and removes nobody who has joined since" {
  with_server(() => {
    (client, _) = (adviser().with_header("idempotency-key", "k"), post_student("Ann", "1"))
    (cy, sheet) = (post_student("Cy", "3").text_at("id"), "school_id,name | 3,Cy")
    first = send_sheet(client, sheet, removing)
    bo = post_student("Bo", "2").text_at("id")
    expect first.json_at("removed") == `["1"]`
    expect send_sheet(client, sheet, removing).body == first.body and ids() == [cy, bo]
  })
}

test "if a load races a withdrawal and a tag, whoever they reach first stays" {
  with_server(() => {
    editor = open_desk()
    (ann, bo) = (post_student("Ann", "1").text_at("id"), post_student("Bo", "2").text_at("id"))
    cy = post_student("Cy", "3").text_at("id")
    [load, withdrawal, tag] = simulate(only: [], () => tasks.map_index(3, i => match i {
      0 => send_sheet(adviser(), "school_id,name | 3,Cy", removing)
      1 => put_consent(adviser(), ann, false)
      else => put_page(editor, 1, [bo], version: 0)
    })) else panic("there are three replies")

    var report = Report {}
    for (id, school_id, reply, too_late) in [
      (ann, "1", withdrawal, "404 not_found"),
      (bo, "2", tag, "409 unknown_student"),
    ] {
      if reply.status() == 200 {
        report.not_listed.push(id)
      } else {
        expect refusal(reply) == too_late
        report.removed.push(school_id)
      }
    }

    expect load.body == json.encode(report) and ids() == report.not_listed + [cy]
  })
}
