// Whom a load removes, and what goes with them.
import tasks
import server/scenarios { checkpoint, kill, start, stored_rows }
import ./desk {
  act, adviser, approve, consent_status, expect_load, expect_report, listed_ids, listed_names,
  load_students, new_student, open_desk, open_small_desk, page_status, post_student, put_consent,
  put_page, refusal, release_small_book, removing, send_release, send_sheet, try_sheet, with_server,
}
import ./plain_book { Report }

with scenarios

fn expect_removals(sheet: Str, expected: Report) {
  expect_load(adviser(), sheet, expected, remove_missing: true)
}

// Di has no school id, Cy is withdrawn, and Bo, Cy and Dev have left.
fn load_last_years_students() -> List<Text> {
  _ = new_student("Di")
  load_students("1,Ann,yes | 4,Bo,yes | 3,Cy,no | 2,Dev, | 5,Eve,yes")
}

const this_years_sheet = "school_id,name,consent | 5,Eve,yes | 1,Ann,"

test "a load removes nobody unless it's asked to, or if it's refused" {
  with_server(() => {
    [di, _, bo, cy, dev, _] = load_last_years_students() else panic("there are six")
    before = adviser().get("/students").body
    for query in ["", "?remove_missing=false"] {
      reply = send_sheet(adviser(), this_years_sheet, query)
      expect_report(reply, Report { not_listed: [di, bo, cy, dev] })
    }

    bad_sheet = "school_id,name,consent | 5,Eve,maybe | 1,Ann,"
    expect refusal(send_sheet(adviser(), bad_sheet, removing)) == "400 bad_sheet"
    expect adviser().get("/students").body == before
  })
}

test "a load removes those who have left for good, unless they're withdrawn or have no school id" {
  with_server(() => {
    [di, _, bo, cy, _, _] = load_last_years_students() else panic("there are six")
    expect_removals(this_years_sheet, Report { removed: ["4", "2"], not_listed: [di, cy] })
    for path in ["/students/{bo}", "/students/{bo}/consent/history"] {
      expect adviser().get(path).status() == 404
    }

    expect_removals(this_years_sheet, Report { not_listed: [di, cy] })
    kill()
    start([])
    expect listed_names(adviser()) == ["Di", "Ann", "Cy", "Eve"]
  })
}

test "removing a student who is short unblocks a release, and changes no page" {
  with_server(() => {
    editor = open_small_desk(minimum: 1)
    [di, ann, bo, cy, _, eve] = load_last_years_students() else panic("there are six")
    approve(editor, 1, [ann])
    approve(editor, 2, [eve])
    blocked = send_release(adviser(), 1)
    expect refusal(blocked) == "409 release_blocked"
    expect blocked.int_at("short.size") == 1 and blocked.text_at("short.0.id") == bo

    expect_removals(this_years_sheet, Report { removed: ["4", "2"], not_listed: [di, cy] })
    expect page_status(1) == "signed_off 3" and page_status(2) == "signed_off 3"
    expect send_release(adviser(), 1).status() == 200
  })
}

test "someone who was removed comes back as a new student" {
  with_server(() => {
    editor = open_small_desk()
    [di, ann, bo, cy, _, eve] = load_last_years_students() else panic("there are six")
    release_small_book(editor, [ann], [eve])
    expect_removals(this_years_sheet, Report { removed: ["4", "2"], not_listed: [di, cy] })
    expect_removals("School_ID,Name,CONSENT | 1,Ann, | 5,Eve,no | 4,Bo, | 3,Cy,yes", Report {
      added: ["4"],
      withdrawn: ["5"],
      held: ["3"],
      reopened: [2],
      recalled: [2],
      not_listed: [di],
    })

    [new_bo] = listed_ids(editor, "?q=4") else panic("one student has that school id")
    expect listed_names(editor, "?q=4") == ["Bo"] and new_bo != bo
    expect consent_status(new_bo) == "pending 0" and consent_status(ann) == "granted 1"
  })
}

test "someone who has left stays while they're on a page, or on the printer's copy of one" {
  with_server(() => {
    editor = open_desk()
    [ann, bo, cy, dev] = load_students("1,Ann,yes | 2,Bo,yes | 3,Cy, | 4,Dev,yes")
      else panic("the roster should have four")

    // Ann is on a released page, Bo only at the printer, Cy on a draft, and Dev in an old signoff.
    approve(editor, 2, [dev])
    for (page, tags) in [(1, [ann]), (2, [bo]), (3, [ann]), (4, [ann])] {
      approve(editor, page, tags)
    }

    expect send_release(adviser(), 1).status() == 200
      and act(adviser(), 2, "reopen").status() == 200
    approve(editor, 2, [])
    expect put_page(editor, 5, [cy]).status() == 200
    pages = editor.get("/signatures").body
    expect_removals("school_id,name | 5,Eve", Report {
      added: ["5"],
      removed: ["4"],
      not_listed: [ann, bo, cy],
    })

    expect editor.get("/signatures").body == pages
    expect send_release(adviser(), 1).status() == 200 and act(editor, 5, "clear").status() == 200
    expect_removals("school_id,name | 5,Eve", Report { removed: ["2", "3"], not_listed: [ann] })
  })
}

test "a removal takes the whole history of consent, frees the school id, and is logged by id" {
  with_server(() => {
    [ann, bo, _] = ["1", "2", "3"].map(school_id => post_student("Kim", school_id).text_at("id"))
      else panic("there are three")
    for (id, granted) in [(ann, false), (ann, true), (bo, true), (bo, false)] {
      expect put_consent(adviser(), id, granted, version: 1).status() == 200
    }

    (since, sheet) = (checkpoint(), "school_id,name | 3,Kim")
    expect try_sheet(adviser(), sheet, remove_missing: true).json_at("removed") == `["1"]`
    expect not since.was_logged("removed student")
    expect_removals(sheet, Report { removed: ["1"], not_listed: [bo] })
    [line] = since.log_lines().filter(line => line.contains("removed student"))
      else panic("one removal should be logged")
    expect line.ends_with("removed student {ann}")
    expect stored_rows("past_decisions").size == 1 and post_student("Al", "1").status() == 201
  })
}

test "if a load races a withdrawal and a tag, whoever they reach first stays" {
  with_server(() => {
    editor = open_desk()
    (ann, bo) = (post_student("Ann", "1").text_at("id"), post_student("Bo", "2").text_at("id"))
    cy = post_student("Cy", "3").text_at("id")
    [load, withdrawal, tag] = simulate(only: [], () => tasks.map_index(3, i => match i {
      0 => send_sheet(adviser(), "school_id,name | 3,Cy", removing)
      1 => put_consent(adviser(), ann, false)
      else => put_page(editor, 1, [bo], version: 0)
    })) else panic("there are three replies")

    var report = Report {}
    for (id, school_id, reply, too_late) in [
      (ann, "1", withdrawal, "404 not_found"),
      (bo, "2", tag, "409 unknown_student"),
    ] {
      if reply.status() == 200 {
        report.not_listed.push(id)
      } else {
        expect refusal(reply) == too_late
        report.removed.push(school_id)
      }
    }

    expect_report(load, report)
    expect listed_ids(adviser()) == report.not_listed + [cy]
  })
}
