// What a load does to students, consent and pages, and what it says that it did.
import tasks
import server/scenarios { checkpoint, kill, start, stored_rows }
import ./desk {
  act, adviser, consent_status, expect_load, expect_report, listed_ids, listed_names, load_students,
  new_student, open_desk, open_small_desk, other_adviser, page_status, post_student, put_consent,
  put_page, put_school_id, refusal, release_small_book, removing, send_sheet, try_sheet,
  with_server,
}
import ./plain_book { Report }

with scenarios

const first_sheet =
  `school_id,name,consent | 007,Ann Lee,yes | 7,Ann Lee,YES | 8,"Ruiz, Bo", | 9,Cy Orr,no`

test "a load adds its students with their consent, and loading it again does nothing" {
  with_server(() => {
    (rivera, di) = (adviser(), new_student("Di Fox"))
    expect_load(rivera, first_sheet, Report {
      added: ["007", "7", "8", "9"],
      granted: ["007", "7"],
      withdrawn: ["9"],
      not_listed: [di],
    })

    [_, ann, other_ann, bo, cy] = listed_ids(rivera) else panic("the roster should have five")
    expect [ann, other_ann, bo, cy].map(id => consent_status(id))
      == ["granted 1", "granted 1", "pending 0", "withdrawn 1"]
    for id in [ann, other_ann, cy] {
      expect rivera.get("/students/{id}").text_at("consent_recorded.by.name") == "rivera"
    }

    loaded = rivera.get("/students").body
    expect_load(rivera, first_sheet, Report { not_listed: [di] })
    expect rivera.get("/students").body == loaded
  })
}

test "a row renames the student who has its school id, and needs no consent column" {
  with_server(() => {
    di = new_student("Di Fox")
    [_, ann, bo] = load_students("7,Ann,yes | 8,Bo,no") else panic("there are three")
    expect put_school_id(adviser(), di, "13").status() == 200
    sheet = "\u{feff}grade,name,school_id\r\n11, Di Fox-Hall ,13\r\n"
    expect_load(adviser(), sheet, Report { renamed: ["13"], not_listed: [ann, bo] })
    expect listed_names(adviser())[0] == "Di Fox-Hall" and consent_status(di) == "pending 0"
  })
}

test "two withdrawals recall the page that they share, each with an entry, and outlast a crash" {
  with_server(() => {
    editor = open_small_desk()
    expect send_sheet(adviser(), first_sheet).status() == 200
    [ann, other_ann, _, cy] = listed_ids(editor) else panic("the roster should have four")
    release_small_book(editor, [ann, other_ann], [])
    update =
      `school_id,name,consent | 007,Ann Lee,no | 9,Cy Orr,yes | 7,Ann Lee,no | 8,"Ruiz, Bo",yes`
    expect_load(other_adviser(), update, Report {
      granted: ["8"],
      withdrawn: ["007", "7"],
      held: ["9"],
      reopened: [1],
      recalled: [1],
    })

    expect page_status(1) == "draft 6" and editor.get("/pages/1").json_at("needs_recall") == "true"
    expect page_status(2) == "released 4" and consent_status(cy) == "withdrawn 1"
    history = editor.get("/pages/1/history")
    for (at, version, id) in [(1, 5, ann), (0, 6, other_ann)] {
      expect history.int_at("entries.{at}.version") == version
      expect ["action", "by.name", "student"].map(field => history.text_at("entries.{at}.{field}"))
        == ["consent_withdrawn", "okafor", id]
    }

    paths = ["/students", "/pages/1", "/pages/1/history"]
    before = paths.map(path => editor.get(path).body)
    kill()
    start([])
    expect paths.map(path => editor.get(path).body) == before
    expect refusal(post_student("Hal", "8")) == "409 school_id_taken"
  })
}

test "an old sheet replaces no withdrawal, but a grant that names one does" {
  with_server(() => {
    expect send_sheet(adviser(), first_sheet).status() == 200
    [ann, _, bo, _] = load_students(`007,Ann Lee,no | 7,Ann Lee,no | 8,"Ruiz, Bo",yes`)
      else panic("the roster should have four")
    expect_load(adviser(), first_sheet, Report { held: ["007", "7"] })
    expect consent_status(bo) == "granted 1"
    expect put_consent(adviser(), ann, true, version: 2).status() == 200
  })
}

test "a no reopens the drafts of a student who never consented, and a held row still renames" {
  with_server(() => {
    (editor, ann) = (open_desk(), post_student("Ann", "7").text_at("id"))
    for page in [8, 2] { expect put_page(editor, page, [ann]).status() == 200 }
    reply = send_sheet(adviser(), "school_id,name,consent | 7,Ann,nO")
    expect reply.json_at("reopened") == "[2,8]" and reply.json_at("recalled") == "[]"
    expect editor.get("/pages/8/history").text_at("entries.0.action") == "consent_withdrawn"

    again = send_sheet(adviser(), "school_id,name,consent | 7,Anne,yes")
    expect again.json_at("held") == `["7"]` and again.json_at("renamed") == `["7"]`
    student = editor.get("/students/{ann}")
    expect student.text_at("name") == "Anne" and student.text_at("consent") == "withdrawn"
  })
}

test "of two loads and a withdrawal at once, one load adds a student, and the withdrawal stands" {
  with_server(() => {
    ann = post_student("Ann", "7").text_at("id")
    sheet = "school_id,name,consent | 7,Ann,yes | 8,Bo,yes"
    replies = simulate(only: [], () => tasks.map_index(3, i => match i {
      0 => send_sheet(adviser(), sheet)
      1 => send_sheet(other_adviser(), sheet)
      else => put_consent(adviser(), ann, false)
    }))

    expect replies.all(reply => reply.status() == 200) and stored_rows("students").size == 2
    expect replies[..2].map(reply => reply.json_at("added")).sorted() == [`["8"]`, "[]"]
    student = adviser().get("/students/{ann}")
    grants = replies[..2].count(reply => reply.json_at("granted").contains(`"7"`))
    expect student.text_at("consent") == "withdrawn"
      and student.int_at("consent_version") == 1 + grants
  })
}

test "a load logs each decision as its own request would, and a dry run logs none" {
  with_server(() => {
    ids = ["1", "2", "3", "4", "5"].map(school_id => post_student("Ann", school_id).text_at("id"))
    for at in [2, 3] {
      expect put_consent(adviser(), ids[at], false).status() == 200
    }

    sheet = "school_id,name,consent | 2,Bo,no | 1,Al,yes | 3,Cy,yes | 4,Di,no | 5,Ed,"
    since = checkpoint()
    expect try_sheet(adviser(), sheet).status() == 200 and not since.was_logged("consent for")
    expect send_sheet(adviser(), sheet).status() == 200

    decisions = since.log_lines().filter(line => line.contains("consent for"))
    expect decisions.size == 3 and decisions[0].ends_with("withdrew consent for student {ids[1]}")
    expect decisions[1].ends_with("granted consent for student {ids[0]}")
    expect decisions[2].ends_with("withdrew consent for student {ids[3]}")
  })
}

test "a load logs its removals first, and a decision is logged even if it changes nothing" {
  with_server(() => {
    editor = open_small_desk()
    [ann, bo, cy, dev] =
      load_students("1,Ann,yes | 2,Bo,yes | 3,Cy,yes | 4,Dev,") else panic("there are four")
    release_small_book(editor, [ann], [bo])
    expect act(adviser(), 2, "reopen").status() == 200 and put_page(editor, 2, []).status() == 200

    (since, sheet) = (checkpoint(), "school_id,name,consent | 1,Ann,yes | 3,Cy,no")
    report = Report { withdrawn: ["3"], removed: ["4"], not_listed: [bo] }

    // However it's spelt, a dry run changes nothing and logs nothing.
    for word in ["1", "yes", "TRUE"] {
      expect_report(send_sheet(adviser(), sheet, "?remove_missing=1&dry_run={word}"), report)
    }

    expect listed_ids(adviser()).size == 4 and consent_status(cy) == "granted 1"
    expect_report(send_sheet(adviser(), sheet, removing), report)
    expect put_consent(adviser(), cy, false).int_at("consent_version") == 2

    logged = since.log_lines().filter(line => line.contains(" student "))
    expected = [
      "removed student {dev}",
      "granted consent for student {ann}",
      "withdrew consent for student {cy}",
      "withdrew consent for student {cy}",
    ]
    expect logged.size == expected.size
    for i, line in logged { expect line.ends_with(expected[i]) }
  })
}
