import tasks
import server/scenarios { checkpoint, stored_rows }
import ./desk {
  act, adviser, consent_status, expect_report, listed_ids, load_students, new_student, open_desk,
  open_small_desk, other_adviser, post_student, put_consent, put_page, refusal, release_small_book,
  send_sheet, try_sheet, with_server,
}
import ./plain_book { Report }

with scenarios

test "a load logs each decision as its own request would, and a dry run logs none" {
  with_server(() => {
    ids = ["1", "2", "3", "4", "5"].map(school_id => post_student("Ann", school_id).text_at("id"))
    for at in [2, 3] {
      expect put_consent(adviser(), ids[at], false).status() == 200
    }

    sheet = "school_id,name,consent | 2,Bo,no | 1,Al,yes | 3,Cy,yes | 4,Di,no | 5,Ed,"
    since = checkpoint()
    expect try_sheet(adviser(), sheet).status() == 200 and not since.was_logged("consent for")
    expect send_sheet(adviser(), sheet).status() == 200

    decisions = since.log_lines().filter(line => line.contains("consent for"))
    expect decisions.size == 3 and decisions[0].ends_with("withdrew consent for student {ids[1]}")
    expect decisions[1].ends_with("granted consent for student {ids[0]}")
    expect decisions[2].ends_with("withdrew consent for student {ids[3]}")
  })
}

test "a load logs its removals first, and a decision is logged even if it changes nothing" {
  with_server(() => {
    editor = open_small_desk()
    [ann, bo, cy, dev] =
      load_students("1,Ann,yes | 2,Bo,yes | 3,Cy,yes | 4,Dev,") else panic("there are four")
    release_small_book(editor, [ann], [bo])
    expect act(adviser(), 2, "reopen").status() == 200 and put_page(editor, 2, []).status() == 200

    (since, sheet) = (checkpoint(), "school_id,name,consent | 1,Ann,yes | 3,Cy,no")
    report = Report { withdrawn: ["3"], removed: ["4"], not_listed: [bo] }
    for word in ["1", "yes", "TRUE"] {
      expect_report(send_sheet(adviser(), sheet, "?remove_missing=1&dry_run={word}"), report)
    }

    expect listed_ids(adviser()).size == 4 and consent_status(cy) == "granted 1"
    expect_report(send_sheet(adviser(), sheet, "?remove_missing=true"), report)
    expect put_consent(adviser(), cy, false).int_at("consent_version") == 2

    logged = since.log_lines().filter(line => line.contains(" student "))
    expected = [
      "removed student {dev}",
      "granted consent for student {ann}",
      "withdrew consent for student {cy}",
      "withdrew consent for student {cy}",
    ]
    expect logged.size == expected.size
    for i, line in logged { expect line.ends_with(expected[i]) }
  })
}

test "a no reopens the drafts of a student who never consented, and a held row still renames" {
  with_server(() => {
    (editor, ann) = (open_desk(), post_student("Ann", "7").text_at("id"))
    for page in [8, 2] { expect put_page(editor, page, [ann]).status() == 200 }
    reply = send_sheet(adviser(), "school_id,name,consent | 7,Ann,nO")
    expect reply.json_at("reopened") == "[2,8]" and reply.json_at("recalled") == "[]"
    expect editor.get("/pages/8/history").text_at("entries.0.action") == "consent_withdrawn"

    again = send_sheet(adviser(), "school_id,name,consent | 7,Anne,yes")
    expect again.json_at("held") == `["7"]` and again.json_at("renamed") == `["7"]`
    student = editor.get("/students/{ann}")
    expect student.text_at("name") == "Anne" and student.text_at("consent") == "withdrawn"
  })
}

test "a bad row gets the first code that fits, and a bad row's school id still counts as seen" {
  with_server(() => {
    _ = new_student("Di")
    _ = post_student("Flo", "5")
    rows = [
      ",,maybe",
      ",Di,",
      "1,,maybe",
      "1,Di,y",
      "1,Di,",
      "2,Di,",
      "3,di,",
      "4,Flo,",
      "5,Di,",
      "6,{"é".repeat(200)},",
      "7,{"a".repeat(201)},",
      "8,\u{200b},",
    ]
    sheet = "school_id,name,consent | {rows.join(" | ")}"
    reply = send_sheet(adviser(), sheet, each("", "?dry_run=true"))
    expect refusal(reply) == "400 bad_sheet"
    problems = List.filled_by(reply.int_at("problems.size"), i => {
      "{reply.int_at("problems.{i}.line")} {reply.text_at("problems.{i}.code")}"
    })

    expect problems == [
      "2 bad_school_id",
      "3 bad_school_id",
      "4 bad_name",
      "5 bad_consent",
      "6 repeated",
      "7 possible_duplicate",
      "12 bad_name",
      "13 bad_name",
    ]
    expect stored_rows("students").size == 2
  })
}

test "refusals come in order: an editor, a large body, an unreadable sheet and then a bad row" {
  set_time_limit(120s)
  with_server(() => {
    (editor, query) = (open_desk(), each("", "?dry_run=true"))
    start = "school_id,name,notes\n7,Ann,"
    largest = start + "a".repeat(2_000_000 - start.size)
    expect send_sheet(editor, largest + "\"", query).status() == 403
    expect send_sheet(adviser(), largest + "\"", query).status() == 413
    for last in ["8", "8,\"Bo", "8,B\"o"] {
      expect refusal(send_sheet(adviser(), "school_id,name | 1 1,Ann | {last}", query))
        == "400 bad_request"
    }

    expect stored_rows("students").is_empty()
    expect send_sheet(adviser(), largest, query).json_at("added") == `["7"]`
  })
}

test "a dry run doesn't use up an idempotency key, and a retry of a load gets its first answer" {
  with_server(() => {
    (client, sheet) = (adviser().with_header("idempotency-key", "k"), "school_id,name | 7,Ann")
    planned = try_sheet(client, sheet)
    for _ in 0..2 { expect send_sheet(client, sheet).body == planned.body }
    expect planned.json_at("added") == `["7"]` and stored_rows("students").size == 1
  })
}

test "of two loads and a withdrawal at once, one load adds a student, and the withdrawal stands" {
  with_server(() => {
    ann = post_student("Ann", "7").text_at("id")
    sheet = "school_id,name,consent | 7,Ann,yes | 8,Bo,yes"
    replies = simulate(only: [], () => tasks.map_index(3, i => match i {
      0 => send_sheet(adviser(), sheet)
      1 => send_sheet(other_adviser(), sheet)
      else => put_consent(adviser(), ann, false)
    }))

    expect replies.all(reply => reply.status() == 200) and stored_rows("students").size == 2
    expect replies[..2].map(reply => reply.json_at("added")).sorted() == [`["8"]`, "[]"]
    student = adviser().get("/students/{ann}")
    grants = replies[..2].count(reply => reply.json_at("granted").contains(`"7"`))
    expect student.text_at("consent") == "withdrawn"
      and student.int_at("consent_version") == 1 + grants
  })
}
