// Who may send a sheet, the order of its refusals, and retries.
import server/scenarios { stored_rows }
import ./desk {
  adviser, listed_ids, load_students, new_editor, open_desk, post_student, refusal, removing,
  send_sheet, try_sheet, with_server,
}

with scenarios

test "an editor can't try or load a sheet" {
  with_server(() => {
    (editor, ids) = (new_editor("Eli"), load_students("1,Ann,yes"))
    for query in ["", "?dry_run=true", removing, "{removing}&dry_run=true"] {
      expect send_sheet(editor, "school_id,name,consent | 2,Bo,yes", query).status() == 403
    }

    expect listed_ids(editor) == ids
  })
}

test "refusals come in order: an editor, a large body, an unreadable sheet and then a bad row" {
  set_time_limit(120s)
  with_server(() => {
    (editor, query) = (open_desk(), each("", "?dry_run=true"))
    start = "school_id,name,notes\n7,Ann,"
    largest = start + "a".repeat(2_000_000 - start.size)
    expect send_sheet(editor, largest + "\"", query).status() == 403
    expect send_sheet(adviser(), largest + "\"", query).status() == 413
    for last in ["8", "8,\"Bo", "8,B\"o"] {
      expect refusal(send_sheet(adviser(), "school_id,name | 1 1,Ann | {last}", query))
        == "400 bad_request"
    }

    expect stored_rows("students").is_empty()
    expect send_sheet(adviser(), largest, query).json_at("added") == `["7"]`
  })
}

test "a dry run doesn't use up an idempotency key, and a retry of a load gets its first answer" {
  with_server(() => {
    (client, sheet) = (adviser().with_header("idempotency-key", "k"), "school_id,name | 7,Ann")
    planned = try_sheet(client, sheet)
    for _ in 0..2 { expect send_sheet(client, sheet).body == planned.body }
    expect planned.json_at("added") == `["7"]` and stored_rows("students").size == 1
  })
}

test "a retry of a load gets its first answer, and removes nobody who has joined since" {
  with_server(() => {
    (client, _) = (adviser().with_header("idempotency-key", "k"), post_student("Ann", "1"))
    (cy, sheet) = (post_student("Cy", "3").text_at("id"), "school_id,name | 3,Cy")
    first = send_sheet(client, sheet, removing)
    bo = post_student("Bo", "2").text_at("id")
    expect first.json_at("removed") == `["1"]`
    expect send_sheet(client, sheet, removing).body == first.body
      and listed_ids(adviser()) == [cy, bo]
  })
}
