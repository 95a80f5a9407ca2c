// A write whose query has a parameter that it doesn't take, or an unclear one, changes nothing.
import server/scenarios { anonymous, fill_in_path, served_routes, stored_rows }
import ./desk {
  adviser, approve, consent_status, consenting_student, is_bad_request, listed_ids, load_students,
  open_desk, open_small_desk, page_status, post_student, refusal, send_release, send_sheet,
  with_server,
}

with scenarios

test "every write refuses a query parameter, unless it refuses its caller first" {
  with_server(() => {
    (editor, ann) = (open_desk(), consenting_student("Ann"))
    rows = stored_rows()
    for (method, pattern) in served_routes() {
      if method is "GET" | "HEAD" or pattern == "/roster" { continue }
      is_for_editors = pattern is "/spreads/:number" | "/pages/:number" | "/pages/:number/clear"
        | "/pages/:number/finish"
      for path in fill_in_path(pattern, ["1", ann]) {
        for query in ["dry_run=true", "remove_missing=false", "x", "=", "&%ff&"] {
          target = "{path}?{query}"
          reply = adviser().call(method, target, `{"granted":false}`)
          expect refusal(reply) == "400 bad_request" and reply.contains("query")
          expect editor.call(method, target, "").status() == if is_for_editors { 400 } else { 403 }
          expect anonymous().call(method, target, "").status() == 401
        }
      }
    }

    expect stored_rows() == rows
  })
}

test "a write that would have worked doesn't happen as a dry run, and a read ignores a query" {
  with_server(() => {
    (rivera, editor) = (adviser(), open_small_desk())
    [ann, bo, cy] = load_students("1,Ann,yes | 2,Bo,yes | 3,Cy,no") else panic("there are three")
    approve(editor, 1, [bo])
    approve(editor, 2, [ann])
    release = "/signatures/1/release?dry_run=true"
    for reply in [
      rivera.post(release, ""),
      rivera.delete("/students/{cy}?dry_run=true"),
      rivera.put("/students/{bo}/consent?dry_run=true", `{"granted":false}`),
      editor.post("/pages/1/clear?x", `{"version":3}`),
    ] {
      expect is_bad_request(reply, saying: "query")
    }

    expect editor.post(release, "").status() == 403
    expect listed_ids(editor, "?x=1") == [ann, bo, cy] and consent_status(bo) == "granted 1"
    expect page_status(1) == "signed_off 3" and page_status(2) == "signed_off 3"
    expect send_release(rivera, 1).status() == 200
  })
}

test "a query doesn't use up an idempotency key or get its answer, and an empty one is none" {
  with_server(() => {
    (client, body) = (adviser().with_header("idempotency-key", "k"), `{"name":"Ann"}`)
    expect refusal(client.post("/students?dry_run=true", body)) == "400 bad_request"
    expect client.post("/students{each("", "?", "?&")}", body).status() == 201
    expect refusal(client.post("/students?dry_run=true", body)) == "400 bad_request"
    expect stored_rows("students").size == 1
  })
}

test "a load refuses any query parameter but its two, and changes nothing" {
  with_server(() => {
    (editor, sheet) = (open_desk(), "school_id,name | 7,Ann")
    for param in [
      "dryrun=true", "DRY_RUN=true", "dry_run+=true", "dry_run[]=true", "x", "=", "%ff",
    ] {
      for query in ["?{param}", "?dry_run=true&{param}", "?{param}&dry_run=false"] {
        expect refusal(send_sheet(adviser(), sheet, query)) == "400 bad_request"
        expect send_sheet(editor, sheet, query).status() == 403
      }
    }

    // An escaped name is still ours, and an empty query has no parameters.
    for query in ["?dry%5Frun=true", "?&dry_run=true&"] {
      expect send_sheet(adviser(), sheet, query).json_at("added") == `["7"]`
    }

    expect stored_rows("students").is_empty()
    expect send_sheet(adviser(), sheet, "?").status() == 200 and stored_rows("students").size == 1
  })
}

test "a dry run that's asked for unclearly doesn't become a load" {
  with_server(() => {
    sheet = "school_id,name | 7,Ann"
    for query in ["?dry_run", "?dry_run=", "?dry_run=maybe", "?dry_run=true&dry_run=false"] {
      expect refusal(send_sheet(adviser(), sheet, query)) == "400 bad_request"
    }

    expect stored_rows("students").is_empty()
    expect send_sheet(adviser(), sheet, "?dry_run=false").status() == 200
    expect stored_rows("students").size == 1
  })
}

test "removals that are asked for unclearly don't happen" {
  with_server(() => {
    ann = post_student("Ann", "7").text_at("id")
    for rest in [
      "", "=", "=maybe", "=true&remove_missing=false", "=true&dry_run", "=true&dryrun=true",
      "=true&x=1",
    ] {
      expect refusal(send_sheet(adviser(), "school_id,name | 8,Bo", "?remove_missing{rest}"))
        == "400 bad_request"
    }

    expect listed_ids(adviser()) == [ann]
  })
}
