// Data that older builds saved still opens, and is held to today's rules.
import server/scenarios { kill, start }
import ./desk {
  adviser, consent_status, decisions, expect_load, has_no_layout, history_entry, listed_ids,
  other_adviser, page_status, problems, put_consent, put_school_id, refusal, send_sheet,
  with_server_on,
}
import ./plain_book { Report }

with scenarios

// The last build that had no school ids wrote this. Jo's consent was granted, and then withdrawn.
const before_school_ids: [u8] = embed "../test/data/before_school_ids.journal"

test "a sheet can't get round a withdrawal that's older than school ids" {
  with_server_on([("data/state.1", before_school_ids)], () => {
    [jo] = listed_ids(adviser()) else panic("the roster should have only Jo")
    sheet = "school_id,name,consent | 21,Jo,yes"
    expect not adviser().get("/students/{jo}").body.contains("school_id")
    expect problems(send_sheet(adviser(), sheet)) == [(2, "possible_duplicate")]
    expect put_school_id(adviser(), jo, "21").status() == 200
    expect_load(adviser(), sheet, Report { held: ["21"] })
    expect consent_status(jo) == "withdrawn 2"
  })
}

// The last build that had no history of consent wrote this. okafor granted and then withdrew Cy's
// consent, rivera granted Di's and signed off on page 1 with her on it, and Flo has no decision.
const before_consent_history: [u8] = embed "../test/data/before_consent_history.journal"

test "in older data, a recorded decision is version 1, and a signoff has no content" {
  with_server_on([("data/state.1", before_consent_history)], () => {
    roster = adviser().get("/students")
    [cy, di, flo] = [0, 1, 2].map(i => roster.text_at("students.{i}.id")) else panic("too few")
    expect [0, 1, 2].map(i => roster.int_at("students.{i}.consent_version")) == [1, 1, 0]
    expect decisions(adviser(), cy) == [(1, false, "okafor")]
    expect decisions(adviser(), di) == [(1, true, "rivera")]
      and decisions(adviser(), flo).is_empty()
    history = "/students/{cy}/consent/history"
    expect adviser().get(history).text_at("entries.0.at") == "2027-01-06T09:42:39.984Z"
    expect history_entry(1, 3).contains(`"action":"signed_off"`)
    expect has_no_layout(history_entry(1, 3))

    expect refusal(put_consent(adviser(), cy, true)) == "409 stale_version"
    expect put_consent(adviser(), cy, true, version: 1).status() == 200
    expect put_consent(other_adviser(), di, false).status() == 200 and page_status(1) == "draft 4"
    kill()
    start([])
    expect decisions(adviser(), cy) == [(2, true, "rivera"), (1, false, "okafor")]
    expect adviser().get(history).text_at("entries.1.at") == "2027-01-06T09:42:39.984Z"
    expect decisions(adviser(), di) == [(2, false, "okafor"), (1, true, "rivera")]
    expect has_no_layout(history_entry(1, 3))
  })
}
