// Data that older builds saved still opens, and is held to today's rules.
import server/scenarios
import ./desk {
  adviser, consent_status, expect_load, listed_ids, problems, put_school_id, send_sheet,
  with_server_on,
}
import ./plain_book { Report }

with scenarios

// The last build that had no school ids wrote this. Jo's consent was granted, and then withdrawn.
const before_school_ids: [u8] = embed "../test/data/before_school_ids.journal"

test "a sheet can't get round a withdrawal that's older than school ids" {
  with_server_on([("data/state.1", before_school_ids)], () => {
    [jo] = listed_ids(adviser()) else panic("the roster should have only Jo")
    sheet = "school_id,name,consent | 21,Jo,yes"
    expect not adviser().get("/students/{jo}").body.contains("school_id")
    expect problems(send_sheet(adviser(), sheet)) == [(2, "possible_duplicate")]
    expect put_school_id(adviser(), jo, "21").status() == 200
    expect_load(adviser(), sheet, Report { held: ["21"] })
    expect consent_status(jo) == "withdrawn 2"
  })
}
