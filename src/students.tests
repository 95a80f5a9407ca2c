// The limit on the roster's size.
import server/scenarios
import ./desk {
  adviser, expect_load, listed_ids, load_students, numbered_rows, open_desk, post_student, problems,
  put_page, refusal, removing, send_sheet, with_server,
}
import ./plain_book { Report }

test "the roster has a limit" {
  var state = State {}, tx = saved_state.fake_tx("rivera", Moment.epoch(), access.adviser_role)
  for _ in 0..max_students { _ = add(edit state, edit tx, Student { name: "Ann" }) }
  expect add(edit state, edit tx, Student { name: "Bo" }) fails error.Error { status: 409, .. }
}

test "a full roster refuses a new student, but says first if their school id is taken"
    with scenarios {
  set_time_limit(120s)
  with_server(() => {
    _ = load_students("1,Ann,yes | 2,Bo,yes | 3,Cy,no")
    loaded = send_sheet(adviser(), "school_id,name | {numbered_rows(10, 5_006)}")
    expect loaded.int_at("added.size") == 4_997 and listed_ids(adviser()).size == 5_000
    expect refusal(adviser().post("/students", `{"name":"Hal"}`)) == "409 roster_full"
    expect refusal(post_student("Hal", "9")) == "409 roster_full"
    expect refusal(post_student("Hal", "1")) == "409 school_id_taken"
  })
}

test "a sheet can fill the roster, but not pass its limit" with scenarios {
  set_time_limit(120s)
  with_server(() => {
    _ = load_students(numbered_rows(1, 5, ","))
    too_many = "school_id,name,consent | {numbered_rows(6, 5_001, ",yes")}"
    for query in ["", "?dry_run=true"] {
      expect refusal(send_sheet(adviser(), too_many, query)) == "409 roster_full"
    }

    expect listed_ids(adviser()).size == 5
    expect load_students(numbered_rows(6, 5_000, ",yes")).size == 5_000

    // A full roster still takes a sheet that adds nobody, and a bad row outranks its limit.
    known = send_sheet(adviser(), "school_id,name,consent | 1,Hal,no")
    expect known.json_at("withdrawn") == `["1"]`
    expect problems(send_sheet(adviser(), "school_id,name | a,Al | b,")) == [(3, "bad_name")]
  })
}

test "a full roster has room for just as many as the load removes" with scenarios {
  set_time_limit(120s)
  with_server(() => {
    _ = load_students(numbered_rows(1, 5_000, ",yes"))
    sheet = "school_id,name | {numbered_rows(2, 5_001)}"
    expect refusal(send_sheet(adviser(), sheet)) == "409 roster_full"
    expect_load(adviser(), sheet, Report { added: ["5001"], removed: ["1"] }, remove_missing: true)
    full = listed_ids(adviser())
    expect full.size == 5_000

    // Someone who is missing but has to stay makes no room, and then nobody else is removed.
    expect put_page(open_desk(), 1, [full[0]]).status() == 200
    for query in ["{removing}&dry_run=true", removing] {
      expect refusal(send_sheet(adviser(), "school_id,name | {numbered_rows(4, 5_003)}", query))
        == "409 roster_full"
    }

    expect listed_ids(adviser()) == full
  })
}
