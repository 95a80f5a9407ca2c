// Which rows get a sheet refused.
import server/scenarios { kill, start, stored_rows }
import ./desk {
  adviser, consent_status, consenting_student, expect_load, listed_names, load_students,
  new_student, post_student, problems, put_consent, put_school_id, send_sheet, with_server,
}
import ./plain_book { Report }

with scenarios

test "a sheet with bad rows lists them all, and its good rows aren't loaded" {
  with_server(() => {
    _ = new_student("Di Fox")
    _ = load_students("007,Ann Lee,yes")
    before = adviser().get("/students").body
    rows = "10,Eve,yes | 1 1,Gus,yes | ,, | 12,,no | 007,Ann Lee,maybe | 10,Eve,no | 13,Di Fox,yes"
    expect problems(send_sheet(adviser(), "school_id,name,consent | {rows}")) == [
      (3, "bad_school_id"),
      (5, "bad_name"),
      (6, "bad_consent"),
      (7, "repeated"),
      (8, "possible_duplicate"),
    ]
    expect adviser().get("/students").body == before
  })
}

test "a bad row gets the first code that fits, and a bad row's school id still counts as seen" {
  with_server(() => {
    _ = new_student("Di")
    _ = post_student("Flo", "5")
    rows = [
      ",,maybe",
      ",Di,",
      "1,,maybe",
      "1,Di,y",
      "1,Di,",
      "2,Di,",
      "3,di,",
      "4,Flo,",
      "5,Di,",
      "6,{"é".repeat(200)},",
      "7,{"a".repeat(201)},",
      "8,\u{200b},",
    ]
    sheet = "school_id,name,consent | {rows.join(" | ")}"
    reply = send_sheet(adviser(), sheet, each("", "?dry_run=true"))
    expect problems(reply) == [
      (2, "bad_school_id"),
      (3, "bad_school_id"),
      (4, "bad_name"),
      (5, "bad_consent"),
      (6, "repeated"),
      (7, "possible_duplicate"),
      (12, "bad_name"),
      (13, "bad_name"),
    ]
    expect stored_rows("students").size == 2
  })
}

test "a space in a saved name doesn't get a sheet round a withdrawal" {
  with_server(() => {
    di = new_student("Di Fox ")
    expect put_consent(adviser(), di, false).status() == 200
    di_sheet = "school_id,name,consent | 13,Di Fox ,yes"
    for sheet in [di_sheet, "school_id,name,consent | 13,Di Fox,no"] {
      for query in ["", "?dry_run=true"] {
        expect problems(send_sheet(adviser(), sheet, query)) == [(2, "possible_duplicate")]
      }
    }

    expect listed_names(adviser()) == ["Di Fox "]
    expect put_school_id(adviser(), di, "13").status() == 200
    expect_load(adviser(), di_sheet, Report { renamed: ["13"], held: ["13"] })
  })
}

test "a namesake is found whatever spaces were saved around their name, but not in another case" {
  with_server(() => {
    gus = consenting_student("\tGus\u{a0}")
    kill()
    start([])
    expect problems(send_sheet(adviser(), "school_id,name,consent | 14,Gus,no"))
      == [(2, "possible_duplicate")]
    expect_load(adviser(), "school_id,name,consent | 14,gus,no", Report {
      added: ["14"],
      withdrawn: ["14"],
      not_listed: [gus],
    })

    expect consent_status(gus) == "granted 1"
  })
}
