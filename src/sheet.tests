import server/scenarios
import ./desk {
  adviser, consent_status, expect_load, is_bad_request, listed_ids, load_students, new_editor,
  refusal, removing, send_sheet, with_server,
}
import ./plain_book { Report }

fn row(line: Int, school_id: Str, name: Str, consent: Str = "") -> Row {
  Row { line, school_id, name, consent }
}

test "columns come in any order, and others are ignored even if they repeat" {
  expect read("x,consent,name,x,,school_id,\n1,No,Ann,2,3,007,4") == [row(2, "007", "Ann", "No")]
  expect read("name,school_id,permission\nAnn,7,no\n") == [row(2, "7", "Ann")]
}

fn is_refused(text: Str, saying: Str) -> Bool {
  _ = read(text) catch e { return e.status == 400 and "{e}".contains(saying) }
  false
}

test "a sheet with no students is refused as that, whatever its headings are" {
  header = each("", "school_id,name", "school_id,name1,Ann2,Bo", "school_id,name,name", "consent?")
  expect is_refused(header + each("", "\n", "\r\n, \r\n\"\",,\u{a0}"), saying: "no students")
}

test "a sheet with no students is neither tried nor loaded, and removes nobody" with scenarios {
  with_server(() => {
    (editor, ids) = (new_editor("Eli"), load_students("1,Ann,yes | 2,Bo,yes | 3,Cy,yes"))

    // The first is what curl's -d makes of a sheet that has three.
    for text in [
      "school_id,name,consent1,Ann,yes2,Bo,no3,Cy,yes",
      "school_id,name,consent",
      "school_id,name | , | ",
    ] {
      for query in ["", "?dry_run=true", removing] {
        expect is_bad_request(send_sheet(adviser(), text, query), saying: "no students")
        expect send_sheet(editor, text, query).status() == 403
      }
    }

    expect listed_ids(editor) == ids and ids.all(id => consent_status(id) == "granted 1")
  })
}

test "headings match in any ASCII letter case" {
  header = each("School_ID,Name,Consent", "SCHOOL_ID, NAME ,CONSENT", "school_id,nAmE,consenT")
  expect read("{header}\na-7,Ann,no") == [row(2, "a-7", "Ann", "no")]

  // Unicode's upper case of a long s is S.
  expect read("school_id,name,con\u{17f}ent\n7,Ann,no") == [row(2, "7", "Ann")]
}

test "a byte order mark and spaces are dropped, inside quotes or around them" {
  start = each("school_id", `"school_id"`, ` "school_id" `, " school_id\t")
  cells = each(`7,"Ruiz, Bo"`, ` 7 , "Ruiz, Bo" `, `" 7"," Ruiz, Bo "`, "7\u{a0},\t\"Ruiz, Bo\"")
  (mark, end) = (each("", "\u{feff}"), each("\n", "\r\n"))
  expect read("{mark}{start}, name{end}{cells}{each("", end)}") == [row(2, "7", "Ruiz, Bo")]
}

test "a row's line counts empty rows, and line breaks inside quotes" {
  lines = ["", ",", "school_id,name", `1,"Ann ""A""`, `Lee"`, "", ` ,"",,`, " ", "2,", ",Cy"]
  end = each("\n", "\r\n")
  expect read(lines.join(end))
    == [row(4, "1", "Ann \"A\"{end}Lee"), row(9, "2", ""), row(10, "", "Cy")]
}

test "a row isn't empty if it has something in a column that's ignored" {
  expect read("grade,school_id,name\n11,,") == [row(2, "", "")]
}

test "what isn't a sheet is refused" {
  text = each(
    "",
    ",\n",
    "school_id,consent\n7,no",
    "name,school_id,consents\nAnn,7,no\n",
    "name\nAnn",
    "School ID,name\n7,Ann",
    "school_id;name\n7;Ann",
    "school_id,name, name\n7,Ann,Ann",
    "school_id,name,school_id\n7,Ann,7",
    "school_id,name,consent,consent\n7,Ann,yes,no",
    "school_id,name,consent,Consent\n7,Ann,yes,no",
    "school_id,name,NAME\n7,Ann,Ann",
    "School_ID,name,school_id\n7,Ann,7",
    "school_id,name\n7",
    "school_id,name\n7,Ann,",
    "school_id,name\n7,Ruiz, Bo",
    "school_id,name\n7,\"Ann\n8,Bo",
    "school_id,name\n7,\"Ann\"e",
    "school_id,name\n7,A\"nn",
    "school_id,name\r7,Ann\r",
  )
  expect read(text) fails error.Error { status: 400, .. }
  expect read(concat(["school_id,name\n7,Zo", [0xe9]])) fails error.Error { status: 400, .. }
}

test "a sheet with a missing or repeated column changes nothing" with scenarios {
  with_server(() => {
    _ = load_students("1,Ann,yes | 2,Bo,yes")
    before = adviser().get("/students").body
    for text in ["school_id,consent | 1,no", "school_id,name,consent,Consent | 1,Ann,yes,no"] {
      expect refusal(send_sheet(adviser(), text, each("", removing))) == "400 bad_request"
    }

    expect adviser().get("/students").body == before
  })
}

test "a sheet has at most 5,000 students, however many empty rows it has" {
  full = "school_id,name\n" + "7,Ann\n,\n".repeat(5_000)
  expect read(full).size == 5_000
  expect read(full + "8,Bo") fails error.Error { status: 400, .. }
}

test "what a spreadsheet writes reads back" (cells: List<(Text, Text, Text)>) {
  var out = csv.Writer.for_programs(',')
  out.write_row(["name", "school_id", "consent", "grade"])
  for (name, school_id, consent) in cells { out.write_row([name, school_id, consent, "11"]) }
  text = out.take_text()
  if cells.is_empty() {
    expect is_refused(text, saying: "no students")
    return
  }

  rows = read(text)
  expect rows.size == cells.size
  for i, (name, school_id, consent) in cells {
    expect rows[i]
      == row(rows[i].line, unicode.trim(school_id), unicode.trim(name), unicode.trim(consent))
  }
}

test "a sheet that has consent only under another heading changes nothing" with scenarios {
  with_server(() => {
    [ann, bo, cy] = load_students("1,Ann,yes | 2,Bo,yes | 3,Cy,yes") else panic("there are three")
    for text in [
      "school_id,name,Photo Consent | 2,Bo,no | 4,Eve,",
      "school_id,name,consent? | 2,,no",
      "\u{feff}\u{feff}consent,school_id,name | no,2,Bo",
    ] {
      for query in ["", "?dry_run=true"] {
        expect is_bad_request(send_sheet(adviser(), text, query), saying: "column `consent`")
      }
    }

    expect listed_ids(adviser()) == [ann, bo, cy] and consent_status(bo) == "granted 1"

    // Such a heading is ignored beside the real one, and so is one that doesn't mention consent.
    expect_load(adviser(), "school_id,name,consent date,consent | 3,Cy,2027-01-05,no", Report {
      withdrawn: ["3"],
      not_listed: [ann, bo],
    })

    expect_load(adviser(), "school_id,name,permission | 1,Ann,no", Report { not_listed: [bo, cy] })
    expect consent_status(ann) == "granted 1"
  })
}

// What may stand before or after a word in a heading.
table Affix | text: Str  | is_blank: Bool {
  nothing   | ""         | true
  space     | " "        | true
  no_break  | "\u{a0}"   | true
  word      | " photo "  | false
  letter    | "s"        | false
  accent    | "é"        | false
  comma     | ","        | false
  new_line  | "\nform\n" | false
  mark      | "\u{feff}" | false
}

// "consent" with each letter in either case, or else a word that has nothing to do with it.
data Heading { before: Affix, capitals: [Bool; 7], after: Affix, is_about_consent: Bool }
type Headings = List<Heading> where it.size <= 3

fn Heading.text(self) -> Text {
  var word = ""
  for i, is_capital in @capitals {
    word.push(if is_capital { "CONSENT"[i] } else { "consent"[i] })
  }

  "{@before.text}{if @is_about_consent { word } else { "permission" }}{@after.text}"
}

test "a sheet that says no under any heading about consent is never read without a no" (
  headings: Headings,
) {
  var out = csv.Writer.for_programs(',')
  out.write_row(["school_id", "name"] + headings.map(heading => heading.text()))
  out.write_row(
    ["2", "Bo"] + headings.map(heading => if heading.is_about_consent { "no" } else { "x" })
  )
  text = out.take_text()
  about_consent = headings.filter(heading => heading.is_about_consent)
  match about_consent.count(heading => heading.before.is_blank and heading.after.is_blank) {
    0 if about_consent.is_empty() => expect read(text).map(row => row.consent) == [""]
    0 => expect is_refused(text, saying: "column `consent`")
    1 => expect read(text).map(row => row.consent) == ["no"]
    else => expect is_refused(text, saying: "repeats")
  }
}
