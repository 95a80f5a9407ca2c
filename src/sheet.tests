fn row(line: Int, school_id: Str, name: Str, consent: Str = "") -> Row {
  Row { line, school_id, name, consent }
}

test "columns come in any order, and others are ignored even if they repeat" {
  expect read("x,consent,name,x,,school_id,\n1,No,Ann,2,3,007,4") == [row(2, "007", "Ann", "No")]
  expect read("name,school_id,permission\nAnn,7,no\n") == [row(2, "7", "Ann")]
}

fn is_refused(text: Str, saying: Str) -> Bool {
  _ = read(text) catch e { return e.status == 400 and "{e}".contains(saying) }
  false
}

test "a sheet with no students is refused as that, whatever its headings are" {
  header = each("", "school_id,name", "school_id,name1,Ann2,Bo", "school_id,name,name", "consent?")
  expect is_refused(header + each("", "\n", "\r\n, \r\n\"\",,\u{a0}"), saying: "no students")
}

test "headings match in any ASCII letter case" {
  header = each("School_ID,Name,Consent", "SCHOOL_ID, NAME ,CONSENT", "school_id,nAmE,consenT")
  expect read("{header}\na-7,Ann,no") == [row(2, "a-7", "Ann", "no")]

  // Unicode's upper case of a long s is S.
  expect read("school_id,name,con\u{17f}ent\n7,Ann,no") == [row(2, "7", "Ann")]
}

test "a byte order mark and spaces are dropped, inside quotes or around them" {
  start = each("school_id", `"school_id"`, ` "school_id" `, " school_id\t")
  cells = each(`7,"Ruiz, Bo"`, ` 7 , "Ruiz, Bo" `, `" 7"," Ruiz, Bo "`, "7\u{a0},\t\"Ruiz, Bo\"")
  (mark, end) = (each("", "\u{feff}"), each("\n", "\r\n"))
  expect read("{mark}{start}, name{end}{cells}{each("", end)}") == [row(2, "7", "Ruiz, Bo")]
}

test "a row's line counts empty rows, and line breaks inside quotes" {
  lines = ["", ",", "school_id,name", `1,"Ann ""A""`, `Lee"`, "", ` ,"",,`, " ", "2,", ",Cy"]
  end = each("\n", "\r\n")
  expect read(lines.join(end))
    == [row(4, "1", "Ann \"A\"{end}Lee"), row(9, "2", ""), row(10, "", "Cy")]
}

test "a row isn't empty if it has something in a column that's ignored" {
  expect read("grade,school_id,name\n11,,") == [row(2, "", "")]
}

test "what isn't a sheet is refused" {
  text = each(
    "",
    ",\n",
    "school_id,consent\n7,no",
    "name,school_id,consents\nAnn,7,no\n",
    "name\nAnn",
    "School ID,name\n7,Ann",
    "school_id;name\n7;Ann",
    "school_id,name, name\n7,Ann,Ann",
    "school_id,name,school_id\n7,Ann,7",
    "school_id,name,consent,consent\n7,Ann,yes,no",
    "school_id,name,consent,Consent\n7,Ann,yes,no",
    "school_id,name,NAME\n7,Ann,Ann",
    "School_ID,name,school_id\n7,Ann,7",
    "school_id,name\n7",
    "school_id,name\n7,Ann,",
    "school_id,name\n7,Ruiz, Bo",
    "school_id,name\n7,\"Ann\n8,Bo",
    "school_id,name\n7,\"Ann\"e",
    "school_id,name\n7,A\"nn",
    "school_id,name\r7,Ann\r",
  )
  expect read(text) fails error.Error { status: 400, .. }
  expect read(concat(["school_id,name\n7,Zo", [0xe9]])) fails error.Error { status: 400, .. }
}

test "a sheet has at most 5,000 students, however many empty rows it has" {
  full = "school_id,name\n" + "7,Ann\n,\n".repeat(5_000)
  expect read(full).size == 5_000
  expect read(full + "8,Bo") fails error.Error { status: 400, .. }
}

test "what a spreadsheet writes reads back" (cells: List<(Text, Text, Text)>) {
  var out = csv.Writer.for_programs(',')
  out.write_row(["name", "school_id", "consent", "grade"])
  for (name, school_id, consent) in cells { out.write_row([name, school_id, consent, "11"]) }
  text = out.take_text()
  if cells.is_empty() {
    expect is_refused(text, saying: "no students")
    return
  }

  rows = read(text)
  expect rows.size == cells.size
  for i, (name, school_id, consent) in cells {
    expect rows[i]
      == row(rows[i].line, unicode.trim(school_id), unicode.trim(name), unicode.trim(consent))
  }
}

// What may stand before or after a word in a heading.
table Affix | text: Str  | is_blank: Bool {
  nothing   | ""         | true
  space     | " "        | true
  no_break  | "\u{a0}"   | true
  word      | " photo "  | false
  letter    | "s"        | false
  accent    | "é"        | false
  comma     | ","        | false
  new_line  | "\nform\n" | false
  mark      | "\u{feff}" | false
}

// "consent" with each letter in either case, or else a word that has nothing to do with it.
data Heading { before: Affix, capitals: [Bool; 7], after: Affix, is_about_consent: Bool }
type Headings = List<Heading> where it.size <= 3

fn Heading.text(self) -> Text {
  var word = ""
  for i, is_capital in @capitals {
    word.push(if is_capital { "CONSENT"[i] } else { "consent"[i] })
  }

  "{@before.text}{if @is_about_consent { word } else { "permission" }}{@after.text}"
}

test "a sheet that says no under any heading about consent is never read without a no" (
  headings: Headings,
) {
  var out = csv.Writer.for_programs(',')
  out.write_row(["school_id", "name"] + headings.map(heading => heading.text()))
  out.write_row(
    ["2", "Bo"] + headings.map(heading => if heading.is_about_consent { "no" } else { "x" })
  )
  text = out.take_text()
  about_consent = headings.filter(heading => heading.is_about_consent)
  match about_consent.count(heading => heading.before.is_blank and heading.after.is_blank) {
    0 if about_consent.is_empty() => expect read(text).map(row => row.consent) == [""]
    0 => expect is_refused(text, saying: "column `consent`")
    1 => expect read(text).map(row => row.consent) == ["no"]
    else => expect is_refused(text, saying: "repeats")
  }
}
