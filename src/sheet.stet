// Reading the school office's spreadsheet.
import csv
import error
import unicode

pub const max_bytes = 2_000_000
const max_students = 5_000

// One student's cells, which haven't been checked yet. `line` is where the row starts.
pub data Row { line: Int, school_id: Text, name: Text, consent: Text }

// A load of nobody would look like success, and would take everyone for someone who has left.
pub type Rows = List<Row> where not it.is_empty()

// Fails with 400 if this isn't a sheet at all.
pub fn read(bytes: [u8]) -> Rows {
  text = bytes.utf8() else fail error.bad_request("The sheet isn't in UTF-8.")
  strict = csv.repair(text, ',', csv.Leniency { trim_around_quotes: true })
  var reader = csv.reader(strict, ',')
  if not next_filled_row(edit reader) {
    fail error.bad_request("The sheet has no header and no students.")
  }

  // This comes before the columns, since a sheet that has lost its line ends has odd headings too.
  header = reader.row
  if not next_filled_row(edit reader) {
    fail error.bad_request("The sheet has no students. Check that it was sent with its line ends.")
  }

  school_id =
    column(header, "school_id") else fail error.bad_request("The sheet has no school_id column.")
  name = column(header, "name") else fail error.bad_request("The sheet has no name column.")
  consent = consent_column(header)

  var rows = List<Row>()
  loop {
    if reader.row.size != header.size {
      fail csv.ParseError { line: reader.line, kind: :wrong_cell_count }.error()
    }

    if rows.size == max_students { fail error.bad_request("The sheet has too many students.") }
    rows.push(Row {
      line: reader.line,
      school_id: unicode.trim(reader.row[school_id]),
      name: unicode.trim(reader.row[name]),
      consent: if consent is some(at) { unicode.trim(reader.row[at]) } else { "" },
    })

    if not next_filled_row(edit reader) { return rows }
  }
}

// Returns false at the end of the sheet.
fn next_filled_row(edit reader: csv.Reader) -> Bool {
  loop {
    has_row = reader.next() catch e { fail e.error() }
    if not has_row { return false }
    if reader.row.any(cell => not unicode.trim(cell).is_empty()) { return true }
  }
}

fn column(header: [Text], name: Str) -> Int? {
  if header.count(cell => is_heading(cell, name)) > 1 {
    fail error.bad_request("The sheet repeats its school_id, name or consent column.")
  }

  header.find_where(cell => is_heading(cell, name))
}

// A sheet needn't have one, but a "no" under a heading such as "photo consent" mustn't be lost.
fn consent_column(header: [Text]) -> Int? {
  found = column(header, "consent")
  if found is none and header.any(cell => cell.lower_ascii().contains("consent")) {
    fail error.bad_request(
      "The sheet seems to have consent under another heading. Head the column `consent`."
    )
  }

  found
}

fn is_heading(cell: Str, name: Str) -> Bool { unicode.trim(cell).equals_no_case_ascii(name) }
