// Reads a wave from CSV, with a row for each parcel in the order that they arrive.
import csv
import ./machine { Length }
import ./wave { Label, Parcel }

type ChuteNumber = Int where 1 <= it <= 1 << 56

data Row { length_mm: Length, chute: ChuteNumber, label: Label? }

Row is csv.Csv

// What `trim_cells` takes from around a cell.
const padding = ascii_set(" \t")

// Capitals and spaces don't count, or a column headed "Label" would be ignored as an unknown one.
pub fn parse(text: Str) -> List<Parcel> {
  (headings, line) = read_header(text)
  for column in csv.column_names<Row>() {
    if headings.count(heading => heading.equals_no_case_ascii(column)) > 1 {
      fail csv.RecordError { column, line, message: "two columns have the same name" }
    }
  }

  // Any other name may be repeated, and a row may be of any size.
  header_rules = csv.HeaderRules { duplicate_names: :first }
  options = csv.Options { header_rules, max_row_bytes: text.size }
  records = csv.RecordOptions { allow_missing: ["label"], trim_cells: true }
  rows = csv.decode_with<Row>(clear_blank_rows(text.lower_ascii()), options, records: records)
  rows.map(row => Parcel {
    length: row.length_mm,
    chute: row.chute - 1,
    label: row.label else :clear,
  })
}

// The headings that `parse` doesn't read, each as it's first written, leaving out blank ones.
pub fn ignored_columns(text: Str) -> List<Text> {
  (headings, _) = read_header(text)
  var seen = Set.of(csv.column_names<Row>()), ignored = List<Text>()
  for heading in headings {
    name = heading.lower_ascii()
    if not name.is_blank() and not seen.has(name) { ignored.push(heading) }
    seen.add(name)
  }

  ignored
}

// The line on which the first row with a line break in a cell starts. That's valid CSV, but it's
// also how two stray quotes swallow the rows between them.
pub fn first_multiline_row(text: Str) -> Size? {
  var reader = csv.reader(text, ',')
  while reader.next() {
    if reader.row.any(cell => cell.has('\n') or cell.has('\r')) { return reader.line }
  }

  none
}

// The headings without their padding, and the line that they're on. A blank file has none.
fn read_header(text: Str) -> (List<Text>, Size) {
  var reader = csv.reader(text, ',')
  while reader.next() {
    if is_blank(reader.row) { continue }
    return (reader.row.map(heading => copy heading.trim_chars(padding)), reader.line)
  }

  ([], reader.line)
}

// Turns each blank row into an empty line, which the decoder skips but still counts.
fn clear_blank_rows(take text: Text) -> Text {
  var reader = csv.reader(text, ','), blank_lines = List<Size>()

  // This stops at invalid CSV. The decoder then reports that, or else an earlier mistake.
  while (reader.next() catch csv.ParseError(_) { false }) {
    if is_blank(reader.row) { blank_lines.push(reader.line) }
  }

  if blank_lines.is_empty() { return text }
  var lines = text.split('\n').list()
  for line in blank_lines { lines[line - 1] = "" }
  lines.join("\n")
}

fn is_blank(row: [Text]) -> Bool { row.all(cell => cell.trim_chars(padding).is_empty()) }
