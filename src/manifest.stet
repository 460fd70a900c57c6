// Reads a wave from CSV, with a row for each parcel in the order that they arrive.
import csv
import ./machine { Length }
import ./wave { Label, Parcel }

type ChuteNumber = Int where 1 <= it <= 1 << 56

data Row { length_mm: Length, chute: ChuteNumber, label: Label? }

Row is csv.Csv

pub data Manifest {
  parcels: List<Parcel>,
  ignored_columns: List<Text>,  // each heading as it's first written, leaving out blank ones
  // The line on which the first row with a line break in a cell starts. That's valid CSV, but it's
  // also how two stray quotes swallow the rows between them.
  first_multiline_row: Size?,
}

// What the decoder doesn't tell us about a text, or can't skip by itself.
data Outline {
  headings: List<Text> = [],  // without their padding. A blank file has none
  header_line: Size = 1,
  blank_lines: List<Size> = [],  // the line of each blank row, counting from 1
  first_multiline_row: Size? = none,
}

// What `trim_cells` takes from around a cell.
const padding = ascii_set(" \t")

// Reads the text twice: once for its outline, and once for its parcels. It fails at the first
// mistake, so only a manifest that's accepted has warnings.
pub fn parse(text: Str) -> Manifest {
  outline = read_outline(text)
  check_header(outline)

  // Capitals don't count, or a column headed "Label" would be ignored as an unknown one.
  Manifest {
    parcels: decode_parcels(clear_lines(text.lower_ascii(), outline.blank_lines)),
    ignored_columns: ignored_columns(outline.headings),
    first_multiline_row: outline.first_multiline_row,
  }
}

// The lines for standard error, in order.
pub fn Manifest.warnings(self) -> List<LogLine> {
  var warnings = List<LogLine>()
  if not @ignored_columns.is_empty() {
    // A LogLine quotes a heading that isn't a plain word, so that none can break the line.
    var warning: LogLine = "ignored columns: {@ignored_columns[0]}"
    for heading in @ignored_columns[1..] { warning.add(", {heading}") }
    warnings.push(warning)
  }

  if @first_multiline_row is some(line) {
    warnings.push("the row on line {line} spans several lines, so check its quotes")
  }

  warnings
}

fn read_outline(text: Str) -> Outline {
  var reader = csv.reader(text, ','), outline = Outline {}
  loop {
    // Invalid CSV below the header is left to the decoder, which may find an earlier mistake.
    has_row = reader.next() catch csv.ParseError(invalid) {
      if outline.headings.is_empty() { fail invalid }
      false
    }

    if not has_row { return outline }
    if is_blank(reader.row) {
      outline.blank_lines.push(reader.line)
    } else if outline.headings.is_empty() {
      outline.headings = reader.row.map(heading => copy heading.trim_chars(padding))
      outline.header_line = reader.line
    }

    if outline.first_multiline_row is none and has_line_break(reader.row) {
      outline.first_multiline_row = reader.line
    }
  }
}

fn is_blank(row: [Text]) -> Bool {
  // A blank row is all on one line, which is why `parse` can clear it by that line's number.
  claim if result { not has_line_break(row) }

  row.all(cell => cell.trim_chars(padding).is_empty())
}

fn has_line_break(row: [Text]) -> Bool { row.any(cell => cell.has('\n') or cell.has('\r')) }

// Refuses a second heading for a column that's read. The decoder refuses a missing one.
fn check_header(outline: Outline) {
  for column in csv.column_names<Row>() {
    if outline.headings.count(heading => heading.equals_no_case_ascii(column)) > 1 {
      line = outline.header_line
      fail csv.RecordError { column, line, message: "two columns have the same name" }
    }
  }
}

// Leaves these lines empty. The decoder skips an empty line, but still counts it in its messages.
fn clear_lines(take text: Text, numbers: [Size]) -> Text {
  if numbers.is_empty() { return text }
  var lines = text.split('\n').list()
  for number in numbers { lines[number - 1] = "" }
  lines.join("\n")
}

fn decode_parcels(text: Str) -> List<Parcel> {
  // An ignored column's name may be repeated, and a row may be of any size.
  header_rules = csv.HeaderRules { duplicate_names: :first }
  options = csv.Options { header_rules, max_row_bytes: text.size }
  records = csv.RecordOptions { allow_missing: ["label"], trim_cells: true }
  rows = csv.decode_with<Row>(text, options, records: records)
  rows.map(row => Parcel {
    length: row.length_mm,
    chute: row.chute - 1,
    label: row.label else :clear,
  })
}

fn ignored_columns(headings: [Text]) -> List<Text> {
  var seen = Set.of(csv.column_names<Row>()), ignored = List<Text>()
  for heading in headings {
    name = heading.lower_ascii()
    if not name.is_blank() and not seen.has(name) { ignored.push(heading) }
    seen.add(name)
  }

  ignored
}
