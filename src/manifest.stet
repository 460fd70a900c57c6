// Reads a wave from CSV, with a row for each parcel in the order that they arrive.
import csv
import ./machine { Length }
import ./wave { Label, Parcel }

type ChuteNumber = Int where 1 <= it <= 1 << 56

data Row { length_mm: Length, chute: ChuteNumber, label: Label? }

Row is csv.Csv

// What `trim_cells` takes from around a heading.
const padding = ascii_set(" \t")

// Capitals and spaces don't count, or a column headed "Label" would be ignored as an unknown one.
pub fn parse(text: Str) -> List<Parcel> {
  options = csv.RecordOptions { allow_missing: ["label"], trim_cells: true }
  rows = csv.decode<Row>(text.lower_ascii(), ',', options)
  rows.map(row => Parcel {
    length: row.length_mm,
    chute: row.chute - 1,
    label: row.label else :clear,
  })
}

// The headings that `parse` doesn't read, as they're written, leaving out blank ones.
pub fn ignored_columns(text: Str) -> List<Text> {
  known = csv.column_names<Row>()
  csv.named_reader(text, ',').names
    .map(heading => copy heading.trim_chars(padding))
    .filter(heading => not heading.is_blank() and not known.has(heading.lower_ascii()))
}
