// Reads a wave from CSV, with a row for each parcel in the order that they arrive.
import csv
import ./machine { Length }
import ./wave { Label, Parcel }

type ChuteNumber = Int where 1 <= it <= 1 << 56

data Row { length_mm: Length, chute: ChuteNumber, label: Label? }

Row is csv.Csv

pub fn parse(text: Str) -> List<Parcel> {
  rows = csv.decode<Row>(text, ',', csv.RecordOptions { allow_missing: ["label"] })
  rows.map(row => Parcel {
    length: row.length_mm,
    chute: row.chute - 1,
    label: row.label else :clear,
  })
}
