test "columns are found by name, and the label is optional" {
  expect parse("order,chute,label,length_mm\nA1,1,,100\nA2,7,double,1200\n").parcels
    == [Parcel { length: 100, chute: 0 }, Parcel { length: 1200, chute: 6, label: :double }]
  expect parse("length_mm,chute\r\n300,2").parcels == [Parcel { length: 300, chute: 1 }]
  expect parse("length_mm,chute\n").parcels == []
}

test "a parcel that the machine can't take is refused, with its line" {
  row = each("99,1,", "1201,1,", "300,0,", "300,x,", "300,1,torn")
  expect parse("length_mm,chute,label\n300,1,\n{row}\n") fails csv.RecordError { line: 3, .. }
}

test "a label isn't lost because its heading has a capital or a space" {
  heading = each("Label", " label", "label ")
  expect parse("length_mm,chute,{heading}\n300,1,damaged\n").parcels
    == [Parcel { length: 300, chute: 0, label: :damaged }]
}

data Typing { capitals: [Bool; 9], before: Padding, after: Padding }

table Padding | text: Str {
  nothing     | ""
  space       | " "
  tab         | "\t"
}

fn Typing.of(self, word: Str) -> Text {
  var typed = ""
  for index in 0..word.size {
    letter = word[index..index + 1]
    typed.add(if @capitals[index] { letter.upper_ascii() } else { letter })
  }

  "{@before.text}{typed}{@after.text}"
}

test "a manifest gives the same parcels however its words are capitalized or spaced" (
  headings: [Typing; 3],
  rows: List<(Length, ChuteNumber, Label, Typing)>,
) {
  var text = "{headings[0].of("length_mm")},{headings[1].of("chute")},{headings[2].of("label")}\n"
  for (length, chute, label, typing) in rows {
    text.add("{length},{chute},{typing.of(label.name)}\n")
  }

  expect parse(text).parcels
    == rows.map(((length, chute, label, _)) => Parcel { length, chute: chute - 1, label })
}

test "two columns that could both be the label are refused" {
  heading = each("label", "Label", " label")
  expect parse("length_mm,chute,label,{heading}\n300,1,clear,damaged\n") fails _
}

table Column | cell: Str {
  length_mm  | "300"
  chute      | "1"
  label      | "clear"
}

test "a column that's read can't come twice, however it's typed" (
  column: Column,
  typing: Typing,
  is_first: Bool,
  has_row: Bool,
) {
  heading = typing.of(column.name)
  (header, row) = if is_first {
    ("{heading},length_mm,chute,label", "{column.cell},300,1,clear")
  } else {
    ("length_mm,chute,label,{heading}", "300,1,clear,{column.cell}")
  }

  expect parse(if has_row { "{header}\n{row}\n" } else { "{header}\n" }) fails _
}

test "a row may be of any size, and the last needs no line break" {
  expect parse("length_mm,chute,note\n300,1,{"x".repeat(2 << 20)}").parcels
    == [Parcel { length: 300, chute: 0 }]
  expect parse("length_mm,chute").parcels == []
}

test "a row of empty cells is skipped, but not one with only an ignored cell filled in" {
  expect parse("length_mm,chute,id,id\n,,,\n").parcels == []
  row = each(",,A1,", ",,,A1")
  expect parse("length_mm,chute,id,id\n{row}\n") fails csv.RecordError { line: 2, .. }
}

test "a wrong header is refused on its own line, below any blank rows" {
  header = each("length_mm,note", "length_mm,chute,Chute")
  expect parse(", ,\n\t\n{header}\n") fails csv.RecordError { column: "chute", line: 3, .. }
}

test "a manifest of blank rows has no header" {
  text = each("", "\n", ",", " ,\n\t\n")
  expect parse(text) fails csv.RecordError { column: "length_mm", .. }
}

test "the first mistake is the one that's reported, even if a later row isn't valid CSV" {
  expect parse("length_mm,chute\n, \n99,1\n3\"00,1\n") fails csv.RecordError { line: 3, .. }
}
