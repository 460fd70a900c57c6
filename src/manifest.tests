test "columns are found by name, and the label is optional" {
  expect parse("order,chute,label,length_mm\nA1,1,,100\nA2,7,double,1200\n")
    == [Parcel { length: 100, chute: 0 }, Parcel { length: 1200, chute: 6, label: :double }]
  expect parse("length_mm,chute\r\n300,2") == [Parcel { length: 300, chute: 1 }]
  expect parse("length_mm,chute\n") == []
}

test "a parcel that the machine can't take is refused, with its line" {
  row = each("99,1,", "1201,1,", "300,0,", "300,x,", "300,1,torn")
  expect parse("length_mm,chute,label\n300,1,\n{row}\n") fails csv.RecordError { line: 3, .. }
}

test "a label isn't lost because its heading has a capital or a space" {
  heading = each("Label", " label", "label ")
  expect parse("length_mm,chute,{heading}\n300,1,damaged\n")
    == [Parcel { length: 300, chute: 0, label: :damaged }]
}
