// What the command makes of a manifest: its parcels, its mistakes, and the warnings about it.
import server/scenarios { CommandResult, run_command }
import ../main { expect_refusal, ledger_heading, row, run_on, sample, small, with_tool }

test "a manifest takes the place of the made-up parcels" with scenarios {
  with_tool(() => {
    output = run_on(sample, "run {small}").stdout
    expect row(output, "Delivered") == "Delivered 2 40.00%"
    expect row(output, "Rejected") == "Rejected 3 60.00%"
    expect row(output, "Repeat laps") == "Repeat laps 2"
  })
}

test "a spreadsheet's export is read, with its mark, capitals, blank rows and addresses"
    with scenarios {
  text = "\u{feff}\" \",\r\nChute, LABEL ,Length_mm,Address\r\n1,Clear,500,\r\n,,\r\n"
    + "2,DOUBLE,501,\"1 Elm\r\n, \r\nYork\"\r\n3, damaged,300,"
  stdout = """
    parcel,length_mm,chute,fate,reason,repeat_laps,wait_ms
    1,500,1,delivered,,0,1680
    2,501,2,rejected,conflicting labels,0,1700
    3,300,3,rejected,label not read,1,1720

    """
  stderr = "sorter: ignored columns: Address\n{spanning(5)}"
  with_tool(() => {
    expect run_on(text, "run --repeat-laps 1 --ledger") == CommandResult { stdout, stderr }
  })
}

// ## Mistakes

test "a manifest that's missing or wrong is refused" with scenarios {
  with_tool(() => {
    expect_refusal(run_command("run --manifest none.csv"), "no such file")
    expect_refusal(run_on("length_mm,chute\n1500,1\n", "run"), "line 2")
  })
}

test "the first mistake is reported, even if a later row isn't valid CSV" with scenarios {
  with_tool(() => expect_refusal(run_on("length_mm,chute\n, \n99,1\n3\"00,1\n", "run"), "line 3"))
}

test "a second chute column is refused" with scenarios {
  with_tool(() => {
    expect_refusal(run_on("length_mm,chute, Chute\n300,1,2\n", "run --ledger"), "the same name")
  })
}

test "a manifest has to be UTF-8 and valid CSV, even in an ignored column" with scenarios {
  (note, complaint) = each((concat(["Zo", [u8(0xeb)]]), "UTF-8"), (concat([`12" pizza`]), "line 2"))
  with_tool(() => {
    expect_refusal(run_on(concat(["length_mm,chute,note\n300,1,", note]), "run"), complaint)
  })
}

// ## Ignored columns

test "a misspelled heading is named as ignored" with scenarios {
  with_tool(() => {
    expect run_on("Order No,length_mm,chute,labels\nA1,300,1,damaged\n", "run --ledger")
      == CommandResult {
        stdout: "{ledger_heading}1,300,1,delivered,,0,1680\n",
        stderr: "sorter: ignored columns: \"Order No\", labels\n",
      }
  })
}

test "ignored columns may share a name, and it's given once" with scenarios {
  text = "ID,length_mm,note,chute,id,Label,note\n7,300,a,1,8,damaged,b\n"
  with_tool(() => {
    expect run_on(text, "run --ledger") == CommandResult {
      stdout: "{ledger_heading}1,300,1,rejected,label not read,2,1680\n",
      stderr: "sorter: ignored columns: ID, note\n",
    }
  })
}

test "ignored columns are named if the manifest was read, whatever happens next" with scenarios {
  (cells, is_read) = each(("300,45,A1", true), ("99,1,A1", false))
  with_tool(() => {
    result = run_on("length_mm,chute,id\n{cells}\n", "sweep")
    expect_refusal(result, if is_read { "no chute" } else { "line 2" })
    expect result.stderr.contains("sorter: ignored columns: id\n") == is_read
  })
}

// Headings that the sorter doesn't read, as they're typed and as a message shows them.
table Unread | typed: Str    | shown: Str {
  order      | "Order No"    | `"Order No"`
  id         | "ID"          | "ID"
  small_id   | "id"          | "id"
  spaced_id  | " Id "        | "Id"
  plural     | " labels\t"   | "labels"
  prefix     | "length"      | "length"
  comma      | `"chute,old"` | `"chute,old"`
  line_break | "\"label\n\"" | `"label\x0a"`
  accent     | "Größe"       | `"Größe"`
  empty      | ""            | ""
  spaces     | "  "          | ""
}

// Each would change a parcel, or be refused, if it were read.
table Decoy | text: Str {
  label     | "double"
  number    | "900"
  blank     | ""
}

// A column of a manifest that has two parcels.
data Column { heading: Str, first: Str, second: Str, unread: Unread? = none }

test "other columns change no answer, and each heading is named once" (
  drawn: List<(Unread, Decoy, u8)>,
  is_sweep: Bool,
) with scenarios {
  var columns: List<Column> = [
    Column { heading: "Length_mm", first: "300", second: "1100" },
    Column { heading: " chute", first: "1", second: "2" },
    Column { heading: "LABEL", first: "damaged", second: "" },
  ]
  for (unread, decoy, place) in drawn {
    column = Column { heading: unread.typed, first: decoy.text, second: decoy.text, unread }
    columns.insert(Int(place) % (columns.size + 1), column)
  }

  lines = [
    columns.map(column => column.heading),
    columns.map(column => column.first),
    columns.map(column => column.second),
  ]
  var named = List<Str>()
  for shown in columns.filter_map(column => column.unread?.shown) {
    if shown != "" and not named.any(earlier => earlier.equals_no_case_ascii(shown)) {
      named.push(shown)
    }
  }

  var stderr = if named.is_empty() { "" } else { "sorter: ignored columns: {named.join(", ")}\n" }
  if columns.any(column => column.unread == :line_break) { stderr.add(spanning(1)) }
  command = if is_sweep { "sweep {small}" } else { "run {small} --ledger" }
  with_tool(() => {
    plain = run_on("length_mm,chute,label\n300,1,damaged\n1100,2,\n", command)
    expect plain.exit_code == 0 and plain.stderr == ""
    expect run_on(lines.map(line => line.join(",")).join("\n"), command)
      == CommandResult { stdout: plain.stdout, stderr }
  })
}

// ## Line breaks in cells

fn spanning(line: Int) -> Text {
  "sorter: the row on line {line} spans several lines, so check its quotes\n"
}

test "ditto marks that swallow a parcel are pointed out" with scenarios {
  text = "length_mm,chute,note\n300,1,gift\n300,2,\"\n300,3,\"\n300,4,\n"
  rows = "1,300,1,delivered,,0,1680\n2,300,2,delivered,,0,1560\n3,300,4,delivered,,0,1720\n"
  stderr = "sorter: ignored columns: note\n{spanning(3)}"
  with_tool(() => {
    expect run_on(text, "run --ledger") == CommandResult { stdout: ledger_heading + rows, stderr }
    result = run_on(text, "sweep")
    expect result == CommandResult { stdout: result.stdout, stderr }
  })
}

test "a row that spans lines is named if the manifest was read, whatever happens next"
    with scenarios {
  (last, is_read) = each(("300,45,", true), ("99,1,", false), ("300,1,\"", false))
  with_tool(() => {
    result = run_on("length_mm,chute,\n300,1,\"a\nb\"\n{last}\n", "sweep")
    expect_refusal(result, if is_read { "no chute" } else { "line 4" })
    expect result.stderr.starts_with(spanning(2)) == is_read
  })
}

// A cell as it's typed, and whether it has a line break inside.
table Note | typed: Str          | has_break: Bool {
  empty    | ""                  | false
  plain    | "gift"              | false
  quoted   | `"12"", thin"`      | false
  address  | "\"1 Elm\nYork\""   | true
  crlf     | "\"1 Elm\r\nYork\"" | true
  lone_cr  | "\"1 Elm\rYork\""   | true
  ditto    | "\"\n,300,2,\""     | true
  gap      | "\"\n\n, \n\""      | true
}

// The cells of two columns that have no heading, and whether an empty line comes before the row.
data NotedRow { first: Note, last: Note, follows_gap: Bool }

test "the first row that spans several lines is named, once, and no other is" (
  rows: List<NotedRow>,
  is_crlf: Bool,
) with scenarios {
  ending = if is_crlf { "\r\n" } else { "\n" }
  var text = ",length_mm,chute,{ending}", stderr = ""
  for each_row in rows {
    if each_row.follows_gap { text.add(ending) }
    if stderr == "" and (each_row.first.has_break or each_row.last.has_break) {
      stderr = spanning(text.count("\n") + 1)
    }

    text.add("{each_row.first.typed},300,1,{each_row.last.typed}{ending}")
  }

  with_tool(() => {
    plain = run_on("length_mm,chute\n" + "300,1\n".repeat(rows.size), "run {small} --ledger")
    expect run_on(text, "run {small} --ledger") == CommandResult { stdout: plain.stdout, stderr }
  })
}

// ## Blank rows

test "rows of spaces and tabs are skipped, even above the header" with scenarios {
  text = ",\n \nlength_mm, chute\n300, 1\n, \n  \n,\t, ,,\n300, 2\n , \n"
  stdout = "{ledger_heading}1,300,1,delivered,,0,1680\n2,300,2,delivered,,0,1560\n"
  with_tool(() => {
    expect run_on(text, "run --ledger") == CommandResult { stdout }
  })
}

test "a message's line number counts the blank rows" with scenarios {
  with_tool(() => {
    expect_refusal(
      run_on(",\nlength_mm,chute,note\n300,1,\n, ,\n, ,gift\n300,2,\n", "run --ledger"),
      "line 5",
    )
  })
}

table BlankCell | typed: Str {
  empty         | ""
  space         | " "
  tabs          | "\t \t"
  quoted        | `""`
  quoted_space  | "\" \t\""
}

type RowIndex = Int where 0 <= it <= 5

// It goes before the manifest's row with this index, or at the end.
data BlankRow { before: RowIndex, first: BlankCell, others: List<BlankCell> }

// A manifest's last row, and whether it's refused.
table LastRow | typed: Str         | is_refused: Bool {
  good        | "450,2,"           | false
  address     | "450,2,\"\n, \n\"" | false
  only_note   | " , ,gift"         | true
  only_break  | ",,\"\n\""         | true
  wide_space  | "\u{a0},,"         | true
  short       | "450,2"            | true
  bare_quote  | "450,2,12\""       | true
}

test "blank rows change nothing but the line numbers in messages" (
  blanks: List<BlankRow>,
  last: LastRow,
  is_crlf: Bool,
  has_mark: Bool,
  is_ended: Bool,
) with scenarios {
  rows = ["length_mm,chute,note", "300,1,gift", "1100,4,", last.typed]
  var lines = List<Text>(), last_line = 0
  for index in 0..=rows.size {
    for blank in blanks.filter(blank => min(blank.before, rows.size) == index) {
      lines.push(([blank.first] + blank.others).map(cell => cell.typed).join(","))
    }

    if rows.get(index) is some(filled) {
      lines.push(filled)
      last_line = lines.size
    }
  }

  ending = if is_crlf { "\r\n" } else { "\n" }
  var text = if has_mark { "\u{feff}" } else { "" }
  text.add(lines.join(ending))
  if is_ended { text.add(ending) }
  with_tool(() => {
    plain = run_on(rows.join("\n"), "run {small} --ledger")
    expect (plain.exit_code == 2) == last.is_refused
    expect run_on(text, "run {small} --ledger")
      == CommandResult { ..plain, stderr: plain.stderr.replace("line 4", "line {last_line}") }
  })
}
