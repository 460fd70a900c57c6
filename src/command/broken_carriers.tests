// Runs with broken carriers.
import server/scenarios { CommandResult }
import ../main { breaking, ledger_heading, one_parcel, run_on, three_chutes, with_tool }

test "a feed skips a broken carrier, and uses the next one that works" with scenarios {
  // With none broken, these wait 1,680, 1,560 and 1,720 ms, and a carrier passes every 280.
  (broken, waits) = each(
    (breaking([102, 2, 101]), [1960, 2120, 1720]),
    (breaking([1, 3, 100, 102]), [1680, 1560, 1720]),
  )
  rows = List.filled_by(3, at => "{at + 1},300,{at + 1},delivered,,0,{waits[at]}\n")
  with_tool(() => {
    expect run_on(three_chutes, "run --ledger {broken}")
      == CommandResult { stdout: "{ledger_heading}{rows.join("")}" }
  })
}

test "the carriers' numbers depend on the feeds and chutes" with scenarios {
  stdout = "{ledger_heading}1,300,1,delivered,,0,1680\n2,300,2,delivered,,0,2960\n"
  with_tool(() => {
    command = "run --feeds 2 --chutes 2 --ledger {breaking([24, 25, 26, 1])}"
    expect run_on("length_mm,chute\n300,1\n300,2\n", command) == CommandResult { stdout }
  })
}

test "the carriers that spares add can be broken too" with scenarios {
  stdout = """
    parcel,length_mm,chute,fate,reason,repeat_laps,wait_ms,delivered_to
    1,300,1,delivered,,0,1680,1
    2,300,2,delivered,,0,1840,2

    """
  with_tool(() => {
    command = "run --spares 2 --ledger {breaking([104, 106])}"
    expect run_on("length_mm,chute\n300,1\n300,2\n", command) == CommandResult { stdout }
  })
}

test "the longest parcel gets on the last carrier and the first, at the lowest speed"
    with scenarios {
  // The loop has 21 carriers, and these are all the others.
  broken = breaking(List.filled_by(19, at => at + 2))
  with_tool(() => {
    command = "run --feeds 1 --chutes 1 --speed 0.5 --ledger {broken}"
    expect run_on("length_mm,chute\n1200,1\n", command)
      == CommandResult { stdout: "{ledger_heading}1,1200,1,delivered,,0,6300\n" }
  })
}

test "a broken carrier counts as an empty one" with scenarios {
  stdout = """
    Admitted                  1
    Delivered                 1  100.00%
      on the first lap        1  100.00%
    Rejected                  0    0.00%
    Repeat laps               0

    Time                0:00:10
    Deliveries an hour      367
    Carriers in use       7.14%
    Longest wait        0:00:04

    """
  with_tool(() => {
    expect run_on(one_parcel, "run --feeds 1 --chutes 1 --speed 1 --broken 21")
      == CommandResult { stdout }
  })
}
