// Runs with spare chutes, and the rows of --by-chute that show what each chute did.
import csv
import server/scenarios { CommandResult, run_command }
import ../main { figure, ledger_rows, run_on, small, three_for_one, unusual, with_tool }

// Chute 1 gets both spares, and has room for three of its four parcels. Chute 3 is a spare.
const busy_chute = "length_mm,chute,label\n300,1,\n300,1,\n900,1,\n300,1,\n300,2,\n300,3,\n"
const two_spares = "--chutes 2 --spares 2 --chute-size 1 --pack-time 1h"

test "with spares, the ledger says which chute each parcel went down" with scenarios {
  stdout = """
    parcel,length_mm,chute,fate,reason,repeat_laps,wait_ms,delivered_to
    1,300,1,rejected,chute full,2,1680,
    2,300,1,delivered,,0,1560,4
    3,900,1,delivered,,0,1860,3
    4,300,1,delivered,,0,1600,1
    5,300,2,delivered,,0,1760,2
    6,300,3,rejected,no such chute,0,1640,

    """
  with_tool(() => {
    expect run_on(busy_chute, "run {two_spares} --ledger") == CommandResult { stdout }
  })
}

test "no spares, and a gift of none, change nothing" with scenarios {
  with_tool(() => {
    command = "run {unusual} --ledger"
    expect run_command("{command} --spares 0 --give 2=0") == run_command(command)
  })
}

test "made-up parcels are the same with or without spares" with scenarios {
  with_tool(() => {
    waves = ["", "--spares 5"].map(spares => {
      ledger = run_command("run {small} --parcels 30 --ledger {spares}").stdout
      ledger_rows(ledger).map(each => (each.parcel, each.length_mm, each.chute))
    })

    expect waves[0].size == 30 and waves[1] == waves[0]
  })
}

test "the spares that aren't given go by clear labels, and to the lowest in a tie" with scenarios {
  text = "length_mm,chute,label\n"
    + "300,4,\n".repeat(9)
    + "300,3,\n".repeat(4)
    + "300,2,damaged\n".repeat(4)
    + "300,2,\n300,1,\n300,1,\n"
  stdout = """
    chute,serves,delivered,turned_away,rejected_full
    1,1,2,0,0
    2,2,1,0,0
    3,3,4,0,0
    4,4,5,4,0
    5,1,0,0,0
    6,3,0,0,0
    7,4,4,0,0

    """
  with_tool(() => {
    command = "run --chutes 4 --spares 3 --give 4=1 --chute-size 5 --pack-time 1h --by-chute"
    expect run_on(text, command) == CommandResult { stdout }
  })
}

test "a spare stays idle if the only busy chute is given none" with scenarios {
  stdout = """
    chute,serves,delivered,turned_away,rejected_full
    1,1,1,4,2
    2,2,0,0,0
    3,3,0,0,0
    4,3,0,0,0
    5,,0,0,0

    """
  with_tool(() => {
    loop_options = "--chutes 3 --spares 2 --give 1=0 --give 3=1 --chute-size 1 --pack-time 1h"
    expect run_on(three_for_one, "run {loop_options} --repeat-laps 1 --by-chute")
      == CommandResult { stdout }
  })
}

// ## The rows by chute

test "--by-chute has a row for each chute and each spare" with scenarios {
  stdout = """
    chute,serves,delivered,turned_away,rejected_full
    1,1,1,5,1
    2,2,1,0,0
    3,1,1,4,0
    4,1,1,3,0

    """
  with_tool(() => {
    expect run_on(busy_chute, "run {two_spares} --by-chute") == CommandResult { stdout }
  })
}

test "--by-chute works without spares" with scenarios {
  with_tool(() => {
    expect run_on(busy_chute, "run --chutes 2 --chute-size 1 --pack-time 1h --by-chute").stdout
      == "chute,serves,delivered,turned_away,rejected_full\n1,1,1,9,3\n2,2,1,0,0\n"
  })
}

data ChuteRow { chute: Int, serves: Int?, delivered: Int, turned_away: Int, rejected_full: Int }

ChuteRow is csv.Csv

type ChuteCount = Int where 1 <= it <= 6
type TensOfSeconds = Int where 0 <= it <= 5

test "the rows by chute agree with the ledger and the summary" (
  chutes: ChuteCount,
  spares: ChuteCount,
  pack_time: TensOfSeconds,
  misses: Bool,
  seed: u16,
) with scenarios {
  command = "run --parcels 30 --bad-labels 10 --feeds 2 --chutes {chutes} --spares {spares}"
    + " --give 1={spares / 2} --chute-size 2 --pack-time {10 * pack_time}s --seed {seed}"
    + if misses { " --missed 40" } else { " --missed 0" }
  with_tool(() => {
    summary = run_command(command).stdout
    ledger = ledger_rows(run_command("{command} --ledger").stdout)
    rows = csv.decode<ChuteRow>(run_command("{command} --by-chute").stdout, ',')
    expect rows.map(each => each.chute) == List.filled_by(chutes + spares, index => index + 1)
    expect rows.sum(each => each.delivered) == figure(summary, "Delivered")

    // The summary has no row for a reason that no parcel was rejected for.
    rejects = summary.cut_text("Repeat laps").0
    full = if rejects.contains("chute full") { figure(rejects, "  chute full") } else { 0 }
    expect rows.sum(each => each.rejected_full) == full

    for each_row in rows {
      ChuteRow { chute, serves, delivered, turned_away, rejected_full } = each_row
      taken = ledger.filter(parcel => parcel.delivered_to == chute)
      expect delivered == taken.size and taken.all(parcel => parcel.chute == serves)
      expect rejected_full
        == ledger.count(parcel => parcel.chute == chute and parcel.reason == "chute full")

      // With nothing missed, a chute turns away each of its parcels each time that it goes by.
      passes = ledger.filter(parcel => parcel.chute == serves).sum(parcel => {
        if parcel.fate == "delivered" {
          taker = parcel.delivered_to else panic("a delivered parcel went down a chute")
          parcel.repeat_laps + Int(taker > chute)
        } else {
          Int(misses or parcel.reason == "chute full") * (parcel.repeat_laps + 1)
        }
      })

      expect if misses { turned_away <= passes } else { turned_away == passes }
    }
  })
}
