// These tests run the real main on a simulated computer.
import csv
import server/scenarios { CommandResult, run_command, write_file }
import ./machine { Layout }
import ./plant { Conditions }
import ./simulation { Setup, SpeedChange }

pub const sample = """
  length_mm,chute,label
  300,1,clear
  1100,4,
  450,2,damaged
  800,3,double
  200,9,
  """

pub fn with_tool(scene: fn()) { scenarios.run(main, autostart: false, scene) }

// Runs the command on this manifest, with no readings missed.
pub fn run_on(manifest: [u8], command: Str) -> CommandResult {
  write_file("given.csv", manifest)
  run_command("{command} --manifest given.csv --missed 0")
}

// A refused command exits with 2, gives no answer, and says what's wrong on standard error.
pub fn expect_refusal(result: CommandResult, complaint: Str) {
  expect result.exit_code == 2 and result.stdout == ""
  expect result.stderr.contains(complaint)
}

pub const small = "--feeds 2 --chutes 4"

// The words of the output's first line that starts with this title.
pub fn row(output: Str, title: Str) -> Text {
  line = output.lines().first_where(line => line.starts_with(title)) else return "no such row"
  line.words().list().join(" ")
}

test "a run reports on every parcel, and a seed repeats it" with scenarios {
  with_tool(() => {
    command = "run {small} --parcels 10 --bad-labels 0 --missed 0"
    result = run_command(command)
    expect result == CommandResult { stdout: result.stdout }
    expect row(result.stdout, "Delivered") == "Delivered 10 100.00%"
    expect row(result.stdout, "Rejected") == "Rejected 0 0.00%"
    expect run_command(command) == result
    expect row(run_command("run --parcels 0").stdout, "Delivered") == "Delivered 0 -"
  })
}

test "a stop makes the run longer, whatever order the changes are given in" with scenarios {
  with_tool(() => {
    command = "run {small} --parcels 20 --bad-labels 0 --missed 0"
    stopped = run_command("{command} --change 0s=0 --change 2m=2.5")
    expect row(run_command(command).stdout, "Time").starts_with("Time 0:00:")
    expect row(stopped.stdout, "Time").starts_with("Time 0:02:")
    expect row(stopped.stdout, "Delivered") == "Delivered 20 100.00%"
    expect run_command("{command} --change 2m=2.5 --change 0s=0") == stopped
  })
}

test "the later of two changes wins, even if they're in the same tick" with scenarios {
  with_tool(() => {
    command = "run {small} --parcels 20"
    expect run_command("{command} --change 1004ms=1 --change 1001ms=3")
      == run_command("{command} --change 1004ms=1")
  })
}

test "the ledger has a row for each parcel, in the manifest's order" with scenarios {
  with_tool(() => {
    lines = run_on(sample, "run {small} --ledger").stdout.lines().map(line => copy line)
    expect lines.map(line => copy line.cut_last(',').0) == [
      "parcel,length_mm,chute,fate,reason,repeat_laps",
      "1,300,1,delivered,,0",
      "2,1100,4,delivered,,0",
      "3,450,2,rejected,label not read,2",
      "4,800,3,rejected,conflicting labels,0",
      "5,200,9,rejected,no such chute,0",
    ]

    // It's measured in 0.66 s, and then meets the next carrier, which is 3 pitches off at 0.84 s.
    expect lines[1].ends_with(",1680")
  })
}

test "the help describes every option" with scenarios {
  (command, count) = each(("run", 20), ("sweep", 17))
  with_tool(() => {
    help = run_command("{command} --help").stdout
    options = help.lines().filter(line => line.starts_with("  --"))
    expect options.size == count

    // A description comes after the option's name, and before any notes in parentheses.
    for line in options {
      description = line.trim().cut_text("  ").1 else ""
      expect not description.cut('(').0.is_blank()
    }

    expect row(help, "  --change").contains("ask for a new speed") == (command == "run")
  })
}

// The first number in the row with this title.
pub fn figure(output: Str, title: Str) -> Int {
  words = row(output, title).trim_prefix(title.trim()).words().list()
  words[0].replace(",", "").to_int() else panic("the row has no number")
}

test "a chute takes exactly --chute-size parcels" with scenarios {
  size = each(1, 3, 25)
  with_tool(() => {
    wave = "--chutes 1 --parcels 30 --bad-labels 0 --missed 0"
    output = run_command("run {wave} --pack-time 1h --chute-size {size}").stdout
    expect figure(output, "Delivered") == size and figure(output, "Rejected") == 30 - size
  })
}

test "a packer frees a place after --pack-time" with scenarios {
  // The two parcels are 10 s apart, and the second is booked about a second before it would land.
  (time, delivered) = each(("8s", 2), ("10s", 1))
  with_tool(() => {
    wave = "--feeds 1 --chutes 1 --parcels 2 --rate 360 --bad-labels 0 --missed 0"
    output = run_command("run {wave} --chute-size 1 --repeat-laps 0 --pack-time {time}").stdout
    expect figure(output, "Delivered") == delivered
  })
}

test "an unreadable parcel gets exactly --repeat-laps more laps" with scenarios {
  laps = each(0, 1, 3, 40)
  with_tool(() => {
    output = run_on(sample, "run {small} --repeat-laps {laps}").stdout
    expect figure(output, "Repeat laps") == laps
  })
}

test "the scanner fails to read about --missed percent of the labels" with scenarios {
  // Each range is about three standard deviations either way.
  (missed, fewest, most) = each((0, 0, 0), (10, 15, 45), (30, 65, 115))
  with_tool(() => {
    command = "run {small} --parcels 300 --bad-labels 0 --repeat-laps 0 --pack-time 1s --ledger"
    ledger = run_command("{command} --missed {missed}").stdout
    expect fewest <= ledger.count("label not read") <= most
  })
}

// No two of these are alike, and none is a default.
pub const unusual = "--parcels 25 --long 40 --bad-labels 12 --feeds 3 --chutes 2 --carriers 37"
  + " --chute-size 4 --pack-time 7s --missed 20 --repeat-laps 5 --seed 9"

pub fn unusual_wave() -> List<Parcel> { wave.generate(25, Mix { long: 40, bad_labels: 12 }, 2, 9) }

pub fn unusual_setup() -> Setup {
  layout = Layout { feeds: 3, chutes: 2, carriers: 37, chute_capacity: 4 }
  conditions = Conditions { layout, missed: 20, seed: 9, pack_ticks: 1400 }
  Setup { conditions, speed: 1750, max_repeat_laps: 5 }
}

test "a run is given every option, in the simulation's units" with scenarios {
  changes = [SpeedChange { tick: 600, speed: 0 }, SpeedChange { tick: 2400, speed: 2900 }]
  run = simulation.run(Setup { ..unusual_setup(), changes }, unusual_wave(), 6100)
  with_tool(() => {
    command = "run {unusual} --speed 1.75 --rate 6100 --change 3s=0 --change 12s=2.9"
    expect run_command(command).stdout == report.summary(run)
    expect run_command("{command} --ledger").stdout == report.ledger(run, unusual_wave(), false)
  })
}

pub const ledger_heading = "parcel,length_mm,chute,fate,reason,repeat_laps,wait_ms\n"

// Chute 1 gets both spares, and has room for three of its four parcels. Chute 3 is a spare.
const busy_chute = "length_mm,chute,label\n300,1,\n300,1,\n900,1,\n300,1,\n300,2,\n300,3,\n"
const two_spares = "--chutes 2 --spares 2 --chute-size 1 --pack-time 1h"

pub const three_for_one = "length_mm,chute\n300,1\n300,1\n300,1\n"

test "with spares, the ledger says which chute each parcel went down" with scenarios {
  stdout = """
    parcel,length_mm,chute,fate,reason,repeat_laps,wait_ms,delivered_to
    1,300,1,rejected,chute full,2,1680,
    2,300,1,delivered,,0,1560,4
    3,900,1,delivered,,0,1860,3
    4,300,1,delivered,,0,1600,1
    5,300,2,delivered,,0,1760,2
    6,300,3,rejected,no such chute,0,1640,

    """
  with_tool(() => {
    expect run_on(busy_chute, "run {two_spares} --ledger") == CommandResult { stdout }
  })
}

test "no spares, and a gift of none, change nothing" with scenarios {
  with_tool(() => {
    command = "run {unusual} --ledger"
    expect run_command("{command} --spares 0 --give 2=0") == run_command(command)
  })
}

test "made-up parcels are the same with or without spares" with scenarios {
  with_tool(() => {
    waves = ["", "--spares 5"].map(spares => {
      ledger = run_command("run {small} --parcels 30 --ledger {spares}").stdout
      ledger_rows(ledger).map(each => (each.parcel, each.length_mm, each.chute))
    })

    expect waves[0].size == 30 and waves[1] == waves[0]
  })
}

test "--by-chute has a row for each chute and each spare" with scenarios {
  stdout = """
    chute,serves,delivered,turned_away,rejected_full
    1,1,1,5,1
    2,2,1,0,0
    3,1,1,4,0
    4,1,1,3,0

    """
  with_tool(() => {
    expect run_on(busy_chute, "run {two_spares} --by-chute") == CommandResult { stdout }
  })
}

test "the spares that aren't given go by clear labels, and to the lowest in a tie" with scenarios {
  text = "length_mm,chute,label\n"
    + "300,4,\n".repeat(9)
    + "300,3,\n".repeat(4)
    + "300,2,damaged\n".repeat(4)
    + "300,2,\n300,1,\n300,1,\n"
  stdout = """
    chute,serves,delivered,turned_away,rejected_full
    1,1,2,0,0
    2,2,1,0,0
    3,3,4,0,0
    4,4,5,4,0
    5,1,0,0,0
    6,3,0,0,0
    7,4,4,0,0

    """
  with_tool(() => {
    command = "run --chutes 4 --spares 3 --give 4=1 --chute-size 5 --pack-time 1h --by-chute"
    expect run_on(text, command) == CommandResult { stdout }
  })
}

test "a spare stays idle if the only busy chute is given none" with scenarios {
  stdout = """
    chute,serves,delivered,turned_away,rejected_full
    1,1,1,4,2
    2,2,0,0,0
    3,3,0,0,0
    4,3,0,0,0
    5,,0,0,0

    """
  with_tool(() => {
    loop_options = "--chutes 3 --spares 2 --give 1=0 --give 3=1 --chute-size 1 --pack-time 1h"
    expect run_on(three_for_one, "run {loop_options} --repeat-laps 1 --by-chute")
      == CommandResult { stdout }
  })
}

test "--by-chute works without spares" with scenarios {
  with_tool(() => {
    expect run_on(busy_chute, "run --chutes 2 --chute-size 1 --pack-time 1h --by-chute").stdout
      == "chute,serves,delivered,turned_away,rejected_full\n1,1,1,9,3\n2,2,1,0,0\n"
  })
}

// A row of --ledger, and one of --by-chute.
pub data LedgerRow {
  parcel: Int,
  length_mm: Int,
  chute: Int,
  fate: Text,
  reason: Text,
  repeat_laps: Int,
  wait_ms: Int,
  delivered_to: Int?,
}

data ChuteRow { chute: Int, serves: Int?, delivered: Int, turned_away: Int, rejected_full: Int }

LedgerRow is csv.Csv
ChuteRow is csv.Csv

pub fn ledger_rows(output: Str) -> List<LedgerRow> {
  csv.decode<LedgerRow>(output, ',', csv.RecordOptions { allow_missing: ["delivered_to"] })
}

type ChuteCount = Int where 1 <= it <= 6
type TensOfSeconds = Int where 0 <= it <= 5

test "the rows by chute agree with the ledger and the summary" (
  chutes: ChuteCount,
  spares: ChuteCount,
  pack_time: TensOfSeconds,
  misses: Bool,
  seed: u16,
) with scenarios {
  command = "run --parcels 30 --bad-labels 10 --feeds 2 --chutes {chutes} --spares {spares}"
    + " --give 1={spares / 2} --chute-size 2 --pack-time {10 * pack_time}s --seed {seed}"
    + if misses { " --missed 40" } else { " --missed 0" }
  with_tool(() => {
    summary = run_command(command).stdout
    ledger = ledger_rows(run_command("{command} --ledger").stdout)
    rows = csv.decode<ChuteRow>(run_command("{command} --by-chute").stdout, ',')
    expect rows.map(each => each.chute) == List.filled_by(chutes + spares, index => index + 1)
    expect rows.sum(each => each.delivered) == figure(summary, "Delivered")

    // The summary has no row for a reason that no parcel was rejected for.
    rejects = summary.cut_text("Repeat laps").0
    full = if rejects.contains("chute full") { figure(rejects, "  chute full") } else { 0 }
    expect rows.sum(each => each.rejected_full) == full

    for each_row in rows {
      ChuteRow { chute, serves, delivered, turned_away, rejected_full } = each_row
      taken = ledger.filter(parcel => parcel.delivered_to == chute)
      expect delivered == taken.size and taken.all(parcel => parcel.chute == serves)
      expect rejected_full
        == ledger.count(parcel => parcel.chute == chute and parcel.reason == "chute full")

      // With nothing missed, a chute turns away each of its parcels each time that it goes by.
      passes = ledger.filter(parcel => parcel.chute == serves).sum(parcel => {
        if parcel.fate == "delivered" {
          taker = parcel.delivered_to else panic("a delivered parcel went down a chute")
          parcel.repeat_laps + Int(taker > chute)
        } else {
          Int(misses or parcel.reason == "chute full") * (parcel.repeat_laps + 1)
        }
      })

      expect if misses { turned_away <= passes } else { turned_away == passes }
    }
  })
}

pub const three_chutes = "length_mm,chute\n300,1\n300,2\n300,3\n"

pub fn breaking(numbers: [Int]) -> Text { numbers.map(number => "--broken {number}").join(" ") }

test "a feed skips a broken carrier, and uses the next one that works" with scenarios {
  // With none broken, these wait 1,680, 1,560 and 1,720 ms, and a carrier passes every 280.
  (broken, waits) = each(
    (breaking([102, 2, 101]), [1960, 2120, 1720]),
    (breaking([1, 3, 100, 102]), [1680, 1560, 1720]),
  )
  rows = List.filled_by(3, at => "{at + 1},300,{at + 1},delivered,,0,{waits[at]}\n")
  with_tool(() => {
    expect run_on(three_chutes, "run --ledger {broken}")
      == CommandResult { stdout: "{ledger_heading}{rows.join("")}" }
  })
}

test "the carriers' numbers depend on the feeds and chutes" with scenarios {
  stdout = "{ledger_heading}1,300,1,delivered,,0,1680\n2,300,2,delivered,,0,2960\n"
  with_tool(() => {
    command = "run --feeds 2 --chutes 2 --ledger {breaking([24, 25, 26, 1])}"
    expect run_on("length_mm,chute\n300,1\n300,2\n", command) == CommandResult { stdout }
  })
}

test "the carriers that spares add can be broken too" with scenarios {
  stdout = """
    parcel,length_mm,chute,fate,reason,repeat_laps,wait_ms,delivered_to
    1,300,1,delivered,,0,1680,1
    2,300,2,delivered,,0,1840,2

    """
  with_tool(() => {
    command = "run --spares 2 --ledger {breaking([104, 106])}"
    expect run_on("length_mm,chute\n300,1\n300,2\n", command) == CommandResult { stdout }
  })
}

pub const one_parcel = "length_mm,chute\n300,1\n"

test "a broken carrier counts as an empty one" with scenarios {
  stdout = """
    Admitted                  1
    Delivered                 1  100.00%
      on the first lap        1  100.00%
    Rejected                  0    0.00%
    Repeat laps               0

    Time                0:00:10
    Deliveries an hour      367
    Carriers in use       7.14%
    Longest wait        0:00:04

    """
  with_tool(() => {
    expect run_on(one_parcel, "run --feeds 1 --chutes 1 --speed 1 --broken 21")
      == CommandResult { stdout }
  })
}
