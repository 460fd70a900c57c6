// What the tests in src/command/ share. They run the real main on a simulated computer, and each
// file there has one subject.
import csv
import server/scenarios { CommandResult, run_command, write_file }
import ./machine { Layout }
import ./plant { Conditions }
import ./simulation { Setup }

// ## Running the command

pub fn with_tool(scene: fn()) { scenarios.run(main, autostart: false, scene) }

// Runs the command on this manifest, with no readings missed.
pub fn run_on(manifest: [u8], command: Str) -> CommandResult {
  write_file("given.csv", manifest)
  run_command("{command} --manifest given.csv --missed 0")
}

// A refused command exits with 2, gives no answer, and says what's wrong on standard error.
pub fn expect_refusal(result: CommandResult, complaint: Str) {
  expect result.exit_code == 2 and result.stdout == ""
  expect result.stderr.contains(complaint)
}

// ## Options

pub const small = "--feeds 2 --chutes 4"

pub fn breaking(numbers: [Int]) -> Text { numbers.map(number => "--broken {number}").join(" ") }

// No two of these are alike, and none is a default.
pub const unusual = "--parcels 25 --long 40 --bad-labels 12 --feeds 3 --chutes 2 --carriers 37"
  + " --chute-size 4 --pack-time 7s --missed 20 --repeat-laps 5 --seed 9"

pub fn unusual_wave() -> List<Parcel> { wave.generate(25, Mix { long: 40, bad_labels: 12 }, 2, 9) }

pub fn unusual_setup() -> Setup {
  layout = Layout { feeds: 3, chutes: 2, carriers: 37, chute_capacity: 4 }
  conditions = Conditions { layout, missed: 20, seed: 9, pack_ticks: 1400 }
  Setup { conditions, max_repeat_laps: 5 }
}

// ## Manifests

pub const sample = """
  length_mm,chute,label
  300,1,clear
  1100,4,
  450,2,damaged
  800,3,double
  200,9,
  """

pub const one_parcel = "length_mm,chute\n300,1\n"

pub const three_chutes = "length_mm,chute\n300,1\n300,2\n300,3\n"

pub const three_for_one = "length_mm,chute\n300,1\n300,1\n300,1\n"

// ## Reading the output

// The words of the output's first line that starts with this title.
pub fn row(output: Str, title: Str) -> Text {
  line = output.lines().first_where(line => line.starts_with(title)) else return "no such row"
  line.words().list().join(" ")
}

// The first number in the row with this title.
pub fn figure(output: Str, title: Str) -> Int {
  words = row(output, title).trim_prefix(title.trim()).words().list()
  words[0].replace(",", "").to_int() else panic("the row has no number")
}

pub const ledger_heading = "parcel,length_mm,chute,fate,reason,repeat_laps,wait_ms\n"

pub data LedgerRow {
  parcel: Int,
  length_mm: Int,
  chute: Int,
  fate: Text,
  reason: Text,
  repeat_laps: Int,
  wait_ms: Int,
  delivered_to: Int?,
}

LedgerRow is csv.Csv

pub fn ledger_rows(output: Str) -> List<LedgerRow> {
  csv.decode<LedgerRow>(output, ',', csv.RecordOptions { allow_missing: ["delivered_to"] })
}
