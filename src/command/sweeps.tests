// What a sweep prints: its table, and each line of its verdict.
import server/scenarios { CommandResult, run_command }
import ../main {
  LedgerRow, figure, ledger_rows, one_parcel, row, run_on, small, unusual, unusual_setup,
  unusual_wave, with_tool,
}
import ../report
import ../sweep { Targets }
import ../wave { Mix }

test "a sweep has a row for each speed, and a verdict" with scenarios {
  with_tool(() => {
    command = "sweep {small} --parcels 1 --missed 0 --bad-labels 0"
    output = run_command(command).stdout
    expect row(output, "1.0 m/s").starts_with("1.0 m/s 5,100 0 0.00% ")
    expect output.contains(
      "\nThe loop can take 15,400 parcels an hour, at 3.0 m/s.\nThis wave is short"
    )

    hopeless = run_command("{command} --max-wait 1ms").stdout
    expect row(hopeless, "2.5 m/s") == "2.5 m/s - - - - queue at the feeds"
    expect hopeless.ends_with("\nNo rate that was tried meets the targets.\n")
  })
}

test "a sweep that finds no rate at any speed says so" with scenarios {
  stdout = """
      Speed  Parcels an hour  Repeat laps  Rejected  Carriers in use  Limited by
    1.0 m/s                -            -         -                -  queue at the feeds
    1.5 m/s                -            -         -                -  queue at the feeds
    2.0 m/s                -            -         -                -  queue at the feeds
    2.5 m/s                -            -         -                -  queue at the feeds
    3.0 m/s                -            -         -                -  queue at the feeds

    No rate that was tried meets the targets.

    """
  with_tool(() => {
    expect run_command("sweep --parcels 1 --max-wait 1s") == CommandResult { stdout }
  })
}

test "a sweep is given every option, in the simulation's units" with scenarios {
  targets = Targets { max_wait: 2200, max_rejects: 8 }
  expected = report.capacity(sweep.search(unusual_setup(), unusual_wave(), targets))
  with_tool(() => {
    expect run_command("sweep {unusual} --max-wait 11s --max-rejects 8").stdout == expected
  })
}

test "a sweep allows up to --max-rejects percent" with scenarios {
  // The chute has room for three of the four parcels, at any rate.
  (allowed, is_met) = each(("24.99", false), ("25", true))
  with_tool(() => {
    wave = "--feeds 1 --chutes 1 --parcels 4 --bad-labels 0 --missed 0 --repeat-laps 0"
    output =
      run_command("sweep {wave} --chute-size 3 --pack-time 1h --max-rejects {allowed}").stdout
    expect output.contains("The loop can take") == is_met
    expect row(output, "3.0 m/s").ends_with("rejects") == not is_met
  })
}

test "a sweep uses the spares" with scenarios {
  stdout = """
      Speed  Parcels an hour  Repeat laps  Rejected  Carriers in use  Limited by
    1.0 m/s            5,100            0     0.00%           16.67%  number of carriers
    1.5 m/s            7,700            0     0.00%           16.00%  number of carriers
    2.0 m/s           10,200            0     0.00%           16.00%  number of carriers
    2.5 m/s           12,800            0     0.00%           14.29%  number of carriers
    3.0 m/s           15,400            0     0.00%           14.29%  number of carriers

    The loop can take 15,400 parcels an hour, at 3.0 m/s.
    This wave is short enough to pile up, so a longer one may need a lower rate.

    """
  with_tool(() => {
    command = "sweep --feeds 1 --chutes 1 --spares 2 --chute-size 1 --pack-time 1h"
    expect run_on("length_mm,chute\n300,1\n300,1\n900,1\n", command) == CommandResult { stdout }
  })
}

test "a sweep tries the same speeds and rates with a carrier broken" with scenarios {
  stdout = """
      Speed  Parcels an hour  Repeat laps  Rejected  Carriers in use  Limited by
    1.0 m/s                -            -         -                -  queue at the feeds
    1.5 m/s                -            -         -                -  queue at the feeds
    2.0 m/s                -            -         -                -  queue at the feeds
    2.5 m/s           12,800            0     0.00%            6.67%  number of carriers
    3.0 m/s           15,400            0     0.00%            6.67%  number of carriers

    The loop can take 15,400 parcels an hour, at 3.0 m/s.
    This wave is short enough to pile up, so a longer one may need a lower rate.

    """
  with_tool(() => {
    expect run_on(one_parcel, "sweep --feeds 1 --chutes 1 --max-wait 2s --broken 1")
      == CommandResult { stdout }
  })
}

// ## The pile-up warning

test "a sweep warns if a chute could hold the wave, but its packer can't keep up" with scenarios {
  // The packer clears 60 parcels an hour, and the sweep finds thousands.
  with_tool(() => {
    wave = "--feeds 2 --chutes 1 --parcels 200 --long 0 --missed 0"
    output = run_command("sweep {wave} --chute-size 200 --pack-time 60s --max-wait 3s").stdout
    expect output.contains("This wave is short")
  })
}

test "a sweep warns of 200 an hour for a packer who clears 180" with scenarios {
  set_time_limit(120s)
  stdout = """
      Speed  Parcels an hour  Repeat laps  Rejected  Carriers in use  Limited by
    1.0 m/s              200            0     0.00%            4.67%  rejects
    1.5 m/s              200            0     0.00%            3.12%  rejects
    2.0 m/s              200            0     0.00%            2.35%  rejects
    2.5 m/s              200            0     0.00%            1.88%  rejects
    3.0 m/s              200            0     0.00%            1.57%  rejects

    The loop can take 200 parcels an hour, at 1.0 m/s.
    This wave is short enough to pile up, so a longer one may need a lower rate.
    Above that rate, chute 1 overflows most.

    """
  with_tool(() => {
    command = "sweep --parcels 100 --chutes 1 --pack-time 20s --bad-labels 0 --missed 0"
    expect run_command(command) == CommandResult { stdout }
  })
}

// ## The line about luck, and the chute that overflows most

test "a rate may be luck if lower ones miss a target, and that's said first" with scenarios {
  set_time_limit(120s)
  stdout = """
      Speed  Parcels an hour  Repeat laps  Rejected  Carriers in use  Limited by
    1.0 m/s              500            0     6.00%           12.31%  rejects
    1.5 m/s              700            0     8.00%           11.50%  rejects
    2.0 m/s              800            0     8.00%            9.92%  rejects
    2.5 m/s              800            0     8.00%            8.03%  rejects
    3.0 m/s              800            0     8.00%            6.73%  rejects

    The loop can take 800 parcels an hour, at 2.0 m/s.
    Lower rates missed a target in 2 of 7 tries, so this one may be luck.
    This wave is short enough to pile up, so a longer one may need a lower rate.
    Above that rate, chute 1 overflows most.

    """
  with_tool(() => {
    command = "sweep --parcels 50 --chutes 2 --chute-size 5 --repeat-laps 0 --bad-labels 4"
    expect run_command("{command} --seed 9 --max-rejects 2") == CommandResult { stdout }
  })
}

test "of speeds that tie, the slowest is the one that the verdict is about" with scenarios {
  set_time_limit(120s)
  stdout = """
      Speed  Parcels an hour  Repeat laps  Rejected  Carriers in use  Limited by
    1.0 m/s              400            0     2.00%            8.45%  rejects
    1.5 m/s              500            0     4.00%            7.10%  rejects
    2.0 m/s              600            0     2.00%            6.40%  rejects
    2.5 m/s              600            0     4.00%            5.17%  rejects
    3.0 m/s              600            0     4.00%            4.32%  rejects

    The loop can take 600 parcels an hour, at 2.0 m/s.
    Lower rates missed a target in 3 of 5 tries, so this one may be luck.
    Above that rate, chute 1 overflows most.

    """
  with_tool(() => {
    command = "sweep --parcels 50 --chutes 2 --chute-size 5 --repeat-laps 0 --bad-labels 0"
    expect run_command("{command} --missed 2 --seed 6 --max-rejects 4") == CommandResult { stdout }
  })
}

test "a sweep names the chute that overflows most, which needn't be the busiest" with scenarios {
  text = "length_mm,chute\n300,1\n300,3\n300,3\n300,1\n300,2\n300,2\n300,1\n300,4\n300,1\n"
  stdout = """
      Speed  Parcels an hour  Repeat laps  Rejected  Carriers in use  Limited by
    1.0 m/s              200            0     0.00%            3.86%  rejects
    1.5 m/s              200            0     0.00%            2.67%  rejects
    2.0 m/s              200            0     0.00%            2.05%  rejects
    2.5 m/s              200            0     0.00%            1.65%  rejects
    3.0 m/s              300            0     0.00%            2.04%  rejects

    The loop can take 300 parcels an hour, at 3.0 m/s.
    Above that rate, chute 2 overflows most.

    """
  with_tool(() => {
    command = "sweep --chutes 4 --chute-size 1 --pack-time 10s --repeat-laps 0"
    expect run_on(text, command) == CommandResult { stdout }
  })
}

type TensOfPercent = Int where 0 <= it <= 3
type FivesOfSeconds = Int where 0 <= it <= 3
type Seconds = Int where 3 <= it <= 6

// A small wave on a small loop, where chance often decides whether a rate meets the targets.
data Gamble {
  missed: TensOfPercent,
  pack_time: FivesOfSeconds,
  max_wait: Seconds,
  max_rejects: TensOfPercent,  // each is one of the ten parcels
  seed: u16,
}

fn Gamble.options(self) -> Text {
  "--parcels 10 --long 30 --bad-labels 20 --feeds 2 --chutes 2 --chute-size 1 --repeat-laps 0"
    + " --missed {10 * @missed} --pack-time {5 * @pack_time}s --seed {@seed}"
}

fn Gamble.sweep(self) -> Text {
  targets = "--max-wait {@max_wait}s --max-rejects {10 * @max_rejects}"
  run_command("sweep {@options()} {targets}").stdout
}

// The ledger of a whole run, and those of its rows that count against --max-rejects.
fn Gamble.run(self, speed: Str, rate: Int) -> (List<LedgerRow>, List<LedgerRow>) {
  parcels = wave.generate(10, Mix { long: 30, bad_labels: 20 }, 2, @seed)
  ledger =
    ledger_rows(run_command("run {@options()} --speed {speed} --rate {rate} --ledger").stdout)
  rejects = ledger.filter(each => {
    each.fate == "rejected" and parcels[each.parcel - 1].label is :clear
  })

  (ledger, rejects)
}

fn Gamble.misses_target(self, speed: Str, rate: Int) -> Bool {
  (ledger, rejects) = @run(speed, rate)
  rejects.size > @max_rejects or ledger.any(parcel => parcel.wait_ms > 1000 * @max_wait)
}

// The speed and the rate that a sweep recommends.
fn recommended(output: Str) -> (Text, Int)? {
  if output.contains("No rate") { return none }
  (_, some(speed)) =
    row(output, "The loop can take").cut_text(", at ") else panic("a rate comes with its speed")
  (copy speed.trim_suffix(" m/s."), figure(output, "The loop can take"))
}

test "a sweep says how many of the ten next lower rates miss a target, if any do" (gamble: Gamble)
    with scenarios {
  set_time_limit(120s)
  with_tool(() => {
    output = gamble.sweep()
    var misses = 0
    if recommended(output) is some((speed, rate)) {
      lower = List.filled_by(10, step => rate - 100 * (step + 1)).filter(each => each >= 100)
      misses = lower.count(each => gamble.misses_target(speed, each))
      line =
        "Lower rates missed a target in {misses} of {lower.size} tries, so this one may be luck."
      if misses > 0 { expect output.contains(", at {speed} m/s.\n{line}\n") }
    }

    expect output.count("luck") == Int(misses > 0)
  })
}

test "a sweep only names a chute if full ones cause at least half of the rejects that count" (
  gamble: Gamble,
) with scenarios {
  set_time_limit(120s)
  with_tool(() => {
    output = gamble.sweep()
    var is_named = false
    if recommended(output) is some((speed, rate)) and row(output, speed).ends_with("rejects") {
      (_, rejects) = gamble.run(speed, rate + 100)
      full = [1, 2].map(chute => {
        rejects.count(parcel => parcel.chute == chute and parcel.reason == "chute full")
      })

      is_named = 2 * full.sum() >= rejects.size
      worst = if full[1] > full[0] { 2 } else { 1 }
      if is_named {
        expect output.ends_with("\nAbove that rate, chute {worst} overflows most.\n")
      }
    }

    expect output.count("overflows") == Int(is_named)
  })
}
