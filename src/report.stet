// Puts a run's results into words.
import unicode
import ./machine { Layout, tick_ms, ticks_per_second }
import ./parcel { Problem }
import ./simulation { Run }
import ./sweep { LowerRates, Recommendation, Results }
import ./wave { Parcel, ticks_per_hour }

pub fn summary(run: Run) -> Text {
  admitted = run.outcomes.size
  var rows: List<List<Text>> = [["Admitted", admitted.with_commas()]]
  rows.push(share_row("Delivered", run.delivered(), admitted))
  first_time = run.outcomes.count(each => each.fate is :delivered(_) and each.repeat_laps == 0)
  rows.push(share_row("  on the first lap", first_time, admitted))

  rows.push(share_row("Rejected", run.rejected(), admitted))
  for problem in Problem.all {
    count = run.outcomes.count(each => each.fate == :rejected(problem))
    if count > 0 { rows.push(share_row("  {problem.text}", count, admitted)) }
  }

  rows.push(["Repeat laps", run.repeat_laps.sum().with_commas()])
  for problem in Problem.all {
    count = run.repeat_laps[Int(problem)]
    if count > 0 { rows.push(["  {problem.text}", count.with_commas()]) }
  }

  rows.push([])
  rows.push(["Time", clock_time(run.ticks)])
  rows.push(["Deliveries an hour", per_hour(run.delivered(), run.ticks)])
  rows.push(["Carriers in use", percent(run.carriers_loaded, run.carriers_passed)])
  rows.push(["Longest wait", clock_time(run.longest_wait())])
  unicode.format_table(rows, [:left, :right, :right])
}

// No cell can hold a comma or a quote, so none needs quoting.
pub fn ledger(run: Run, parcels: [Parcel], has_spares: Bool) -> Text {
  var text = "parcel,length_mm,chute,fate,reason,repeat_laps,wait_ms"
  text.add(if has_spares { ",delivered_to\n" } else { "\n" })
  for index, outcome in run.outcomes {
    text.add("{index + 1},{parcels[index].length},{parcels[index].chute + 1},")
    match outcome.fate {
      :delivered(_) => text.add("delivered,")
      :rejected(problem) => text.add("rejected,{problem.text}")
    }

    text.add(",{outcome.repeat_laps},{outcome.wait * tick_ms}")
    if has_spares {
      text.add(if outcome.fate is :delivered(chute) { ",{chute + 1}" } else { "," })
    }

    text.push('\n')
  }

  text
}

pub fn by_chute(run: Run, parcels: [Parcel], layout: Layout) -> Text {
  delivered = run.deliveries(layout.all_chutes())
  rejected_full = run.rejected_full(parcels, layout.all_chutes())
  var text = "chute,serves,delivered,turned_away,rejected_full\n"
  for chute in 0..layout.all_chutes() {
    text.add("{chute + 1},")
    if layout.serves(chute) is some(served) { text.add("{served + 1}") }
    text.add(",{delivered[chute]},{run.turned_away[chute]},{rejected_full[chute]}\n")
  }

  text
}

pub fn capacity(results: Results) -> Text {
  var rows: List<List<Text>> = [
    ["Speed", "Parcels an hour", "Repeat laps", "Rejected", "Carriers in use", "Limited by"],
  ]
  for finding in results.findings {
    figures: List<Text> = if finding.best is some(best) {
      run = best.run
      [
        best.rate.with_commas(),
        run.repeat_laps.sum().with_commas(),
        percent(run.rejected(), run.outcomes.size),
        percent(run.carriers_loaded, run.carriers_passed),
      ]
    } else {
      ["-", "-", "-", "-"]
    }

    rows.push([speed_text(finding.speed)] + figures + [finding.limit.text])
  }

  unicode.format_table(rows, [:right, :right, :right, :right, :right])
    + "\n"
    + verdict(results.recommendation)
}

fn verdict(recommendation: Recommendation?) -> Text {
  advised = recommendation else return "No rate that was tried meets the targets.\n"
  speed = speed_text(advised.speed)
  var text = "The loop can take {advised.rate.with_commas()} parcels an hour, at {speed}.\n"
  LowerRates { tries, misses } = advised.lower_rates
  if misses > 0 {
    text.add("Lower rates missed a target in {misses} of {tries} tries, so this one may be luck.\n")
  }

  if advised.has_pile_up_warning {
    text.add("This wave is short enough to pile up, so a longer one may need a lower rate.\n")
  }

  if advised.overflowing is some(chute) {
    text.add("Above that rate, chute {chute + 1} overflows most.\n")
  }

  text
}

fn speed_text(speed: Int) -> Text { "{(F64(speed) / 1000.0).to_fixed(1)} m/s" }

fn share_row(title: Str, count: Size, whole: Size) -> List<Text> {
  [title, count.with_commas(), percent(count, whole)]
}

fn percent(count: Size, whole: Size) -> Text {
  if whole == 0 { "-" } else { "{(100.0 * F64(count) / F64(whole)).to_fixed(2)}%" }
}

fn per_hour(count: Size, ticks: Size) -> Text {
  if ticks == 0 { "-" } else { (count * ticks_per_hour / ticks).with_commas() }
}

// Rounds up, so that a wait is never understated.
fn clock_time(ticks: Size) -> Text {
  seconds = ticks.ceil_div(ticks_per_second)
  "{seconds / 3600}:{(seconds / 60 % 60).zero_pad(2)}:{(seconds % 60).zero_pad(2)}"
}
