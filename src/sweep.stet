// Searches for the highest rate that the loop can take at each speed.
import parallel
import ./machine
import ./simulation { CruisingSpeed, Pace, Run, Setup }
import ./wave { Parcel, Percent, Rate }

const speeds: List<CruisingSpeed> = [1000, 1500, 2000, 2500, 3000]

// Rates are tried in steps of this many parcels an hour.
const rate_step = 100

// How many of the rates just below the recommended one are tried too.
const lower_steps = 10

pub data Targets {
  max_wait: Size,        // in ticks
  max_rejects: Percent,  // of the wave, not counting parcels that no sorter could deliver
}

pub table Limit | text: Str {
  rejects       | "rejects"
  queue         | "queue at the feeds"
  carriers      | "number of carriers"
}

pub data Trial { rate: Rate, run: Run, has_pile_up_warning: Bool }

pub data Finding {
  speed: CruisingSpeed,
  best: Trial?,               // none if even the lowest rate misses a target
  limit: Limit,               // what rules out the next rate up
  overflowing: Size? = none,  // if that's largely full chutes, the one that overflows most
}

// How the rates just below the recommended one did, at its speed. If any missed a target, the
// recommended one may have met them by luck.
pub data LowerRates { tries: Size, misses: Size }

// The best speed and rate, with a field for each further line of the verdict.
pub data Recommendation {
  speed: CruisingSpeed,
  rate: Rate,
  lower_rates: LowerRates,
  has_pile_up_warning: Bool,
  overflowing: Size?,
}

pub data Results {
  findings: List<Finding>,
  recommendation: Recommendation?,  // none if no rate meets the targets at any speed
}

// Each speed is searched on a core of its own.
pub fn search(setup: Setup, parcels: [Parcel], targets: Targets) -> Results {
  claim (result.recommendation is none) == result.findings.all(finding => finding.best is none)

  // No miss is counted just when, at the recommended speed, each of the ten next lower rates down
  // to 100 meets the targets.
  claim if result.recommendation is some(advised) {
    (advised.lower_rates.misses == 0) == every steps in 1..=10 {
      lower = advised.rate - 100 * steps
      lower < 100
        or run_within(setup, parcels, targets, Pace { speed: advised.speed, rate: lower })
          is not none
    }
  }

  findings = parallel.map(speeds, speed => search_speed(setup, parcels, targets, speed))
  recommendation = recommend(setup, parcels, targets, findings)
  Results { findings, recommendation }
}

// Picks the speed that takes the highest rate, and the slowest one if there's a tie.
fn recommend(
  setup: Setup,
  parcels: [Parcel],
  targets: Targets,
  findings: [Finding],
) -> Recommendation? {
  finding = try findings.min_by(each => (-(each.best?.rate else 0), each.speed))
  best = try finding.best
  pace = Pace { speed: finding.speed, rate: best.rate }
  Recommendation {
    speed: pace.speed,
    rate: pace.rate,
    lower_rates: try_lower_rates(setup, parcels, targets, pace),
    has_pile_up_warning: best.has_pile_up_warning,
    overflowing: finding.overflowing,
  }
}

fn try_lower_rates(setup: Setup, parcels: [Parcel], targets: Targets, pace: Pace) -> LowerRates {
  claim (result.misses == 0) == every steps in 1..=10 {
    rate = pace.rate - 100 * steps
    rate < 100 or run_within(setup, parcels, targets, Pace { ..pace, rate }) is not none
  }

  tries = min(lower_steps, (pace.rate - rate_step) / rate_step)
  missed = parallel.filled_by(tries, index => {
    lower = Pace { ..pace, rate: pace.rate - (index + 1) * rate_step }
    run_within(setup, parcels, targets, lower) is none
  })

  // The claim counts steps from 1, and the list from 0.
  prove every steps in 1..=10 {
    rate = pace.rate - 100 * steps
    rate < 100
      or steps <= tries
        and missed[steps - 1]
          == (run_within(setup, parcels, targets, Pace { ..pace, rate }) is none)
  }

  LowerRates { tries, misses: missed.count(is_miss => is_miss) }
}

// Finds the best rate at this speed, and what rules out the next one up.
fn search_speed(
  setup: Setup,
  parcels: [Parcel],
  targets: Targets,
  speed: CruisingSpeed,
) -> Finding {
  // A chute is named just when rejects rule out the next rate up, and "chute full" makes up at
  // least half of those that count against the target.
  claim if result.limit is :rejects {
    next = simulation.run(setup, parcels, Pace { speed, rate: (result.best?.rate else 0) + 100 })
    full = next.outcomes.count(each => each.fate == :rejected(:chute_full))
    hopeless = parcels.count(parcel => {
      parcel.label is not :clear or parcel.chute >= setup.conditions.layout.chutes
    })

    (result.overflowing is not none) == (2 * full >= next.rejected() - hopeless)
  } else {
    result.overflowing is none
  }

  best = best_trial(setup, parcels, targets, speed)
  next_rate = (best?.rate else 0) + rate_step
  if next_rate > top_rate(speed) { return Finding { speed, best, limit: :carriers } }

  (limit, overflowing) = explain_miss(setup, parcels, targets, Pace { speed, rate: next_rate })
  Finding { speed, best, limit, overflowing }
}

// The highest rate that's tried: that at which carriers pass, rounded down to a step.
fn top_rate(speed: CruisingSpeed) -> Rate {
  carriers_an_hour = speed * machine.mm * 3600 / machine.pitch
  carriers_an_hour - carriers_an_hour % rate_step
}

// A rate can miss a target by chance where a higher one meets it, so this can't bisect. It tries
// each rate from the top down, and gives up on a run as soon as it has missed a target.
fn best_trial(setup: Setup, parcels: [Parcel], targets: Targets, speed: CruisingSpeed) -> Trial? {
  // The warning is judged at the very rate that's found.
  claim if result is some(trial) {
    trial.has_pile_up_warning
      == needs_pile_up_warning(setup, trial.run, Pace { speed, rate: trial.rate })
  }

  for rate in reverse rate_step..=top_rate(speed) by rate_step {
    pace = Pace { speed, rate }
    run = run_within(setup, parcels, targets, pace) else continue
    return Trial { rate, run, has_pile_up_warning: needs_pile_up_warning(setup, run, pace) }
  }

  none
}

// The target that a pace misses, and the chute to blame if there is one. This run goes to its end,
// since it may miss both targets.
fn explain_miss(setup: Setup, parcels: [Parcel], targets: Targets, pace: Pace) -> (Limit, Size?) {
  run = simulation.run(setup, parcels, pace)
  chutes = setup.conditions.layout.chutes
  limit = targets.missed_by_run(run, parcels, chutes)
    else panic("a run is only given up once it has missed a target")

  (limit, if limit is :rejects { chute_to_blame(run, parcels, chutes) } else { none })
}

// It's none if most of the rejects have other causes, since another packer would be no help.
fn chute_to_blame(run: Run, parcels: [Parcel], chutes: Size) -> Size? {
  rejected_full = run.rejected_full(parcels, chutes)
  if 2 * rejected_full.sum() < avoidable_rejects(run, parcels, chutes) { return none }
  overflows_most(rejected_full)
}

// The chute with the most parcels rejected as "chute full", and the lowest in a tie.
fn overflows_most(rejected_full: [Size]) -> Size? {
  claim (result is none) == rejected_full.all(count => count == 0)
  claim if result is some(worst) {
    worst < rejected_full.size and every chute, count in rejected_full {
      count < rejected_full[worst] or count == rejected_full[worst] and worst <= chute
    }
  }

  worst = try rejected_full.find_max_by(count => count)
  if rejected_full[worst] > 0 { worst } else { none }
}

// Returns none as soon as the run has missed a target.
fn run_within(setup: Setup, parcels: [Parcel], targets: Targets, pace: Pace) -> Run? {
  simulation.run_unless(setup, parcels, pace, plant => {
    targets.missed_by_totals(plant.avoidable_rejects, parcels.size, plant.longest_wait) is not none
  })
}

// Whether this many parcels are over max_rejects percent of the wave.
pub fn Targets.is_over_max_rejects(self, count: Int, wave_size: Size) -> Bool {
  count * 100_00 > @max_rejects.units * wave_size
}

// The target that these totals miss, if any. They only grow, so a run needn't have ended.
fn Targets.missed_by_totals(
  self,
  avoidable_rejects: Int,
  wave_size: Size,
  longest_wait: Int,
) -> Limit? {
  if @is_over_max_rejects(avoidable_rejects, wave_size) { return :rejects }
  if longest_wait > @max_wait { :queue } else { none }
}

// The target that a whole run missed, if any.
fn Targets.missed_by_run(self, run: Run, parcels: [Parcel], chutes: Int) -> Limit? {
  @missed_by_totals(avoidable_rejects(run, parcels, chutes), parcels.size, run.longest_wait())
}

// The rejects that count against the target.
fn avoidable_rejects(run: Run, parcels: [Parcel], chutes: Int) -> Int {
  run.rejected() - parcels.count(parcel => not parcel.is_deliverable(chutes))
}

// The packers of an ordinary chute and its spares.
data Team { packers: Size = 0, deliveries: Size = 0 }

// A short wave can pile up in the queue, on the loop or in the chutes, at a rate that the sorter
// couldn't keep up. This says whether the feeds, the carriers or the busiest packer needed over 5%
// more time for the wave than it took to arrive. A chute's packer shares evenly with its spares'.
fn needs_pile_up_warning(setup: Setup, run: Run, pace: Pace) -> Bool {
  arriving = wave.arrival(run.outcomes.size, pace.rate)
  allowed = arriving + arriving / 20

  // Only the working carriers share the load.
  layout = setup.conditions.layout
  working = layout.carriers - layout.broken.size
  travel = machine.travel_per_tick(pace.speed)
  carrying = run.carriers_loaded.mul_div(machine.pitch * layout.carriers, travel * working, :floor)
    else panic("the carriers can't need much more time than the run took")

  var teams = List.filled(layout.chutes, Team {})
  for chute, count in run.deliveries(layout.all_chutes()) {
    edit team = teams[layout.serves(chute) else continue]
    team.packers += 1
    team.deliveries += count
  }

  // This divides, since a long enough --pack-time would overflow a product.
  is_packer_overloaded = teams.any(team => {
    team.deliveries > 0 and setup.conditions.pack_ticks > allowed * team.packers / team.deliveries
  })

  arriving + run.longest_wait() > allowed or carrying > allowed or is_packer_overloaded
}
