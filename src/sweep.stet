// Searches for the highest rate that the loop can take at each speed.
import parallel
import ./machine
import ./simulation { CruisingSpeed, Run, Setup }
import ./wave { Parcel, Percent, Rate }

const speeds: List<CruisingSpeed> = [1000, 1500, 2000, 2500, 3000]

// Rates are tried in steps of this many parcels an hour.
const rate_step = 100

pub data Targets {
  max_wait: Size,        // in ticks
  max_rejects: Percent,  // of the wave, not counting parcels that no sorter could deliver
}

pub table Limit | text: Str {
  rejects       | "rejects"
  queue         | "queue at the feeds"
  carriers      | "number of carriers"
}

pub data Trial { rate: Rate, run: Run, is_flattered: Bool }

pub data Finding {
  speed: CruisingSpeed,
  best: Trial?,  // none if even the lowest rate misses a target
  limit: Limit,  // what rules out the next rate up
}

// Each speed is searched on a core of its own. They take the place of the setup's speed.
pub fn search(setup: Setup, parcels: [Parcel], targets: Targets) -> List<Finding> {
  parallel.map(speeds, speed => search_speed(Setup { ..setup, speed }, parcels, targets))
}

// A bisection. The rate that it finds was tried and met the targets, and the next one up didn't, or
// is more than the carriers that pass in an hour.
fn search_speed(setup: Setup, parcels: [Parcel], targets: Targets) -> Finding {
  carriers_an_hour = setup.speed * machine.mm * 3600 / machine.pitch
  var finding = Finding { speed: setup.speed, best: none, limit: :carriers }
  var met = 0, missed = carriers_an_hour / rate_step + 1
  while met + 1 < missed {
    middle = (met + missed) / 2
    rate = middle * rate_step
    run = simulation.run(setup, parcels, rate)
    if missed_target(run, parcels, setup.conditions.layout.chutes, targets) is some(limit) {
      finding.limit = limit
      missed = middle
    } else {
      finding.best = Trial { rate, run, is_flattered: is_flattered(setup, run, rate) }
      met = middle
    }
  }

  finding
}

fn missed_target(run: Run, parcels: [Parcel], chutes: Int, targets: Targets) -> Limit? {
  hopeless = parcels.count(parcel => parcel.label is not :clear or parcel.chute >= chutes)
  avoidable = run.rejected() - hopeless
  if avoidable * 100_00 > targets.max_rejects.units * parcels.size { return :rejects }
  if run.longest_wait() > targets.max_wait { :queue } else { none }
}

// The speed that takes the highest rate, and the slowest one if there's a tie.
pub fn recommend(findings: [Finding]) -> (CruisingSpeed, Trial)? {
  findings
    .filter_map(finding => finding.best.map(trial => (finding.speed, trial)))
    .min_by(((speed, trial)) => (-trial.rate, speed))
}

// A short wave can pile up in the queue, on the loop or in the chutes, at a rate that the sorter
// couldn't keep up. This says whether the feeds, the carriers or the busiest packer needed over 5%
// more time for the wave than it took to arrive.
fn is_flattered(setup: Setup, run: Run, rate: Rate) -> Bool {
  arriving = wave.arrival(run.outcomes.size, rate)
  allowed = arriving + arriving / 20
  carrying = run.carriers_loaded * machine.pitch / machine.travel_per_tick(setup.speed)

  var deliveries = List.filled(setup.conditions.layout.chutes, 0)
  for outcome in run.outcomes {
    if outcome.fate is :delivered(chute) { deliveries[chute] += 1 }
  }

  // This divides, since a long enough --pack-time would overflow a product.
  is_packer_behind =
    deliveries.any(count => count > 0 and setup.conditions.pack_ticks > allowed / count)
  arriving + run.longest_wait() > allowed or carrying > allowed or is_packer_behind
}
