// Searches for the highest rate that the loop can take at each speed.
import parallel
import ./machine
import ./simulation { CruisingSpeed, Run, Setup }
import ./wave { Parcel, Percent, Rate }

const speeds: List<CruisingSpeed> = [1000, 1500, 2000, 2500, 3000]

// Rates are tried in steps of this many parcels an hour.
const rate_step = 100

pub data Targets {
  max_wait: Size,        // in ticks
  max_rejects: Percent,  // of the wave, not counting parcels that no sorter could deliver
}

pub table Limit | text: Str {
  rejects       | "rejects"
  queue         | "queue at the feeds"
  carriers      | "number of carriers"
}

pub data Trial { rate: Rate, run: Run }

pub data Finding {
  speed: CruisingSpeed,
  best: Trial?,  // none if even the lowest rate misses a target
  limit: Limit,  // what rules out the next rate up
}

// Each speed is searched on a core of its own. They take the place of the setup's speed.
pub fn search(setup: Setup, parcels: [Parcel], targets: Targets) -> List<Finding> {
  parallel.map(speeds, speed => search_speed(Setup { ..setup, speed }, parcels, targets))
}

// A bisection. The rate that it finds was tried and met the targets, and the next one up didn't, or
// is more than the carriers that pass in an hour.
fn search_speed(setup: Setup, parcels: [Parcel], targets: Targets) -> Finding {
  carriers_an_hour = setup.speed * machine.mm * 3600 / machine.pitch
  var finding = Finding { speed: setup.speed, best: none, limit: :carriers }
  var met = 0, missed = carriers_an_hour / rate_step + 1
  while met + 1 < missed {
    middle = (met + missed) / 2
    rate = middle * rate_step
    run = simulation.run(setup, parcels, rate)
    if missed_target(run, parcels, setup.conditions.layout.chutes, targets) is some(limit) {
      finding.limit = limit
      missed = middle
    } else {
      finding.best = Trial { rate, run }
      met = middle
    }
  }

  finding
}

fn missed_target(run: Run, parcels: [Parcel], chutes: Int, targets: Targets) -> Limit? {
  hopeless = parcels.count(parcel => parcel.label is not :clear or parcel.chute >= chutes)
  avoidable = run.rejected() - hopeless
  if avoidable * 100_00 > targets.max_rejects.units * parcels.size { return :rejects }
  if run.longest_wait() > targets.max_wait { :queue } else { none }
}

// The speed that takes the highest rate, and the slowest one if there's a tie.
pub fn recommend(findings: [Finding]) -> (CruisingSpeed, Trial)? {
  findings
    .filter_map(finding => finding.best.map(trial => (finding.speed, trial)))
    .min_by(((speed, trial)) => (-trial.rate, speed))
}

// A queue can soak up a short wave at a rate that the loop couldn't keep up. That flatters the rate
// by about the longest wait over the wave's length, and this says whether that's more than 5%.
pub fn Trial.is_flattered(self) -> Bool {
  20 * @run.longest_wait() > wave.arrival(@run.outcomes.size, @rate)
}
