// Runs the driver against the simulated sorter, and checks its accounts against what happened.
import ./driver { Driver }
import ./hardware { Hardware }
import ./ledger { Account, Journal, Ledger }
import ./machine { Speed }
import ./parcel { Fate }
import ./plant { Conditions, Plant, Trip }
import ./wave { Parcel, Rate }

// Any slower, and the driver's plan doesn't reach from a transmitter to its station.
pub const min_cruising_speed = 500
pub type CruisingSpeed = Speed where it >= min_cruising_speed

pub data SpeedChange { tick: Size, speed: Speed }

// The machine and its driver's settings, which are the same for every run of a sweep.
pub data Setup { conditions: Conditions, max_repeat_laps: Size }

// How hard one run pushes the loop. The changes are in order of time. The last has to be to a
// cruising speed, or the run never ends.
pub data Pace { speed: CruisingSpeed, rate: Rate, changes: List<SpeedChange> = [] }
  where changes.last()?.speed is none or changes[changes.size - 1].speed >= min_cruising_speed

pub data Outcome {
  fate: Fate,
  repeat_laps: Size,
  wait: Size,  // ticks from its arrival until it was on the loop
}

pub data Run {
  outcomes: List<Outcome>,  // in the order of the wave
  repeat_laps: List<Size>,  // by Problem
  turned_away: List<Size>,  // by customer chute
  ticks: Size,
  carriers_passed: Size,  // how many times a carrier left the last feed
  carriers_loaded: Size,  // how many of those times it had a parcel
}

pub fn Run.delivered(self) -> Size { @outcomes.count(each => each.fate is :delivered(_)) }

pub fn Run.rejected(self) -> Size { @outcomes.count(each => each.fate is :rejected(_)) }

// How many parcels went down each of the loop's customer chutes.
pub fn Run.deliveries(self, chutes: Size) -> List<Size> {
  claim result.size == chutes and result.sum() == @delivered()
  claim every chute, count in result {
    count == @outcomes.count(each => each.fate == :delivered(chute))
  }

  var counts = List.filled(chutes, Size(0))
  for outcome in @outcomes {
    if outcome.fate is :delivered(chute) { counts[chute] += 1 }
  }

  counts
}

// How many of the parcels that are labeled for each chute were rejected as "chute full".
pub fn Run.rejected_full(self, parcels: [Parcel], chutes: Size) -> List<Size> {
  require parcels.size == @outcomes.size
  claim result.size == chutes
  claim result.sum() == @outcomes.count(each => each.fate == :rejected(:chute_full))
  claim every chute, count in result {
    count == range_list(0, parcels.size).count(index => {
      parcels[index].chute == chute and @outcomes[index].fate == :rejected(:chute_full)
    })
  }

  var counts = List.filled(chutes, Size(0))
  for index, outcome in @outcomes {
    if outcome.fate == :rejected(:chute_full) { counts[parcels[index].chute] += 1 }
  }

  counts
}

pub fn Run.longest_wait(self) -> Size { @outcomes.max_by(each => each.wait)?.wait else 0 }

// Runs until every parcel has landed in a chute. A breach or a wrong account is a bug in the
// driver, so it panics.
pub fn run(setup: Setup, parcels: [Parcel], pace: Pace) -> Run {
  claim result.outcomes.size == parcels.size

  // A sound driver never trips these checks, so no test would notice if they were dropped.
  claim if succeeds {
    every Plant.advance(judge) returned _ { judge.breach is none }
  }

  claim if succeeds {
    last reconcile returned checked and checked == result.outcomes
  }

  run_unless(setup, parcels, pace, _ => false) else panic("the run is never given up")
}

// Like `run`, but returns none as soon as the sorter is seen to be doing too badly.
pub fn run_unless(
  setup: Setup,
  parcels: [Parcel],
  pace: Pace,
  gives_up: fn(Plant) -> Bool,
) -> Run? {
  claim if result is some(done) {
    done.outcomes.size == parcels.size
      and last reconcile returned checked
      and checked == done.outcomes
  }

  claim if succeeds {
    every Plant.advance(judge) returned _ { judge.breach is none }
  }

  var plant = Plant.new(setup.conditions, parcels, pace.rate)
  var driver = Driver.new(setup.conditions.layout, pace.speed, setup.max_repeat_laps)
  var ledger = Ledger.new(parcels.size)
  var changes_made = 0
  while not plant.is_finished() {
    while pace.changes.get(changes_made) is some(change) and change.tick <= plant.now {
      driver.request_speed(change.speed)
      changes_made += 1
    }

    with Hardware = edit plant, Journal = edit ledger { driver.tick() }
    plant.advance()
    if plant.breach is some(breach) { panic("at tick {plant.now}, {breach.text}") }
    if gives_up(plant) { return none }
  }

  outcomes = reconcile(ledger.accounts, plant.trips, pace.rate)
    else panic("the driver's accounts don't match what happened")

  var carriers_loaded = 0
  for index, outcome in outcomes {
    carriers = if machine.needs_two_carriers(parcels[index].length) { 2 } else { 1 }
    carriers_loaded += carriers * (1 + outcome.repeat_laps)
  }

  carriers_passed = plant.distance / machine.pitch
  Run {
    outcomes,
    repeat_laps: ledger.repeat_laps,
    turned_away: driver.turned_away(),
    ticks: plant.now,
    carriers_passed,
    carriers_loaded,
  }
}

// Returns none unless each parcel made one trip, which ended as its account says.
fn reconcile(accounts: [Account], trips: [Trip], rate: Rate) -> List<Outcome>? {
  claim if result is some(outcomes) { outcomes.size == accounts.size }

  if trips.size != accounts.size { return none }
  var serials = List.filled_by(trips.size, serial => serial)
  serials.sort_by_int(serial => trips[serial].parcel)

  var outcomes = List<Outcome>()
  for index, serial in serials {
    trip = trips[serial]
    fate = try accounts[serial].fate
    expected: plant.Landing = if fate is :delivered(chute) { :customer(chute) } else { :reject }
    is_true = trip.landing == expected and trip.repeat_laps == accounts[serial].repeat_laps
    if trip.parcel != index or not is_true { return none }

    wait = (try trip.merged_at) - wave.arrival(index, rate)
    outcomes.push(Outcome { fate, repeat_laps: trip.repeat_laps, wait })
  }

  outcomes
}
