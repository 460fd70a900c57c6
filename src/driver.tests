import ./ledger { Ledger }
import ./machine { Length, mm, pitch }
import ./parcel { Problem }
import ./plant { Conditions, Errors, Hardship, MissPercent, Period, Plant, advance_under }
import ./simulation { CruisingSpeed }
import ./wave { Parcel, Rate }

const layout = Layout { feeds: 2, chutes: 3, carriers: 30 }

// A driver, the plant that it runs and the ledger that it writes to.
data Rig { plant: Plant, driver: Driver, ledger: Ledger }

fn Rig.new(
  conditions: Conditions,
  parcels: [Parcel],
  rate: Rate,
  speed: Speed,
  max_repeat_laps: Size = 2,
) -> Rig {
  Rig {
    plant: Plant.new(conditions, parcels, rate),
    driver: Driver.new(conditions.layout, speed, max_repeat_laps),
    ledger: Ledger.new(parcels.size),
  }
}

// The driver's half of a tick, for a test that looks or steps in before the plant's half.
fn Rig.tick_driver(edit self) {
  with Hardware = edit @plant, Journal = edit @ledger { @driver.tick() }
}

fn Rig.tick(edit self) {
  @tick_driver()
  @plant.advance()
  expect @plant.breach is none
}

test "whenever the driver is sure where the loop is, it's right to within 40 mm" (
  first: Speed,
  second: Speed,
  missed: MissPercent,
  seed: Int,
) {
  var rig = Rig.new(Conditions { layout, missed, seed }, [], rate: 1, speed: first)
  rig.driver.request_speed(second)
  for _ in 0..10_000 {
    rig.tick_driver()
    if rig.driver.odometer.overshoot() is some(overshoot) and overshoot >= 0 {
      believed = rig.driver.ring.head * pitch + overshoot
      lap = layout.carriers * pitch
      expect ((rig.plant.distance - believed + lap / 2).floor_mod(lap) - lap / 2).abs() <= 40 * mm
    }

    rig.plant.advance()
  }
}

test "parcels of any length land on their own carriers" (
  lengths: [Length; 6],
  first: Speed,
  second: CruisingSpeed,
  missed: MissPercent,
  seed: Int,
) {
  parcels = lengths.map(length => Parcel { length, chute: 0 })
  var rig = Rig.new(Conditions { layout, missed, seed }, parcels, rate: 100_000, speed: first)
  rig.driver.request_speed(second)
  while rig.plant.trips.count(trip => trip.merged_at is not none) < 4 { rig.tick() }
}

test "a parcel is delivered, and one that finds the chute full goes round twice and is rejected" {
  conditions = Conditions {
    layout: Layout { ..layout, chute_capacity: 1 },
    missed: 0,
    seed: 1,
    pack_ticks: 100_000,
  }

  parcels = [Parcel { length: 900, chute: 2 }, Parcel { length: 300, chute: 2 }]
  var rig = Rig.new(conditions, parcels, rate: 1000, speed: 2500)
  while not rig.plant.is_finished() { rig.tick() }
  expect rig.ledger.accounts.map(account => (account.fate, account.repeat_laps))
    == [(:delivered(2), 0), (:rejected(:chute_full), 2)]
}

test "a chute that was full on one lap isn't blamed for the next" {
  var driver = Driver.new(layout, 2500, 2), ledger = Ledger.new(1)
  position = layout.reject_transmitter()
  driver.ring.reserve(position, false)
  status = Status { identity: :bound_for(0), is_centered: true, found_chute_full: true }
  driver.ring.set_status(position, status)
  for _ in 0..2 {
    with Journal = edit ledger { driver.count_lap() }
  }

  expect ledger.repeat_laps[Int(Problem.chute_full)] == 1
  expect ledger.repeat_laps[Int(Problem.not_timed)] == 1
}

test "a full chute is blamed for the lap, even if its spare is then passed too slowly to time" {
  spared = Layout { ..layout, spares: [0], chute_capacity: 1 }
  var driver = Driver.new(spared, 2500, 2), ledger = Ledger.new(1)
  var plant = Plant.new(Conditions { layout: spared, missed: 0, seed: 1 }, [], 1)
  position = spared.chute_transmitter(0)
  driver.ring.reserve(position, false)
  driver.ring.set_status(position, Status { identity: :bound_for(0), is_centered: true })
  with Hardware = edit plant, Journal = edit ledger {
    expect driver.chutes.book(0)
    driver.deliver(0, 0)
    driver.plan = Plan.new(300)
    for _ in position..spared.reject_transmitter() { driver.step() }
  }

  expect ledger.accounts[0].fate is none and ledger.repeat_laps[Int(Problem.chute_full)] == 1
}

// The one feed's transmitter is 15 positions before that of chute 4, and 25 before the reject's.
const ten_chutes = Layout { feeds: 1, chutes: 10, carriers: 33, chute_capacity: 1000 }

// Sorts these parcels, while the loop is asked for each of these speeds in turn, 5 seconds apart.
fn worst_errors(parcels: [Parcel], speeds: [Speed], hardship: Hardship) -> Errors {
  conditions = Conditions { layout: ten_chutes, missed: 0, seed: 1 }

  // At this rate, parcels come at all points between one tag and the next.
  var rig = Rig.new(conditions, parcels, rate: 1700, speed: speeds[0], max_repeat_laps: 100)
  var worst = Errors {}
  while not rig.plant.is_finished() {
    if speeds.get(rig.plant.now / 1000) is some(speed) { rig.driver.request_speed(speed) }
    rig.tick_driver()
    advance_under(hardship, edit rig.plant, edit worst)
    expect rig.plant.breach is none
  }

  worst
}

// At a steady speed, times always round to ticks in the same way. So this tries several.
fn worst_at_top_speeds(parcel: Parcel, hardship: Hardship) -> Errors {
  all = List.filled_by(9, less => worst_errors(List.filled(50, parcel), [3000 - less], hardship))
  Errors {
    boarding: all.map(errors => errors.boarding).max() else 0,
    landing: all.map(errors => errors.landing).max() else 0,
  }
}

// A parcel's orders to board and to leave both come at the end of the longest blind run, with the
// loop slipping by the most one way and then the other, so that the two errors add up. The lower
// limits show that the test really does get near the worst.
test "the worst slip, the longest blind run and the longest parcels stay within the margins" {
  length = each(500, 1200)
  hardship = Hardship { tag_period: 5, slip_period: 15, off_center: none }
  worst = worst_at_top_speeds(Parcel { length, chute: 4 }, hardship)
  expect 70 * mm <= worst.boarding <= 77 * mm
  expect 110 * mm <= worst.landing <= 2 * 77 * mm
}

// Being 150 mm off center moves its fall by 15 ticks, or 228 mm. The mouth has 450 mm to spare.
test "the longest parcel fits the reject chute in the worst case, even if it wasn't recentered" {
  hardship = Hardship { tag_period: 5, slip_period: 25, off_center: each(Side.all) }
  worst = worst_at_top_speeds(Parcel { length: 1200, chute: 4, label: :double }, hardship)
  expect 320 * mm <= worst.landing <= (2 * 77 + 228) * mm
}

test "any parcel stays within the margins while the speed changes, even if few tags are read" (
  lengths: [Length; 8],
  speeds: [Speed; 4],
  last: CruisingSpeed,
  slip_period: Period,
) {
  parcels = lengths.map(length => Parcel { length, chute: 4 })
  hardship = Hardship { tag_period: each(5, 15), slip_period, off_center: none }
  worst = worst_errors(parcels, copy speeds[..] + [last], hardship)
  expect worst.boarding <= 77 * mm and worst.landing <= 2 * 77 * mm
}
