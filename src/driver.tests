import ./ledger { Ledger }
import ./machine { Length, mm, pitch }
import ./plant { Conditions, MissPercent, Plant }
import ./wave { Parcel }

const layout = Layout { feeds: 2, chutes: 3, carriers: 30 }

test "whenever the driver is sure where the loop is, it's right to within 40 mm" (
  first: Speed,
  second: Speed,
  missed: MissPercent,
  seed: Int,
) {
  var plant = Plant.new(Conditions { layout, missed, seed }, [], 1)
  var driver = Driver.new(layout, first, 2)
  var ledger = Ledger.new(0)
  driver.request_speed(second)
  for _ in 0..10_000 {
    with Hardware = edit plant, Journal = edit ledger { driver.tick() }
    if driver.odometer.overshoot() is some(overshoot) and overshoot >= 0 {
      believed = driver.ring.head * pitch + overshoot
      lap = layout.carriers * pitch
      expect ((plant.distance - believed + lap / 2).floor_mod(lap) - lap / 2).abs() <= 40 * mm
    }

    plant.advance()
  }
}

type CruisingSpeed = Speed where it >= 500

test "parcels of any length land on their own carriers" (
  lengths: [Length; 6],
  first: Speed,
  second: CruisingSpeed,
  missed: MissPercent,
  seed: Int,
) {
  parcels = lengths.map(length => Parcel { length, chute: 0 })
  var plant = Plant.new(Conditions { layout, missed, seed }, parcels, 100_000)
  var driver = Driver.new(layout, first, 2)
  var ledger = Ledger.new(parcels.size)
  driver.request_speed(second)
  while plant.trips.count(trip => trip.merged_at is not none) < 4 {
    with Hardware = edit plant, Journal = edit ledger { driver.tick() }
    plant.advance()
    expect plant.breach is none
  }
}

test "a parcel is delivered, and one that finds the chute full goes round twice and is rejected" {
  conditions = Conditions {
    layout: Layout { ..layout, chute_capacity: 1 },
    missed: 0,
    seed: 1,
    pack_ticks: 100_000,
  }

  parcels = [Parcel { length: 900, chute: 2 }, Parcel { length: 300, chute: 2 }]
  var plant = Plant.new(conditions, parcels, 1000), ledger = Ledger.new(2)
  var driver = Driver.new(conditions.layout, 2500, 2)
  while not plant.is_finished() {
    with Hardware = edit plant, Journal = edit ledger { driver.tick() }
    plant.advance()
    expect plant.breach is none
  }

  expect ledger.accounts.map(account => (account.fate, account.repeat_laps))
    == [(:delivered(2), 0), (:rejected(:chute_full), 2)]
}
