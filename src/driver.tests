import ./machine { Length, mm, pitch }
import ./plant { Conditions, MissPercent, Plant }
import ./wave { Parcel }

const layout = Layout { feeds: 2, chutes: 3, carriers: 30 }

test "whenever the driver is sure where the loop is, it's right to within 40 mm" (
  first: Speed,
  second: Speed,
  missed: MissPercent,
  seed: Int,
) {
  var plant = Plant.new(Conditions { layout, missed, seed }, [], 1)
  var driver = Driver.new(layout, first)
  driver.request_speed(second)
  for _ in 0..10_000 {
    with Hardware = edit plant { driver.tick() }
    if driver.odometer.overshoot() is some(overshoot) and overshoot >= 0 {
      believed = driver.ring.head * pitch + overshoot
      lap = layout.carriers * pitch
      expect ((plant.distance - believed + lap / 2).floor_mod(lap) - lap / 2).abs() <= 40 * mm
    }

    plant.advance()
  }
}

type CruisingSpeed = Speed where it >= 500

test "parcels of any length land on their own carriers" (
  lengths: [Length; 6],
  first: Speed,
  second: CruisingSpeed,
  missed: MissPercent,
  seed: Int,
) {
  parcels = lengths.map(length => Parcel { length, chute: 0 })
  var plant = Plant.new(Conditions { layout, missed, seed }, parcels, 100_000)
  var driver = Driver.new(layout, first)
  driver.request_speed(second)
  while plant.trips.count(trip => trip.merged_at is not none) < 4 {
    with Hardware = edit plant { driver.tick() }
    plant.advance()
    expect plant.breach is none
  }
}
