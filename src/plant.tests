// The plant is the judge in the driver's tests, so these play a bad driver by hand, to show that
// it notices.

// At 2 m/s, a step takes 70 ticks. The one feed's transmitter is at position 2, the scanner is at
// 8, the chutes' transmitter is at 11, and the reject chute's is at 15.
fn started(parcels: [Parcel]) -> Plant {
  layout = Layout { feeds: 1, chutes: 2, carriers: 24, chute_capacity: 1 }
  var plant =
    Plant.new(Conditions { layout, missed: 0, seed: 1, pack_ticks: 10_000 }, parcels, 100_000)
  plant.speed = 2000
  plant
}

// Runs until this carrier is at this position.
fn Plant.run_to(edit self, carrier: Size, position: Int) {
  while not 0 <= @distance_past(position, carrier, 0) < 11 * mm { @advance() }
}

// Sends the parcel at the gate to this carrier, and to the next as well if `is_pair`.
fn Plant.board(edit self, carrier: Size, is_pair: Bool, late: Int = 0) {
  @run_to(carrier, 2)
  arrival = if is_pair { 245 } else { 210 }
  for each in carrier..=carrier + Int(is_pair) {
    @receive(2, Order { carrier: each, delay: arrival - 20, motion: :load })
  }

  @launch_after(0, arrival - machine.launch_ticks(@parcels[@on_feed[0]].length) + late)
  @run_to(carrier, 7)
}

const short = Parcel { length: 500, chute: 0 }
const long = Parcel { length: 1200, chute: 0 }

test "a parcel that's well timed gets on, and one that's 150 mm late doesn't" {
  is_long = each(false, true)
  late = each(0, 15)
  var plant = started([if is_long { long } else { short }])
  plant.board(0, is_long, late)
  expect plant.breach == if late == 0 { none } else { :misplaced }
}

test "a long parcel can't have just one carrier" {
  var plant = started([long])
  plant.board(0, false)
  expect plant.breach == :misplaced
}

test "a parcel can't get on a carrier whose belt isn't running" {
  var plant = started([short])
  plant.run_to(0, 2)
  plant.launch_after(0, 210 - machine.launch_ticks(short.length))
  plant.run_to(0, 7)
  expect plant.breach == :misplaced
}

test "two parcels can't share a carrier" {
  var plant = started([long, short])
  plant.board(0, true)
  plant.board(1, false)
  expect plant.breach == :collision
}

test "a carrier only hears a transmitter that it's passing" {
  (transmitter, carrier, is_heard) =
    each((2, 3, true), (2, 4, true), (2, 5, false), (2, 2, false), (1, 4, false))
  var plant = started([])
  plant.run_to(3, 2)
  plant.receive(transmitter, Order { carrier, delay: 1, motion: :load })
  expect plant.breach == if is_heard { none } else { :out_of_range }
}

test "a carrier holds one order at a time" {
  var plant = started([])
  plant.run_to(0, 2)
  for _ in 0..2 {
    plant.receive(2, Order { carrier: 0, delay: 1, motion: :load })
  }

  expect plant.breach == :carrier_busy
}

test "a feed can't launch a parcel that isn't there" {
  var plant = started([])
  plant.launch_after(0, 1)
  expect plant.breach == :no_parcel_at_gate
}

fn Plant.recenter(edit self, carrier: Size) {
  @run_to(carrier, 8)
  offset = @read_gauge() else panic("no readings are missed")
  @receive(8, Order { carrier, delay: 1, motion: :nudge(-offset) })
}

// Recenters a short parcel, orders it off, and waits until it has gone.
fn Plant.fire(edit self, carrier: Size, transmitter: Int, side: Side, delay: Int = 150) {
  @recenter(carrier)
  @run_to(carrier, transmitter)
  @receive(transmitter, Order { carrier, delay, motion: :discharge(side) })
  @run_to(carrier, transmitter + 6)
}

test "a parcel can go down its own chute or the reject chute, on any lap" {
  (transmitter, side, landing) =
    each((11, Side.left, Landing.customer(0)), (15, Side.right, Landing.reject))
  laps = each(0, 2)
  var plant = started([short])
  plant.board(0, false)
  for _ in 0..laps {
    plant.run_to(0, 20)
    plant.run_to(0, 7)
  }

  plant.fire(0, transmitter, side)
  expect plant.breach is none and plant.is_finished()
  expect plant.trips[0].landing == landing and plant.trips[0].repeat_laps == laps
}

test "a parcel can't go anywhere else" {
  (transmitter, side, delay, breach) = each(
    (11, Side.right, 150, Breach.missorted),
    (11, Side.left, 220, Breach.spilled),
    (11, Side.left, 80, Breach.spilled),
    (15, Side.left, 150, Breach.spilled),
  )
  var plant = started([short])
  plant.board(0, false)
  plant.fire(0, transmitter, side, delay)
  expect plant.breach == breach
}

test "a lucky guess at a bad label is still a missort" {
  (label, scan) = each((wave.Label.damaged, Scan.no_read), (wave.Label.double, Scan.several_labels))
  var plant = started([Parcel { ..short, label }])
  plant.board(0, false)
  plant.run_to(0, 8)
  expect plant.read_label() == scan
  plant.fire(0, 11, :left)
  expect plant.breach == :missorted
}

test "a chute is full until its packer has taken a parcel out" {
  wait = each(0, 10_000)
  var plant = started([short, short])
  plant.board(0, false)
  plant.fire(0, 11, :left)
  for _ in 0..wait { plant.advance() }
  expect plant.read_counter(0) == if wait == 0 { 0 } else { 1 }
  plant.board(0, false)
  plant.fire(0, 11, :left)
  expect plant.breach == if wait == 0 { :overfilled } else { none }
}

test "a long parcel is torn if one carrier fires alone, or a tick early" {
  var plant = started([long])
  plant.board(0, true)
  plant.run_to(0, 11)
  (carrier, other_delay) = each((0, 0), (1, 0), (0, 186), (1, 186))
  plant.receive(11, Order { carrier, delay: 185, motion: :discharge(:left) })
  if other_delay > 0 {
    plant.receive(11, Order { carrier: 1 - carrier, delay: other_delay, motion: :discharge(:left) })
  }

  plant.run_to(0, 17)
  expect plant.breach == :torn
}

test "a parcel that's off center can go to the reject chute, but not to a customer's" {
  (transmitter, side) = each((11, Side.left), (15, Side.right))
  var plant = started([short])
  plant.board(0, false)
  plant.run_to(0, transmitter)
  plant.receive(transmitter, Order { carrier: 0, delay: 150, motion: :discharge(side) })
  plant.run_to(0, transmitter + 6)
  expect plant.breach == if transmitter == 11 { :off_center } else { none }
}

test "the loop never slips by more than the data sheet's 1%, even at a crawl" {
  speed = each(1, 19, 21, 2500, 2999)
  slip = each(-10, -1, 10)
  var plant = started([])
  plant.speed = speed
  plant.slip = slip
  for _ in 0..100 { plant.advance() }
  told = 100 * 5 * speed
  expect (plant.distance - told).abs() <= told / 100
}
