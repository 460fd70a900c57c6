// The plant is the judge in the driver's tests, so these play a bad driver by hand, to show that
// it notices.

const two_chutes = Layout { feeds: 1, chutes: 2, carriers: 24, chute_capacity: 1 }

// At 2 m/s, a step takes 70 ticks. The one feed's transmitter is at position 2, the scanner is at
// 8, the chutes' transmitter is at 11, and the reject chute's is at 15.
fn started(parcels: [Parcel], layout: Layout = two_chutes) -> Plant {
  var plant =
    Plant.new(Conditions { layout, missed: 0, seed: 1, pack_ticks: 10_000 }, parcels, 100_000)
  plant.speed = 2000
  plant
}

// These delays are worked out by hand, so that they share no mistake with the driver's.
const step_ticks = 70

// A feed or a chute is three steps past its transmitter. A long parcel's middle is half a step
// behind that of its lead carrier.
const short_arrival = 3 * step_ticks
const long_arrival = short_arrival + step_ticks / 2

// A belt runs for 40 ticks to load, and the parcel should come aboard halfway through.
const load_lead = 20

// A parcel that's centered falls once its belt has run 600 mm, at 10 mm a tick.
const fall_ticks = 60
const short_discharge = short_arrival - fall_ticks
const long_discharge = long_arrival - fall_ticks

// Runs until this carrier is at this position.
fn Plant.run_to(edit self, carrier: Size, position: Int) {
  while not 0 <= @distance_past(position, carrier, 0) < 11 * mm { @advance() }
}

// Sends the parcel at the gate to this carrier, and to the next as well if `is_pair`.
fn Plant.board(edit self, carrier: Size, is_pair: Bool, late: Int = 0) {
  @run_to(carrier, 2)
  arrival = if is_pair { long_arrival } else { short_arrival }
  for each in carrier..=carrier + Int(is_pair) {
    @receive(2, Order { carrier: each, delay: arrival - load_lead, motion: :load })
  }

  @launch_after(0, arrival - machine.launch_ticks(@parcels[@on_feed[0]].length) + late)
  @run_to(carrier, 7)
}

const short = Parcel { length: 500, chute: 0 }
const long = Parcel { length: 1200, chute: 0 }

test "a parcel that's well timed gets on, and one that's 150 mm late doesn't" {
  is_long = each(false, true)
  late = each(0, 15)
  var plant = started([if is_long { long } else { short }])
  plant.board(0, is_long, late)
  expect plant.breach == if late == 0 { none } else { :misplaced }
}

test "a long parcel can't have just one carrier" {
  var plant = started([long])
  plant.board(0, false)
  expect plant.breach == :misplaced
}

test "a parcel can't get on a carrier whose belt isn't running" {
  var plant = started([short])
  plant.run_to(0, 2)
  plant.launch_after(0, short_arrival - machine.launch_ticks(short.length))
  plant.run_to(0, 7)
  expect plant.breach == :misplaced
}

test "two parcels can't share a carrier" {
  var plant = started([long, short])
  plant.board(0, true)
  plant.board(1, false)
  expect plant.breach == :collision
}

test "a carrier only hears a transmitter that it's passing" {
  (transmitter, carrier, is_heard) =
    each((2, 3, true), (2, 4, true), (2, 5, false), (2, 2, false), (1, 4, false))
  var plant = started([])
  plant.run_to(3, 2)
  plant.receive(transmitter, Order { carrier, delay: 1, motion: :load })
  expect plant.breach == if is_heard { none } else { :out_of_range }
}

test "a carrier holds one order at a time" {
  var plant = started([])
  plant.run_to(0, 2)
  for _ in 0..2 {
    plant.receive(2, Order { carrier: 0, delay: 1, motion: :load })
  }

  expect plant.breach == :carrier_busy
}

test "a broken carrier can't be given any order, and its neighbors can" {
  motion = each(Motion.load, Motion.nudge(1), Motion.discharge(:left))
  carrier = each(2, 3, 4)
  var plant = started([], Layout { ..two_chutes, broken: Set.of([3]) })
  plant.run_to(carrier, 2)
  plant.receive(2, Order { carrier, delay: 1, motion })
  expect plant.breach == if carrier == 3 { :carrier_broken } else { none }
}

test "a parcel can't get on a broken carrier, even as the second of a pair" {
  is_long = each(false, true)
  layout = Layout { ..two_chutes, broken: Set.of([Size(Int(is_long))]) }
  var plant = started([if is_long { long } else { short }], layout)
  plant.run_to(0, 2)
  arrival = if is_long { long_arrival } else { short_arrival }
  if is_long {
    plant.receive(2, Order { carrier: 0, delay: arrival - load_lead, motion: :load })
  }

  plant.launch_after(0, arrival - machine.launch_ticks(plant.parcels[0].length))
  plant.run_to(0, 7)
  expect plant.breach == :misplaced
}

test "a broken carrier's tag is read like any other" {
  var plant = started([], Layout { ..two_chutes, broken: Set.of([0, 2]) })
  var tags = List<Size>()
  while tags.size < 25 {
    plant.advance()
    if plant.tag is some(tag) { tags.push(tag) }
  }

  expect tags == List.filled_by(25, passed => Size((passed + 1) % 24))
}

test "a feed can't launch a parcel that isn't there" {
  var plant = started([])
  plant.launch_after(0, 1)
  expect plant.breach == :no_parcel_at_gate
}

fn Plant.recenter(edit self, carrier: Size) {
  @run_to(carrier, 8)
  offset = @read_gauge() else panic("no readings are missed")
  @receive(8, Order { carrier, delay: 1, motion: :nudge(-offset) })
}

// Recenters a short parcel, orders it off, and waits until it has gone.
fn Plant.fire(
  edit self,
  carrier: Size,
  transmitter: Int,
  side: Side,
  delay: Int = short_discharge,
) {
  @recenter(carrier)
  @run_to(carrier, transmitter)
  @receive(transmitter, Order { carrier, delay, motion: :discharge(side) })
  @run_to(carrier, transmitter + 6)
}

test "a parcel can go down its own chute or the reject chute, on any lap" {
  (transmitter, side, landing) =
    each((11, Side.left, Landing.customer(0)), (15, Side.right, Landing.reject))
  laps = each(0, 2)
  var plant = started([short])
  plant.board(0, false)
  for _ in 0..laps {
    plant.run_to(0, 20)
    plant.run_to(0, 7)
  }

  plant.fire(0, transmitter, side)
  expect plant.breach is none and plant.is_finished()
  expect plant.trips[0].landing == landing and plant.trips[0].repeat_laps == laps
}

test "a parcel can't go anywhere else" {
  (transmitter, side, delay, breach) = each(
    (11, Side.right, short_discharge, Breach.missorted),
    (11, Side.left, short_discharge + step_ticks, Breach.spilled),
    (11, Side.left, short_discharge - step_ticks, Breach.spilled),
    (15, Side.left, short_discharge, Breach.spilled),
  )
  var plant = started([short])
  plant.board(0, false)
  plant.fire(0, transmitter, side, delay)
  expect plant.breach == breach
}

test "a spare takes only the parcels of the chute that it serves" {
  // Chute 2 is the spare, and its transmitter is at 14.
  served: Size? = each(0, 1, none)
  chute = each(0, 1, 2)
  var plant = started([Parcel { ..short, chute }], Layout { ..two_chutes, spares: [served] })
  plant.board(0, false)
  plant.fire(0, 14, :left)
  expect plant.breach == if served == chute { none } else { :missorted }
  expect plant.trips[0].landing == if served == chute { :customer(2) } else { none }
}

test "a spare has its own room, and can be overfilled" {
  transmitter = each(11, 14)
  var plant = started([short, short], Layout { ..two_chutes, spares: [0] })
  plant.board(0, false)
  plant.fire(0, 14, :left)
  plant.board(0, false)
  plant.fire(0, transmitter, :left)
  expect plant.breach == if transmitter == 14 { :overfilled } else { none }
}

test "a lucky guess at a bad label is still a missort" {
  (label, scan) = each((wave.Label.damaged, Scan.no_read), (wave.Label.double, Scan.several_labels))
  var plant = started([Parcel { ..short, label }])
  plant.board(0, false)
  plant.run_to(0, 8)
  expect plant.read_label() == scan
  plant.fire(0, 11, :left)
  expect plant.breach == :missorted
}

test "a chute is full until its packer has taken a parcel out" {
  wait = each(0, 10_000)
  var plant = started([short, short])
  plant.board(0, false)
  plant.fire(0, 11, :left)
  for _ in 0..wait { plant.advance() }
  expect plant.read_counter(0) == if wait == 0 { 0 } else { 1 }
  plant.board(0, false)
  plant.fire(0, 11, :left)
  expect plant.breach == if wait == 0 { :overfilled } else { none }
}

test "a long parcel is torn if one carrier fires alone, or a tick early" {
  var plant = started([long])
  plant.board(0, true)
  plant.run_to(0, 11)
  (carrier, other_delay) = each((0, 0), (1, 0), (0, long_discharge + 1), (1, long_discharge + 1))
  plant.receive(11, Order { carrier, delay: long_discharge, motion: :discharge(:left) })
  if other_delay > 0 {
    plant.receive(11, Order { carrier: 1 - carrier, delay: other_delay, motion: :discharge(:left) })
  }

  plant.run_to(0, 17)
  expect plant.breach == :torn
}

test "a parcel that's off center can go to the reject chute, but not to a customer's" {
  (transmitter, side) = each((11, Side.left), (15, Side.right))
  var plant = started([short])
  plant.board(0, false)
  plant.run_to(0, transmitter)
  plant.receive(transmitter, Order { carrier: 0, delay: short_discharge, motion: :discharge(side) })
  plant.run_to(0, transmitter + 6)
  expect plant.breach == if transmitter == 11 { :off_center } else { none }
}

test "the loop never slips by more than the data sheet's 1%, even at a crawl" {
  speed = each(1, 19, 21, 2500, 2999)
  slip = each(-10, -1, 10)
  var plant = started([])
  plant.speed = speed
  plant.slip = slip
  for _ in 0..100 { plant.advance() }
  told = 100 * 5 * speed
  expect (plant.distance - told).abs() <= told / 100
}

test "a parcel can be 10 mm off center at a customer chute, and no more" {
  across = each(-11, -10, 10, 11)
  var plant = started([short])
  plant.board(0, false)
  plant.recenter(0)
  plant.run_to(0, 11)
  plant.receive(11, Order { carrier: 0, delay: 1, motion: :nudge(across * mm) })
  for _ in 0..5 { plant.advance() }
  plant.receive(11, Order { carrier: 0, delay: short_discharge - 5, motion: :discharge(:left) })
  plant.run_to(0, 17)
  expect plant.breach == if across.abs() <= 10 { none } else { :off_center }
}

test "a long parcel is torn if its carriers fire to opposite sides" {
  var plant = started([long])
  plant.board(0, true)
  plant.run_to(0, 11)
  plant.receive(11, Order { carrier: 0, delay: long_discharge, motion: :discharge(:left) })
  plant.receive(11, Order { carrier: 1, delay: long_discharge, motion: :discharge(:right) })
  plant.run_to(0, 17)
  expect plant.breach == :torn
}

test "a carrier is busy until its belt has stopped" {
  wait = each(40, 41)
  var plant = started([])
  plant.speed = 0
  plant.distance = 2 * pitch
  plant.receive(2, Order { carrier: 0, delay: 1, motion: :load })
  for _ in 0..wait { plant.advance() }
  plant.receive(2, Order { carrier: 0, delay: 1, motion: :load })
  expect plant.breach == if wait == 40 { :carrier_busy } else { none }
}

test "a parcel only gets on during the 40 ticks that its carrier's belt runs" {
  (lead, is_running) = each((40, false), (39, true), (0, true), (-1, false))
  var plant = started([short])
  plant.run_to(0, 2)
  plant.receive(2, Order { carrier: 0, delay: short_arrival - lead, motion: :load })
  plant.launch_after(0, short_arrival - machine.launch_ticks(short.length))
  plant.run_to(0, 7)
  expect plant.breach == if is_running { none } else { :misplaced }
}

test "the first breach is the one that's reported" {
  var plant = started([])
  plant.launch_after(0, 1)
  plant.receive(1, Order { carrier: 0, delay: 1, motion: :load })
  expect plant.breach == :no_parcel_at_gate
}

// The rest show that the plant is as hard on the driver as it's meant to be. If it went easy, the
// driver's tests would all still pass.

test "the loop slips by anything up to 1% either way, and keeps that up for 16 carriers" {
  var plant = started([]), slips = Set<Int>()
  for _ in 0..200 {
    // At 2 m/s, a tick's travel is 10,000 micrometers, so a part in a thousand is 10 of them.
    var travels = Set<Int>()
    until = plant.tags_passed + 16
    while plant.tags_passed < until {
      from = plant.distance
      plant.advance()
      travels.add(plant.distance - from)
    }

    expect travels.size == 1
    for travel in travels { slips.add((travel - 10_000) / 10) }
  }

  expect slips.keys().sorted() == List.filled_by(21, index => index - 10)
}

type Sensor = tag_reader | eye | scanner | gauge | counter

// Runs on to the sensor's next reading, and says whether the driver would get it.
fn Plant.is_read(edit self, sensor: Sensor) -> Bool {
  @advance()
  match sensor {
    :tag_reader => {
      passed = @tags_passed
      while @tags_passed == passed { @advance() }
      @read_tag() is not none
    }
    :eye => {
      @remeasure(0)
      var was_seen = false
      while @read_feeds().gates == 0 {
        @advance()
        was_seen = was_seen or @read_feeds().eyes != 0
      }

      was_seen
    }
    :scanner => @scan() is not :no_read
    :gauge => @gauge() is not none
    :counter => @count_packed(0) is not none
  }
}

// One parcel is standing under the scanner, and another is at the feed's gate.
fn with_parcels_in_view(missed: MissPercent, seed: Int) -> Plant {
  var plant = started([short, short])
  plant.board(0, false)
  plant.run_to(0, 8)
  plant.speed = 0
  plant.conditions.missed = missed
  plant.rng = Plant.new(Conditions { ..plant.conditions, seed }, [], 1).rng
  plant
}

test "each sensor misses its share of readings, early and late in a run" {
  sensor = each(Sensor.all)

  // Each range is at least three standard deviations either way.
  (missed, fewest, most) = each((0, 0, 0), (5, 28, 72), (40, 350, 450), (90, 870, 930))
  var plant = with_parcels_in_view(MissPercent(missed), 1)
  if sensor is :tag_reader { plant.speed = 3000 }
  for _ in 0..2 {
    var misses = 0
    for _ in 0..1000 { misses += Int(not plant.is_read(sensor)) }
    expect fewest <= misses <= most
  }

  expect plant.breach is none
}

test "the scanner and the gauge miss independently, and as the seed says" {
  var outcomes = List<List<(Bool, Bool)>>()
  for seed in [1, 2] {
    var plant = with_parcels_in_view(50, seed), pairs = List<(Bool, Bool)>()
    for _ in 0..1000 {
      pairs.push((plant.scan() is :no_read, plant.gauge() is none))
    }

    for pair in [(false, false), (false, true), (true, false), (true, true)] {
      expect 205 <= pairs.count(each => each == pair) <= 295
    }

    outcomes.push(pairs)
  }

  expect outcomes[0] != outcomes[1]
}

test "parcels come aboard up to 150 mm to either side" {
  var offsets = List<Int>()
  for seed in 0..200 {
    var plant = started([short])
    plant.rng = random.stream(seed, 0)
    plant.board(0, false)
    plant.run_to(0, 8)
    offsets.push(plant.gauge() else panic("no readings are missed"))
  }

  expect offsets.all(offset => offset.abs() <= 150 * mm)
  expect offsets.any(offset => offset < -140 * mm) and offsets.any(offset => offset > 140 * mm)
}

test "a parcel has 100 mm to spare at each end of its carriers, and no more" {
  // A tick is 10 mm.
  is_long = each(false, true)
  late = each(-11, -9, 9, 11)
  var plant = started([if is_long { long } else { short }])
  plant.board(0, is_long, late)
  expect plant.breach == if late.abs() < 10 { none } else { :misplaced }
}

test "a chute's mouth is 1,600 mm long, and the reject chute's is 2,100 mm" {
  // The parcel takes up 500 mm of that, and a tick is 10 mm.
  (transmitter, side, spare) = each((11, Side.left, 55), (15, Side.right, 80))
  late = each(-1, 1) * (spare + each(-3, 3))
  var plant = started([short])
  plant.board(0, false)
  plant.fire(0, transmitter, side, short_discharge + late)
  expect plant.breach == if late.abs() < spare { none } else { :spilled }
}

test "a transmitter reaches 200 mm past its position, and 900 mm before it" {
  (past, is_heard) = each((200, true), (201, false), (-900, true), (-901, false))
  var plant = started([])
  plant.distance = 2 * pitch + past * mm
  plant.receive(2, Order { carrier: 0, delay: 1, motion: :load })
  expect plant.breach == if is_heard { none } else { :out_of_range }
}

test "a parcel that's off center falls early or late, by the time that its belt takes" {
  (across, ticks) = each((-150, 75), (0, 60), (150, 45))
  var plant = started([short])
  plant.board(0, false)
  plant.recenter(0)
  plant.run_to(0, 11)
  plant.receive(11, Order { carrier: 0, delay: 1, motion: :nudge(across * mm) })
  plant.run_to(0, 15)
  plant.receive(15, Order { carrier: 0, delay: short_discharge, motion: :discharge(:right) })
  ordered_at = plant.now
  while not plant.is_finished() { plant.advance() }
  expect plant.now - ordered_at == short_discharge + ticks
}

test "a packer takes the whole of the packing time over each parcel" {
  (now, packed) = each((99, 0), (100, 1), (199, 1), (200, 2), (1000, 3))
  var chute = Chute { level: 3, next_packed_at: 100 }
  chute.catch_up(now, 100)
  expect chute.packed == packed and chute.level == 3 - packed
}

// The worst that the data sheet allows, for the driver's tests. Chance would almost never draw it.
pub data Hardship {
  tag_period: Period,   // only one tag in this many is read
  slip_period: Period,  // after this many carriers, the slip swings from one limit to the other
  off_center: Side?,    // parcels stay as far to this side as they can slide, even if nudged
}

pub type Period = Int where 1 <= it <= 25

// The furthest that any parcel has been from the middle of its carriers, and of its chute.
pub data Errors { boarding: Int = 0, landing: Int = 0 }

pub fn advance_under(hardship: Hardship, edit plant: Plant, edit worst: Errors) {
  plant.slip = if plant.tags_passed / hardship.slip_period % 2 == 0 { max_slip } else { -max_slip }
  var riders = List<(Size, Rider)>()
  for carrier, edit belt in plant.belts {
    if edit belt.cargo is :front(rider) {
      if hardship.off_center is some(side) { rider.across = side.sign * max_slide }
      riders.push((carrier, rider))
    }
  }

  plant.advance()
  if plant.tags_passed % hardship.tag_period != 0 { plant.tag = none }

  for (carrier, rider) in riders {
    middle = if rider.is_long { pitch / 2 } else { 0 }
    worst.boarding = max(worst.boarding, (rider.behind - middle).abs())
    transmitter = match (plant.trips[rider.serial].landing else continue) {
      :customer(chute) => plant.conditions.layout.chute_transmitter(chute)
      :reject => plant.conditions.layout.reject_transmitter()
    }

    past = plant.distance_past(transmitter + machine.warning, carrier, rider.behind)
    worst.landing = max(worst.landing, past.abs())
  }
}
