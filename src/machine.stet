// The sorter's data sheet: what the driver and the simulated machine both have to agree on.
//
// Lengths are in micrometers, and times are in ticks of the driver's scan cycle. A place on the
// loop is a position, which counts carrier pitches downstream from the tag reader.

pub const mm = 1000
pub const tick_ms = 5
pub const ticks_per_second = 1000 / tick_ms

// The distance between the centers of adjacent carriers.
pub const pitch = 700 * mm

// The loop's speed, in millimeters a second.
pub type Speed = Int where 0 <= it <= max_speed
pub const max_speed = 3000

// The drive can change the speed by this much in a tick, which is 0.4 m/s in a second.
pub const max_speed_step = 2

// The loop runs up to this many parts in a thousand faster or slower than it's told to.
pub const max_slip = 10

// Whether a loop that was told to go one distance could really have gone the other.
pub spec fn is_within_slip(told: Int, moved: Int) -> Bool {
  1000 * (moved - told).abs() <= max_slip * told
}

// The lengths of parcel that the machine takes, in millimeters.
pub type Length = Int where min_length <= it <= max_length
pub const min_length = 100
pub const max_length = 1200

// The longest parcel that fits on one carrier.
pub const max_single_length = 500

// Such a parcel is called long.
pub fn needs_two_carriers(length: Length) -> Bool { length > max_single_length }

// Every belt, on a feed or on a carrier, runs at 2 m/s.
pub const belt_travel_per_tick = 2000 * tick_ms

// A carrier's belt runs for this long to take a parcel from a feed.
pub const load_ticks = 40

// A parcel falls from its carrier when its middle is this far from the belt's.
pub const exit_run = 600 * mm

// How long a parcel takes from a feed's gate until its middle is on the loop, 500 mm away.
pub fn launch_ticks(length: Length) -> Int {
  (500 * mm + length * mm / 2).ceil_div(belt_travel_per_tick)
}

// A feed or a chute is this many positions downstream of its transmitter.
pub const warning = 3

pub type FeedCount = Int where 1 <= it <= 64  // A feed's sensor is one bit of a 64-bit word.
pub type ChuteCount = Int where 1 <= it <= max_chutes
pub type SpareCount = Int where 0 <= it < max_chutes
pub const max_chutes = 10_000          // ordinary and spare together
pub type Capacity = Int where it >= 1  // how many parcels a chute holds
pub type CarrierCount = Int where 2 <= it <= 100_000

// Looking downstream.
pub table Side | sign: Int {
  left         | -1
  right        | 1
}

const feed_spacing = 5
pub const chute_spacing = 3

// The stations, in the order that a carrier meets them: the tag reader, the feeds, the scanner and
// the gauge, the customer chutes in facing pairs, and the reject chute. Any other carriers are on
// the return run. Feeds, chutes and carriers are numbered from 0 here, and from 1 for people.
// Carrier 0 is at the tag reader when a run starts, and carrier 1 comes next.
pub data Layout {
  feeds: FeedCount,
  chutes: ChuteCount,  // the ordinary customer chutes, which are the ones that a label can name
  // The spare ones are numbered on from those. Each has the chute that it serves, unless it's idle.
  spares: List<Size?> = [],
  carriers: CarrierCount,
  broken: Set<Size> = Set(),  // the carriers whose belts are dead. Their tags are still read
  chute_capacity: Capacity = 20,
}
  where chutes + spares.size <= max_chutes,
    carriers >= fewest_carriers(feeds, chutes + spares.size),
    spares.all(spare => spare is not some(served) or served < chutes),
    broken.all(carrier => carrier < carriers),
    broken.size < carriers

// How many customer chutes there are, ordinary and spare.
pub fn Layout.all_chutes(self) -> ChuteCount { @chutes + @spares.size }

// The ordinary chute whose parcels this customer chute takes. It's none for an idle spare.
pub fn Layout.serves(self, chute: Size) -> Size? {
  if chute < @chutes { chute } else { @spares[chute - @chutes] }
}

// Whether any two adjacent carriers both work, as a long parcel needs. The last is next to the
// first.
pub fn Layout.has_working_pair(self) -> Bool {
  claim result == any lead in 0..@carriers {
    not @broken.has(lead) and not @broken.has(if lead == @carriers - 1 { 0 } else { lead + 1 })
  }

  for lead in 0..@carriers {
    if not @broken.has(lead) and not @broken.has((lead + 1) % @carriers) { return true }
  }

  false
}

// The shortest loop that has room for all the stations.
pub fn fewest_carriers(feeds: FeedCount, chutes: ChuteCount) -> Int {
  reject_transmitter(feeds, chutes) + warning + chute_spacing
}

pub fn feed_transmitter(feed: Int) -> Int { 2 + feed * feed_spacing }

fn scanner(feeds: FeedCount) -> Int { feed_transmitter(feeds) + 1 }

fn chute_transmitter(feeds: FeedCount, chute: Int) -> Int {
  scanner(feeds) + chute_spacing * (1 + chute / 2)
}

// The reject chute is wider than the others, so it's one position further on.
fn reject_transmitter(feeds: FeedCount, chutes: ChuteCount) -> Int {
  chute_transmitter(feeds, chutes - 1) + chute_spacing + 1
}

// The scanner, the gauge and the transmitter for recentering share one gantry.
pub fn Layout.scanner(self) -> Int { scanner(@feeds) }

pub fn Layout.chute_transmitter(self, chute: Int) -> Int { chute_transmitter(@feeds, chute) }

pub fn Layout.reject_transmitter(self) -> Int { reject_transmitter(@feeds, @all_chutes()) }

pub fn Layout.has_transmitter(self, position: Int) -> Bool {
  position == @scanner()
    or position == @reject_transmitter()
    or feed_transmitter(0) <= position < feed_transmitter(@feeds)
      and (position - feed_transmitter(0)) % feed_spacing == 0
    or @chute_transmitter(0) <= position <= @chute_transmitter(@all_chutes() - 1)
      and (position - @chute_transmitter(0)) % chute_spacing == 0
}

pub fn chute_side(chute: Int) -> Side {
  if chute % 2 == 0 { :left } else { :right }
}

pub const reject_side = Side.right

// How far the loop goes in one tick. A millimeter a second is a micrometer a millisecond.
pub fn travel_per_tick(speed: Speed) -> Int { speed * tick_ms }
