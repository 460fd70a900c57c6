// The simulated sorter. It knows where everything really is, and shares nothing with the driver
// but the data sheet and the port.
part plant/belts, plant/chutes, plant/feeds

import random
import ./hardware { FeedSignals, Hardware, Motion, Order, Scan, feed_bit }
import ./machine {
  Layout, Length, Side, Speed, belt_travel_per_tick, max_slip, mm, pitch, travel_per_tick,
}
import ./wave { Parcel, Rate }

// Above this, a run could wait almost forever for a few good readings in a row.
pub type MissPercent = Decimal(2) where 0 <= it <= 90

pub data Conditions {
  layout: Layout,
  missed: MissPercent,  // how often each sensor misses a reading
  seed: Int,
  pack_ticks: Size = 2000,  // how long a packer takes over each parcel
}

// The things that a driver must never cause.
pub table Breach    | text: Str {
  no_parcel_at_gate | "a feed was started with no parcel at its gate"
  out_of_range      | "an order was sent to a carrier that wasn't passing a transmitter"
  carrier_busy      | "an order was sent to a carrier that already had one"
  carrier_broken    | "an order was sent to a broken carrier"
  misplaced         | "a parcel missed the carriers that were ready for it"
  collision         | "two parcels were put on one carrier"
  torn              | "a long parcel's carriers didn't run together"
  off_center        | "a parcel was discharged to a customer chute without being recentered"
  spilled           | "a parcel was discharged where there's no chute"
  missorted         | "a parcel went down a customer chute that doesn't serve its label"
  overfilled        | "a parcel was discharged to a full chute"
}

pub type Landing = customer(chute: Size) | reject

// What really happened to a parcel that was launched.
pub data Trip {
  parcel: Size,  // its index in the wave
  merged_at: Size? = none,
  landing: Landing? = none,
  repeat_laps: Size = 0,
}

data Event { tick: Int, action: Action }

type Action =
  | eye_changes(feed: Size)
  | reaches_gate(feed: Size)
  | leaves_gate(feed: Size)
  | merges(feed: Size, serial: Size)
  | belt_starts(carrier: Size)
  | drops(carrier: Size, side: Side)

// In parts of a thousand.
type Slip = Int where -max_slip <= it <= max_slip

pub type Plant {
  conditions: Conditions,
  rng: random.Rng,
  pub readonly now: Size = 0,
  events: Heap<Event> = Heap(),
  pub readonly breach: Breach? = none,  // the first, if there's been one

  // The loop
  speed: Speed = 0,
  slip: Slip = 0,
  pub readonly distance: Int = 0,  // how far it has gone since carrier 0 was at the tag reader
  tags_passed: Size = 0,
  tag: Size? = none,
  belts: List<Belt>,
  pub readonly trips: List<Trip> = [],  // by serial number

  // The feeds
  parcels: List<Parcel>,
  rate: Rate,
  taken: Size = 0,  // how many parcels the feeds have taken
  next_arrival: Int = 0,
  idle_feeds: Deque<Size>,
  on_feed: List<Size>,  // the index of each feed's latest parcel
  signals: FeedSignals = FeedSignals {},

  // The chutes
  chutes: List<Chute>,
  landed: Size = 0,

  // How well it's going, so far
  pub readonly longest_wait: Int = 0,
  pub readonly avoidable_rejects: Size = 0,
}

pub fn Plant.new(conditions: Conditions, take parcels: List<Parcel>, rate: Rate) -> Plant {
  layout = conditions.layout
  Plant {
    conditions,
    rng: random.stream(conditions.seed, 0),
    belts: List.filled(layout.carriers, Belt {}),
    parcels,
    rate,
    idle_feeds: Deque.of(List.filled_by(layout.feeds, feed => Size(feed))),
    on_feed: List.filled(layout.feeds, Size(0)),
    chutes: List.filled(layout.all_chutes(), Chute {}),
  }
}

pub fn Plant.is_finished(self) -> Bool { @landed == @parcels.size }

// Runs for one tick.
pub fn Plant.advance(edit self) {
  @now += 1
  @move_loop()
  while @next_due() is some(action) { @perform(action) }
  @fill_feeds()
}

fn is_earlier(a: Event, b: Event) -> Bool { a.tick < b.tick }

fn Plant.schedule(edit self, delay: Int, action: Action) {
  @events.push(Event { tick: @now + delay, action }, is_earlier)
}

fn Plant.next_due(edit self) -> Action? {
  if (try @events.peek()).tick > @now { return none }
  @events.pop(is_earlier)?.action
}

fn Plant.perform(edit self, action: Action) {
  match action {
    :eye_changes(feed) => @signals.eyes ^= feed_bit(feed)
    :reaches_gate(feed) => @signals.gates |= feed_bit(feed)
    :leaves_gate(feed) => @idle_feeds.push_back(feed)
    :merges(feed, serial) => @merge(feed, serial)
    :belt_starts(carrier) => @start_belt(carrier)
    :drops(carrier, side) => @drop(carrier, side)
  }
}

fn Plant.record_breach(edit self, breach: Breach) { @breach = @breach else breach }

// The slip stays the same for this many carriers, so that its error builds up.
const slip_period = 16

fn Plant.move_loop(edit self) {
  claim machine.is_within_slip(travel_per_tick(old @speed), @distance - old @distance)

  // Only the slip is rounded. Rounding the whole would lose a fifth of the travel at a crawl.
  travel = travel_per_tick(@speed)
  @distance += travel + travel * @slip / 1000
  @tag = none
  if @distance < (@tags_passed + 1) * pitch { return }

  @tags_passed += 1
  if not @misses() { @tag = @tags_passed % @conditions.layout.carriers }
  if @tags_passed % slip_period == 0 { @slip = @rng.between(-max_slip, max_slip) }
}

fn Plant.misses(edit self) -> Bool { @rng.below(100_00) < @conditions.missed.units }

pub Plant is Hardware {
  fn drive(edit self, speed: Speed) { @speed = speed }

  fn read_tag(self) -> Size? { @tag }

  fn read_feeds(self) -> FeedSignals { @signals }

  fn remeasure(edit self, feed: Size) { @run_back(feed) }

  fn launch(edit self, feed: Size, delay: Size) { @launch_after(feed, delay) }

  fn transmit(edit self, position: Size, order: Order) { @receive(position, order) }

  fn scan(edit self) -> Scan { @read_label() }

  fn gauge(edit self) -> Int? { @read_gauge() }

  fn count_packed(edit self, chute: Size) -> Size? { @read_counter(chute) }
}
