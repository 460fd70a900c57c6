// The controller. Its scan cycle runs once a tick, and sees the sorter only through Hardware.
import ./chutes { Chutes }
import ./feeds { Feeds }
import ./hardware { Hardware, Motion }
import ./holds { Holds }
import ./ledger { Journal }
import ./machine { Layout, Side, Speed, travel_per_tick }
import ./motion { Plan }
import ./odometer { Odometer }
import ./orders
import ./parcel { Fate, Serial, Status }
import ./ring { Ring }

pub type Driver {
  layout: Layout,
  max_repeat_laps: Size,
  plan: Plan,
  odometer: Odometer,
  ring: Ring,
  feeds: Feeds,
  holds: Holds,
  chutes: Chutes,
  now: Size = 0,
  last_travel: Int = 0,  // how far the loop was told to go in the last tick
}
  claim @ring.slots.size == @layout.carriers
  claim @chutes.tallies.size == @layout.all_chutes() and @chutes.capacity == @layout.chute_capacity
  claim identical(@ring.broken, @layout.broken)

// Whether this is the chute that the parcel's label names, or a spare that serves that one.
spec fn belongs_in(layout: Layout, status: Status, chute: Int) -> Bool {
  status.identity is :bound_for(label)
    and (0 <= chute < layout.chutes and chute == label
      or 0 <= chute - layout.chutes < layout.spares.size
        and layout.spares[chute - layout.chutes] == label)
}

// Whether the parcel here has been recentered, and belongs in the chute on this side.
spec fn is_at_own_chute(layout: Layout, ring: Ring, transmitter: Size, side: Side) -> Bool {
  pair = (transmitter - layout.chute_transmitter(0)) / machine.chute_spacing
  chute = 2 * pair + Int(side is :right)
  transmitter < ring.slots.size
    and ring.load_at(transmitter) is some(load)
    and load.status.is_centered
    and belongs_in(layout, load.status, chute)
    and layout.chute_transmitter(chute) == transmitter
    and machine.chute_side(chute) == side
}

// Whether this order fires a parcel at the chute that its fate names.
spec fn is_fired_at(fate: Fate, layout: Layout, transmitter: Size, motion: Motion) -> Bool {
  match fate {
    :delivered(chute) => chute < layout.all_chutes()
      and transmitter == layout.chute_transmitter(chute)
      and motion == :discharge(machine.chute_side(chute))
    :rejected(_) =>
      transmitter == layout.reject_transmitter() and motion == :discharge(machine.reject_side)
  }
}

// How early a belt starts: by half of its run to load, or by a parcel's run to the edge.
spec fn lead_time(motion: Motion) -> Int {
  if motion is :load {
    machine.load_ticks / 2
  } else {
    machine.exit_run / machine.belt_travel_per_tick
  }
}

spec fn settled_serials() -> [Serial] { Journal.settle.calls.map(call => call.args.serial) }

// Whether each chute's bookings have grown by just the deliveries to it that are in the journal.
spec fn bookings_match(earlier: Chutes, later: Chutes) -> Bool {
  later.tallies.size == earlier.tallies.size and every chute, tally in earlier.tallies {
    later.tallies[chute].booked
      == tally.booked + Journal.settle.calls.count(call => call.args.fate == :delivered(chute))
  }
}

pub fn Driver.new(layout: Layout, speed: Speed, max_repeat_laps: Size) -> Driver {
  Driver {
    layout,
    max_repeat_laps,
    plan: Plan.new(speed),
    odometer: Odometer.new(layout.carriers),
    ring: Ring.new(layout.carriers, layout.broken),
    feeds: Feeds.new(layout.feeds),
    holds: Holds.new(layout),
    chutes: Chutes.new(layout.all_chutes(), layout.chute_capacity),
  }
}

// How many times each customer chute has been tried for a parcel, and has counted as full.
pub fn Driver.turned_away(self) -> List<Size> { @chutes.tallies.map(tally => tally.turned_away) }

pub fn Driver.request_speed(edit self, speed: Speed) {
  // The orders that are on their way stay right.
  claim every ticks in 0..motion.horizon { @plan.covered(ticks) == (old @plan).covered(ticks) }
  claim @ring == old @ring and @chutes == old @chutes and @odometer == old @odometer
  claim @last_travel == old @last_travel

  @plan.request_speed(speed)
}

pub fn Driver.tick(edit self) {
  // Every order goes to all of a parcel's carriers at once.
  claim never uses Hardware.transmit except [orders.send]

  // Orders only go out from a position that has a transmitter.
  claim before Hardware.transmit(position, _) { old @layout.has_transmitter(position) }

  // A broken carrier never gets an order.
  claim before Hardware.transmit(_, order) { not old @layout.broken.has(order.carrier) }

  // Only merges admit parcels, and only steps give orders or change what's known of a parcel.
  claim never uses Ring.reserve except [Driver.merge]
  claim never uses Hardware.launch except [Driver.merge]
  claim never uses orders.send except [Driver.step]
  claim never uses Ring.set_status except [Driver.step]

  // A discharge is to the reject chute, or else to the chute that the label names or its spare.
  claim before orders.send(ring, transmitter, _, motion) {
    if motion is :discharge(side) {
      transmitter == old @layout.reject_transmitter() and side == machine.reject_side
        or is_at_own_chute(old @layout, ring, transmitter, side)
    }
  }

  // Only these give orders, and each has a claim about which. Only these stations discharge.
  claim never uses orders.send except [Driver.merge, Driver.recenter, Driver.discharge]
  claim never uses Driver.discharge except [Driver.deliver, Driver.reject]
  claim never uses Journal.settle except [Driver.discharge]

  // A parcel's identity only changes under the scanner, to what was just read there.
  claim before Ring.set_status(ring, position, status) {
    ring.load_at(position)?.status.identity == status.identity
      or position == old @layout.scanner()
        and last Hardware.scan returned scan
        and status.identity == parcel.identify(scan, old @layout.chutes)
  }

  // A parcel only counts as recentered once it's been nudged back by what the gauge read.
  claim before Ring.set_status(ring, position, status) {
    if status.is_centered and ring.load_at(position)?.status.is_centered != true {
      position == old @layout.scanner()
        and last Hardware.gauge returned reading
        and reading is some(offset)
        and last orders.send(records, transmitter, _, ordered) returned _
        and records == ring
        and transmitter == position
        and ordered == :nudge(-offset)
    }
  }

  // The journal hears of each parcel that leaves the ring, once, and of no others.
  claim @ring.released == old @ring.released + settled_serials()

  // A parcel is only settled straight after its own discharge, at the chute that its fate names.
  claim before Journal.settle(serial, fate) {
    last orders.send(records, transmitter, _, ordered) returned _
      and records.load_at(transmitter)?.serial == serial
      and is_fired_at(fate, old @layout, transmitter, ordered)
  }

  // No delivery goes unbooked, and no booking is lost.
  claim bookings_match(old @chutes, @chutes)

  // Each parcel that's launched has a reservation of its own.
  claim @ring.admitted == old @ring.admitted + Hardware.launch.calls.size

  // The loop is driven as planned, and the odometer is given that travel and the tag that was read.
  claim Hardware.drive.calls.size == 1 and @last_travel == (old @plan).covered(1)
  claim before Hardware.drive(speed) { travel_per_tick(speed) == (old @plan).covered(1) }
  claim every ticks in 1..motion.horizon {
    @plan.covered(ticks - 1) == (old @plan).covered(ticks) - @last_travel
  }

  claim Odometer.update.calls.size == 1
  claim before Odometer.update(_, travel, tag) {
    travel == old @last_travel and last Hardware.read_tag returned reading and reading == tag
  }

  @odometer.update(@last_travel, Hardware.read_tag())
  @feeds.poll(@now)
  while @odometer.take_step() {
    invariant @ring.released == old @ring.released + settled_serials()
    invariant bookings_match(old @chutes, @chutes)
    invariant @ring.admitted == old @ring.admitted + Hardware.launch.calls.size

    @step()
  }

  speed = @plan.speed()
  Hardware.drive(speed)
  @last_travel = travel_per_tick(speed)
  @plan.advance()
  @now += 1
}

// Moves the ring on by a position, and serves each station.
fn Driver.step(edit self) {
  claim bookings_match(old @chutes, @chutes)
  claim @ring.released == old @ring.released + settled_serials()
  claim @ring.admitted == old @ring.admitted + Hardware.launch.calls.size

  // Nothing is ordered, launched or read at the gantry unless the driver is sure of its position.
  claim before Hardware.transmit(_, _) { old @odometer.is_sure() }
  claim before Hardware.launch(_, _) { old @odometer.is_sure() }
  claim before Hardware.scan() { old @odometer.is_sure() }
  claim before Hardware.gauge() { old @odometer.is_sure() }

  // Loading and discharging are timed from where the loop is now, as orders.meets_station assumes.
  claim before orders.send(ring, transmitter, delay, motion) {
    if motion is not :nudge(_) {
      old @odometer.overshoot() is some(overshoot)
        and ring.load_at(transmitter) is some(load)
        and orders.ticks_to_station(old @plan, overshoot, load.is_long) is some(ticks)
        and ticks == delay + lead_time(motion)
    }
  }

  @ring.advance()
  @holds.end_arrived(@ring)

  // If the driver isn't sure where the carriers are, it leaves them all alone.
  if @odometer.overshoot() is some(overshoot) {
    for feed in 0..@layout.feeds { @merge(feed, overshoot) }
    @holds.serve_line(@ring)
    @scan()
    @recenter()
    @serve_chutes(overshoot)
    @reject(overshoot)
  }

  @count_lap()
}

// If this feed has a parcel ready, and there's room for it, times the two to meet.
fn Driver.merge(edit self, feed: Size, overshoot: Int) {
  claim before orders.send(_, _, _, motion) { motion is :load }
  claim @ring.admitted == old @ring.admitted + Hardware.launch.calls.size

  // The parcel that's launched has carriers at its own feed, and two if it measured over 500 mm.
  claim before Hardware.launch(launched, _) {
    launched == feed
      and old @feeds.ready(feed) is some(measured)
      and last orders.send(records, position, _, _) returned _
      and position == machine.feed_transmitter(feed)
      and records.load_at(position) is some(load)
      and load.serial == old @ring.admitted
      and load.is_long == (measured > 500)
  }

  // It gets to the loop halfway through the run of its carriers' belts.
  claim before Hardware.launch(_, delay) {
    old @feeds.ready(feed) is some(measured)
      and last orders.send(_, _, belt_delay, _) returned _
      and delay + machine.launch_ticks(measured) == belt_delay + lead_time(:load)
  }

  length = @feeds.ready(feed) else return
  transmitter = machine.feed_transmitter(feed)
  is_long = machine.needs_two_carriers(length)
  if not (@ring.has_room(transmitter, is_long) and @holds.allow(@ring, transmitter, is_long)) {
    return @holds.join_line(feed, is_long)
  }

  meeting = orders.ticks_to_station(@plan, overshoot, is_long) else return

  @holds.leave_line(feed)
  @ring.reserve(transmitter, is_long)
  orders.send(@ring, transmitter, meeting - machine.load_ticks / 2, :load)
  @feeds.launch(feed, meeting - machine.launch_ticks(length))
}

fn Driver.scan(edit self) {
  position = @layout.scanner()
  status = @ring.load_at(position)?.status else return
  if status.identity is not :unread { return }
  identity = parcel.identify(Hardware.scan(), @layout.chutes)
  @ring.set_status(position, Status { ..status, identity })
}

// Moves the parcel under the gauge to the middle of its belt. Discharges are timed from there.
fn Driver.recenter(edit self) {
  claim before orders.send(_, _, _, motion) { motion is :nudge(_) }

  position = @layout.scanner()
  status = @ring.load_at(position)?.status else return
  if status.is_centered { return }
  offset = Hardware.gauge() else return
  orders.send(@ring, position, 1, :nudge(-offset))
  @ring.set_status(position, Status { ..status, is_centered: true })
}

// Serves each facing pair of customer chutes, and tries the lower number first.
fn Driver.serve_chutes(edit self, overshoot: Int) {
  claim bookings_match(old @chutes, @chutes)
  claim @ring.released == old @ring.released + settled_serials()

  first = @layout.chute_transmitter(0)
  for pair in 0..@layout.all_chutes().ceil_div(2) {
    invariant @ring.released == old @ring.released + settled_serials()
    invariant bookings_match(old @chutes, @chutes)

    // Most pairs are two ordinary chutes for other labels, and a long loop must skip them quickly.
    load = @ring.load_at(first + pair * machine.chute_spacing) else continue
    :bound_for(label) = load.status.identity else continue
    if label / 2 != pair and 2 * pair + 1 < @layout.chutes { continue }

    @deliver(2 * pair, overshoot)
    if 2 * pair + 1 < @layout.all_chutes() { @deliver(2 * pair + 1, overshoot) }
  }
}

// Discharges the parcel at this chute's transmitter, if the chute serves it and has room.
fn Driver.deliver(edit self, chute: Size, overshoot: Int) {
  claim bookings_match(old @chutes, @chutes)
  claim @ring.released == old @ring.released + settled_serials()

  // A parcel is only discharged once it has a place of its own in the chute that it's aimed at.
  claim orders.send.calls.size <= 1
  claim before orders.send(_, position, _, motion) {
    last Chutes.book(_, booked) returned true
      and position == old @layout.chute_transmitter(booked)
      and motion == :discharge(machine.chute_side(booked))
  }

  transmitter = @layout.chute_transmitter(chute)
  load = @ring.load_at(transmitter) else return
  :bound_for(label) = load.status.identity else return
  if @layout.serves(chute) != label or not load.status.is_centered { return }
  delay = orders.discharge_delay(@plan, overshoot, load.is_long) else return

  if @chutes.book(chute) {
    @discharge(transmitter, delay, machine.chute_side(chute), :delivered(chute))
  } else {
    @ring.set_status(transmitter, Status { ..load.status, found_chute_full: true })
  }
}

fn Driver.reject(edit self, overshoot: Int) {
  claim before orders.send(_, position, _, _) { position == old @layout.reject_transmitter() }
  claim @ring.released == old @ring.released + settled_serials()
  claim bookings_match(old @chutes, @chutes)

  transmitter = @layout.reject_transmitter()
  load = @ring.load_at(transmitter) else return
  if not load.status.is_due_for_reject(@max_repeat_laps) { return }
  delay = orders.discharge_delay(@plan, overshoot, load.is_long) else return
  @discharge(transmitter, delay, machine.reject_side, :rejected(load.status.problem()))
}

// The carriers can be freed at once, since they'll have fired before they come to a feed.
fn Driver.discharge(edit self, transmitter: Size, delay: Size, side: Side, fate: Fate) {
  proved require transmitter < @ring.slots.size and @ring.load_at(transmitter) is not none

  // Each discharge is one order, and one entry in the journal for the parcel that got it.
  claim orders.send.calls.size == 1
  claim (old @ring).load_at(transmitter) is some(fired) and settled_serials() == [fired.serial]
  claim @ring.released == old @ring.released + settled_serials()
  claim before orders.send(ring, position, _, _) { ring == old @ring and position == transmitter }

  load = @ring.load_at(transmitter) else panic("callers prove that there's a parcel here")
  orders.send(@ring, transmitter, delay, :discharge(side))
  @ring.release(transmitter)
  Journal.settle(load.serial, fate)
}

// A parcel that's still on the ring at the last transmitter is going round again.
fn Driver.count_lap(edit self) {
  position = @layout.reject_transmitter()
  load = @ring.load_at(position) else return
  Journal.repeat_lap(load.serial, load.status.problem())
  repeat_laps = load.status.repeat_laps + 1
  @ring.set_status(position, Status { ..load.status, repeat_laps, found_chute_full: false })
}
