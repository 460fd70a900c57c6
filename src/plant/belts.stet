// The carriers: each is a belt that runs across the loop, with a receiver and a timer.
part of plant

// A transmitter is a rail that's long enough for two carriers. It reaches this far downstream of
// its own position, and as far upstream of the position before.
const rail_overhang = 200 * mm

const discharge_ticks = 80

// A parcel slides as it comes aboard, and stops up to this far to either side of the middle.
const max_slide = 150 * mm

data Belt {
  motion: Motion = :load,  // its latest order
  starts_at: Int = 0,
  stops_at: Int = 0,
  cargo: Cargo = :nothing,
}

type Cargo = nothing | front(Rider) | back

data Rider {
  serial: Size,
  is_long: Bool,
  behind: Int,      // how far its middle is behind the middle of its front carrier
  across: Int,      // how far it is to the right of the belt's middle
  boarded_at: Int,  // the loop's distance then
}

// How far a point that's `behind` a carrier's middle has gone past a position, the short way round.
fn Plant.distance_past(self, position: Int, carrier: Size, behind: Int) -> Int {
  lap = @belts.size * pitch
  (@distance - (carrier + position) * pitch - behind + lap / 2).floor_mod(lap) - lap / 2
}

// The carrier that's under the point `upstream` of a position.
fn Plant.carrier_under(self, position: Int, upstream: Int) -> Size {
  (@distance + upstream - position * pitch + pitch / 2).floor_div(pitch).floor_mod(@belts.size)
}

fn Plant.receive(edit self, transmitter: Size, order: Order) {
  past = @distance_past(transmitter, order.carrier, 0)
  is_in_range = -pitch - rail_overhang <= past <= rail_overhang
  if not (is_in_range and @conditions.layout.has_transmitter(transmitter)) {
    return @record_breach(:out_of_range)
  }

  // A broken carrier's belt never runs, so a parcel that's put on it counts as misplaced.
  if @conditions.layout.broken.has(order.carrier) { return @record_breach(:carrier_broken) }

  edit belt = @belts[order.carrier]
  if belt.stops_at > @now { return @record_breach(:carrier_busy) }
  belt.motion = order.motion
  belt.starts_at = @now + order.delay
  belt.stops_at = belt.starts_at + running_ticks(order.motion)
  @schedule(order.delay, :belt_starts(order.carrier))
}

fn running_ticks(motion: Motion) -> Int {
  match motion {
    :load => machine.load_ticks
    :nudge(distance) => distance.abs().ceil_div(belt_travel_per_tick)
    :discharge(_) => discharge_ticks
  }
}

// Moves the parcel that's on this carrier, if there is one.
fn Plant.start_belt(edit self, carrier: Size) {
  rider = @rider_on(carrier) else return
  belt = @belts[carrier]
  if belt.motion is :load { return @record_breach(:collision) }

  is_front = belt.cargo is :front(_)
  if rider.is_long {
    partner = @belts[(if is_front { carrier + 1 } else { carrier - 1 }).floor_mod(@belts.size)]
    if partner.starts_at != @now or partner.motion != belt.motion { return @record_breach(:torn) }
  }

  if not is_front { return }
  if belt.motion is :discharge(side) {
    // A parcel that's off center falls early or late.
    to_edge = machine.exit_run - side.sign * rider.across
    @schedule(to_edge.ceil_div(belt_travel_per_tick), :drops(carrier, side))
  } else if belt.motion is :nudge(distance) {
    @belts[carrier].cargo = :front(Rider { ..rider, across: rider.across + distance })
  }
}

fn Plant.rider_on(self, carrier: Size) -> Rider? {
  front = if @belts[carrier].cargo is :back {
    (carrier - 1).floor_mod(@belts.size)
  } else {
    carrier
  }

  if @belts[front].cargo is :front(rider) { rider } else { none }
}

// Puts a parcel on whichever carriers are passing its feed.
fn Plant.merge(edit self, feed: Size, serial: Size) {
  length = @parcels[@trips[serial].parcel].length
  position = machine.feed_transmitter(feed) + machine.warning
  front = @carrier_under(position, -length * mm / 2)
  back = @carrier_under(position, length * mm / 2)

  // This doesn't ask machine.needs_two_carriers, since it has to judge the driver, which does.
  is_long = length > machine.max_single_length
  if back != (front + Int(is_long)) % @belts.size { return @record_breach(:misplaced) }

  for carrier in [front, back] {
    belt = @belts[carrier]
    if belt.cargo is not :nothing { return @record_breach(:collision) }
    is_loading = belt.motion is :load and belt.starts_at <= @now < belt.stops_at
    if not is_loading { return @record_breach(:misplaced) }
  }

  @belts[back].cargo = :back
  @belts[front].cargo = :front(Rider {
    serial,
    is_long,
    behind: @distance_past(position, front, 0),
    across: @rng.between(-max_slide, max_slide),
    boarded_at: @distance,
  })

  @trips[serial].merged_at = @now
  @longest_wait = max(@longest_wait, @now - wave.arrival(@trips[serial].parcel, @rate))
}

fn Plant.seen_from_gantry(edit self) -> Rider? {
  if @misses() { none } else { @rider_on(@carrier_under(@conditions.layout.scanner(), 0)) }
}

fn Plant.read_gauge(edit self) -> Int? { @seen_from_gantry()?.across }

fn Plant.read_label(edit self) -> Scan {
  rider = @seen_from_gantry() else return :no_read
  parcel = @parcels[@trips[rider.serial].parcel]
  match parcel.label {
    :clear => :label(parcel.chute)
    :damaged => :no_read
    :double => :several_labels
  }
}
