// Times orders, and sends them to a parcel's carriers.
import ./hardware { Hardware, Motion, Order }
import ./machine { belt_travel_per_tick, exit_run, is_within_slip, mm, pitch, warning }
import ./motion { Plan }
import ./odometer { Odometer }
import ./ring { Ring, next_carrier }

// How long until a parcel whose lead is at a transmitter has its middle at that transmitter's feed
// or chute. It's none if the loop is too slow for the plan to say.
pub fn ticks_to_station(plan: Plan, overshoot: Int, is_long: Bool) -> Size? {
  middle_behind_lead = if is_long { pitch / 2 } else { 0 }
  plan.ticks_to_cover(warning * pitch + middle_behind_lead - overshoot)
}

// The timing margin. Say that the loop has really gone `actual` when an order is timed, and goes
// `moved` further in the time that the order gives. The middle of the parcel's carriers is then
// within 77 mm of the station: 29 for slip since the last tag, 25 for slip from here on, 8 for the
// fix, and 15 for rounding to a tick.
pub proof fn meets_station(plan: Plan, odometer: Odometer, is_long: Bool, actual: Int, moved: Int) {
  require odometer.tracks(actual)

  claim if odometer.overshoot() is some(overshoot)
      and overshoot >= 0
      and ticks_to_station(plan, overshoot, is_long) is some(ticks)
      and is_within_slip(plan.covered(ticks), moved) {
    middle = odometer.past_step(actual + moved) - if is_long { 350 * mm } else { 0 }
    (middle - warning * pitch).abs() <= 77 * mm
  }

  // That's less than the longest parcel has to spare at each end of one carrier, or of two.
  claim machine.max_single_length * mm + 2 * 77 * mm < pitch
  claim machine.max_length * mm + 2 * 77 * mm < 2 * pitch
}

// When to start the belts, so that the parcel falls just as it's level with the chute.
pub fn discharge_delay(plan: Plan, overshoot: Int, is_long: Bool) -> Size? {
  (try ticks_to_station(plan, overshoot, is_long)) - exit_run / belt_travel_per_tick
}

// Commands the parcel at this transmitter. Both of a long parcel's carriers are in range at once,
// so nothing can happen between their orders.
pub fn send(ring: Ring, transmitter: Size, delay: Size, motion: Motion) {
  proved require transmitter < ring.slots.size and ring.load_at(transmitter) is not none

  // Each of the parcel's carriers gets the same order, and no other carrier gets one.
  spec lead = ring.carrier_at(transmitter)
  spec next = next_carrier(lead, ring.slots.size)
  claim Hardware.transmit.calls.map(call => call.args.order.carrier)
    == if ring.slots[next] is :tail { [lead, next] } else { [lead] }
  claim before Hardware.transmit(position, order) {
    position == transmitter and order.delay == delay and order.motion == motion
  }

  // None of those is broken.
  claim before Hardware.transmit(_, order) { not ring.broken.has(order.carrier) }

  // A parcel that's been discharged gets no more orders.
  claim before Hardware.transmit(_, _) {
    ring.load_at(transmitter) is some(target) and not ring.released.has(target.serial)
  }

  load = ring.load_at(transmitter) else panic("callers prove that there's a parcel here")
  carrier = ring.carrier_at(transmitter)
  Hardware.transmit(transmitter, Order { carrier, delay, motion })
  if load.is_long {
    Hardware.transmit(transmitter, Order {
      carrier: next_carrier(carrier, ring.slots.size),
      delay,
      motion,
    })
  }
}
