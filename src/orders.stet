// Times orders, and sends them to a parcel's carriers.
import ./hardware { Hardware, Motion, Order }
import ./machine { belt_travel_per_tick, exit_run, pitch, warning }
import ./motion { Plan }
import ./ring { Ring, behind }

// How long until a parcel whose lead is at a transmitter has its middle at that transmitter's feed
// or chute. It's none if the loop is too slow for the plan to say.
pub fn ticks_to_station(plan: Plan, overshoot: Int, is_long: Bool) -> Size? {
  middle_behind_lead = if is_long { pitch / 2 } else { 0 }
  plan.ticks_to_cover(warning * pitch + middle_behind_lead - overshoot)
}

// When to start the belts, so that the parcel falls just as it's level with the chute.
pub fn discharge_delay(plan: Plan, overshoot: Int, is_long: Bool) -> Size? {
  (try ticks_to_station(plan, overshoot, is_long)) - exit_run / belt_travel_per_tick
}

// Commands the parcel at this transmitter. Both of a long parcel's carriers are in range at once,
// so nothing can happen between their orders.
pub fn send(ring: Ring, transmitter: Size, delay: Size, motion: Motion) {
  proved require transmitter < ring.slots.size and ring.load_at(transmitter) is not none

  // Each of the parcel's carriers gets the same order, and no other carrier gets one.
  spec lead = ring.carrier_at(transmitter)
  spec next = behind(lead, ring.slots.size)
  claim Hardware.transmit.calls.map(call => call.args.order.carrier)
    == if ring.slots[next] is :tail { [lead, next] } else { [lead] }
  claim before Hardware.transmit(position, order) {
    position == transmitter and order.delay == delay and order.motion == motion
  }

  // A parcel that's been discharged gets no more orders.
  claim before Hardware.transmit(_, _) {
    ring.load_at(transmitter) is some(target) and not ring.released.has(target.serial)
  }

  load = ring.load_at(transmitter) else panic("callers prove that there's a parcel here")
  carrier = ring.carrier_at(transmitter)
  Hardware.transmit(transmitter, Order { carrier, delay, motion })
  if load.is_long {
    Hardware.transmit(transmitter, Order {
      carrier: behind(carrier, ring.slots.size),
      delay,
      motion,
    })
  }
}
