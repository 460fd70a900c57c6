// The fixed ring that says what's on each carrier. Callers index it by loop position. When the
// loop moves, only `head` changes, so no slot is ever copied.
import ./machine { CarrierCount }
import ./parcel { Load, Serial, Status }

// A parcel is recorded on its lead carrier. A long one also has the carrier behind, as its tail.
// A broken carrier is never empty, so it's never reserved or held.
pub type Slot = empty | lead(Load) | tail | broken

pub type Ring {
  pub readonly slots: List<Slot>,  // by carrier
  pub readonly head: Size = 0,     // the carrier at position 0
  pub readonly admitted: Size = 0,
  pub readonly released: ProofOnly<List<Serial>> = proof_only([]),
  pub readonly broken: ProofOnly<Set<Size>>,
} where slots.size >= 2, head < slots.size
  // The carrier behind a long parcel's lead is its tail, and there are no other tails.
  claim every carrier in 0..@slots.size {
    needs_tail(@slots[carrier]) == (@slots[next_carrier(carrier, @slots.size)] is :tail)
  }

  // A broken carrier never has a parcel, and no working one is ever taken for broken.
  claim every carrier, slot in @slots { (slot is :broken) == @broken.has(carrier) }

  // Each parcel that was admitted is either in one place on the ring, or has been released once.
  claim every serial: Serial {
    @slots.count(slot => is_lead_of(slot, serial)) + @released.count(each => each == serial)
      == if serial < @admitted { 1 } else { 0 }
  }

spec fn needs_tail(slot: Slot) -> Bool { slot is :lead(load) and load.is_long }

spec fn is_lead_of(slot: Slot, serial: Int) -> Bool {
  slot is :lead(load) and load.serial == serial
}

// The carrier that follows this one round a loop of `carriers`.
pub fn next_carrier(carrier: Size, carriers: Size) -> Size {
  require carrier < carriers
  claim result == (carrier + 1) % carriers

  if carrier + 1 == carriers { 0 } else { carrier + 1 }
}

pub fn Ring.new(carriers: CarrierCount, broken: Set<Size> = Set()) -> Ring {
  slots =
    List.filled_by(carriers, carrier => if broken.has(carrier) { Slot.broken } else { :empty })
  Ring { slots, broken: proof_only(broken) }
}

// Moves every carrier one position downstream.
pub fn Ring.advance(edit self) {
  claim @slots == old @slots and @admitted == old @admitted and @released == old @released
  claim every position in 1..@slots.size {
    @carrier_at(position) == (old self).carrier_at(position - 1)
  }

  @head = next_carrier(@head, @slots.size)
}

pub fn Ring.carrier_at(self, position: Size) -> Size {
  require position < @slots.size
  claim result < @slots.size

  if position <= @head { @head - position } else { @head + @slots.size - position }
}

// The parcel whose lead carrier is at this position.
pub fn Ring.load_at(self, position: Size) -> Load? {
  if @slots[@carrier_at(position)] is :lead(load) { load } else { none }
}

// Whether a parcel could have the carrier at this position as its lead.
pub fn Ring.has_room(self, position: Size, is_long: Bool) -> Bool {
  lead = @carrier_at(position)
  @slots[lead] is :empty and (not is_long or @slots[next_carrier(lead, @slots.size)] is :empty)
}

// Admits a parcel, and gives it the carrier at this position, and the one behind if it's long.
pub fn Ring.reserve(edit self, position: Size, is_long: Bool) {
  proved require position < @slots.size and @has_room(position, is_long)

  // No carrier is taken from another parcel.
  claim every carrier, slot in old @slots { slot is :empty or @slots[carrier] == slot }
  claim @load_at(position) == Load { serial: old @admitted, is_long }
  claim @load_at(position)?.status.identity == :unread
  claim @load_at(position)?.status.is_centered == false
  claim @admitted == old @admitted + 1 and @released == old @released

  lead = @carrier_at(position)
  @slots[lead] = :lead(Load { serial: @admitted, is_long })
  if is_long { @slots[next_carrier(lead, @slots.size)] = :tail }
  @admitted += 1
}

pub fn Ring.set_status(edit self, position: Size, status: Status) {
  proved require position < @slots.size and @load_at(position) is not none
  claim (old self).load_at(position) is some(load) and @load_at(position) == Load { ..load, status }
  claim every carrier, slot in old @slots {
    carrier == @carrier_at(position) or @slots[carrier] == slot
  }

  edit slot = @slots[@carrier_at(position)]
  if edit slot is :lead(load) { load.status = status }
}

// Frees the carriers of the parcel at this position.
pub fn Ring.release(edit self, position: Size) {
  proved require position < @slots.size and @load_at(position) is not none
  claim (old self).load_at(position) is some(load) and @released == old @released + [load.serial]
  claim @has_room(position, false) and @admitted == old @admitted
  claim every carrier, slot in @slots { slot is :empty or slot == old @slots[carrier] }

  load = @load_at(position) else panic("callers prove that there's a parcel here")
  lead = @carrier_at(position)
  @slots[lead] = :empty
  if load.is_long { @slots[next_carrier(lead, @slots.size)] = :empty }
  @released = proof_only(@released + [load.serial])
}
