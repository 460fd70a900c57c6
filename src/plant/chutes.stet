// The chutes, and the packers who empty them.
part of plant

// How much of the loop's length a chute's mouth takes up.
const chute_mouth = 1600 * mm
const reject_mouth = 2100 * mm

const max_off_center = 10 * mm

data Chute { level: Size = 0, packed: Size = 0, next_packed_at: Int = 0 }

// Catches up with the packer, so that a chute costs nothing in the ticks when nobody looks at it.
fn Chute.catch_up(edit self, now: Int, pack_ticks: Int) {
  while @level > 0 and @next_packed_at <= now {
    @level -= 1
    @packed += 1
    @next_packed_at += pack_ticks
  }
}

fn Plant.read_counter(edit self, chute: Size) -> Size? {
  @chutes[chute].catch_up(@now, @conditions.pack_ticks)
  if @misses() { none } else { @chutes[chute].packed }
}

// Drops the parcel that's on this front carrier into whatever is beside it.
fn Plant.drop(edit self, carrier: Size, side: Side) {
  :front(rider) = @belts[carrier].cargo else panic("only a front carrier schedules a drop")
  @belts[carrier].cargo = :nothing
  if rider.is_long { @belts[(carrier + 1) % @belts.size].cargo = :nothing }

  parcel = @parcels[@trips[rider.serial].parcel]
  landing = @chute_beside(carrier, rider, parcel.length, side) else return @record_breach(:spilled)
  if landing is :customer(chute) {
    is_served = @conditions.layout.serves(chute) == parcel.chute
    if parcel.label is not :clear or not is_served { return @record_breach(:missorted) }
    if rider.across.abs() > max_off_center { return @record_breach(:off_center) }
    @fill_chute(chute)
  } else if parcel.is_deliverable(@conditions.layout.chutes) {
    @avoidable_rejects += 1
  }

  edit trip = @trips[rider.serial]
  trip.landing = landing
  trip.repeat_laps = (@distance - rider.boarded_at) / (@belts.size * pitch)
  @landed += 1
}

// The chute whose mouth the whole parcel is within.
fn Plant.chute_beside(self, carrier: Size, rider: Rider, length: Length, side: Side) -> Landing? {
  layout = @conditions.layout
  from_reject = @distance_past(layout.reject_transmitter() + machine.warning, carrier, rider.behind)
  if side == machine.reject_side and 2 * from_reject.abs() + length * mm <= reject_mouth {
    return :reject
  }

  spacing = machine.chute_spacing * pitch
  from_first = @distance_past(layout.chute_transmitter(0) + machine.warning, carrier, rider.behind)
  pair = (from_first + spacing / 2).floor_mod(@belts.size * pitch) / spacing
  chute = 2 * pair + Int(side is :right)
  if chute >= layout.all_chutes() { return none }
  off = @distance_past(layout.chute_transmitter(chute) + machine.warning, carrier, rider.behind)
  if 2 * off.abs() + length * mm <= chute_mouth { :customer(chute) } else { none }
}

fn Plant.fill_chute(edit self, index: Size) {
  edit chute = @chutes[index]
  chute.catch_up(@now, @conditions.pack_ticks)
  if chute.level >= @conditions.layout.chute_capacity { return @record_breach(:overfilled) }
  if chute.level == 0 { chute.next_packed_at = @now + @conditions.pack_ticks }
  chute.level += 1
}
