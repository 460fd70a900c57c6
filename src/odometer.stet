// Where the loop is. Each carrier's tag gives a fix as it passes the reader, and between fixes the
// odometer adds up the speed that the drive was given.
import ./machine { CarrierCount, is_within_slip, mm, pitch }

// Slip over this distance uses up 29 mm of the margin that orders.meets_station proves.
const max_blind_distance = 4 * pitch + 100 * mm

// A fix can move the estimate forward, to where a carrier has left the transmitter's range.
const max_overshoot = 100 * mm

pub type Odometer {
  lap: Int,             // the loop's length
  distance: Int = 0,    // how far the loop has gone since carrier 0 started at the reader
  fixed_at: Int = 0,    // the distance at the latest fix
  stepped_to: Int = 0,  // the distance of the latest step, in whole pitches
}
  claim @lap >= 2 * pitch

// Whether the estimate is as good as it should be, if the loop has really gone this far. A fix is
// out by about half a tick's travel, and slip adds 1% of the distance since then.
pub spec fn Odometer.tracks(self, actual: Int) -> Bool {
  100 * ((actual - @distance).abs() - 7650) <= @distance - @fixed_at
}

// Whether this carrier really came to the reader, on this lap, while the loop went between these
// distances. After some 50 laps with no tag, slip would leave the lap in doubt.
pub spec fn Odometer.is_true_fix(self, carrier: Int, laps: Int, from: Int, to: Int) -> Bool {
  from < laps * @lap + carrier * pitch <= to and @distance - @fixed_at <= 40 * @lap
}

// How far the loop has really gone past the positions of the latest step.
pub spec fn Odometer.past_step(self, actual: Int) -> Int { actual - @stepped_to }

pub fn Odometer.new(carriers: CarrierCount) -> Odometer {
  claim result.tracks(0)

  Odometer { lap: carriers * pitch }
}

// Accounts for one tick, in which the loop was told to go `travel`, and `tag` passed the reader.
pub fn Odometer.update(edit self, travel: Int, tag: Size?) {
  // Only a tag counts as a fix.
  claim if tag is none {
    @fixed_at == old @fixed_at and @distance == old @distance + travel
  }

  // The estimate stays good however the loop slips, and whichever tags are missed.
  claim every from: Int, to: Int, laps: Int {
    if (old self).tracks(from)
        and is_within_slip(travel, to - from)
        and travel <= 15 * mm
        and (tag is none or tag is some(seen) and (old self).is_true_fix(seen, laps, from, to)) {
      @tracks(to)
    }
  }

  @distance += travel
  carrier = tag else return

  // The tag passed at some point in the tick, so assume the middle, on whichever lap is nearest.
  seen = carrier * pitch + travel / 2
  @distance += (seen - @distance + @lap / 2).floor_mod(@lap) - @lap / 2
  @fixed_at = @distance
}

// Returns true, once, each time that the carriers reach their next positions.
pub fn Odometer.take_step(edit self) -> Bool {
  claim @distance == old @distance and @fixed_at == old @fixed_at
  claim @stepped_to == old @stepped_to + if result { pitch } else { 0 }
  claim if result { @distance >= @stepped_to }

  if @distance < @stepped_to + pitch { return false }
  @stepped_to += pitch
  true
}

// Whether the last tag was at most 2,900 mm ago, and the last step at most 100 mm ago.
pub spec fn Odometer.is_sure(self) -> Bool {
  @distance - @fixed_at <= 2900 * mm and @distance - @stepped_to <= 100 * mm
}

// How far the carriers are past the positions of the step that was just taken, or none if that
// isn't known well enough to act on.
pub fn Odometer.overshoot(self) -> Int? {
  claim (result is not none) == @is_sure()

  overshoot = @distance - @stepped_to
  is_sure = @distance - @fixed_at <= max_blind_distance and overshoot <= max_overshoot
  if is_sure { overshoot } else { none }
}
