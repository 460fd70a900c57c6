// Where the loop is. Each carrier's tag gives a fix as it passes the reader, and between fixes the
// odometer adds up the speed that the drive was given.
import ./machine { CarrierCount, mm, pitch }

// A parcel has 100 mm to spare at each end of its carriers. Slip over this distance, and over the
// 2,450 mm of the longest order, uses 54 mm of that, and rounding to ticks uses 23 mm.
const max_blind_distance = 4 * pitch + 100 * mm

// A fix can move the estimate forward, to where a carrier has left the transmitter's range.
const max_overshoot = 100 * mm

pub type Odometer {
  lap: Int,             // the loop's length
  distance: Int = 0,    // how far the loop has gone since carrier 0 started at the reader
  fixed_at: Int = 0,    // the distance at the latest fix
  stepped_to: Int = 0,  // the distance of the latest step, in whole pitches
}

pub fn Odometer.new(carriers: CarrierCount) -> Odometer { Odometer { lap: carriers * pitch } }

// Accounts for one tick, in which the loop was told to go `travel`, and `tag` passed the reader.
pub fn Odometer.update(edit self, travel: Int, tag: Size?) {
  // Only a tag counts as a fix.
  claim if tag is none {
    @fixed_at == old @fixed_at and @distance == old @distance + travel
  }

  @distance += travel
  carrier = tag else return

  // The tag passed at some point in the tick, so assume the middle, on whichever lap is nearest.
  seen = carrier * pitch + travel / 2
  @distance += (seen - @distance + @lap / 2).floor_mod(@lap) - @lap / 2
  @fixed_at = @distance
}

// Returns true, once, each time that the carriers reach their next positions.
pub fn Odometer.take_step(edit self) -> Bool {
  if @distance < @stepped_to + pitch { return false }
  @stepped_to += pitch
  true
}

// Whether the last tag was at most 2,900 mm ago, and the last step at most 100 mm ago.
pub spec fn Odometer.is_sure(self) -> Bool {
  @distance - @fixed_at <= 2900 * mm and @distance - @stepped_to <= 100 * mm
}

// How far the carriers are past the positions of the step that was just taken, or none if that
// isn't known well enough to act on.
pub fn Odometer.overshoot(self) -> Int? {
  claim (result is not none) == @is_sure()

  overshoot = @distance - @stepped_to
  is_sure = @distance - @fixed_at <= max_blind_distance and overshoot <= max_overshoot
  if is_sure { overshoot } else { none }
}
