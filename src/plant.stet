// The simulated sorter. It knows where everything really is, and shares nothing with the driver
// but the data sheet and the port.
import random
import ./hardware { Hardware }
import ./machine { Layout, Speed, max_slip, pitch, travel_per_tick }

// Above this, a run could wait almost forever for a few good readings in a row.
pub type MissPercent = Decimal(2) where 0 <= it <= 90

pub data Conditions {
  layout: Layout,
  missed: MissPercent, // how often each sensor misses a reading
  seed: Int,
}

pub type Plant {
  conditions: Conditions,
  rng: random.Rng,
  pub readonly now: Size = 0,

  // The loop
  speed: Speed = 0,
  slip: Int = 0,
  pub readonly distance: Int = 0, // how far it has gone since carrier 0 was at the tag reader
  tags_passed: Size = 0,
  tag: Size? = none,
}

pub fn Plant.new(conditions: Conditions) -> Plant {
  Plant { conditions, rng: random.stream(conditions.seed, 0) }
}

// Runs for one tick.
pub fn Plant.advance(edit self) {
  @now += 1
  @move_loop()
}

// The slip stays the same for this many carriers, so that its error builds up.
const slip_period = 16

fn Plant.move_loop(edit self) {
  @distance += travel_per_tick(@speed) * (1000 + @slip) / 1000
  @tag = none
  if @distance < (@tags_passed + 1) * pitch { return }

  @tags_passed += 1
  if not @misses() { @tag = @tags_passed % @conditions.layout.carriers }
  if @tags_passed % slip_period == 0 { @slip = @rng.between(-max_slip, max_slip) }
}

fn Plant.misses(edit self) -> Bool { @rng.below(100_00) < @conditions.missed.units }

pub Plant is Hardware {
  fn drive(edit self, speed: Speed) { @speed = speed }

  fn read_tag(self) -> Size? { @tag }
}
