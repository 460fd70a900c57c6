// The loop's motion for the next few seconds.
//
// A carrier has only a timer, and an order can't be taken back once it's out of range. So the
// driver commits to the loop's motion as far ahead as any order reaches, and a new speed only
// affects what's planned after that.
import ./machine { Speed, max_speed, max_speed_step, tick_ms, travel_per_tick }

// How many ticks are planned. That covers the longest order at 0.5 m/s.
pub const horizon = 1024

pub type Plan {
  // The distance covered by each tick from `now` on, at that tick's index modulo the horizon.
  distances: [Int; horizon],
  now: Size = 0,
  final_speed: Speed,
  wanted_speed: Speed,
}
  // Each tick that's planned is at a speed that the drive can be given.
  claim every ticks in 1..horizon {
    travel = @covered(ticks) - @covered(ticks - 1)
    0 <= travel <= max_speed * tick_ms and travel % tick_ms == 0
  }

// How far the loop will be told to go in this many ticks.
pub spec fn Plan.covered(self, ticks: Int) -> Int {
  @distances[(@now + ticks).floor_mod(horizon)] - @distances[@now % horizon]
}

// The loop is already running at this speed.
pub fn Plan.new(speed: Speed) -> Plan {
  var distances = [0; horizon]
  for tick, edit distance in distances { distance = tick * travel_per_tick(speed) }
  Plan { distances, final_speed: speed, wanted_speed: speed }
}

pub fn Plan.request_speed(edit self, speed: Speed) {
  claim every ticks in 0..horizon { @covered(ticks) == (old self).covered(ticks) }

  @wanted_speed = speed
}

fn Plan.distance_in(self, ticks: Size) -> Int {
  @distances[(@now + ticks) % horizon] - @distances[@now % horizon]
}

// The speed for the coming tick.
pub fn Plan.speed(self) -> Speed {
  claim travel_per_tick(result) == @covered(1)

  @distance_in(1) / tick_ms
}

// Drops the coming tick, and plans one more at the far end.
pub fn Plan.advance(edit self) {
  // What's been planned is never changed.
  claim every ticks in 1..horizon {
    @covered(ticks - 1) == (old self).covered(ticks) - (old self).covered(1)
  }

  @final_speed += (@wanted_speed - @final_speed).clamp(-max_speed_step, max_speed_step)
  furthest = @distances[(@now + horizon - 1) % horizon]
  @distances[@now % horizon] = furthest + travel_per_tick(@final_speed)
  @now += 1
}

// How long the loop will take to cover this distance, or none if that's beyond the plan.
pub fn Plan.ticks_to_cover(self, distance: Int) -> Size? {
  claim (result is none) == (@covered(horizon - 1) < distance)
  claim if result is some(ticks) and distance > 0 {
    1 <= ticks < horizon and @covered(ticks - 1) < distance <= @covered(ticks)
  }

  if @distance_in(horizon - 1) < distance { return none }
  var low = 0, high = horizon - 1
  while low < high {
    invariant 0 <= low <= high < horizon and distance <= @covered(high)
    invariant low == 0 or @covered(low - 1) < distance

    middle = (low + high) / 2
    if @distance_in(middle) < distance { low = middle + 1 } else { high = middle }
  }

  low
}
