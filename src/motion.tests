import ./machine { mm, pitch, warning }

test "at a steady speed, the time is the distance over the speed" {
  expect Plan.new(2000).ticks_to_cover(1000 * mm) == 100
  expect Plan.new(2000).ticks_to_cover(1000 * mm + 1) == 101
  expect Plan.new(0).ticks_to_cover(1) is none
  expect Plan.new(500).ticks_to_cover(warning * pitch + pitch / 2) == 980
}

test "a new speed waits for what's planned, and then ramps" {
  var plan = Plan.new(2000)
  plan.request_speed(1995)
  for _ in 1..horizon {
    expect plan.speed() == 2000
    plan.advance()
  }

  for speed in [1998, 1996, 1995, 1995] {
    expect plan.speed() == speed
    plan.advance()
  }
}

type Wait = Int where 0 <= it <= 2 * horizon
type Distance = Int where 0 <= it <= 5000 * mm
type Requests = List<(Speed, Wait)> where it.size <= 6

// The plain version runs the loop a tick at a time, and counts.
test "a forecast comes true, whatever speed is requested after it" (
  first: Speed,
  earlier: Requests,
  later: Speed,
  distance: Distance,
) {
  var plan = Plan.new(first)
  for (speed, wait) in earlier {
    plan.request_speed(speed)
    for _ in 0..wait { plan.advance() }
  }

  forecast = plan.ticks_to_cover(distance)
  plan.request_speed(later)
  var covered = 0, ticks = 0
  while covered < distance and ticks < horizon {
    speed = plan.speed()
    covered += speed * 5
    ticks += 1
    plan.advance()
    expect (plan.speed() - speed).abs() <= 2
  }

  expect forecast == if ticks < horizon { ticks } else { none }
}
