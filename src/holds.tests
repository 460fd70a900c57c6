test "a hold is on the nearest free pair, and lasts until that reaches its feed" {
  var ring = Ring.new(30), holds = Holds.new(Layout { feeds: 2, chutes: 2, carriers: 30 })
  ring.reserve(7, false)
  ring.reserve(5, false)
  for _ in 0..2 { holds.place(ring, 1, true) }
  expect [2, 3, 4, 5, 6].filter(position => not holds.allow(ring, position, false)) == [3, 4]
  expect not holds.allow(ring, 5, true)

  for position in 5..=7 {
    ring.advance()
    holds.end_arrived(ring)
    expect holds.allow(ring, position, true) == (position == 7)
  }
}

test "the only free pair goes to the feed that's waited longest, unless that one has left" {
  (first, second) = each((0, 1), (1, 0))
  has_left = each(false, true)
  var ring = Ring.new(30), holds = Holds.new(Layout { feeds: 2, chutes: 2, carriers: 30 })
  for position in 2..=7 { ring.reserve(position, false) }
  for feed in [first, second, first] { holds.join_line(feed, true) }
  if has_left { holds.leave_line(first) }

  holds.serve_line(ring)
  expect [0, 1].filter(feed => holds.by_feed[feed] is not none)
    == [if has_left { second } else { first }]
}

test "a hold skips broken carriers, and a long one skips a working carrier between two" {
  // Carriers 24 and 26 start at positions 6 and 4.
  layout = Layout { feeds: 2, chutes: 2, carriers: 30, broken: Set.of([24, 26]) }
  ring = Ring.new(30, layout.broken)
  is_long = each(false, true)
  var holds = Holds.new(layout)
  holds.place(ring, 1, is_long)
  expect [1, 2, 3, 4, 5, 6].filter(position => not holds.allow(ring, position, false))
    == if is_long { [2, 3] } else { [5] }
}
