test "a missed reading doesn't free a place, and the next one catches up" {
  var chutes = Chutes.new(2, 2)
  steps: List<(Size?, Bool)> = [
    (0, true),
    (0, true),
    (0, false),
    (none, false),
    (2, true),
    (none, true),
    (none, false),
  ]
  for (reading, has_room) in steps {
    Hardware.count_packed.answer_next(reading)
    expect chutes.book(1) == has_room
  }

  expect chutes.tallies.map(tally => tally.turned_away) == [0, 3]
}
