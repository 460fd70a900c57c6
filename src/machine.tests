test "a small layout, worked by hand" {
  expect fewest_carriers(2, 3) == 29
  layout = Layout { feeds: 2, chutes: 3, carriers: 29 }
  expect [feed_transmitter(0), feed_transmitter(1)] == [2, 7]
  expect layout.scanner() == 13
  expect [0, 1, 2].map(chute => layout.chute_transmitter(chute)) == [16, 16, 19]
  expect [0, 1, 2].map(chute => chute_side(chute)) == [:left, :right, :left]
  expect layout.reject_transmitter() == 23
  expect List.filled_by(29, position => position).filter(at => layout.has_transmitter(at))
    == [2, 7, 13, 16, 19, 23]
}

test "the stations are in order, and all on the loop" (layout: Layout) {
  expect feed_transmitter(layout.feeds - 1) + warning < layout.scanner()
  expect layout.scanner() < layout.chute_transmitter(0)
  expect layout.chute_transmitter(layout.chutes - 1) < layout.reject_transmitter()
  expect layout.reject_transmitter() + warning < layout.carriers
}
