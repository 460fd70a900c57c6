test "a small layout, worked by hand" {
  expect fewest_carriers(2, 3) == 29
  layout = Layout { feeds: 2, chutes: 3, carriers: 29 }
  expect [feed_transmitter(0), feed_transmitter(1)] == [2, 7]
  expect layout.scanner() == 13
  expect [0, 1, 2].map(chute => layout.chute_transmitter(chute)) == [16, 16, 19]
  expect [0, 1, 2].map(chute => chute_side(chute)) == [:left, :right, :left]
  expect layout.reject_transmitter() == 23
  expect List.filled_by(29, position => position).filter(at => layout.has_transmitter(at))
    == [2, 7, 13, 16, 19, 23]
}

test "spares are laid out like more chutes, and serve the ones that they're given" {
  layout = Layout { feeds: 2, chutes: 3, spares: [0, 2, none], carriers: 32 }
  plain = Layout { feeds: 2, chutes: 6, carriers: 32 }
  expect layout.reject_transmitter() == plain.reject_transmitter()
  for at in 0..32 {
    expect layout.has_transmitter(at) == plain.has_transmitter(at)
  }

  expect List.filled_by(layout.all_chutes(), chute => layout.serves(chute)) == [0, 1, 2, 0, 2, none]
}

test "the stations are in order, and all on the loop" (layout: Layout) {
  expect feed_transmitter(layout.feeds - 1) + warning < layout.scanner()
  expect layout.scanner() < layout.chute_transmitter(0)
  expect layout.chute_transmitter(layout.all_chutes() - 1) < layout.reject_transmitter()
  expect layout.reject_transmitter() + warning < layout.carriers
}
