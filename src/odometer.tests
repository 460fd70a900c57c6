// Runs to the next step at 10 mm a tick, with no tag.
fn Odometer.coast(edit self) {
  while not @take_step() { @update(10 * mm, none) }
}

test "it coasts for four pitches, and then isn't sure until the next tag" {
  var odometer = Odometer.new(30)
  for _ in 0..4 {
    odometer.coast()
    expect odometer.overshoot() == 0
  }

  odometer.coast()
  expect odometer.overshoot() is none

  odometer.update(10 * mm, 6)
  expect odometer.take_step() and odometer.overshoot() == 5 * mm
}

test "a fix that jumps ahead takes each step, but only the last can be acted on" {
  var odometer = Odometer.new(30)
  odometer.update(10 * mm, 2)
  expect odometer.take_step() and odometer.overshoot() is none
  expect odometer.take_step() and odometer.overshoot() == 5 * mm
  expect not odometer.take_step()
}

test "a fix that jumps back doesn't repeat a step" {
  var odometer = Odometer.new(30)
  odometer.coast()
  odometer.update(10 * mm, 0)
  odometer.update(10 * mm, 1)
  expect not odometer.take_step()
}

test "carrier 0 starts the next lap" {
  var odometer = Odometer.new(30)
  for _ in 0..29 { odometer.coast() }
  odometer.update(10 * mm, 0)
  expect odometer.distance == 30 * pitch + 5 * mm
}
