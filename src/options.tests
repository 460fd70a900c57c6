type Micros = Int where 0 <= it <= 20_000

test "a run gets its speed changes in order of time, however they're given" (
  given: List<(Micros, CruisingMetersPerSecond)>,
) {
  change = given.map(((micros, speed)) => (1us * micros, AnyMetersPerSecond(speed)))
  changes = RunOptions { change }.pace().changes

  // A change comes after the earlier ones, and after those for the same time that were given first.
  expect changes.size == given.size
  for index, (micros, speed) in given {
    place =
      given.count(other => other.0 < micros) + given[..index].count(other => other.0 == micros)
    expect changes[place].speed == speed.units
  }
}
