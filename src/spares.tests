import ./wave { Label }

// A wave with this many clear-labeled parcels for each chute.
fn wave_of(counts: [Int]) -> List<Parcel> {
  var parcels = List<Parcel>()
  for chute, count in counts { parcels.grow_by(count, Parcel { length: 300, chute }) }
  parcels
}

test "spares go by parcels per chute, to the lowest in a tie, and are numbered in order" {
  free: List<Size?> = [none, none, none]
  expect assign(1, free, wave_of([2, 1, 4])) == [2]
  expect assign(2, free, wave_of([2, 1, 4])) == [0, 2]
  expect assign(3, free, wave_of([2, 1, 4])) == [0, 2, 2]

  // Two and a half is more than two.
  expect assign(2, free, wave_of([2, 1, 5])) == [2, 2]
}

test "a chute gets just what it's given, and a spare that nobody gets is idle" {
  expect assign(3, [0, none, 1], wave_of([9, 1, 9])) == [1, 1, 2]
  expect assign(3, [0, none, 1], wave_of([9, 0, 0])) == [2, none, none]
  expect assign(2, [none], []) == [none, none]
}

test "a bad label, or one for a chute that doesn't exist, earns no spare" {
  good = Parcel { length: 300, chute: 0 }
  parcels = [Parcel { ..good, label: :damaged }, Parcel { ..good, label: :double }]
  expect assign(1, [none], parcels) == [none]
  expect assign(1, [none], [Parcel { ..good, chute: 1 }]) == [none]
}

type Few = Int where 0 <= it <= 6

// Another way to the same answer: each chute bids its parcels over 1, 2, 3 and so on, and the
// highest bids win. 60 is a multiple of all the divisors.
test "the spares that aren't given go to the highest bids" (
  drawn: [Few?; 5],
  rest: Few,
  offered: List<(Few, Label)>,
) {
  given = drawn[..].map(count => count.map(it => Size(it)))
  parcels = offered.map(((chute, label)) => Parcel { length: 300, chute, label })
  var served = List<Size>(), bids = List<(Int, Size)>()
  for chute, fixed in given {
    demand = offered.count(each => each.0 == chute and each.1 is :clear)
    if fixed is some(count) {
      served.grow_by(count, chute)
    } else if demand > 0 {
      for divisor in 1..=6 { bids.push((-60 * demand / divisor, chute)) }
    }
  }

  spares = served.size + rest
  for (_, chute) in bids.sorted().first_items(rest) { served.push(chute) }
  served.sort()
  expect assign(spares, given, parcels) == List.filled_by(spares, spare => served.get(spare))
}
