test arrival {
  0, 3600    => 0
  1, 3600    => 200
  7200, 7200 => 720_000
}

test "a wave has about the mix that was asked for" {
  parcels = generate(10_000, Mix { long: 20, bad_labels: 5 }, 4, 1)
  expect 1850 <= parcels.count(parcel => parcel.length > 500) <= 2150
  expect 200 <= parcels.count(parcel => parcel.label is :damaged) <= 300
  expect 200 <= parcels.count(parcel => parcel.label is :double) <= 300
  for chute in 0..4 {
    expect 2350 <= parcels.count(parcel => parcel.chute == chute) <= 2650
  }
}

test "0% is none, and 100% is all" (seed: Int) {
  expect generate(50, Mix { long: 0, bad_labels: 100 }, 3, seed)
    .all(parcel => parcel.length <= 500 and parcel.label != :clear and parcel.chute < 3)
  expect generate(50, Mix { long: 100, bad_labels: 0 }, 3, seed)
    .all(parcel => parcel.length > 500 and parcel.label == :clear)
}
