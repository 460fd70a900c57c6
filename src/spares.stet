// Chooses, before a run, the ordinary chute that each spare serves.
import ./wave { Parcel }

// `given` has an item for each ordinary chute: how many spares it has to get, or none if that's
// left to demand. Returns the chute that each spare serves, in order, with the idle ones last.
pub fn assign(spares: Size, given: [Size?], parcels: [Parcel]) -> List<Size?> {
  require given.sum(count => count else 0) <= spares
  claim result.size == spares

  // A chute gets just what it was given.
  claim every chute, fixed in given {
    fixed is none or result.count(served => served == chute) == fixed
  }

  // No spare is left idle while a chute that could have had it has parcels.
  claim if result.has(none) { not parcels.any(parcel => earns_spares(parcel, given)) }

  var serves = List<Size?>()
  counts = share_out(spares, given, parcels)
  for chute, count in counts {
    invariant serves.size == counts[..chute].sum() and not serves.has(none)
    invariant every other in 0..counts.size {
      serves.count(served => served == other) == if other < chute { counts[other] } else { 0 }
    }

    serves.grow_by(count, chute)
  }

  serves.grow_to(spares, none)
  serves
}

spec fn earns_spares(parcel: Parcel, given: [Size?]) -> Bool {
  parcel.label is :clear and parcel.chute < given.size and given[parcel.chute] is none
}

// How many spares each ordinary chute gets.
fn share_out(spares: Size, given: [Size?], parcels: [Parcel]) -> List<Size> {
  require given.sum(count => count else 0) <= spares
  claim result.size == given.size and result.sum() <= spares
  claim every chute, fixed in given { fixed is none or result[chute] == fixed }
  claim if result.sum() < spares { not parcels.any(parcel => earns_spares(parcel, given)) }

  var demand = List.filled(given.size, Size(0))
  for index, parcel in parcels {
    invariant every earlier in parcels[..index] {
      if earns_spares(earlier, given) { demand[earlier.chute] > 0 }
    }

    invariant every chute, fixed in given { fixed is none or demand[chute] == 0 }

    if parcel.is_deliverable(given.size) and given[parcel.chute] is none {
      demand[parcel.chute] += 1
    }
  }

  var counts: List<Size> = given.map(count => count else 0)
  for handed_out in counts.sum()..spares {
    invariant counts.sum() == handed_out

    chute = busiest(demand, counts) else break
    counts[chute] += 1
  }

  counts
}

// The chute with the most parcels per chute, counting itself and its spares, and the lowest in a
// tie. It's none if there are no parcels. Shares are compared by multiplying, so none is rounded.
fn busiest(demand: [Size], spares: [Size]) -> Size? {
  require spares.size == demand.size
  claim (result is none) == demand.all(parcels => parcels == 0)
  claim if result is some(found) {
    found < demand.size
      and demand[found] > 0
      and every other in 0..demand.size { is_ahead(demand, spares, found, other) }
  }

  var best = 0
  for chute, parcels in demand {
    invariant best <= chute and best < demand.size or demand.is_empty()

    if parcels * (1 + spares[best]) > demand[best] * (1 + spares[chute]) { best = chute }
  }

  if (try demand.get(best)) > 0 { best } else { none }
}

// Whether a chute has more parcels per chute than another, or as many and no higher a number.
spec fn is_ahead(demand: [Size], spares: [Size], chute: Int, other: Int) -> Bool {
  lead = demand[chute] * (1 + spares[other]) - demand[other] * (1 + spares[chute])
  lead > 0 or lead == 0 and chute <= other
}
