// Chooses, before a run, the ordinary chute that each spare serves.
import ./wave { Parcel }

// `given` has an item for each ordinary chute: how many spares it has to get, or none if that's
// left to demand. Returns the chute that each spare serves, in order, with the idle ones last.
pub fn assign(spares: Size, given: [Size?], parcels: [Parcel]) -> List<Size?> {
  require given.sum(count => count else 0) <= spares
  claim result.size == spares

  // A chute gets just what it was given.
  claim every chute, fixed in given {
    fixed is none or result.count(served => served == chute) == fixed
  }

  var serves = List<Size?>()
  for chute, count in share_out(spares, given, parcels) { serves.grow_by(count, chute) }
  serves.grow_to(spares, none)
  serves
}

// How many spares each ordinary chute gets.
fn share_out(spares: Size, given: [Size?], parcels: [Parcel]) -> List<Size> {
  var demand = List.filled(given.size, Size(0))
  for parcel in parcels {
    if parcel.is_deliverable(given.size) and given[parcel.chute] is none {
      demand[parcel.chute] += 1
    }
  }

  var counts: List<Size> = given.map(count => count else 0)
  for _ in counts.sum()..spares {
    chute = busiest(demand, counts) else break
    counts[chute] += 1
  }

  counts
}

// The chute with the most parcels per chute, counting itself and its spares, and the lowest in a
// tie. It's none if there are no parcels. Shares are compared by multiplying, so none is rounded.
fn busiest(demand: [Size], spares: [Size]) -> Size? {
  var best: Size? = none, best_demand = 0, best_chutes = 1
  for chute, parcels in demand {
    chutes = 1 + spares[chute]
    if parcels * best_chutes > best_demand * chutes {
      best = chute
      best_demand = parcels
      best_chutes = chutes
    }
  }

  best
}
