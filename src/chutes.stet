// How much room each customer chute has. A parcel takes up a place from when it's ordered off its
// carrier, so two that are close together can't both be given the last one.
import ./hardware { Hardware }
import ./machine { Capacity, ChuteCount }

// `packed` is the latest reading of the packer's counter. If one is missed, the chute looks fuller
// than it is, and never emptier.
pub data Tally { booked: Size = 0, packed: Size = 0, turned_away: Size = 0 }

pub type Chutes { pub readonly tallies: List<Tally>, pub readonly capacity: Capacity }

pub fn Chutes.new(count: ChuteCount, capacity: Capacity) -> Chutes {
  Chutes { tallies: List.filled(count, Tally {}), capacity }
}

// Takes a place in this chute, if it has one.
pub fn Chutes.book(edit self, chute: Size) -> Bool {
  require chute < @tallies.size
  claim @tallies.size == (old @tallies).size and @capacity == old @capacity
  claim result == (old @tallies[chute].booked - @tallies[chute].packed < @capacity)
  claim @tallies[chute].booked == old @tallies[chute].booked + Int(result)
  claim @tallies[chute].turned_away == old @tallies[chute].turned_away + Int(not result)
  claim @tallies[chute].packed == old @tallies[chute].packed
    or any Hardware.count_packed(asked) returned reading {
      asked == chute and reading == @tallies[chute].packed
    }

  claim every other, tally in old @tallies { other == chute or @tallies[other] == tally }

  edit tally = @tallies[chute]
  if Hardware.count_packed(chute) is some(packed) { tally.packed = packed }
  if tally.booked - tally.packed >= @capacity {
    tally.turned_away += 1
    return false
  }

  tally.booked += 1
  true
}
