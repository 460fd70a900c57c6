test "a long parcel takes two carriers, even across the ring's seam" {
  var ring = Ring.new(4)
  expect ring.carrier_at(1) == 3 and ring.carrier_at(0) == 0
  ring.reserve(1, true)
  expect ring.slots == [:tail, :empty, :empty, :lead(Load { serial: 0, is_long: true })]
  expect not ring.has_room(0, false) and not ring.has_room(2, true) and ring.has_room(2, false)

  ring.advance()
  expect ring.load_at(1) is none and ring.load_at(2) == Load { serial: 0, is_long: true }
  ring.release(2)
  expect ring.slots.all(slot => slot is :empty)
}

const positions = 5
type Position = Int where 0 <= it < positions
type Step = advance | reserve(Position, Bool) | release(Position)

// The model has the serial number at each position, and really moves them all along.
test "the ring agrees with a list that's shifted" (steps: List<Step>, drawn: [Position; 2]) {
  // Carrier 0 starts at position 0, and the others are upstream of it, in order.
  broken = Set.of(drawn[..each(0..=2)].map(carrier => Size(carrier)))
  var works = List.filled_by(positions, at => not broken.has((-at).floor_mod(positions)))
  var ring = Ring.new(positions, broken), admitted = 0
  var model: List<Int?> = [none, none, none, none, none]
  for step in steps {
    match step {
      :advance => {
        ring.advance()
        model = List.filled_by(positions, at => model[(at - 1).floor_mod(positions)])
        works = List.filled_by(positions, at => works[(at - 1).floor_mod(positions)])
      }
      :reserve(at, is_long) => {
        wanted: List<Int> = if is_long { [at, (at - 1).floor_mod(positions)] } else { [at] }
        is_free = wanted.all(each => works[each] and model[each] is none)
        expect ring.has_room(at, is_long) == is_free
        if is_free {
          ring.reserve(at, is_long)
          for each in wanted { model[each] = admitted }
          admitted += 1
        }
      }
      :release(at) => if ring.load_at(at) is some(load) {
        ring.release(at)
        model = model.map(serial => if serial == load.serial { none } else { serial })
      }
    }

    for at in 0..positions {
      is_lead = model[at] != model[(at + 1) % positions]
      expect ring.load_at(at)?.serial == if is_lead { model[at] } else { none }
      expect ring.has_room(at, false) == (works[at] and model[at] is none)
    }
  }
}
