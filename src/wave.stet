// The parcels that are offered to the sorter, and when.
import random
import ./machine { ChuteCount, Length, max_length, max_single_length, min_length, ticks_per_second }

// A reused box can have an old label beside the new one.
pub type Label = clear | damaged | double

pub data Parcel { length: Length, chute: Size, label: Label = :clear }

// Whether any sorter with this many chutes could deliver it.
pub fn Parcel.is_deliverable(self, chutes: Int) -> Bool { @label is :clear and @chute < chutes }

// Parcels an hour.
pub type Rate = Int where it >= 1

pub const ticks_per_hour = 3600 * ticks_per_second

// The tick at which the parcel with this index arrives. They come evenly spaced.
pub fn arrival(index: Size, rate: Rate) -> Int { index * ticks_per_hour / rate }

pub type Percent = Decimal(2) where 0 <= it <= 100

pub data Mix { long: Percent, bad_labels: Percent }

// Makes up parcels, which are bound for all chutes alike.
pub fn generate(count: Size, mix: Mix, chutes: ChuteCount, seed: Int) -> List<Parcel> {
  var rng = random.stream(seed, 1)
  List.filled_by(count, _ => {
    length = if is_drawn(edit rng, mix.long) {
      rng.between(max_single_length + 1, max_length)
    } else {
      rng.between(min_length, max_single_length)
    }

    fault: Label = if rng.below(2) == 0 { :damaged } else { :double }
    label: Label = if is_drawn(edit rng, mix.bad_labels) { fault } else { :clear }
    Parcel { length, chute: rng.below(chutes), label }
  })
}

fn is_drawn(edit rng: random.Rng, share: Percent) -> Bool { rng.below(100_00) < share.units }
