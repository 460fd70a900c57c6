import ./machine { Layout }
import ./plant { Conditions, MissPercent, Plant }
import ./wave { Parcel }

test "each feed's parcel is measured to the next 10 mm, however often the eye misses" (
  lengths: [Length; 3],
  missed: MissPercent,
  seed: Int,
) {
  conditions = Conditions { layout: Layout { feeds: 3, chutes: 1, carriers: 40 }, missed, seed }
  var plant = Plant.new(conditions, lengths.map(length => Parcel { length, chute: 0 }), 100_000)
  var feeds = Feeds.new(3)
  while [0, 1, 2].any(feed => feeds.ready(feed) is none) {
    now = plant.now
    with Hardware = edit plant { feeds.poll(now) }
    plant.advance()
    expect plant.breach is none
  }

  for feed, length in lengths { expect feeds.ready(feed) == length.round_up(10) }
}
