// Measures the parcel on each feed, by how long it blocks the feed's eye.
import ./hardware { FeedSignals, Hardware, feed_bit }
import ./machine { FeedCount, Length, belt_travel_per_tick, mm }

type Feed = unmeasured | measuring(since: Size) | measured(Length)

pub type Feeds { feeds: List<Feed>, signals: FeedSignals = FeedSignals {} }

pub fn Feeds.new(count: FeedCount) -> Feeds { Feeds { feeds: List.filled(count, Feed.unmeasured) } }

// Reads the sensors, and visits only the feeds whose signals have changed. Usually there are none.
pub fn Feeds.poll(edit self, now: Size) {
  signals = Hardware.read_feeds()
  eyes_changed = signals.eyes ^ @signals.eyes
  arrived = signals.gates & ~@signals.gates
  @signals = signals

  for_each_feed(eyes_changed, feed => {
    @feeds[feed] = if @feeds[feed] is :measuring(since) {
      :measured((now - since) * belt_travel_per_tick / mm)
    } else {
      :measuring(now)
    }
  })

  // If the eye missed a parcel, any guess at its length could put it across the wrong carriers.
  for_each_feed(arrived, feed => if @feeds[feed] is not :measured(_) { Hardware.remeasure(feed) })
}

fn for_each_feed(bits: u64, visit: fn(Size)) {
  var left = bits
  while left != 0 {
    visit(left.trailing_zeros())
    left &= left - 1
  }
}

// The length of the parcel that's ready at this feed's gate, rounded up to a tick's travel.
pub fn Feeds.ready(self, feed: Size) -> Length? {
  if (@signals.gates & feed_bit(feed)) != 0 and @feeds[feed] is :measured(length) {
    length
  } else {
    none
  }
}

pub fn Feeds.launch(edit self, feed: Size, delay: Size) {
  Hardware.launch(feed, delay)
  @feeds[feed] = :unmeasured
}
