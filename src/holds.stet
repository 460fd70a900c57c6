// Lets a feed that finds no room hold empty carriers upstream, which the feeds before it
// then leave alone. Without this, they take enough carriers to keep a long parcel at the last feed
// waiting for minutes. A hold is only a courtesy: it's the ring that reserves carriers.
import ./machine { Layout }
import ./ring { Ring, next_carrier }

data Hold { lead: Size, is_long: Bool }
data Request { feed: Size, is_long: Bool }

pub type Holds {
  line: List<Request> = [],  // the feeds that found no room, with the longest waiting first
  by_feed: List<Hold?>,
  is_held: List<Bool>,  // by carrier
}

pub fn Holds.new(layout: Layout) -> Holds {
  Holds { by_feed: List.filled(layout.feeds, none), is_held: List.filled(layout.carriers, false) }
}

// Whether the carriers that a parcel would take at this position are free of holds.
pub fn Holds.allow(self, ring: Ring, position: Size, is_long: Bool) -> Bool {
  lead = ring.carrier_at(position)
  not @is_held[lead] and not (is_long and @is_held[next_carrier(lead, @is_held.size)])
}

// A feed keeps its place in the line until its parcel is launched.
pub fn Holds.join_line(edit self, feed: Size, is_long: Bool) {
  @line.push_unique(Request { feed, is_long })
}

pub fn Holds.leave_line(edit self, feed: Size) { @line.retain(request => request.feed != feed) }

// The longest waiting feed picks first. In any fixed order, a few feeds could take every free pair.
pub fn Holds.serve_line(edit self, ring: Ring) {
  for request in copy @line { @place(ring, request.feed, request.is_long) }
}

// Holds the nearest free carriers that are coming to this feed, unless it has some already.
fn Holds.place(edit self, ring: Ring, feed: Size, is_long: Bool) {
  if @by_feed[feed] is not none { return }
  for position in reverse 1..machine.feed_transmitter(feed) {
    if ring.has_room(position, is_long) and @allow(ring, position, is_long) {
      hold = Hold { lead: ring.carrier_at(position), is_long }
      @by_feed[feed] = hold
      return @mark(hold, true)
    }
  }
}

// Ends each hold whose carriers have come to its feed, whether or not the feed can use them now.
pub fn Holds.end_arrived(edit self, ring: Ring) {
  for feed in 0..@by_feed.size {
    if @by_feed[feed] is some(hold)
        and hold.lead == ring.carrier_at(machine.feed_transmitter(feed)) {
      @by_feed[feed] = none
      @mark(hold, false)
    }
  }
}

fn Holds.mark(edit self, hold: Hold, is_held: Bool) {
  @is_held[hold.lead] = is_held
  if hold.is_long { @is_held[next_carrier(hold.lead, @is_held.size)] = is_held }
}
