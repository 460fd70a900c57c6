// A feed takes the next parcel that has arrived, runs it past an eye, and holds it at a gate.
part of plant

// From the eye to the gate, which is more than the longest parcel.
const measuring_run = 1300 * mm
const measuring_ticks = measuring_run / belt_travel_per_tick

// Gives each parcel that has arrived to the feed that's been idle the longest.
fn Plant.fill_feeds(edit self) {
  while @now >= @next_arrival and @taken < @parcels.size {
    feed = @idle_feeds.pop_front() else return
    @on_feed[feed] = @taken
    @taken += 1
    @next_arrival = wave.arrival(@taken, @rate)
    @measure(feed, 1)
  }
}

// Runs the feed's parcel from the eye to the gate, starting after this delay.
fn Plant.measure(edit self, feed: Size, delay: Int) {
  if not @misses() {
    length = @parcels[@on_feed[feed]].length * mm
    @schedule(delay, :eye_changes(feed))
    @schedule(delay + length.ceil_div(belt_travel_per_tick), :eye_changes(feed))
  }

  @schedule(delay + measuring_ticks, :reaches_gate(feed))
}

fn Plant.run_back(edit self, feed: Size) {
  @clear_gate(feed)
  @measure(feed, measuring_ticks)
}

fn Plant.launch_after(edit self, feed: Size, delay: Size) {
  @clear_gate(feed)
  if @breach is not none { return }

  parcel = @on_feed[feed]
  @schedule(delay, :leaves_gate(feed))
  @schedule(delay + machine.launch_ticks(@parcels[parcel].length), :merges(feed, @trips.size))
  @trips.push(Trip { parcel })
}

fn Plant.clear_gate(edit self, feed: Size) {
  if (@signals.gates & feed_bit(feed)) == 0 { @record_breach(:no_parcel_at_gate) }
  @signals.gates &= ~feed_bit(feed)
}
