// The controller. Its scan cycle runs once a tick, and sees the sorter only through Hardware.
import ./feeds { Feeds }
import ./hardware { Hardware }
import ./machine { Layout, Speed, travel_per_tick }
import ./motion { Plan }
import ./odometer { Odometer }
import ./orders
import ./ring { Ring }

pub type Driver {
  layout: Layout,
  plan: Plan,
  odometer: Odometer,
  ring: Ring,
  feeds: Feeds,
  now: Size = 0,
  last_travel: Int = 0,  // how far the loop was told to go in the last tick
}

pub fn Driver.new(layout: Layout, speed: Speed) -> Driver {
  Driver {
    layout,
    plan: Plan.new(speed),
    odometer: Odometer.new(layout.carriers),
    ring: Ring.new(layout.carriers),
    feeds: Feeds.new(layout.feeds),
  }
}

pub fn Driver.request_speed(edit self, speed: Speed) { @plan.request_speed(speed) }

pub fn Driver.tick(edit self) {
  @odometer.update(@last_travel, Hardware.read_tag())
  @feeds.poll(@now)
  while @odometer.take_step() { @step() }

  speed = @plan.speed()
  Hardware.drive(speed)
  @last_travel = travel_per_tick(speed)
  @plan.advance()
  @now += 1
}

// Moves the ring on by a position, and serves each station.
fn Driver.step(edit self) {
  @ring.advance()

  // If the driver isn't sure where the carriers are, it leaves them all alone.
  if @odometer.overshoot() is some(overshoot) {
    for feed in 0..@layout.feeds { @merge(feed, overshoot) }
  }
}

// If this feed has a parcel ready, and there's room for it, times the two to meet.
fn Driver.merge(edit self, feed: Size, overshoot: Int) {
  length = @feeds.ready(feed) else return
  transmitter = machine.feed_transmitter(feed)
  is_long = length > machine.max_single_length
  if not @ring.has_room(transmitter, is_long) { return }
  meeting = orders.ticks_to_station(@plan, overshoot, is_long) else return

  @ring.reserve(transmitter, is_long)
  orders.send(@ring, transmitter, meeting - machine.load_ticks / 2, :load)
  @feeds.launch(feed, meeting - machine.launch_ticks(length))
}
