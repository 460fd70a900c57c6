// The controller. Its scan cycle runs once a tick, and sees the sorter only through Hardware.
import ./feeds { Feeds }
import ./hardware { Hardware }
import ./machine { Layout, Speed, travel_per_tick }
import ./motion { Plan }
import ./odometer { Odometer }
import ./ring { Ring }

pub type Driver {
  plan: Plan,
  odometer: Odometer,
  ring: Ring,
  feeds: Feeds,
  now: Size = 0,
  last_travel: Int = 0,  // how far the loop was told to go in the last tick
}

pub fn Driver.new(layout: Layout, speed: Speed) -> Driver {
  Driver {
    plan: Plan.new(speed),
    odometer: Odometer.new(layout.carriers),
    ring: Ring.new(layout.carriers),
    feeds: Feeds.new(layout.feeds),
  }
}

pub fn Driver.request_speed(edit self, speed: Speed) { @plan.request_speed(speed) }

pub fn Driver.tick(edit self) {
  @odometer.update(@last_travel, Hardware.read_tag())
  @feeds.poll(@now)
  while @odometer.take_step() { @ring.advance() }

  speed = @plan.speed()
  Hardware.drive(speed)
  @last_travel = travel_per_tick(speed)
  @plan.advance()
  @now += 1
}
