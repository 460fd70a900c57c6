// All that the driver can sense and command. A sensor that misses a reading gives none.
import ./machine { Side, Speed }

// Each word has a bit for each feed.
pub data FeedSignals {
  eyes: u64 = 0,   // a parcel is blocking the eye. The eye sees all of a parcel, or none of it
  gates: u64 = 0,  // a parcel is standing at the gate
}

pub fn feed_bit(feed: Size) -> u64 { u64(1) << feed }

// A nudge moves the belt this far to the right.
pub type Motion = load | nudge(Int) | discharge(Side)

// The carrier counts `delay` ticks, and then runs its belt.
pub data Order { carrier: Size, delay: Size, motion: Motion }

// A label may name a chute that doesn't exist.
pub type Scan = no_read | label(chute: Size) | several_labels

pub port Hardware {
  // Sets the loop's speed for the coming tick.
  drive(speed: Speed)

  // The carrier that passed the tag reader in the last tick.
  read_tag() -> Size?

  read_feeds() -> FeedSignals

  // Runs the parcel at the gate back, and past the eye again.
  remeasure(feed: Size)

  // Sends the parcel at the gate onto the loop, starting in `delay` ticks. The nth parcel to be
  // launched has the serial number n.
  launch(feed: Size, delay: Size)

  // Sends an order from the transmitter at this position.
  transmit(position: Size, order: Order)

  // Reads the parcel that's under the scanner.
  scan() -> Scan

  // How far right of its belt's middle that parcel is.
  gauge() -> Int?

  // How many parcels this chute's packer has taken out so far.
  count_packed(chute: Size) -> Size?
}
