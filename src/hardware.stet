// All that the driver can sense and command. A sensor that misses a reading gives none.
import ./machine { Speed }

pub port Hardware {
  // Sets the loop's speed for the coming tick.
  drive(speed: Speed)

  // The carrier that passed the tag reader in the last tick.
  read_tag() -> Size?
}
