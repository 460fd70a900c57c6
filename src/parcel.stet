// What the driver knows about a parcel on the loop.
import ./hardware { Scan }

// Parcels are numbered from 0, in the order that they're admitted.
pub type Serial = Size

pub data Load { serial: Serial, is_long: Bool, status: Status = Status {} }

// The part of a Load that changes as the parcel goes round.
pub data Status {
  identity: Identity = :unread,
  is_centered: Bool = false,
  repeat_laps: Size = 0,
  found_chute_full: Bool = false,  // its own or a spare, on this lap
}

pub type Identity = unread | bound_for(chute: Size) | conflicting | unknown_chute

// Why a parcel reached the reject chute. Another lap can't help with a permanent problem.
pub table Problem | text: Str              | is_permanent: Bool {
  chute_full      | "chute full"           | false
  no_read         | "label not read"       | false
  off_center      | "not recentered"       | false
  not_timed       | "loop position unsure" | false
  conflicting     | "conflicting labels"   | true
  unknown_chute   | "no such chute"        | true
}

pub type Fate = delivered(chute: Size) | rejected(Problem)

// What a scan says about a parcel, on a loop with this many chutes.
pub fn identify(scan: Scan, chutes: Int) -> Identity {
  // A parcel only gets a destination from a single label that names a real chute.
  claim every chute: Size {
    (result == :bound_for(chute)) == (scan == :label(chute) and chute < chutes)
  }

  match scan {
    :no_read => :unread
    :several_labels => :conflicting
    :label(chute) => if chute < chutes { :bound_for(chute) } else { :unknown_chute }
  }
}

// Why this parcel has passed all the customer chutes.
pub fn Status.problem(self) -> Problem {
  match @identity {
    :unread => :no_read
    :conflicting => :conflicting
    :unknown_chute => :unknown_chute
    :bound_for(_) if not @is_centered => :off_center
    :bound_for(_) => if @found_chute_full { :chute_full } else { :not_timed }
  }
}

pub fn Status.is_due_for_reject(self, max_repeat_laps: Size) -> Bool {
  @problem().is_permanent or @repeat_laps >= max_repeat_laps
}
