// What the driver knows about a parcel on the loop.

// Parcels are numbered from 0, in the order that they're admitted.
pub type Serial = Size

pub data Load { serial: Serial, is_long: Bool, status: Status = Status {} }

// The part of a Load that changes as the parcel goes round.
pub data Status { repeat_laps: Size = 0 }
