// The driver's account of each parcel.
import ./parcel { Fate, Problem, Serial }

pub port Journal {
  // The parcel has passed the reject chute, and is going round again.
  repeat_lap(serial: Serial, problem: Problem)

  // The parcel has been ordered off the loop.
  settle(serial: Serial, fate: Fate)
}

pub data Account { repeat_laps: Size = 0, fate: Fate? = none }

pub type Ledger {
  pub readonly accounts: List<Account>,  // by serial number
  pub readonly repeat_laps: List<Size>,  // by Problem
}

pub fn Ledger.new(parcels: Size) -> Ledger {
  Ledger {
    accounts: List.filled(parcels, Account {}),
    repeat_laps: List.filled(Problem.all.size, Size(0)),
  }
}

pub Ledger is Journal {
  fn repeat_lap(edit self, serial: Serial, problem: Problem) {
    @accounts[serial].repeat_laps += 1
    @repeat_laps[Int(problem)] += 1
  }

  fn settle(edit self, serial: Serial, fate: Fate) {
    // It records this fate for this parcel, and never replaces one.
    claim old @accounts[serial].fate is none and @accounts[serial].fate == fate
    claim every other, account in old @accounts { other == serial or @accounts[other] == account }

    if @accounts[serial].fate is not none { panic("the driver settled a parcel twice") }
    @accounts[serial].fate = fate
  }
}
