// The reasons to refuse a command that std/cli can't see, since they depend on several options or
// on the wave. They're in the order that they're checked.
part of options

pub data Invalid { message: LogLine }

// Only a run has changes.
fn check_last_change(changes: [SpeedChange]) {
  if changes.last() is some(last) and last.speed < simulation.min_cruising_speed {
    fail Invalid { message: "the last --change has to be to at least 0.5, so that the run can end" }
  }
}

// Only a sweep checks this.
fn check_has_parcels(parcels: [Parcel]) {
  if parcels.is_empty() {
    fail Invalid { message: "a sweep needs at least one parcel" }
  }
}

// How many carriers the loop has, if there's room on it for all the stations.
fn Options.carrier_count(self) -> machine.CarrierCount {
  all_chutes = ChuteCount.of(@chutes + @spares)
    else fail Invalid { message: "--chutes and --spares can come to at most {machine.max_chutes}" }

  fewest = machine.fewest_carriers(@feeds, all_chutes)
  carriers = @carriers else fewest
  if carriers < fewest {
    fail Invalid { message: "these feeds and chutes need at least {fewest} carriers" }
  }

  carriers
}

// How many spares --give asks for, for each ordinary chute. It's none for one that isn't named.
fn Options.given_spares(self) -> List<Size?> {
  var given = List<Size?>.filled(@chutes, none)
  for (number, count) in @give {
    if number > @chutes {
      fail Invalid { message: "--give names chute {number}, but --chutes is {@chutes}" }
    }

    if given[number - 1] is not none {
      fail Invalid { message: "--give names chute {number} twice" }
    }

    given[number - 1] = count
  }

  total = given.sum(count => count else 0)
  if total > @spares {
    fail Invalid { message: "--give comes to {total} in all, but --spares is {@spares}" }
  }

  given
}

// The carriers that --broken names, counting from 0, on a loop that has this many.
fn Options.broken_carriers(self, carriers: Size) -> Set<Size> {
  if @broken.first_where(number => number > carriers) is some(number) {
    fail Invalid {
      message: "--broken names carrier {number}, but the loop has {carriers} carriers",
    }
  }

  var broken = Set<Size>()
  for number in @broken {
    if not broken.add(number - 1) {
      fail Invalid { message: "--broken names carrier {number} twice" }
    }
  }

  if broken.size == carriers {
    fail Invalid { message: "--broken leaves no carrier working" }
  }

  broken
}

// A long parcel with no pair of carriers would wait at its feed forever, and the run would never
// end.
fn check_long_parcels(layout: Layout, parcels: [Parcel]) {
  if not layout.has_working_pair()
      and parcels.any(parcel => machine.needs_two_carriers(parcel.length)) {
    fail Invalid { message: "a long parcel needs two adjacent carriers, and --broken leaves none" }
  }
}

// Only a sweep checks this. Strays, which have no chute on the loop, load no packer and don't count
// against the targets, so many would inflate the rate that it finds.
fn check_chutes(layout: Layout, parcels: [Parcel], targets: Targets) {
  // It fails just when over max_rejects percent of the parcels have no chute.
  claim fails
    == (parcels.count(parcel => parcel.chute >= layout.chutes) * 100_00
      > targets.max_rejects.units * parcels.size)

  strays = parcels.count(parcel => parcel.chute >= layout.chutes)
  if not targets.is_over_max_rejects(strays, parcels.size) { return }

  highest = parcels.max_by(parcel => parcel.chute) else panic("there's at least one stray")
  var message: LogLine = "the loop has no chute for {strays} of the {parcels.size} parcels, which"
  message.add(" is more than --max-rejects allows. The manifest names chutes up to")
  message.add(" {highest.chute + 1}, so check --chutes")
  fail Invalid { message }
}
