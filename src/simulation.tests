import random
import ./machine { Layout, Length }
import ./parcel { Problem }
import ./plant { MissPercent }
import ./wave { Label, Mix }

// The shortest loop for three feeds, five chutes and these spares, so that the stations are as
// tight as can be. With no spares, it has 37 carriers.
fn small(
  missed: MissPercent = 0,
  seed: Int = 1,
  chute_capacity: Int = 100,
  pack_ticks: Size = 1,
  spares: [Size?] = [],
  broken: Set<Size> = Set(),
  max_repeat_laps: Size = 2,
) -> Setup {
  carriers = small_carriers(spares)
  layout = Layout { feeds: 3, chutes: 5, spares, carriers, broken, chute_capacity }
  Setup { conditions: Conditions { layout, missed, seed, pack_ticks }, max_repeat_laps }
}

fn small_carriers(spares: [Size?]) -> Int { machine.fewest_carriers(3, 5 + spares.size) }

// Every carrier of the small loop with no spares, apart from these.
fn all_but(working: [Size]) -> Set<Size> {
  Set.of(List.filled_by(small_carriers([]), at => Size(at)).filter(each => not working.has(each)))
}

// A loop with one chute that never fills, so that only the feeds hold parcels up.
fn one_chute(feeds: machine.FeedCount, carriers: machine.CarrierCount) -> Setup {
  layout = Layout { feeds, chutes: 1, carriers }
  conditions = Conditions { layout, missed: 0, seed: 1, pack_ticks: 1 }
  Setup { conditions, max_repeat_laps: 0 }
}

fn at_top_speed(rate: Rate) -> Pace { Pace { speed: 3000, rate } }

// Parcels arrive far faster than the loop can take them.
const rush = at_top_speed(100_000)
const all_at_once = at_top_speed(Int.max_value())

fn fates(run: Run) -> List<(Fate, Size)> { run.outcomes.map(each => (each.fate, each.repeat_laps)) }

test "each kind of label has its own fate" {
  parcels = [
    Parcel { length: 100, chute: 4 },
    Parcel { length: 1200, chute: 1 },
    Parcel { length: 500, chute: 0, label: :damaged },
    Parcel { length: 501, chute: 0, label: :double },
    Parcel { length: 300, chute: 5 },
  ]
  done = run(small(), parcels, rush)
  expect fates(done) == [
    (:delivered(4), 0),
    (:delivered(1), 0),
    (:rejected(:no_read), 2),
    (:rejected(:conflicting), 0),
    (:rejected(:unknown_chute), 0),
  ]
  expect done.repeat_laps.sum() == 2 and done.repeat_laps[Int(Problem.no_read)] == 2
  expect done.carriers_loaded == 1 + 2 + 3 + 2 + 1
}

test "an empty wave takes no time" { expect run(small(), [], at_top_speed(1)).ticks == 0 }

test "parcels from all the feeds at once get no more than a chute's places" {
  parcels = List.filled(12, Parcel { length: 300, chute: 3 })
  done = run(small(chute_capacity: 4, pack_ticks: 1_000_000), parcels, rush)
  expect fates(done).count(fate => fate == (:delivered(3), 0)) == 4
  expect fates(done).count(fate => fate == (:rejected(:chute_full), 2)) == 8
}

test "a parcel is delivered on a later lap, once its chute has room" {
  parcels = List.filled(2, Parcel { length: 300, chute: 3 })
  done = run(small(chute_capacity: 1, pack_ticks: 1000), parcels, at_top_speed(3600))
  expect fates(done) == [(:delivered(3), 0), (:delivered(3), 1)]
}

test "a parcel takes the first of its chutes with room, and the lower of a facing pair" {
  // Chute 4 faces its first spare, and two more face each other beyond an idle one and chute 0's.
  setup = small(chute_capacity: 1, pack_ticks: 1_000_000, spares: [4, none, 0, 4, 4])
  length = each(300, 900)
  done = run(setup, List.filled(5, Parcel { length, chute: 4 }), at_top_speed(1000))
  expect fates(done) == [
    (:delivered(4), 0),
    (:delivered(5), 0),
    (:delivered(8), 0),
    (:delivered(9), 0),
    (:rejected(:chute_full), 2),
  ]
  expect done.repeat_laps[Int(Problem.chute_full)] == 2
}

test "a label never names a spare, whether it's idle or not" {
  parcels = [Parcel { length: 300, chute: 5 }, Parcel { length: 300, chute: 6 }]
  done = run(small(spares: [0, none]), parcels, at_top_speed(1000))
  expect fates(done) == [(:rejected(:unknown_chute), 0), (:rejected(:unknown_chute), 0)]
}

test "parcels from all the feeds at once get no more than the places of a chute and its spares" {
  parcels = List.filled(12, Parcel { length: 300, chute: 3 })
  setup = small(chute_capacity: 3, pack_ticks: 1_000_000, spares: [3, 3])
  done = run(setup, parcels, rush)
  for chute in [3, 5, 6] {
    expect fates(done).count(fate => fate == (:delivered(chute), 0)) == 3
  }

  expect fates(done).count(fate => fate == (:rejected(:chute_full), 2)) == 3
}

test "with nothing in the way, every parcel is delivered on its first lap, at any steady speed" {
  speed = each(500, 1234, 3000)
  parcels = wave.generate(40, Mix { long: 50, bad_labels: 0 }, 5, 1)
  done = run(small(), parcels, Pace { ..rush, speed })
  expect fates(done) == parcels.map(parcel => (Fate.delivered(parcel.chute), Size(0)))
}

test "one working carrier takes a parcel on each lap, while all the feeds compete for it" {
  working = each(0, 17, 36)
  parcels = wave.generate(9, Mix { long: 0, bad_labels: 0 }, 5, 1)
  done = run(small(broken: all_but([working])), parcels, all_at_once)
  expect fates(done) == parcels.map(parcel => (Fate.delivered(parcel.chute), Size(0)))

  // A lap is 37 carriers. The first parcel may wait up to a lap, and the last has a way to ride.
  expect done.carriers_loaded == 9 and 8 * 37 < done.carriers_passed < 10 * 37
}

test "a long parcel gets the only working pair in its turn, even across the seam" {
  lead = each(0, 17, 36)
  place = each(0..3)
  setup = small(broken: all_but([lead, (lead + 1) % 37, 9, 26]))
  parcels = List.filled_by(40, index => Parcel {
    length: if index == 3 + place { 900 } else { 300 },
    chute: 0,
  })

  // The short parcels need ten laps, and could take a carrier of the pair on every one.
  done = run(setup, parcels, all_at_once)
  lap = 37 * machine.pitch / machine.travel_per_tick(3000)
  expect done.delivered() == 40 and done.outcomes[3 + place].wait < 4 * lap
}

test "the loop can stop with orders on their way, and start again" {
  changes = [SpeedChange { tick: 100, speed: 0 }, SpeedChange { tick: 4000, speed: 3000 }]
  parcels = wave.generate(40, Mix { long: 50, bad_labels: 0 }, 5, 1)
  done = run(small(), parcels, Pace { ..rush, changes })
  expect done.outcomes.map(each => each.fate) == parcels.map(parcel => Fate.delivered(parcel.chute))
  expect done.ticks > run(small(), parcels, rush).ticks + 3000
}

test "a stop begins 5.12 s after it's asked for, and the carriers that pass are counted" {
  // A long parcel ends the run halfway between two carriers, where slip can't change the count.
  parcels = [Parcel { length: 900, chute: 0 }]
  pace = Pace { speed: 1000, rate: 1 }
  steady = run(small(), parcels, pace)
  expect steady.carriers_passed == steady.ticks * 5 / 700

  // The ramps cancel out, so a stop of 1,000 ticks costs just that, unless it begins too late.
  stop_at = each(0, steady.ticks - 1100, steady.ticks - 1024)
  changes = [
    SpeedChange { tick: stop_at, speed: 0 },
    SpeedChange { tick: stop_at + 1000, speed: 1000 },
  ]
  delay = run(small(), parcels, Pace { ..pace, changes }).ticks - steady.ticks
  if stop_at == 0 {
    expect (delay - 1000).abs() <= 5
  } else {
    expect (delay > 0) == (stop_at + 1024 < steady.ticks)
  }
}

test "at a crawl nothing can be timed, so parcels go round until the loop speeds up" {
  changes = [SpeedChange { tick: 0, speed: 300 }, SpeedChange { tick: 40_000, speed: 2000 }]
  parcels = [Parcel { length: 300, chute: 0 }, Parcel { length: 900, chute: 1, label: :double }]
  done = run(small(max_repeat_laps: 0), parcels, Pace { ..rush, speed: 1000, changes })
  expect fates(done) == [(:delivered(0), 2), (:rejected(:conflicting), 2)]
}

test "when most readings are missed, parcels go round for each of the reasons" {
  parcels = wave.generate(60, Mix { long: 50, bad_labels: 0 }, 5, 1)
  done = run(small(missed: 70, chute_capacity: 1, max_repeat_laps: 50), parcels, rush)
  expect done.outcomes.map(each => each.fate) == parcels.map(parcel => Fate.delivered(parcel.chute))
  for problem in Problem.all {
    expect (done.repeat_laps[Int(problem)] == 0) == problem.is_permanent
  }
}

test "a long parcel at the last feed isn't starved by the short ones before it" {
  parcels = wave.generate(300, Mix { long: 15, bad_labels: 0 }, 1, 1)
  done = run(one_chute(feeds: 6, carriers: 50), parcels, Pace { ..rush, speed: 1500 })

  // They all arrive at about once, so a parcel that's starved waits far longer than the next.
  for index in 1..parcels.size {
    expect done.outcomes[index - 1].wait < done.outcomes[index].wait + 15 * machine.ticks_per_second
  }
}

// Offers all these parcels at once, to a loop with one chute that never fills. Returns the most
// carriers that passed between a parcel getting on and the one before it doing so.
fn worst_overtaking(feeds: machine.FeedCount, parcels: [Parcel]) -> Int {
  done = run(one_chute(feeds, machine.fewest_carriers(feeds, 1)), parcels, all_at_once)
  waits = done.outcomes.map(each => each.wait)
  ticks = List.filled_by(waits.size - 1, index => waits[index] - waits[index + 1]).max() else 0
  ticks * machine.travel_per_tick(3000) / machine.pitch
}

test "a long parcel at one of 32 feeds doesn't wait for the whole backlog" {
  // A lap is 173 carriers, and the wave fills 1,500.
  parcels = wave.generate(1000, Mix { long: 50, bad_labels: 0 }, 1, 1)
  expect worst_overtaking(32, parcels) < 500
}

type Share = Int where 0 <= it <= 100

test "however many feeds there are, a parcel waits its turn and not for the backlog" (
  feeds: machine.FeedCount,
  long: Share,
  seed: Int,
) {
  set_time_limit(120s)
  var rng = random.new(seed)
  parcels = List.filled_by(25 * feeds, _ => Parcel {
    length: if rng.below(100) < long { 900 } else { 300 },
    chute: 0,
  })

  // Each feed may have a turn first, which takes two carriers and can strand a third. Carriers may
  // also have to come all the way past the feeds, for the feed's last parcel and then for this one.
  way_past_feeds = machine.feed_transmitter(feeds)
  expect worst_overtaking(feeds, parcels) <= 3 * feeds + 2 * way_past_feeds
}

type Chute = Int where 0 <= it <= 5  // No label can name chute 5, even if it's a spare.
type Served = Int where 0 <= it <= 4
type Spares = List<Served?> where it.size <= 6
type Offered = List<(Length, Chute, Label)> where it.size <= 30
type Ticks = Int where 0 <= it <= 3000
type Capacity = Int where 1 <= it <= 3
type Carrier = Int where 0 <= it < 36

// The plant judges every order and landing, and `run` checks the accounts.
test "no wave, speed change or missed reading makes the driver break a rule" (
  offered: Offered,
  drawn_spares: Spares,
  dead_belts: u64,
  working_pair: Carrier,
  speeds: [(Ticks, Speed); 3],
  first: CruisingSpeed,
  last: CruisingSpeed,
  missed: MissPercent,
  capacity: Capacity,
  pack_ticks: Ticks,
  seed: Int,
) {
  var changes = List<SpeedChange>(), tick = 0
  for (duration, speed) in speeds {
    changes.push(SpeedChange { tick, speed })
    tick += duration
  }

  changes.push(SpeedChange { tick, speed: last })
  parcels = offered.map(((length, chute, label)) => Parcel { length, chute, label })
  spares = if each(false, true) { drawn_spares.map(spare => spare.map(it => Size(it))) } else { [] }

  // Any carriers may be broken, but for one pair, without which a long parcel couldn't get on.
  dead = each(0, dead_belts) & ~(u64(3) << working_pair)
  carriers = List.filled_by(small_carriers(spares), carrier => Size(carrier))
  broken = Set.of(carriers.filter(carrier => ((dead >> carrier) & 1) == 1))
  setup = small(missed, seed, capacity, pack_ticks, spares, broken)
  done = run(setup, parcels, Pace { ..rush, speed: first, changes })
  for index, outcome in done.outcomes {
    parcel = parcels[index]
    match outcome.fate {
      :delivered(chute) => {
        expect parcel.label is :clear
        expect if chute < 5 { chute == parcel.chute } else { spares[chute - 5] == parcel.chute }
      }
      :rejected(:conflicting) => expect parcel.label is :double
      :rejected(:unknown_chute) => expect parcel.chute == 5
      :rejected(_) => expect outcome.repeat_laps >= 2
    }
  }

  expect done.repeat_laps.sum() == done.outcomes.sum(each => each.repeat_laps)
}

test "accounts that differ from the trips in any way are refused" {
  account = Account { fate: :delivered(1), repeat_laps: 1 }
  trip = Trip { parcel: 0, merged_at: 7, landing: :customer(1), repeat_laps: 1 }
  expect reconcile([account], [trip], 1)
    == [Outcome { fate: :delivered(1), repeat_laps: 1, wait: 7 }]
  expect reconcile([account], [], 1) is none
  expect reconcile([account, account], [trip, trip], 1) is none
  expect reconcile([Account { ..account, fate: none }], [trip], 1) is none
  expect reconcile([account], [Trip { ..trip, landing: :reject }], 1) is none
  expect reconcile([account], [Trip { ..trip, landing: :customer(0) }], 1) is none
  expect reconcile([account], [Trip { ..trip, repeat_laps: 0 }], 1) is none
}
