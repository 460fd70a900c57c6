// The command line, and how it maps to the simulation's units.
part options/refusals

import cli
import ./machine { Capacity, ChuteCount, FeedCount, Layout, SpareCount }
import ./plant { Conditions, MissPercent }
import ./simulation { Pace, Setup, SpeedChange }
import ./spares
import ./sweep { Targets }
import ./wave { Parcel, Percent, Rate }

// Simulates a loop of cross-belt carriers, and its driver, to find how hard the loop can be run.
pub data Options {
  command: Command,
  manifest: cli.File?,      // sort the parcels in this CSV file, in place of made-up ones
  parcels: Size = 20_000,   // how many parcels to make up
  long: Percent = 15,       // the percentage of them that need two carriers
  bad_labels: Percent = 1,  // the percentage with a damaged or a second label
  feeds: FeedCount = 6,     // how many feed belts there are
  chutes: ChuteCount = 40,  // how many customer chutes there are
  spares: SpareCount = 0,   // how many chutes to add, to take the overflow of busy ones
  // give this chute exactly this many spares, as in 45=3. The rest go to the busiest
  give: List<(ChuteCount, SpareCount)> = [],
  carriers: machine.CarrierCount?,  // the loop's length, if it's more than the stations need
  // this carrier is broken, and rides round empty. Carrier 1 starts at the tag reader
  broken: List<CarrierNumber> = [],
  chute_size: Capacity = 20,  // how many parcels a chute holds
  pack_time: Duration = 10s,  // how long a chute's packer takes over a parcel
  missed: MissPercent = 1,    // the percentage of readings that each sensor misses
  repeat_laps: Size = 2,      // how many extra laps a parcel gets before it's rejected
  seed: Int = 1,              // the same seed gives the same run
}

pub Options is cli.Cli {
  command as "COMMAND",
  long as "--long PERCENT",
  bad_labels as "--bad-labels PERCENT",
  give as "--give CHUTE=COUNT",
  missed as "--missed PERCENT"
}

pub type Command =
  | run(RunOptions)      // sort the parcels at one speed and rate, and report what became of them
  | sweep(SweepOptions)  // find the highest rate that the loop can take at each speed

pub data RunOptions {
  rate: Rate = 9000,                     // how many parcels arrive in an hour
  speed: CruisingMetersPerSecond = 2.5,  // the loop's speed, in meters a second
  ledger: Bool = false,                  // print a CSV row for each parcel, in place of the summary
  by_chute: Bool = false,                // print a CSV row for each chute, in place of the summary
  // ask for a new speed at this time, as in 90s=1.2. 0 stops the loop
  change: List<(Duration, AnyMetersPerSecond)> = [],
} where not (ledger and by_chute), "--ledger and --by-chute can't be used together"

pub RunOptions is cli.Cli { speed as "--speed M/S", change as "--change TIME=M/S" }

pub fn RunOptions.pace(self) -> Pace {
  claim if succeeds { result.speed == @speed.units and result.rate == @rate }

  changes = @change
    .sorted_by(((time, _)) => time)
    .map(((time, speed)) => SpeedChange { tick: ticks(time), speed: speed.units })
  check_last_change(changes)
  Pace { speed: @speed.units, rate: @rate, changes }
}

pub data SweepOptions {
  max_wait: Duration = 60s,  // the longest that a parcel may wait to get on the loop
  // the percentage of parcels that may be rejected despite a good label
  max_rejects: Percent = 0.5,
}

pub SweepOptions is cli.Cli { max_rejects as "--max-rejects PERCENT" }

pub fn SweepOptions.targets(self) -> Targets {
  claim result.max_wait == @max_wait.ms() / 5 and result.max_rejects == @max_rejects

  Targets { max_wait: @max_wait.ms() / machine.tick_ms, max_rejects: @max_rejects }
}

// A speed as it's typed. Its `units` are the millimeters a second that machine.Speed counts.
pub type MetersPerSecond = Decimal(3)

// Neither of these narrows the other, or a refusal would give the wider one's range.
pub type AnyMetersPerSecond = MetersPerSecond where 0 <= it <= 3
pub type CruisingMetersPerSecond = MetersPerSecond where 0.5 <= it <= 3

// It has no upper limit, so that any number that's too high is refused with the loop's own count.
pub type CarrierNumber = Int where it >= 1

pub fn Options.setup(self, parcels: [Parcel]) -> Setup {
  // The run gets each of these as it was given, however large it is.
  claim if succeeds {
    layout = result.conditions.layout
    layout.feeds == @feeds
      and layout.chutes == @chutes
      and layout.spares.size == @spares
      and layout.chute_capacity == @chute_size
      and (@carriers is none or layout.carriers == @carriers)
  }

  claim if succeeds {
    result.conditions.missed == @missed
      and result.conditions.seed == @seed
      and result.conditions.pack_ticks == @pack_time.ms().ceil_div(5)
      and result.max_repeat_laps == @repeat_laps
  }

  // Just the carriers that are named are broken. None is named twice, and at least one works.
  claim if succeeds {
    layout = result.conditions.layout
    every carrier in 0..layout.carriers { layout.broken.has(carrier) == @broken.has(carrier + 1) }
      and @broken.all(number => number <= layout.carriers)
      and layout.broken.size == @broken.size
      and @broken.size < layout.carriers
  }

  // No run starts with a parcel that could never get on.
  claim if succeeds and parcels.any(parcel => parcel.length > 500) {
    result.conditions.layout.has_working_pair()
  }

  layout = @layout(parcels)
  check_long_parcels(layout, parcels)
  conditions = Conditions { layout, missed: @missed, seed: @seed, pack_ticks: ticks(@pack_time) }
  Setup { conditions, max_repeat_laps: @repeat_laps }
}

// The same setup as a run's, but a sweep asks more of its wave.
pub fn Options.sweep_setup(self, parcels: [Parcel], targets: Targets) -> Setup {
  check_has_parcels(parcels)
  setup = @setup(parcels)
  check_chutes(setup.conditions.layout, parcels, targets)
  setup
}

fn Options.layout(self, parcels: [Parcel]) -> Layout {
  // Each of these can refuse, so their order decides which of several mistakes is reported.
  carriers = @carrier_count()
  given = @given_spares()
  broken = @broken_carriers(carriers)

  Layout {
    feeds: @feeds,
    chutes: @chutes,
    spares: spares.assign(@spares, given, parcels),
    carriers,
    broken,
    chute_capacity: @chute_size,
  }
}

// A time on the command line is never negative.
fn ticks(time: Duration) -> Size { time.ms().ceil_div(machine.tick_ms) }
