import ./machine { Layout }
import ./parcel
import ./plant { Conditions, MissPercent }
import ./simulation { Outcome }
import ./wave { Mix }

fn small(
  pack_ticks: Size = 1,
  missed: MissPercent = 0,
  seed: Int = 1,
  spares: [Size?] = [],
  carriers: machine.CarrierCount = 30,
  broken: Set<Size> = Set(),
  max_repeat_laps: Size = 0,
) -> Setup {
  layout = Layout { feeds: 2, chutes: 2, spares, carriers, broken, chute_capacity: 2 }
  Setup { conditions: Conditions { layout, missed, seed, pack_ticks }, max_repeat_laps }
}

const usual_speed = 2000

fn at_rate(rate: Rate) -> Pace { Pace { speed: usual_speed, rate } }

test "the rate that's found meets the targets, and the next one doesn't" {
  (pack_ticks, limit) = each((1, Limit.queue), (1000, Limit.rejects))
  parcels = wave.generate(40, Mix { long: 20, bad_labels: 0 }, 2, 1)
  finding = search_speed(
    small(pack_ticks),
    parcels,
    Targets { max_wait: 1000, max_rejects: 0 },
    usual_speed,
  )
  best = finding.best else panic("some rate is slow enough")
  expect finding.limit == limit
  expect best.run == simulation.run(small(pack_ticks), parcels, at_rate(best.rate))
  expect best.run.rejected() == 0 and best.run.longest_wait() <= 1000

  next = simulation.run(small(pack_ticks), parcels, at_rate(best.rate + 100))
  expect if limit is :queue { next.longest_wait() > 1000 } else { next.rejected() > 0 }
}

test "no chute is named if the queue is the limit, even though one overflows" {
  parcels = List.filled(40, Parcel { length: 300, chute: 1 })
  finding = search_speed(
    small(pack_ticks: 1000),
    parcels,
    Targets { max_wait: 500, max_rejects: 100 },
    usual_speed,
  )
  best = finding.best else panic("some rate is slow enough")
  next = simulation.run(small(pack_ticks: 1000), parcels, at_rate(best.rate + 100))
  expect next.outcomes.any(each => each.fate == :rejected(:chute_full))
  expect finding.limit == :queue and finding.overflowing is none
}

type Ticks = Int where 0 <= it <= 4000
type Missed = MissPercent where it <= 30
type Share = Percent where it <= 30

test "the rate that's found is the highest that meets the targets, whatever chance does" (
  missed: Missed,
  pack_ticks: Ticks,
  max_wait: Ticks,
  max_rejects: Share,
  seed: Int,
) {
  set_time_limit(120s)
  setup = small(pack_ticks, missed, seed, max_repeat_laps: 1)
  parcels = wave.generate(10, Mix { long: 30, bad_labels: 10 }, 3, seed)
  targets = Targets { max_wait, max_rejects }
  finding = search_speed(setup, parcels, targets, 1000)

  // At this speed, 5,142 carriers pass in an hour.
  found_rate = finding.best?.rate else 0
  for rate in max(found_rate, 100)..=5100 by 100 {
    run = simulation.run(setup, parcels, Pace { speed: 1000, rate })
    limit = targets.missed_by_run(run, parcels, 2)
    expect (limit is none) == (rate == found_rate)
    if rate == found_rate + 100 {
      var full = [0, 0], counted = 0
      for index, outcome in run.outcomes {
        if outcome.fate == :rejected(:chute_full) { full[parcels[index].chute] += 1 }
        is_good = parcels[index].label is :clear and parcels[index].chute < 2
        if is_good and outcome.fate is :rejected(_) { counted += 1 }
      }

      is_named = limit == :rejects and 2 * full.sum() >= counted
      expect limit == finding.limit
      expect finding.overflowing == if is_named { Size(Int(full[1] > full[0])) } else { none }
    }
  }
}

test "each speed is tried with the setup as it was given" {
  setup = small(max_repeat_laps: 3)
  parcels = [Parcel { length: 300, chute: 0, label: :damaged }]
  findings = search(setup, parcels, Targets { max_wait: 1000, max_rejects: 0 }).findings
  expect findings.map(finding => finding.speed) == [1000, 1500, 2000, 2500, 3000]
  for finding in findings {
    best = finding.best else panic("one parcel never has to queue")
    expect best.run
      == simulation.run(setup, parcels, Pace { speed: finding.speed, rate: best.rate })
  }
}

test "the search stops at the carriers that pass in an hour, and at the lowest rate" {
  parcels = [Parcel { length: 300, chute: 0 }]
  easy = search_speed(small(), parcels, Targets { max_wait: 1000, max_rejects: 0 }, usual_speed)
  expect easy.best?.rate == 10_200 and easy.limit == :carriers
  impossible = search_speed(small(), parcels, Targets { max_wait: 0, max_rejects: 0 }, usual_speed)
  expect impossible.best is none and impossible.limit == :queue
}

test "a run is given up one tick past the longest wait that's allowed, and no sooner" {
  parcels = [Parcel { length: 300, chute: 0 }]
  wait = simulation.run(small(), parcels, at_rate(100)).longest_wait()
  max_wait = each(wait - 1, wait)
  finding = search_speed(small(), parcels, Targets { max_wait, max_rejects: 0 }, usual_speed)
  expect (finding.best is none) == (max_wait < wait)
}

test "ten lower rates are tried, or as many as there are down to 100" {
  (rate, tries) = each((100, 0), (200, 1), (1000, 9), (1100, 10), (1200, 10))
  (max_wait, misses) = each((1000, 0), (0, tries))
  parcels = [Parcel { length: 300, chute: 0 }]
  expect try_lower_rates(small(), parcels, Targets { max_wait, max_rejects: 0 }, at_rate(rate))
    == LowerRates { tries, misses }
}

test "the lowest rate is found if it's the only one that a packer can keep up with" {
  parcels = List.filled(8, Parcel { length: 300, chute: 0 })
  finding = search_speed(
    small(pack_ticks: 7000),
    parcels,
    Targets { max_wait: 1000, max_rejects: 0 },
    usual_speed,
  )
  expect finding.best?.rate == 100 and finding.limit == :rejects
}

fn run_of(outcomes: [Outcome]) -> Run {
  Run {
    outcomes,
    repeat_laps: [],
    turned_away: [],
    ticks: 1,
    carriers_passed: 1,
    carriers_loaded: 1,
  }
}

test "a target can be met exactly, and a bad label doesn't count against it" {
  good = Parcel { length: 300, chute: 0 }
  parcels = [good, good, Parcel { ..good, label: :damaged }, Parcel { ..good, chute: 2 }]
  rejected = Outcome { fate: :rejected(:no_read), repeat_laps: 0, wait: 10 }
  run = run_of([Outcome { ..rejected, fate: :delivered(0) }, rejected, rejected, rejected])
  expect Targets { max_wait: 10, max_rejects: 25 }.missed_by_run(run, parcels, 2) is none
  expect Targets { max_wait: 10, max_rejects: 24.99 }.missed_by_run(run, parcels, 2) == :rejects
  expect Targets { max_wait: 9, max_rejects: 25 }.missed_by_run(run, parcels, 2) == :queue
}

fn found(speed: CruisingSpeed, rate: Rate?, overflowing: Size? = none) -> Finding {
  best = rate.map(each => Trial { rate: each, run: run_of([]), has_pile_up_warning: false })
  Finding { speed, best, limit: :rejects, overflowing }
}

fn recommend_from(findings: [Finding]) -> Recommendation? {
  recommend(small(), [], Targets { max_wait: 0, max_rejects: 0 }, findings)
}

test "of the speeds that take the most, the slowest is recommended" {
  findings = [found(1000, 400), found(3000, 500), found(2000, 500), found(2500, none)]
  expect recommend_from(findings) is some(advised) and advised.speed == 2000 and advised.rate == 500
  expect recommend_from([found(1000, none)]) is none
}

test "only the recommended speed's overflowing chute is named" {
  overflowing: Size? = each(none, 44)
  failed = found(1000, none, overflowing: 1)
  findings = [failed, found(2000, 200, overflowing), found(3000, 100, overflowing: 2)]
  expect recommend_from([failed]) is none
  advised = recommend_from(findings) else panic("two of the speeds have a rate")
  expect advised.speed == 2000 and advised.rate == 200 and advised.overflowing == overflowing
}

test "a rate gets the pile-up warning if a wait is more than a twentieth of the wave" {
  wait = each(10, 11)
  run = run_of([Outcome { fate: :delivered(0), repeat_laps: 0, wait }])
  expect needs_pile_up_warning(small(), run, at_rate(3600)) == (wait == 11)
}

test "a rate gets the pile-up warning if the carriers need over a twentieth more time" {
  // The wave takes 200 ticks, and a carrier passes in 70.
  carriers_loaded = each(3, 4)
  outcome = Outcome { fate: :rejected(:no_read), repeat_laps: carriers_loaded - 1, wait: 0 }
  run = Run { ..run_of([outcome]), carriers_loaded }
  expect needs_pile_up_warning(small(), run, at_rate(3600)) == (carriers_loaded == 4)
}

test "only the working carriers share the load" {
  // The wave takes 1,000 ticks, and a twentieth more is 1,050. With all 30 working, a load takes 70
  // ticks. So 15 loads just fit, or one for every two carriers that work.
  broken = each(0..30)
  carriers_loaded = each(1..=16)
  setup = small(broken: Set.of(List.filled_by(broken, at => Size(at))))
  outcome = Outcome { fate: :rejected(:no_read), repeat_laps: carriers_loaded - 1, wait: 0 }
  run = Run { ..run_of([outcome]), carriers_loaded }
  expect needs_pile_up_warning(setup, run, at_rate(720)) == (2 * carriers_loaded > 30 - broken)
}

test "a rate gets the pile-up warning if the busiest packer needs over a twentieth more time" {
  // The wave takes 800 ticks, and chute 1 gets two parcels.
  pack_ticks: Size = each(420, 421, 1 << 56)
  fates: List<parcel.Fate> = [:delivered(1), :delivered(0), :delivered(1), :rejected(:chute_full)]
  run = run_of(fates.map(fate => Outcome { fate, repeat_laps: 0, wait: 0 }))
  expect needs_pile_up_warning(small(pack_ticks), run, at_rate(3600)) == (pack_ticks > 420)
}

test "a chute's packer and its spares' share their deliveries evenly, however those really fell" {
  // The wave takes 1,000 ticks, and a twentieth more is 1,050. Chute 1 and its two spares get four
  // parcels, or 4/3 each. Neither the idle spare nor chute 0's is on that team.
  pack_ticks: Size = each(787, 788, 1 << 56)
  setup = small(pack_ticks, spares: [0, 1, 1, none], carriers: 40)
  chutes = each([0, 1, 1, 1, 1], [2, 1, 3, 3, 4], [0, 4, 4, 4, 4])
  run = run_of(chutes.map(chute => Outcome { fate: :delivered(chute), repeat_laps: 0, wait: 0 }))
  expect needs_pile_up_warning(setup, run, at_rate(3600)) == (pack_ticks > 787)
}

test "the warning is judged at the very rate that's found" {
  // At 200 an hour, a parcel arrives every 3,600 ticks, and a twentieth more is 3,780. At 199 or
  // 201, that's about 19 ticks more or less, so one of these would be judged wrongly.
  pack_ticks: Size = each(3780, 3781)
  parcels = List.filled(10, Parcel { length: 300, chute: 0 })
  finding = search_speed(
    small(pack_ticks),
    parcels,
    Targets { max_wait: 1000, max_rejects: 0 },
    usual_speed,
  )
  best = finding.best else panic("the chute holds what the packer is behind by")
  expect best.rate == 200 and best.has_pile_up_warning == (pack_ticks > 3780)
}
