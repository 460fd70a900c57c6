import ./simulation { Outcome }

test "a summary, worked by hand" {
  run = Run {
    outcomes: [
      Outcome { fate: :delivered(0), repeat_laps: 0, wait: 200 },
      Outcome { fate: :delivered(1), repeat_laps: 1, wait: 12_001 },
      Outcome { fate: :rejected(:no_read), repeat_laps: 2, wait: 300 },
    ],
    repeat_laps: [1, 2, 0, 0, 0, 0],
    turned_away: [1, 0],
    ticks: 1_440_000,
    carriers_loaded: 6,
    carriers_passed: 48,
  }

  expect summary(run) == """
    Admitted                  3
    Delivered                 2  66.67%
      on the first lap        1  33.33%
    Rejected                  1  33.33%
      label not read          1  33.33%
    Repeat laps               3
      chute full              1
      label not read          2

    Time                2:00:00
    Deliveries an hour        1
    Carriers in use      12.50%
    Longest wait        0:01:01

    """
}

test "a verdict names a chute only if the recommendation has one" {
  advised = Recommendation {
    speed: 2000,
    rate: 200,
    lower_rates: LowerRates { tries: 1, misses: 0 },
    has_pile_up_warning: false,
    overflowing: none,
  }

  advice = "The loop can take 200 parcels an hour, at 2.0 m/s.\n"
  expect verdict(none) == "No rate that was tried meets the targets.\n"
  expect verdict(advised) == advice
  expect verdict(Recommendation { ..advised, overflowing: 44 })
    == "{advice}Above that rate, chute 45 overflows most.\n"
}
