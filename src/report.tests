import ./simulation { Outcome }
import ./sweep { Finding, Trial }

test "a summary, worked by hand" {
  run = Run {
    outcomes: [
      Outcome { fate: :delivered(0), repeat_laps: 0, wait: 200 },
      Outcome { fate: :delivered(1), repeat_laps: 1, wait: 12_001 },
      Outcome { fate: :rejected(:no_read), repeat_laps: 2, wait: 300 },
    ],
    repeat_laps: [1, 2, 0, 0, 0, 0],
    turned_away: [1, 0],
    ticks: 1_440_000,
    carriers_loaded: 6,
    carriers_passed: 48,
  }

  expect summary(run) == """
    Admitted                  3
    Delivered                 2  66.67%
      on the first lap        1  33.33%
    Rejected                  1  33.33%
      label not read          1  33.33%
    Repeat laps               3
      chute full              1
      label not read          2

    Time                2:00:00
    Deliveries an hour        1
    Carriers in use      12.50%
    Longest wait        0:01:01

    """
}

fn verdict_on(findings: [Finding]) -> Text {
  verdict(Results { findings, lower_rates: LowerRates {} })
}

test "only the recommended speed's overflowing chute is named" {
  run = Run {
    outcomes: [],
    repeat_laps: [],
    turned_away: [],
    ticks: 1,
    carriers_loaded: 0,
    carriers_passed: 1,
  }

  trial = Trial { rate: 100, run, has_pile_up_warning: false }
  failed = Finding { speed: 1000, best: none, limit: :rejects, overflowing: 1 }
  worse = Finding { speed: 3000, best: trial, limit: :rejects, overflowing: 2 }
  better = Finding { speed: 2000, best: Trial { ..trial, rate: 200 }, limit: :rejects }
  advice = "The loop can take 200 parcels an hour, at 2.0 m/s.\n"
  expect verdict_on([failed]) == "No rate that was tried meets the targets.\n"
  expect verdict_on([failed, better, worse]) == advice
  expect verdict_on([failed, Finding { ..better, overflowing: 44 }, worse])
    == "{advice}Above that rate, chute 45 overflows most.\n"
}
