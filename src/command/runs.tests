// What a run prints, and the effect that each option has on it.
import server/scenarios { CommandResult, run_command }
import ../main {
  figure, ledger_heading, row, run_on, sample, small, unusual, unusual_setup, unusual_wave,
  with_tool,
}
import ../report
import ../simulation { Pace, SpeedChange }

test "a run reports on every parcel, and a seed repeats it" with scenarios {
  with_tool(() => {
    command = "run {small} --parcels 10 --bad-labels 0 --missed 0"
    result = run_command(command)
    expect result == CommandResult { stdout: result.stdout }
    expect row(result.stdout, "Delivered") == "Delivered 10 100.00%"
    expect row(result.stdout, "Rejected") == "Rejected 0 0.00%"
    expect run_command(command) == result
    expect row(run_command("run --parcels 0").stdout, "Delivered") == "Delivered 0 -"
  })
}

test "a run of no parcels has no shares or rates to report" with scenarios {
  stdout = """
    Admitted                  0
    Delivered                 0  -
      on the first lap        0  -
    Rejected                  0  -
    Repeat laps               0

    Time                0:00:00
    Deliveries an hour        -
    Carriers in use           -
    Longest wait        0:00:00

    """
  with_tool(() => {
    expect run_on("length_mm,chute\n", "run") == CommandResult { stdout }
  })
}

test "the ledger has a row for each parcel, in the manifest's order" with scenarios {
  with_tool(() => {
    lines = run_on(sample, "run {small} --ledger").stdout.lines().map(line => copy line)
    expect lines.map(line => copy line.cut_last(',').0) == [
      "parcel,length_mm,chute,fate,reason,repeat_laps",
      "1,300,1,delivered,,0",
      "2,1100,4,delivered,,0",
      "3,450,2,rejected,label not read,2",
      "4,800,3,rejected,conflicting labels,0",
      "5,200,9,rejected,no such chute,0",
    ]

    // It's measured in 0.66 s, and then meets the next carrier, which is 3 pitches off at 0.84 s.
    expect lines[1].ends_with(",1680")
  })
}

// ## Options

test "the help describes every option" with scenarios {
  (command, count) = each(("run", 20), ("sweep", 17))
  with_tool(() => {
    help = run_command("{command} --help").stdout
    options = help.lines().filter(line => line.starts_with("  --"))
    expect options.size == count

    // A description comes after the option's name, and before any notes in parentheses.
    for line in options {
      description = line.trim().cut_text("  ").1 else ""
      expect not description.cut('(').0.is_blank()
    }

    expect row(help, "  --change").contains("ask for a new speed") == (command == "run")
  })
}

test "a run is given every option, in the simulation's units" with scenarios {
  changes = [SpeedChange { tick: 600, speed: 0 }, SpeedChange { tick: 2400, speed: 2900 }]
  run = simulation.run(unusual_setup(), unusual_wave(), Pace { speed: 1750, rate: 6100, changes })
  with_tool(() => {
    command = "run {unusual} --speed 1.75 --rate 6100 --change 3s=0 --change 12s=2.9"
    expect run_command(command).stdout == report.summary(run)
    expect run_command("{command} --ledger").stdout == report.ledger(run, unusual_wave(), false)
  })
}

test "a stop makes the run longer, whatever order the changes are given in" with scenarios {
  with_tool(() => {
    command = "run {small} --parcels 20 --bad-labels 0 --missed 0"
    stopped = run_command("{command} --change 0s=0 --change 2m=2.5")
    expect row(run_command(command).stdout, "Time").starts_with("Time 0:00:")
    expect row(stopped.stdout, "Time").starts_with("Time 0:02:")
    expect row(stopped.stdout, "Delivered") == "Delivered 20 100.00%"
    expect run_command("{command} --change 2m=2.5 --change 0s=0") == stopped
  })
}

test "a parcel that arrives during a stop waits until the loop starts again" with scenarios {
  stdout = "{ledger_heading}1,300,1,delivered,,0,2800\n2,300,1,delivered,,0,39100\n"
  with_tool(() => {
    command = "run --feeds 1 --chutes 1 --speed 1 --rate 120 --change 60s=1 --change 0s=0 --ledger"
    expect run_on("length_mm,chute\n300,1\n300,1\n", command) == CommandResult { stdout }
  })
}

test "the later of two changes wins, even if they're in the same tick" with scenarios {
  with_tool(() => {
    command = "run {small} --parcels 20"
    expect run_command("{command} --change 1004ms=1 --change 1001ms=3")
      == run_command("{command} --change 1004ms=1")
  })
}

test "a chute takes exactly --chute-size parcels" with scenarios {
  size = each(1, 3, 25)
  with_tool(() => {
    wave = "--chutes 1 --parcels 30 --bad-labels 0 --missed 0"
    output = run_command("run {wave} --pack-time 1h --chute-size {size}").stdout
    expect figure(output, "Delivered") == size and figure(output, "Rejected") == 30 - size
  })
}

test "a packer frees a place after --pack-time" with scenarios {
  // The two parcels are 10 s apart, and the second is booked about a second before it would land.
  (time, delivered) = each(("8s", 2), ("10s", 1))
  with_tool(() => {
    wave = "--feeds 1 --chutes 1 --parcels 2 --rate 360 --bad-labels 0 --missed 0"
    output = run_command("run {wave} --chute-size 1 --repeat-laps 0 --pack-time {time}").stdout
    expect figure(output, "Delivered") == delivered
  })
}

test "an unreadable parcel gets exactly --repeat-laps more laps" with scenarios {
  laps = each(0, 1, 3, 40)
  with_tool(() => {
    output = run_on(sample, "run {small} --repeat-laps {laps}").stdout
    expect figure(output, "Repeat laps") == laps
  })
}

test "the scanner fails to read about --missed percent of the labels" with scenarios {
  // Each range is about three standard deviations either way.
  (missed, fewest, most) = each((0, 0, 0), (10, 15, 45), (30, 65, 115))
  with_tool(() => {
    command = "run {small} --parcels 300 --bad-labels 0 --repeat-laps 0 --pack-time 1s --ledger"
    ledger = run_command("{command} --missed {missed}").stdout
    expect fewest <= ledger.count("label not read") <= most
  })
}
