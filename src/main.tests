// These tests run the real main on a simulated computer.
import server/scenarios { CommandResult, run_command }

const sample = """
  length_mm,chute,label
  300,1,clear
  1100,4,
  450,2,damaged
  800,3,double
  200,9,
  """

fn with_tool(scene: fn()) {
  files = [("wave.csv", sample.bytes), ("bad.csv", "length_mm,chute\n1500,1\n".bytes)]
  scenarios.run(main, autostart: false, files: files, scene)
}

const small = "--feeds 2 --chutes 4"

// The words of the output's first line that starts with this title.
fn row(output: Str, title: Str) -> Text {
  line = output.lines().first_where(line => line.starts_with(title)) else return "no such row"
  line.words().list().join(" ")
}

test "a run reports on every parcel, and a seed repeats it" with scenarios {
  with_tool(() => {
    command = "run {small} --parcels 10 --bad-labels 0 --missed 0"
    result = run_command(command)
    expect result == CommandResult { stdout: result.stdout }
    expect row(result.stdout, "Delivered") == "Delivered 10 100.00%"
    expect row(result.stdout, "Rejected") == "Rejected 0 0.00%"
    expect run_command(command) == result
    expect row(run_command("run --parcels 0").stdout, "Delivered") == "Delivered 0 -"
  })
}

test "a stop makes the run longer, whatever order the changes are given in" with scenarios {
  with_tool(() => {
    command = "run {small} --parcels 20 --bad-labels 0 --missed 0"
    stopped = run_command("{command} --change 0s=0 --change 2m=2.5")
    expect row(run_command(command).stdout, "Time").starts_with("Time 0:00:")
    expect row(stopped.stdout, "Time").starts_with("Time 0:02:")
    expect row(stopped.stdout, "Delivered") == "Delivered 20 100.00%"
    expect run_command("{command} --change 2m=2.5 --change 0s=0") == stopped
  })
}

test "a manifest takes the place of the made-up parcels" with scenarios {
  with_tool(() => {
    output = run_command("run {small} --missed 0 --manifest wave.csv").stdout
    expect row(output, "Delivered") == "Delivered 2 40.00%"
    expect row(output, "Rejected") == "Rejected 3 60.00%"
    expect row(output, "Repeat laps") == "Repeat laps 2"
  })
}

test "the ledger has a row for each parcel, in the manifest's order" with scenarios {
  with_tool(() => {
    lines = run_command("run {small} --missed 0 --manifest wave.csv --ledger").stdout
      .lines()
      .map(line => copy line)
    expect lines.map(line => copy line.cut_last(',').0) == [
      "parcel,length_mm,chute,fate,reason,repeat_laps",
      "1,300,1,delivered,,0",
      "2,1100,4,delivered,,0",
      "3,450,2,rejected,label not read,2",
      "4,800,3,rejected,conflicting labels,0",
      "5,200,9,rejected,no such chute,0",
    ]

    // It's measured in 0.66 s, and then meets the next carrier, which is 3 pitches off at 0.84 s.
    expect lines[1].ends_with(",1680")
  })
}

test "a manifest that's missing or wrong is refused" with scenarios {
  (file, complaint) = each(("none.csv", "no such file"), ("bad.csv", "line 2"))
  with_tool(() => {
    result = run_command("run --manifest {file}")
    expect result.exit_code == 2 and result.stdout == "" and result.stderr.contains(complaint)
  })
}

test "a sweep has a row for each speed, and a verdict" with scenarios {
  with_tool(() => {
    command = "sweep {small} --parcels 1 --missed 0 --bad-labels 0"
    output = run_command(command).stdout
    expect row(output, "1.0 m/s").starts_with("1.0 m/s 5,100 0 0.00% ")
    expect output.contains(
      "\nThe loop can take 15,400 parcels an hour, at 3.0 m/s.\nThis wave is short"
    )

    hopeless = run_command("{command} --max-wait 1ms").stdout
    expect row(hopeless, "2.5 m/s") == "2.5 m/s - - - - queue at the feeds"
    expect hopeless.ends_with("\nNo rate that was tried meets the targets.\n")
    expect run_command("sweep --parcels 0").exit_code == 2
  })
}

test "an option that's out of range is refused, by name" with scenarios {
  (arguments, complaint) = each(
    ("--speed 3.001", "--speed"),
    ("--speed 0.499", "--speed"),
    ("--rate 0", "--rate"),
    ("--missed 90.01", "--missed"),
    ("--pack-time=-1s", "--pack-time"),
    ("--change 1s=3.1", "--change"),
    ("--change 9s=0.499 --change 1s=2", "the last --change"),
    ("--feeds 65", "--feeds"),
    ("--chute-size 0", "--chute-size"),
    ("{small} --carriers 28", "need at least 29 carriers"),
  )
  with_tool(() => {
    result = run_command("run {arguments}")
    expect result.exit_code == 2 and result.stdout == "" and result.stderr.contains(complaint)
  })
}

test "the help describes every option" with scenarios {
  (command, count) = each(("run", 16), ("sweep", 14))
  with_tool(() => {
    help = run_command("{command} --help").stdout
    options = help.lines().filter(line => line.starts_with("  --"))
    expect options.size == count

    // A description comes after the option's name, and before any notes in parentheses.
    for line in options {
      description = line.trim().cut_text("  ").1 else ""
      expect not description.cut('(').0.is_blank()
    }

    expect row(help, "  --change").contains("ask for a new speed") == (command == "run")
  })
}
