// The options that are refused, and the waves that they don't suit. A mistake in the manifest
// itself is in manifests.tests.
import server/scenarios { CommandResult, run_command }
import ../main { breaking, expect_refusal, run_on, small, three_chutes, three_for_one, with_tool }

test "an option that's out of range is refused, by name" with scenarios {
  (arguments, complaint) = each(
    ("--speed 3.001", "--speed must be 0.5 to 3"),
    ("--speed 0.499", "--speed must be 0.5 to 3"),
    ("--rate 0", "--rate"),
    ("--missed 90.01", "--missed"),
    ("--pack-time=-1s", "--pack-time"),
    ("--change 1s=3.1", "--change"),
    ("--change 9s=0.499 --change 1s=2", "the last --change"),
    ("--feeds 65", "--feeds"),
    ("--chute-size 0", "--chute-size"),
    ("{small} --carriers 28", "need at least 29 carriers"),
    ("{small} --spares 1 --carriers 31", "need at least 32 carriers"),
    ("--spares=-1", "--spares"),
    ("--spares 9961", "--chutes and --spares"),
    ("--spares 2 --give 1=0 --give 1=0", "--give names chute 1 twice"),
    ("--spares 2 --give 0=1", "--give"),
    ("--spares 2 --give 41=0", "--give names chute 41"),
    ("--spares 2 --give 1=-1", "--give"),
    ("--give 1=1", "--give comes to 1"),
    ("--ledger --by-chute", "--ledger and --by-chute"),
  )
  with_tool(() => { expect_refusal(run_command("run {arguments}"), complaint) })
}

test "--give can't give more than --spares in all" with scenarios {
  command = each("run", "sweep")
  with_tool(() => {
    expect_refusal(run_on(three_for_one, "{command} --spares 2 --give 1=2 --give 7=1"), "--give")
  })
}

test "--broken can't name a carrier twice, or one the loop lacks, or them all" with scenarios {
  command = each("run", "sweep")
  (arguments, complaint) = each(
    ("--broken 120", "the loop has 103 carriers"),
    ("--broken 104", "the loop has 103 carriers"),
    ("--broken 9223372036854775807", "the loop has 103 carriers"),
    ("--broken 7 --broken 7 --broken 104", "the loop has 103 carriers"),
    ("--spares 2 --broken 107", "the loop has 106 carriers"),
    ("--carriers 200 --broken 201", "the loop has 200 carriers"),
    ("--broken 0", "--broken"),
    ("--broken=-1", "--broken"),
    ("--broken 7 --broken 9 --broken 7", "names carrier 7 twice"),
    (breaking(List.filled_by(103, at => at + 1)), "leaves no carrier working"),
  )
  with_tool(() => {
    expect_refusal(run_on(three_chutes, "{command} {arguments}"), complaint)
  })
}

test "a long parcel is refused if no two adjacent carriers work, and only then" with scenarios {
  command = each("run", "sweep")
  length = each(500, 501)

  // The loop has 21 carriers, so the last is next to the first.
  (working, has_pair) = each(([1, 1], false), ([1, 20], false), ([1, 21], true), ([7, 8], true))
  broken = List.filled_by(21, at => at + 1).filter(carrier => not working.has(carrier))
  with_tool(() => {
    text = "length_mm,chute\n300,1\n{length},1\n"
    result = run_on(text, "{command} --feeds 1 --chutes 1 {breaking(broken)}")
    if length == 501 and not has_pair {
      expect_refusal(result, "adjacent")
    } else {
      expect result == CommandResult { stdout: result.stdout }
      expect result.stdout.contains(if command == "run" { " 2  100.00%" } else { "can take" })
    }
  })
}

test "of several mistakes, the one that comes first in this list is reported" with scenarios {
  // Each has the mistakes of those below it too, as far as it can. A sweep has no --change.
  odd_broken = breaking(List.filled_by(52, at => 2 * at + 1))
  (command, complaint) = each(
    ("run --change 1s=0 --spares 9961 --carriers 2 --give 41=1 --broken 104", "the last --change"),
    ("sweep --spares 9961 --carriers 2 --give 41=1 --broken 104", "--chutes and --spares"),
    ("sweep --carriers 2 --give 41=1 --broken 104", "need at least 103 carriers"),
    ("sweep --give 41=1 --broken 104", "--give names chute 41"),
    ("sweep --broken 104", "the loop has 103 carriers"),
    ("sweep", "adjacent"),
  )
  with_tool(() => {
    expect_refusal(run_on("length_mm,chute\n501,41\n", "{command} {odd_broken}"), complaint)
  })
}

// ## What only a sweep refuses

test "a sweep needs a parcel, and says so before it looks at the loop" with scenarios {
  options = each("", "--spares 9961")
  with_tool(() => expect_refusal(run_command("sweep --parcels 0 {options}"), "at least one parcel"))
}

// Chute 45 isn't on the default loop.
const one_stray = "length_mm,chute,label\n300,1,\n300,40,\n300,45,\n300,2,\n"

test "a sweep refuses a manifest with too many parcels for chutes that it lacks" with scenarios {
  (text, options, count, highest) = each(
    (one_stray, "", 1, 45),
    (one_stray, "--max-rejects 24.99 --chutes 44", 1, 45),
    (one_stray, "--chutes 1", 3, 45),
    (
      "length_mm,chute,label\n300,57,damaged\n300,40,\n300,41,\n300,2,\n",
      "--max-rejects 49.99",
      2,
      57,
    ),
  )
  with_tool(() => {
    result = run_on(text, "sweep {options}")
    expect_refusal(result, "no chute for {count} of the 4 parcels")
    expect result.stderr.contains("names chutes up to {highest}")
  })
}

test "a long parcel that can't get on is reported ahead of a missing chute" with scenarios {
  // Only carriers 1 and 20 of the 21 work.
  broken = breaking(List.filled_by(18, at => at + 2) + [21])
  with_tool(() => {
    result = run_on("length_mm,chute\n501,1\n300,2\n", "sweep --feeds 1 --chutes 1 {broken}")
    expect_refusal(result, "adjacent")
  })
}

test "a label with a spare's number counts toward a sweep's refusal" with scenarios {
  with_tool(() => {
    result = run_on("length_mm,chute\n300,1\n300,43\n300,2\n", "sweep --spares 4")
    expect_refusal(result, "names chutes up to 43")
  })
}

test "a sweep takes a manifest with exactly --max-rejects percent of strays" with scenarios {
  stdout = """
      Speed  Parcels an hour  Repeat laps  Rejected  Carriers in use  Limited by
    1.0 m/s            5,100            0    25.00%            4.44%  number of carriers
    1.5 m/s            7,700            0    25.00%            4.40%  number of carriers
    2.0 m/s           10,200            0    25.00%            4.40%  number of carriers
    2.5 m/s           12,800            0    25.00%            4.35%  number of carriers
    3.0 m/s           15,400            0    25.00%            4.35%  number of carriers

    The loop can take 15,400 parcels an hour, at 3.0 m/s.
    This wave is short enough to pile up, so a longer one may need a lower rate.

    """
  with_tool(() => {
    expect run_on(one_stray, "sweep --max-rejects 25") == CommandResult { stdout }
  })
}

test "a run takes a manifest with chutes that it lacks" with scenarios {
  stdout = """
    parcel,length_mm,chute,fate,reason,repeat_laps,wait_ms
    1,300,1,delivered,,0,1680
    2,300,40,delivered,,0,1560
    3,300,45,rejected,no such chute,0,1720
    4,300,2,delivered,,0,1600

    """
  with_tool(() => {
    expect run_on(one_stray, "run --ledger") == CommandResult { stdout }
  })
}
