// sorter run [OPTIONS]
// sorter sweep [OPTIONS]
//
// Exits with 2 for a wrong option or manifest, and with 3 if its output was lost.
import cli
import io
import ./manifest
import ./options { Invalid, Options, RunOptions, SweepOptions }
import ./report
import ./simulation
import ./sweep
import ./wave { Mix, Parcel }

// A sweep of this many parcels or more says that it may be slow.
const min_parcels_for_notice = 100_000

fn load_wave(given: Options) -> List<Parcel> {
  if given.manifest is some(file) { return read_manifest(file.path()) }
  mix = Mix { long: given.long, bad_labels: given.bad_labels }
  wave.generate(given.parcels, mix, given.chutes, given.seed)
}

fn read_manifest(path: Path) -> List<Parcel> {
  accepted = manifest.parse(io.read_text(path))
  for warning in accepted.warnings() { Log.line("sorter: {warning}") }
  accepted.parcels
}

fn answer(given: Options, parcels: [Parcel]) -> Text {
  // A sweep gives no answer if over --max-rejects percent of the parcels have no chute on the loop.
  claim if succeeds and given.command is :sweep(chosen) {
    parcels.count(parcel => parcel.chute >= given.chutes) * 100_00
      <= chosen.max_rejects.units * parcels.size
  }

  // A sweep of 100,000 parcels or more gives notice before it searches. No other command does, and
  // nor does one that's refused.
  claim before sweep.search(_, searched, _) {
    searched.size < 100_000
      or Log.line("sorter: a sweep of this many parcels can take minutes") called
  }

  claim Log.line.calls.size
    == Int(succeeds and given.command is :sweep(_) and parcels.size >= 100_000)

  match given.command {
    :run(chosen) => answer_run(given, chosen, parcels)
    :sweep(chosen) => answer_sweep(given, chosen, parcels)
  }
}

fn answer_run(given: Options, chosen: RunOptions, parcels: [Parcel]) -> Text {
  pace = chosen.pace()
  setup = given.setup(parcels)
  run = simulation.run(setup, parcels, pace)
  if chosen.ledger {
    report.ledger(run, parcels, given.spares > 0)
  } else if chosen.by_chute {
    report.by_chute(run, parcels, setup.conditions.layout)
  } else {
    report.summary(run)
  }
}

fn answer_sweep(given: Options, chosen: SweepOptions, parcels: [Parcel]) -> Text {
  targets = chosen.targets()
  setup = given.sweep_setup(parcels, targets)
  if parcels.size >= min_parcels_for_notice {
    Log.line("sorter: a sweep of this many parcels can take minutes")
  }

  report.capacity(sweep.search(setup, parcels, targets))
}

fn main() -> u8 {
  given = cli.read<Options>("sorter") catch e { return cli.report(e) }
  parcels = load_wave(given) catch e { return io.report(2, "sorter: can't read the manifest: {e}") }
  text = answer(given, parcels) catch Invalid { message } {
    return cli.report(cli.invalid("sorter", message))
  }

  io.with_stdout(add => add(text)) catch e { return io.report(3, "sorter: output was lost: {e}") }

  0
}
