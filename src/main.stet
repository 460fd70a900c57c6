// sorter run [OPTIONS]
//
// Exits with 2 for a wrong option, and with 3 if its output was lost.
import cli
import io
import ./options { Invalid, Options }
import ./report
import ./simulation
import ./wave { Mix }

fn answer(given: Options) -> Text {
  mix = Mix { long: given.long, bad_labels: given.bad_labels }
  parcels = wave.generate(given.parcels, mix, given.chutes, given.seed)
  :run(run) = given.command
  report.summary(simulation.run(given.setup(run), parcels, run.rate))
}

fn main() -> u8 {
  given = cli.read<Options>("sorter") catch e { return cli.report(e) }
  text = answer(given) catch Invalid { message } {
    return cli.report(cli.invalid("sorter", message))
  }

  io.with_stdout(add => add(text)) catch e { return io.report(3, "sorter: output was lost: {e}") }

  0
}
