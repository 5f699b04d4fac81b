// lecture [OPTIONS]
//
// Simulates the lecture that the options describe, and prints a report.
import cli
import io
import ./options { Options }
import ./report
import ./simulation

fn main() -> u8 {
  chosen = cli.read<Options>("lecture") catch e { return cli.report(e) }
  plan = chosen.plan() catch e { return cli.report(cli.invalid("lecture", e.message)) }
  text = report.describe(simulation.run(plan))
  io.with_stdout(printer => printer(text)) catch e {
    return io.report(3, "lecture: the report is incomplete: {e}")
  }

  0
}
