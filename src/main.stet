// lecture [OPTIONS]
//
// Simulates the lecture that the options describe, and prints a report.
import cli
import io
import ./options { Options }
import ./report
import ./simulation

fn main() -> u8 {
  // The report is about a run of the plan that the options stand for.
  claim before simulation.run(played) {
    last Options.plan returned planned and identical(played, planned)
  }

  // No run is started that's over a limit.
  claim before simulation.run(played) {
    streams = played.classrooms.size * played.schedule.stripes
    played.schedule.packets <= 864_000
      and played.lead_in <= 24h
      and streams <= 500_000
      and streams * played.schedule.packets <= 1_000_000_000
      and (played.repair is none or played.schedule.playback_delay <= 60s)
  }

  claim before report.describe(ended) { last simulation.run returned ran and identical(ended, ran) }

  chosen = cli.read<Options>("lecture") catch e { return cli.report(e) }
  plan = chosen.plan() catch e { return cli.report(cli.invalid("lecture", e.message)) }
  text = report.describe(simulation.run(plan))
  io.with_stdout(printer => printer(text)) catch e {
    return io.report(3, "lecture: the report is incomplete: {e}")
  }

  0
}
