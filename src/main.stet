// timeleft PID...
import cli
import io
import system
import ./forecast { Track }
import ./procfs { Pid }
import ./report { Row }

// Shows how much of its limits each process uses.
data Options { pids: Pids }

type Pids = List<Pid> where it.size > 0

Options is cli.Cli { pids as "PID" }

fn main() -> u8 {
  options = cli.read<Options>("timeleft") catch e { return cli.report(e) }
  var rows = List<Row>()
  for pid in options.pids {
    reading = procfs.read_any(pid) catch e {
      why = if e is :unreadable(reason) { reason } else { "no such process" }
      return io.report(1, "timeleft: can't watch {pid}: {system.unquoted_line(why)}")
    }

    for gauge in reading.gauges {
      outlook = Track.new(gauge, Clock.monotonic()).forecast()
      rows.push(Row { pid, name: reading.name, forecast: outlook })
    }
  }

  io.write_stdout(report.render(rows, Clock.now())) catch e { return io.report(1, "timeleft: {e}") }
  0
}
