// timeleft PID...
import cli
import io
import system
import unicode
import ./procfs { Pid }
import ./units { amount_text, limit_text }

// Shows how much of its limits each process uses.
data Options { pids: Pids }

type Pids = List<Pid> where it.size > 0

Options is cli.Cli { pids as "PID" }

fn main() -> u8 {
  options = cli.read<Options>("timeleft") catch e { return cli.report(e) }
  var rows: List<List<Text>> = [["PID", "NAME", "LIMIT", "USE", "SOFT", "HARD"]]
  for pid in options.pids {
    reading = procfs.read_any(pid) catch e {
      why = if e is :unreadable(reason) { reason } else { "no such process" }
      return io.report(1, "timeleft: can't watch {pid}: {system.unquoted_line(why)}")
    }

    for gauge in reading.gauges {
      resource = gauge.resource
      used = gauge.used.map(amount => amount_text(resource, resource.in_limit_units(F64(amount))))
      soft = limit_text(resource, gauge.limit.soft)
      hard = limit_text(resource, gauge.limit.hard)
      rows.push(["{pid}", reading.name, resource.title, used else "?", soft, hard])
    }
  }

  io.write_stdout(unicode.format_table(rows, [])) catch e { return io.report(1, "timeleft: {e}") }
  0
}
