// timeleft [OPTIONS] [--pid-file PATH]... [PID]...
//
// Forecasts which resource limit each process will hit first, and raises soft limits within an
// allowance when that would buy useful time, or keep a share of them free.
import cli
import io
import sockets
import system
import ./kernel { Kernel }
import ./options { Options }
import ./pid_file { PidFile }
import ./policy { Policy, Raise }
import ./procfs
import ./raising
import ./watched { Watched }
import ./watcher

// Every raise is within what the command line allows, and there's no other way to change a limit.
claim before raising.apply(_, raise) {
  any cli.read<Options>(_, _, _, _, _) returned given { is_allowed(given, raise) }
}

claim never uses Kernel except [raising.apply]
claim never uses raising.apply except [Watched.carry_out]
claim never uses Watched.carry_out except [Watched.raise_limits]

// No file is ever written, so a PID file is only read.
claim never uses files except [files.read, Kernel]

// A raise is chosen by the command line's lead, least gain and share to keep free.
claim before Policy.decide(rules, _, _) {
  any cli.read<Options>(_, _, _, _, _) returned given {
    rules.lead == max(given.lead, given.every * 2)
      and rules.min_gain == (given.min_gain else max(given.lead / 10, 1us))
      and rules.keep_free == given.keep_free?.share
  }
}

spec fn is_allowed(given: Options, raise: Raise) -> Bool {
  match raise.resource {
    :files => given.allow_files is some(count) and raise.soft <= count
    :memory => given.allow_memory is some(size) and raise.soft <= size.bytes
    :cpu => given.allow_cpu is some(span) and raise.soft * 1_000_000 <= span.micros()
  }
}

// How long the last reading and report may take after a signal.
const grace = 5s

fn run(given: Options) -> u8 {
  var processes = List<Watched>()
  pids = Set.of(given.pids).keys()
  for next, pid in pids {
    invariant processes.size == next
    invariant every at, watched in processes { watched.process.pid == pids[at] }

    reading = procfs.read_any(pid) catch e {
      return io.report(1, "timeleft: can't watch {pid}: {system.unquoted_line(e.why())}")
    }

    processes.push(Watched.new(reading))
  }

  var files = List<PidFile>()
  for given_file in given.pid_files {
    (file, reading) = pid_file.open(given_file.path()) catch e {
      return io.report(1, "timeleft: can't watch a process from {system.unquoted_line(e.problem)}")
    }

    if not files.any(other => other.name == file.name) { files.push(file) }
    if not watcher.has_pid(processes, reading.process.pid) { processes.push(Watched.new(reading)) }
  }

  is_low = watcher.watch(processes, files, given.schedule(), given.policy()) catch e {
    return io.report(1, "timeleft: output was lost: {e}")
  }

  // If a signal ended the watch, `main` ends the program by that signal instead.
  if is_low { 3 } else { 0 }
}

fn main() -> u8 {
  given = cli.read<Options>("timeleft") catch e { return cli.report(e) }
  (exit_code, received) = sockets.until_signal([:int, :term, :hup], grace, () => run(given))
  if received is some(signal) { Signals.exit_with_signal(signal) }
  exit_code
}
