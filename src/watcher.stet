// The loop that reads the processes, raises their limits and reports on them.
import io
import tasks
import ./pid_file { PidFile }
import ./policy { Policy }
import ./procfs { Pid }
import ./raising
import ./report
import ./watched { Watched }

// With no `run_for`, it watches until every process has exited, or for good if it has a PID file.
pub data Schedule { every: Duration, window: Duration, report_every: Duration, run_for: Duration? }
  where every > 0s and report_every > 0s

// Each process has just been read for the first time. If the task is canceled, this ends with one
// more reading and a report. Returns whether it ended with a list that has a limit marked LOW.
pub fn watch(
  take processes: List<Watched>,
  take files: List<PidFile>,
  schedule: Schedule,
  rules: Policy,
) -> Bool {
  proved require has_each_pid_once(processes)
  claim before raising.apply(_, raise) { rules.allowance.covers(raise) }

  // It never goes on raising limits once it has failed to print something.
  claim before raising.apply(_, _) { io.write_stdout never failed }
  claim if succeeds { io.write_stdout never failed }

  start = Clock.monotonic()
  var report_due = 0s, is_last = schedule.run_for == some(0s)

  // A limit may be low already, and that needs no more readings.
  uninterrupted(() => {
    for edit process in processes {
      invariant has_each_pid_once(processes)

      act_on_reading(edit process, schedule, rules)
    }
  })

  loop {
    drop_exited(edit processes)
    if processes.is_empty() and files.is_empty() { return false }

    elapsed = Clock.monotonic() - start
    if is_last or elapsed >= report_due {
      has_low = uninterrupted(() => print_report(processes, files, rules))
      if is_last { return has_low }
      report_due = next_multiple(elapsed, schedule.report_every)
    }

    // Readings keep to a grid, so a slow round neither shifts the later ones nor bunches them up.
    var wake = next_multiple(Clock.monotonic() - start, schedule.every)
    if schedule.run_for is some(end) and end <= wake {
      wake = end
      is_last = true
    }

    if tasks.sleep(max(start + wake - Clock.monotonic(), 0s)) is not :woke { is_last = true }
    uninterrupted(() => read_round(edit processes, edit files, schedule, rules))
  }
}

// Reads each process and each PID file, and makes the raises that are due.
fn read_round(
  edit processes: List<Watched>,
  edit files: List<PidFile>,
  schedule: Schedule,
  rules: Policy,
) {
  proved require has_each_pid_once(processes)
  claim has_each_pid_once(processes)
  claim before raising.apply(_, raise) { rules.allowance.covers(raise) }
  claim before raising.apply(_, _) { io.write_stdout never failed }
  claim if succeeds { io.write_stdout never failed }

  for edit process in processes {
    process.refresh(schedule.window)
    act_on_reading(edit process, schedule, rules)
  }

  // A service may restart with the same PID, so its old process has to go first.
  drop_exited(edit processes)
  for edit file in files { follow(edit file, edit processes, schedule, rules) }
}

// The raises come first, since a limit is only LOW if they leave it so.
fn act_on_reading(edit process: Watched, schedule: Schedule, rules: Policy) {
  process.raise_limits(rules)
  process.announce_low_limits(rules, schedule.window)
}

fn drop_exited(edit processes: List<Watched>) {
  proved require has_each_pid_once(processes)
  claim has_each_pid_once(processes)

  processes.retain(process => process.state is not :exited)
}

// Starts to watch the process that this file names now, unless its PID is being watched.
fn follow(edit file: PidFile, edit processes: List<Watched>, schedule: Schedule, rules: Policy) {
  proved require has_each_pid_once(processes)
  claim has_each_pid_once(processes)
  claim before raising.apply(_, raise) { rules.allowance.covers(raise) }
  claim before raising.apply(_, _) { io.write_stdout never failed }
  claim if succeeds { io.write_stdout never failed }

  // The PID that the file gives is watched from now on, and no other process is touched.
  claim if succeeds {
    every PidFile.reread returned given {
      if given is some(reading) { has_pid(processes, reading.process.pid) }
    }
  }

  claim processes.size >= (old processes).size
  claim every at, earlier in old processes { identical(processes[at], earlier) }

  // A new process has only the reading that found it.
  claim every at in (old processes).size..processes.size {
    last PidFile.reread returned given
      and given is some(reading)
      and processes[at].has_only(reading)
  }

  reading = file.reread() else return
  if has_pid(processes, reading.process.pid) { return }
  var process = Watched.new(reading)
  process.announce("is now watched, from {file.name}")
  act_on_reading(edit process, schedule, rules)
  processes.push(process)
}

pub fn has_pid(processes: [Watched], pid: Pid) -> Bool {
  processes.any(watched => watched.process.pid == pid)
}

pub spec fn has_each_pid_once(processes: [Watched]) -> Bool {
  every later in 0..processes.size {
    every earlier in 0..later {
      processes[earlier].process.pid != processes[later].process.pid
    }
  }
}

// A signal would otherwise make reads fail, and lose what's being printed.
fn uninterrupted<R>(work: fn() -> R fails io.Error) -> R { tasks.uncanceled(forever, work) }

fn next_multiple(elapsed: Duration, step: Duration) -> Duration { elapsed.round_down(step) + step }

// Whether the last process that this file gave has exited, and been dropped.
fn is_waiting(file: PidFile, processes: [Watched]) -> Bool {
  not processes.any(watched => watched.process == file.process)
}

// Returns whether any limit in it is marked LOW.
fn print_report(processes: [Watched], files: [PidFile], rules: Policy) -> Bool {
  proved require has_each_pid_once(processes)

  // What's printed is the report on every process's rows, then a line for each file that's waiting,
  // and nothing else.
  claim if succeeds {
    last report.render(rows, _) returned text
      and identical(rows, processes.flat_map(process => process.rows(rules)))
      and last report.waiting_text(names) returned ending
      and names == files.filter(file => is_waiting(file, processes)).map(file => file.name)
      and io.printed() == (text + ending).bytes
      and result == rows.any(row => row.low is not none)
  }

  listed = processes.flat_map(process => process.rows(rules))
  awaited = files.filter(file => is_waiting(file, processes)).map(file => file.name)
  io.write_stdout(report.render(listed, Clock.now()) + report.waiting_text(awaited))
  listed.any(row => row.low is not none)
}
