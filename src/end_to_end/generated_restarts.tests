// This test has two PID files and three PIDs, and makes one generated change before each reading.
import io
import ../fake_proc { FakeProcess }
import ../main { Which, end_process, lines_with, mapping, run_with_state }

with main

const pid_files: List<Text> = ["api.pid", "db.pid"]

type WhichFile = Int where 0 <= it <= 1

type Change =
  | starts(Which, writes: WhichFile?)  // It takes the PID from any process that had it.
  | writes(Which, WhichFile)
  | exits(Which)
  | spoils(WhichFile)

// There are too few readings for a trend, so each row says how many its process has.
type Changes = List<Change> where it.size <= 14

// A process is known by the reading before which it started. That's also the bytes that it maps.
data Service { born: Int, watched_from: Int? = none }

// `given` has the process that each file was last written for.
type Host { services: Map<Int, Service> = Map(), given: [Int; 2] = [0, 0] }

fn Host.apply(edit self, change: Change, reading: Int) {
  match change {
    :starts(which, file) => {
      @services[7 + which] = Service { born: reading }
      FakeProcess { ..mapping(reading), pid: 7 + which, started: reading }.show()
      if file is some(at) { @apply(:writes(which, at), reading) }
    }
    :writes(which, at) => {
      // If no process has that PID, the write is for none, whichever gets the PID later.
      io.save(pid_path(at), "{7 + which}\n")
      edit service = @services.get(7 + which) else return
      service.watched_from = service.watched_from else reading
      @given[at] = service.born
    }
    :exits(which) => {
      _ = @services.swap_remove(7 + which)
      end_process(7 + which)
    }
    :spoils(at) => io.save(pid_path(at), "starting")
  }
}

fn pid_path(at: WhichFile) -> Path { "./{pid_files[at]}" }

fn Host.check_round(self, reading: Int) {
  var rows = List<Text>(), arrivals = List<Text>(), ending = List<Text>()
  for pid, service in @services {
    from = service.watched_from else continue
    count = reading - from + 1
    rows.push(
      "{pid} api address space {service.born}B 1KiB 97.7KiB learning, with {count} of 16 readings"
    )
    if 0 < from == reading { arrivals.push("{pid} (api) is now watched") }
  }

  for at, name in pid_files {
    if not @services.any((_, service) => service.born == @given[at]) {
      ending.push("waiting for a process from {name}")
    }
  }

  expect lines_with("address space").sorted() == rows.sorted()
  expect lines_with("now watched").map(line => copy line.cut(',').0) == arrivals
  expect lines_with("waiting") == ending and lines_with("").last_items(ending.size) == ending
}

test "each process that's been named is listed once, with its own readings" (changes: Changes) {
  options = "--pid-file api.pid --pid-file db.pid --every 1s --report-every 1s --for 15s"
  code = run_with_state(options, Host {}, (edit host, reading) => {
    if reading == 0 {
      host.apply(:starts(0, 0), reading)
      return host.apply(:writes(0, 1), reading)
    }

    host.check_round(reading - 1)
    Stdout.out.clear()
    if changes.get(reading - 1) is some(change) { host.apply(change, reading) }
  })

  expect code == 0
}
