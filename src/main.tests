// These tests run the real main in simulated time, beside a task that plays the processes.
import io
import sim
import sockets { FakeSignals }
import system { FakeDisk, FakeEnv, FakeLog, FakeStdout }
import tasks
import ./fake_proc { FakeProcess }
import ./limits { Limit }

with Env = FakeEnv.new(),
  Fs, Disk, FileInfo, FileControl = FakeDisk.new(),
  Signals = FakeSignals.new(),
  Log = FakeLog.new(),
  Stdout, Console = FakeStdout.new()

// Runs the program. `play(n)` sets up what it will find at second n.
fn run_with(arguments: Str, play: concurrent fn(Int) fails io.Error) -> u8 {
  sim.set_max_delay(0ms)  // The forecasts are compared to the second.
  Env.arguments = arguments.words().map(word => copy word)
  play(0)
  tasks.cancel_when(
    () => main(),
    () => {
      var second = 1
      while tasks.sleep(if second == 1 { 500ms } else { 1s }) is :woke {
        play(second) catch e {
          if not tasks.is_canceled() { panic("{e}") }
        }

        second += 1
      }
    },
  )
}

// The printed lines that have `part`, without their timestamps or the padding of their columns.
fn lines_with(part: Str) -> List<Text> {
  lines = Stdout.out.utf8_lossy().lines().map(line => {
    line.words().filter(word => not word.ends_with("Z")).join(" ")
  })

  lines.filter(line => line.contains(part))
}

// It has 100 descriptors to use, and opens one each second.
fn leaker(second: Int) -> FakeProcess { FakeProcess { pid: 7, descriptors: 10 + second } }

test "a leak gets a date, and a steady process doesn't" {
  code = run_with("7 8 7 --every 1s --for 20s", second => {
    leaker(second).show()
    FakeProcess { pid: 8, name: "db" }.show()
  })

  expect code == 0
    and lines_with("open files") == [
      "7 api open files 10 100 1000 learning, with 1 of 16 readings",
      "8 db open files 3 100 1000 learning, with 1 of 16 readings",
      "7 api open files 30 100 1000 +1/s 1m10s 1m10s to 1m10s its first",
      "8 db open files 3 100 1000 no steady rise",
    ]
}

test "the next forecast uses a limit that someone else has changed" {
  code = run_with("7 --every 1s --for 20s", second => {
    files = if second < 20 { Limit { soft: 100, hard: 1000 } } else { Limit { soft: 45, hard: 50 } }
    FakeProcess { ..leaker(second), files }.show()
  })

  expect code == 0
    and lines_with("open files")[1..] == [
      "7 (api) open files: someone else changed the limit from 100 (hard 1000) to 45 (hard 50)",
      "7 api open files 30 45 50 +1/s 15s 15s to 15s its first",
    ]
}

test "it reports as often as it's asked to, and once more at the end" {
  expect run_with("7 --every 1s --report-every 4s --for 9.5s", second => leaker(second).show()) == 0
  expect lines_with("open files").map(line => line.words().get(4) else "")
    == ["10", "14", "18", "20"]
}

test "it ends when the last process has, though a stranger has its PID" {
  code = run_with("7 8 --every 1s --report-every 4s", second => {
    FakeProcess { pid: 7, state: if second < 3 { "S" } else { "Z" } }.show()
    FakeProcess { pid: 8, started: if second < 6 { 5000 } else { 9000 } }.show()
  })

  expect code == 0 and lines_with("exited") == ["7 (api) has exited", "8 (api) has exited"]
  expect lines_with("7 api open").size == 1 and lines_with("8 api open").size == 2
}

test "a process that can't be read for a while keeps its trend, but has no forecast meanwhile" {
  code = run_with("7 --every 1s --report-every 18s --for 20s", second => {
    leaker(second).show()
    if second is 17 | 18 { io.save("/proc/7/limits", "") }
  })

  expect code == 0
    and lines_with("7 ").filter(line => line.contains("(") or line.contains("+")) == [
      "7 (api) can't be read for now: its limit on open files isn't listed",
      "7 (api) can be read again",
      "7 api open files 30 100 1000 +1/s 1m10s 1m10s to 1m10s its first",
    ]

  expect lines_with("7 api open files").size == 2
}

test "a process that isn't running is refused" {
  expect run_with("7 9", second => leaker(second).show()) == 1 and Stdout.out.is_empty()
  expect Log.lines == ["timeleft: can't watch 9: no such process is running"]
}

test "a bad command line is refused" {
  arguments = each("", "0", "-1", "2147483648", "x", "7 --every 0s", "7 --every 1m", "7 --for=-1s")
  expect run_with(arguments, second => leaker(second).show()) == 2
}
