// How processes are read and listed, and when a watch ends.
import io
import ../fake_proc { FakeProcess }
import ../limits { Limit }
import ../main { leaker, lines_with, run_with }

with main

test "a leak gets a date, and a steady process doesn't" {
  code = run_with("7 8 7 --every 1s --for 20s", second => {
    leaker(second).show()
    FakeProcess { pid: 8, name: "db" }.show()
  })

  expect code == 0
    and lines_with("open files") == [
      "7 api open files 10 100 1000 learning, with 1 of 16 readings",
      "8 db open files 3 100 1000 learning, with 1 of 16 readings",
      "7 api open files 30 100 1000 +1/s 1m10s 1m10s to 1m10s its first",
      "8 db open files 3 100 1000 no steady rise",
    ]
}

test "the next forecast uses a limit that someone else has changed" {
  code = run_with("7 --every 1s --for 20s", second => {
    files = if second < 20 { Limit { soft: 100, hard: 1000 } } else { Limit { soft: 45, hard: 50 } }
    FakeProcess { ..leaker(second), files }.show()
  })

  expect code == 0
    and lines_with("open files")[1..] == [
      "7 (api) open files: someone else changed the limit from 100 (hard 1000) to 45 (hard 50)",
      "7 api open files 30 45 50 +1/s 15s 15s to 15s its first",
    ]
}

test "flat use gets no date while someone raises a limit that it's already over" {
  code = run_with("7 --every 1s --for 30s --report-every 10s", second => {
    files = Limit { soft: u64(10 + second / 2 * 3), hard: 1000 }
    FakeProcess { pid: 7, descriptors: 60, files }.show()
  })

  expect code == 0
    and lines_with("7 api open files")[2..] == [
      "7 api open files 40 40 1000 no steady rise; AT ITS LIMIT",
      "7 api open files 55 55 1000 no steady rise; AT ITS LIMIT",
    ]
}

test "--window sets how soon a leak that has stopped loses its date" {
  window = each(20, 60)
  code =
    run_with("7 --every 1s --window {window}s --for 60s", second => leaker(min(second, 45)).show())
  expect code == 0 and lines_with("its first").size == if window == 20 { 0 } else { 1 }
}

test "a list is printed as often as --report-every says, and once more at the end" {
  expect run_with("7 --every 1s --report-every 4s --for 9.5s", second => leaker(second).show()) == 0
  expect lines_with("open files").map(line => line.words().get(4) else "")
    == ["10", "14", "18", "20"]
}

test "the watch ends when the last process has, though a stranger has its PID" {
  code = run_with("7 8 --every 1s --report-every 4s", second => {
    FakeProcess { pid: 7, state: if second < 3 { "S" } else { "Z" } }.show()
    FakeProcess { pid: 8, started: if second < 6 { 5000 } else { 9000 } }.show()
  })

  expect code == 0 and lines_with("exited") == ["7 (api) has exited", "8 (api) has exited"]
  expect lines_with("7 api open").size == 1 and lines_with("8 api open").size == 2
}

test "a process that can't be read for a while keeps its trend, but has no forecast meanwhile" {
  code = run_with("7 --every 1s --report-every 18s --for 20s", second => {
    leaker(second).show()
    if second is 17 | 18 { io.save("/proc/7/limits", "") }
  })

  expect code == 0
    and lines_with("7 ").filter(line => line.contains("(") or line.contains("+")) == [
      "7 (api) can't be read for now: its limit on open files isn't listed",
      "7 (api) can be read again",
      "7 api open files 30 100 1000 +1/s 1m10s 1m10s to 1m10s its first",
    ]

  expect lines_with("7 api open files").size == 2
}
