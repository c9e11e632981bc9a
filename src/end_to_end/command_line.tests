// What the program refuses to start with.
import ../fake_proc { FakeProcess }
import ../main { leaker, run_leaker, run_with }

with main

test "a process that isn't running is refused" {
  expect run_with("7 9", second => leaker(second).show()) == 1 and Stdout.out.is_empty()
  expect Log.lines == ["timeleft: can't watch 9: no such process is running"]
}

test "the error for a bad option or PID names what's wrong" {
  (arguments, code, culprit) = each(
    ("4194305", 1, "4194305"),
    ("1 --every 100ms --window 1500ms", 2, "--window"),
    ("4194305 --every 100ms --window 1600ms", 1, "4194305"),
    ("1 --lead 72s --min-gain 73s", 2, "--min-gain"),
    ("4194305 --lead 72s --min-gain 72s", 1, "4194305"),
    ("1 --allow-cpu 300000d", 2, "--allow-cpu"),
    ("4194305 --allow-cpu 18446744073s --allow-memory 1.5G", 1, "4194305"),
    ("1 --report-every 0s", 2, "--report-every"),
    ("4194305 --keep-free 1%", 1, "4194305"),
    ("4194305 --keep-free 40%", 1, "4194305"),
    ("1 --keep-free 0%", 2, "--keep-free"),
    ("1 --keep-free 41%", 2, "--keep-free"),
    ("1 --keep-free 25", 2, "--keep-free"),
    ("1 --keep-free 12.5%", 2, "--keep-free"),
    ("1 --keep-free +25%", 2, "--keep-free"),
    ("1 --keep-free %", 2, "--keep-free"),
  )

  expect Int(run_with("{arguments} --for 0s", _ => FakeProcess { pid: 1 }.show())) == code
  expect Stdout.out.is_empty() and Log.lines.any(line => line.contains(culprit))
}

test "a thread's ID is refused, with the PID of its process" {
  code = run_with("7 8 --for 0s", _ => {
    FakeProcess { pid: 7, threads: 2 }.show()
    FakeProcess { pid: 8, threads: 2, thread_of: 7 }.show()
  })

  expect code == 1 and Stdout.out.is_empty()
  expect Log.lines == ["timeleft: can't watch 8: it's a thread of process 7"]
}

test "a bad command line is refused" {
  arguments = each("", "0", "-1", "2147483648", "x", "7 --every 0s", "7 --every 1m", "7 --for=-1s")
  expect run_with(arguments, second => leaker(second).show()) == 2
}

test "a bad allowance is refused" {
  option = each(
    "--allow-files=-1",
    "--allow-memory lots",
    "--allow-memory=-1G",
    "--allow-cpu 18446744074s",
    "--lead 1m --min-gain 2m",
  )

  expect run_leaker(option) == 2
}

test "a command line with no PID and no PID file is refused" {
  (arguments, culprit) = each(("--for 0s", "PID"), ("--for 0s --pid-file", "--pid-file"))
  expect run_with(arguments, _ => {}) == 2
  expect Stdout.out.is_empty() and Log.lines.any(line => line.contains(culprit))
}
