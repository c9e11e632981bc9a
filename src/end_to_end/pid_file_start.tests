// Which PID files the program accepts at the start.
import io
import ../dated_files { save_dated }
import ../fake_proc { FakeProcess, just_started }
import ../kernel { Kernel }
import ../main {
  ample, follow_api, holding, lines_with, mapping, run_briskly, run_with, show_with_kernel,
  soft_limit,
}

with main

const raise_once = "--keep-free 25% --allow-files 20000 --for 0s"

// Process 7 has just started, and a file of this age names it. Both it and process 8 are low.
fn show_with_dated_file(age: Duration) {
  show_with_kernel(FakeProcess { ..holding(900), started: just_started })
  show_with_kernel(FakeProcess { ..mapping(0), pid: 8, descriptors: 90 })
  save_dated("api.pid", "7\n", Clock.now() - age)
}

test "a PID file gives the same list as its PID, however often that's named" {
  expect run_with("7 --for 0s", _ => holding(400).show()) == 0
  by_pid = Stdout.out.utf8_lossy()
  Stdout.out.clear()
  others = each("", "7", "--pid-file other.pid", "--pid-file api.pid")
  code = run_briskly("{follow_api} {others} --for 0s", _ => {
    io.save("api.pid", " 7\n/srv/data\n")
    io.save("other.pid", "7")
  })

  expect code == 0 and Stdout.out.utf8_lossy() == by_pid and lines_with("open files").size == 1
}

test "a PID file that names nothing to watch is refused, and nothing is changed" {
  (contents, why) = each<(Str?, Str)>(
    (none, "no such file or folder"),
    ("", "its first line isn't a process ID"),
    ("starting\n", "its first line isn't a process ID"),
    ("0\n", "its first line isn't a process ID"),
    ("-1\n", "its first line isn't a process ID"),
    ("2147483648\n", "its first line isn't a process ID"),
    ("\t2147483647", "it names 2147483647: no such process is running"),
    ("\n7\n", "its first line isn't a process ID"),
    (" 4194305 \r\n/srv/data\n", "it names 4194305: no such process is running"),
    ("4194305\n", "it names 4194305: no such process is running"),
    ("8\n", "it names 8: it's a thread of process 7"),
  )

  options = "--pid-file run/api.pid --keep-free 25% {ample} --for 0s"
  code = run_briskly("{follow_api} {each("", "7")} {options}", _ => {
    show_with_kernel(mapping(900))
    FakeProcess { pid: 8, thread_of: 7 }.show()
    io.save("api.pid", "7")
    io.make_folders("run")
    if contents is some(text) { io.save("run/api.pid", text) }
  })

  expect code == 1 and Stdout.out.is_empty() and Kernel.swap_limit never called
  expect Log.lines == ["timeleft: can't watch a process from run/api.pid: {why}"]
}

test "a folder is refused as a PID file" {
  code = run_with("--pid-file service --for 0s", _ => {
    FakeProcess { pid: 1 }.show()
    io.make_folders("service")
    io.save("service/api.pid", "1\n")
  })

  expect code == 1 and Stdout.out.is_empty()
  expect Log.lines.size == 1 and Log.lines[0].contains("can't watch a process from service: ")
}

test "a PID file that's far older than its process is refused, and nothing is changed" {
  (pid, age) = (each("", "8", "7"), each(24h, 2m))
  expect run_with("{pid} --pid-file api.pid {raise_once}", _ => show_with_dated_file(age)) == 1
  expect Stdout.out.is_empty() and Kernel.swap_limit never called
  expect Log.lines.size == 1 and Log.lines[0].contains("api.pid: it's stale")
}

test "a slightly older PID file, a newer one and a PID that's given directly aren't stale" {
  (arguments, age) = each(("--pid-file api.pid", 30s), ("--pid-file api.pid", -24h), ("7", 24h))
  expect run_with("{arguments} {raise_once}", _ => show_with_dated_file(age)) == 0
  expect soft_limit(:files) == 1800
}
