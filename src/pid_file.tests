import system { FakeDisk }
import tasks
import ./dated_files { save_dated }
import ./fake_proc { FakeProcess }

with Fs, Disk, FileInfo, FileControl = FakeDisk.new()

test "the PID is the first line, without the blanks around it" (pid: Pid, rest: List<u8>) {
  blanks = each("", " \t", " ".repeat(100_000))
  io.save("api.pid", each(concat([blanks, "{pid}", blanks]), concat(["{blanks}{pid}\r\n", rest])))
  expect read_entry("api.pid").pid == pid
}

test "no other first line is a PID" {
  io.save("api.pid", each("\n7", "7 8", "-7", "+7", "7x", "7.0", "2147483648", "9".repeat(30)))
  expect read_entry("api.pid") fails Unusable {
    problem: "api.pid: its first line isn't a process ID",
  }
}

test "a huge file isn't read to its end" {
  io.save("api.pid", each("7\n", "") + each("x", "\0").repeat(1 << 20))
  expect read_first_line("api.pid").0.size < 1 << 20
}

test "a folder or a device is no PID file" {
  io.make_folders("run")
  path = each<Path>("run", "/dev/null")
  expect read_first_line(path) fails io.Error { reason: :not_file, .. }
}

// Writes it in place, a moment later than the last time.
fn write_pid(pid: Pid) {
  _ = tasks.sleep(1s)
  io.open_to_write("api.pid").write_at(0, "{pid}\n")
}

fn open_for(pid: Pid) -> PidFile {
  FakeProcess { pid }.show()
  write_pid(pid)
  open("api.pid").0
}

// The fake machine booted on a whole second, so this is exact.
fn started_at(ticks: u32) -> Moment { (Clock.now() - 1h).round_down(1s) + 10ms * Int(ticks) }

test "at the start, a file is stale just when its process began over a minute after it" (
  ticks: u32,
  millis: i32,
) {
  gap = each(1ms * Int(millis), 1s * Int(millis), 1m, 1m + 1ms)
  FakeProcess { pid: 7, started: Int(ticks) }.show()
  save_dated("api.pid", "7", started_at(ticks) - gap)
  problem = (open("api.pid").0.name) catch e { e.problem }
  expect if gap > 1m { problem.starts_with("api.pid: it's stale") } else { problem == "api.pid" }
}

test "a file is refused if the time of the boot can't be read" {
  _ = open_for(7)
  if each(false, true) { io.remove("/proc/stat") } else { io.save("/proc/stat", "btime soon\n") }
  problem = (open("api.pid").0.name) catch e { e.problem }
  expect problem.starts_with("api.pid: there's no telling when 7 started: /proc/stat")
}

test "after the start, a file's age doesn't matter" (seconds: i32) {
  var file = open_for(7)
  pid: Pid = each(7, 8)
  FakeProcess { pid, started: 9000 }.show()
  save_dated("api.pid", "{pid}", Clock.now() - 1s * Int(seconds))
  expect file.reread()?.process == Identity { pid, started: 9000 }
}

test "a file that's left behind doesn't give a stranger, until it's written again" {
  var file = open_for(7)
  if each(false, true) {
    io.remove_tree("/proc/7")
    expect file.reread() is none
  }

  FakeProcess { pid: 7, started: 9000 }.show()
  expect file.reread() is none and file.process.started == 5000
  write_pid(7)
  expect file.reread()?.process == Identity { pid: 7, started: 9000 }
  expect file.process.started == 9000
}

test "a file that's moved away and back hasn't been written again" {
  var file = open_for(7)
  io.rename("api.pid", "api.pid.old")
  expect file.reread() is none
  FakeProcess { pid: 8 }.show()
  write_pid(8)
  expect file.reread()?.process.pid == 8
  started = each(5000, 9000)
  FakeProcess { pid: 7, started }.show()
  io.rename("api.pid.old", "api.pid")
  expect (file.reread() is none) == (started == 9000)
}

test "a file that names a PID which no process has gives none until it's written again" {
  var file = open_for(7)
  pid: Pid = each(7, 8)
  write_pid(pid)
  match each("nothing", "a zombie", "a thread") {
    "nothing" => io.remove_tree("/proc/7")
    "a zombie" => FakeProcess { pid, state: "Z" }.show()
    else => FakeProcess { pid, thread_of: 5 }.show()
  }

  expect file.reread() is none
  FakeProcess { pid, started: 9000 }.show()
  for _ in 0..3 { expect file.reread() is none }
  write_pid(pid)
  expect file.reread()?.process == Identity { pid, started: 9000 }
}

test "a process that can't be read at first is given once it can be" {
  var file = open_for(7)
  restarted = FakeProcess { pid: each(7, 8), started: 9000 }
  restarted.show()
  io.save("/proc/{restarted.pid}/limits", "")
  write_pid(restarted.pid)
  expect file.reread() is none
  restarted.show()
  expect file.reread()?.process.started == 9000
}
