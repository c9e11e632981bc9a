import system { FakeDisk }
import ./fake_proc { FakeProcess, no_limit }

with Fs, Disk, FileInfo, FileControl = FakeDisk.new()

test "a reading has each limit and its use" {
  cpu = Limit { soft: 60, hard: unlimited }
  FakeProcess { pid: 7, descriptors: 12, user_ticks: 150, system_ticks: 25, cpu }.show()
  expect read_any(7) == Reading {
    process: Identity { pid: 7, started: 5000 },
    name: "api",
    gauges: [
      Gauge { resource: :files, limit: Limit { soft: 100, hard: 1000 }, used: 12 },
      Gauge { resource: :memory, limit: no_limit, used: 1 << 20 },
      Gauge { resource: :cpu, limit: cpu, used: 175 },
    ],
  }
}

test "descriptors above a lowered limit take up none of its room" {
  FakeProcess { pid: 7, descriptors: 12, files: Limit { soft: 10, hard: 10 } }.show()
  io.remove("/proc/7/fd/4")
  gauge = read_any(7).gauges[0]
  expect gauge.counted() == 9 and gauge.used == 11 and gauge.high_descriptors == [10, 11]
}

test "descriptors above the limit are put in order of number, and not of name" {
  FakeProcess { pid: 7, descriptors: 12, files: Limit { soft: 8, hard: 10 } }.show()
  expect read_any(7).gauges[0].high_descriptors == [8, 9, 10, 11]
}

test "a real kernel's files are understood" {
  // This is `sleep`, started with SIGXCPU ignored.
  stat = "5872 (sleep) S 5831 5827 1594 0 -1 4194304 141 0 2 0 0 0 0 0 20 0 1 0 108541 2990080 386 "
    + "18446744073709551615 94436302675968 94436302693897 140730801936592 0 0 0 0 8388608 0 1 0 0 "
    + "17 0 0 0 0 0 0 94436302707984 94436302709248 94436731723776 140730801940586 "
    + "140730801940594 140730801940594 140730801942505 0\n"
  expect parse_stat(stat) == ProcessStat {
    name: "sleep",
    has_exited: false,
    threads: 1,
    started: 108_541,
    cpu_ticks: 0,
    address_space: 2_990_080,
    handles_sigxcpu: true,
  }

  listing = """
    Limit                     Soft Limit           Hard Limit           Units
    Max cpu time              60                   unlimited            seconds
    Max stack size            8388608              unlimited            bytes
    Max open files            1024                 20000                files
    Max address space         unlimited            unlimited            bytes
    Max nice priority         0                    0
    """
  expect parse_limit(listing, :files) == Limit { soft: 1024, hard: 20_000 }
  expect parse_limit(listing, :memory) == no_limit
  expect parse_limit(listing, :cpu) == Limit { soft: 60, hard: unlimited }
}

test "a name can't pass for other fields" (text: Text) {
  name = each(text, ") Z 1 2 (", "a\nb", "")
  stat = parse_stat(FakeProcess { pid: 7, name }.stat()) else panic("it wasn't parsed")
  expect stat.name == name and not stat.has_exited and stat.started == 5000
}

test "an ID is read just when it's a process's own" (pid: Pid, other: Pid, text: Text) {
  owner = each(pid, other)
  name = each(text, "a\nTgid:\t{pid}", "Tgid:\t{other}")
  FakeProcess { pid, thread_of: owner, name, threads: each(1, 2) }.show()
  if owner == pid {
    expect read_any(pid).process.pid == pid
  } else {
    expect read_any(pid) fails :thread_of(owner)
  }
}

test "any limit reads back" (limit: Limit) {
  expect parse_limit(FakeProcess { pid: 7, memory: limit }.limits(), :memory) == limit
}

test "a process that's missing or a zombie is gone" {
  expect read_any(7) fails :gone
  FakeProcess { pid: 7, state: "Z" }.show()
  expect read_any(7) fails :gone
}

test "a process is gone though another has its PID" {
  FakeProcess { pid: 7 }.show()
  process = read_any(7).process
  FakeProcess { pid: 7, started: 5001 }.show()
  expect read_process(process) fails :gone
}

test "a process whose main thread has exited is read through another" {
  FakeProcess { pid: 7, state: "Z", threads: 2, descriptors: 0, bytes: 0, user_ticks: 90 }.show()
  FakeProcess { pid: 7, state: "Z", descriptors: 0, bytes: 0 }.show_in("/proc/7/task/7")
  FakeProcess { pid: 8, descriptors: 5, bytes: 4096, user_ticks: 40 }.show_in("/proc/7/task/8")
  expect read_any(7).gauges.filter_map(gauge => gauge.used) == [5, 4096, 90]
}

test "a damaged file is reported, and isn't taken for an exit" {
  FakeProcess { pid: 7 }.show()
  io.save("/proc/7/{each("stat", "status", "limits")}", "7 (api) S 1")
  expect read_any(7) fails :unreadable(_)
}

test "descriptors that can't be listed don't hide the rest" {
  FakeProcess { pid: 7 }.show()
  Fs.list.answer_next(:failed(:denied))
  expect read_any(7).gauges.map(gauge => gauge.used) == [none, 1 << 20, 0]
}

test "a folder that goes missing isn't an exit while the process is still there" {
  FakeProcess { pid: 7 }.show()
  Fs.list.answer_next(:failed(:missing))
  expect read_any(7) fails :unreadable("a thread of it exited")
}
