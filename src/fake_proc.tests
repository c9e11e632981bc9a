// Writes the files that Linux would show for a process.
import io
import ./limits { Limit, unlimited }

pub const no_limit = Limit { soft: unlimited, hard: unlimited }

// This is signal 24's bit in a mask of signals.
pub const sigxcpu: u64 = 0x80_0000

pub data FakeProcess {
  pid: Int,
  thread_of: Int? = none,  // The PID of its process, if it's not the main thread.
  name: Text = "api",
  state: Text = "S",
  threads: Int = 1,
  started: Int = 5000,
  descriptors: Int = 3,
  bytes: Int = 1 << 20,
  user_ticks: Int = 0,
  system_ticks: Int = 0,
  files: Limit = Limit { soft: 100, hard: 1000 },
  memory: Limit = no_limit,
  cpu: Limit = no_limit,
  blocked_signals: u64 = 0,
  ignored_signals: u64 = 0,
  caught_signals: u64 = 0,
}

// The machine booted an hour before the test began, so this is the `started` of a new process.
pub const just_started = 360_000

pub fn FakeProcess.show(self) {
  if not io.exists("/proc/stat") {
    io.make_folders("/proc")
    io.save("/proc/stat", "cpu  9 0 9 9\nbtime {(Clock.now() - 1h).seconds()}\nprocesses 9\n")
  }

  @show_in("/proc/{@pid}")
}

pub fn FakeProcess.show_in(self, folder: Path) {
  // Saving is slow, so this only touches the descriptors that have changed.
  io.make_folders("{folder}/fd")
  shown = Set.of(io.list_names("{folder}/fd").filter_map(name => name.to_int()))
  for number in shown {
    if number >= @descriptors { io.remove("{folder}/fd/{number}", durable: false) }
  }

  for number in 0..@descriptors {
    if not shown.has(number) { io.save("{folder}/fd/{number}", "", durable: false) }
  }

  io.save("{folder}/stat", @stat())
  io.save("{folder}/status", @status())
  io.save("{folder}/limits", @limits())
}

// The 77 and 88 are its children's processor time, which doesn't count against its limit.
pub fn FakeProcess.stat(self) -> Text {
  "{@pid} ({@name}) {@state} 1 2 2 0 -1 4194560 5073 181915 0 11 {@user_ticks} {@system_ticks} "
    + "77 88 20 0 {@threads} 0 {@started} {@bytes} 955 18446744073709551615 0 0 0 0 0 0 "
    + "{@blocked_signals} {@ignored_signals} {@caught_signals} 0 0 0 17 2 0 0\n"
}

// Linux escapes the name in this file, unlike the one in stat.
fn FakeProcess.status(self) -> Text {
  name = @name.replace("\\", "\\\\").replace("\n", "\\n")
  "Name:\t{name}\nUmask:\t0022\nTgid:\t{@thread_of else @pid}\nNgid:\t0\nPid:\t{@pid}\nPPid:\t1\n"
}

pub fn FakeProcess.limits(self) -> Text {
  "Limit                     Soft Limit           Hard Limit           Units     \n"
    + limit_line("Max cpu time", @cpu, "seconds")
    + limit_line("Max file size", Limit { soft: 1, hard: 2 }, "bytes")
    + limit_line("Max open files", @files, "files")
    + limit_line("Max address space", @memory, "bytes")
}

fn limit_line(label: Str, limit: Limit, unit: Str) -> Text {
  "{label.pad_end(25)} {value_text(limit.soft)} {value_text(limit.hard)} {unit.pad_end(10)}\n"
}

fn value_text(value: u64) -> Text {
  (if value == unlimited { "unlimited" } else { "{value}" }).pad_end(20)
}
