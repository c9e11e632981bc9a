// What the tests in end_to_end/ share. They run the real main in simulated time, beside a task that
// plays the processes.
import io
import sim
import tasks
import ./fake_proc { FakeProcess }
import ./kernel { Kernel }
import ./limits { Limit, Resource }

with main

// Runs the program. `play(n)` sets up what it will find at second n.
pub fn run_with(arguments: Str, play: concurrent fn(Int) fails io.Error) -> u8 {
  run_with_state(arguments, 0, (edit _unused, second) => play(second))
}

// Runs it at a fiftieth of the default times, so that 6s stands for five minutes. `play(n)` sets up
// what it will find at reading n, after n tenths of a second.
pub fn run_briskly(arguments: Str, play: concurrent fn(Int) fails io.Error) -> u8 {
  brisk = "{arguments} --every 100ms --window 18s"
  run_with_state(brisk, 0, (edit _unused, reading) => play(reading), 100ms)
}

// Runs it beside a `play` that keeps state, and is called halfway between readings.
pub fn run_with_state<S: Copy>(
  arguments: Str,
  take state: S,
  play: concurrent fn(edit S, Int) fails io.Error,
  every: Duration = 1s,
) -> u8 {
  sim.set_max_delay(0ms)  // The forecasts are compared to the second.
  Env.arguments = arguments.words().map(word => copy word)
  play(edit state, 0)
  tasks.cancel_when_with(
    edit state,
    () => main(),
    lent => {
      var reading = 1
      while tasks.sleep(if reading == 1 { every / 2 } else { every }) is :woke {
        play(edit lent, reading) catch e {
          if not tasks.is_canceled() { panic("{e}") }
        }

        reading += 1
      }
    },
  )
}

// Watches a `leaker`, with a reading each second.
pub fn run_leaker(options: Str) -> u8 {
  run_with("7 --every 1s {options}", second => show_with_kernel(leaker(second)))
}

// Lists process 7 each second. `process(n)` is what it's like at reading n.
pub fn run_briskly_on(options: Str, process: concurrent fn(Int) -> FakeProcess) -> u8 {
  run_briskly("7 --report-every 1s {options}", reading => show_with_kernel(process(reading)))
}

// This ends with the reading that fills the shortest window, so that a raise needn't wait.
pub const one_window = "--window 16s --for 16s"

// No test needs more than these allow.
pub const ample = "--allow-files 100000 --allow-memory 100G --allow-cpu 10h"

// Lets every limit be raised, with the default lead at the brisk speed.
pub const may_raise = "--lead 72s --min-gain 2s {ample}"

// Keeps a quarter of each limit free, with the default lead at the brisk speed.
pub const keep_a_quarter = "--lead 72s --keep-free 25%"

// Follows api.pid, and lists its processes each second.
pub const follow_api = "--pid-file api.pid --report-every 1s"

// It has 100 descriptors to use, and opens one each second.
pub fn leaker(second: Int) -> FakeProcess { FakeProcess { pid: 7, descriptors: 10 + second } }

// Its soft limit on open files is the usual one.
pub fn holding(descriptors: Int) -> FakeProcess {
  FakeProcess { pid: 7, descriptors, files: Limit { soft: 1024, hard: 100_000 } }
}

// Bytes stand in for files where many come and go, since the fake /proc shows them far faster.
pub fn mapping(bytes: Int) -> FakeProcess {
  FakeProcess { pid: 7, bytes, memory: Limit { soft: 1024, hard: 100_000 } }
}

// It has spent 3.2s of the 4s that it may, and sleeps.
pub fn sleeper(hard: u64) -> FakeProcess {
  FakeProcess { pid: 7, user_ticks: 320, cpu: Limit { soft: 4, hard } }
}

// Shows a process with the limits that the fake kernel has for it, which begin as its own.
pub fn show_with_kernel(process: FakeProcess) {
  files = copy Kernel.limits.get_or_insert((process.pid, :files), process.files)
  memory = copy Kernel.limits.get_or_insert((process.pid, :memory), process.memory)
  cpu = copy Kernel.limits.get_or_insert((process.pid, :cpu), process.cpu)
  FakeProcess { ..process, files, memory, cpu }.show()
}

pub fn end_process(pid: Int) { io.remove_tree("/proc/{pid}", durable: false) }

pub fn soft_limit(resource: Resource) -> u64 {
  Kernel.limits.get((7, resource))?.soft else panic("it was shown")
}

// The printed lines that have `part`, without their timestamps or the padding of their columns.
pub fn lines_with(part: Str) -> List<Text> {
  lines = Stdout.out.utf8_lossy().lines().map(line => {
    line.words().filter(word => not word.ends_with("Z")).join(" ")
  })

  lines.filter(line => line.contains(part))
}

// The marks in the lists, each from its percentage on.
pub fn listed_marks() -> List<Text> {
  lines_with(" api ").filter_map(line => copy line.cut_text("; LOW: ").1)
}

// A time in a generated test. The least is the shortest window.
pub type Seconds = Int where 16 <= it <= 200

// One of three processes, whose PID is 7 more than this.
pub type Which = Int where 0 <= it <= 2
