// These tests run the real main in simulated time, beside a task that plays the processes.
import io
import sim
import tasks
import ./fake_proc { FakeProcess }
import ./kernel { Kernel }
import ./limits { Limit, Resource }
import ./reserve { Share }

with main

// Runs the program. `play(n)` sets up what it will find at second n.
pub fn run_with(arguments: Str, play: concurrent fn(Int) fails io.Error) -> u8 {
  run_with_state(arguments, 0, (edit _unused, second) => play(second))
}

// Runs it at a fiftieth of the default times, so that 6s stands for five minutes. `play(n)` sets up
// what it will find at reading n, after n tenths of a second.
pub fn run_briskly(arguments: Str, play: concurrent fn(Int) fails io.Error) -> u8 {
  brisk = "{arguments} --every 100ms --window 18s"
  run_with_state(brisk, 0, (edit _unused, reading) => play(reading), 100ms)
}

// Runs it beside a `play` that keeps state, and is called halfway between readings.
pub fn run_with_state<S: Copy>(
  arguments: Str,
  take state: S,
  play: concurrent fn(edit S, Int) fails io.Error,
  every: Duration = 1s,
) -> u8 {
  sim.set_max_delay(0ms)  // The forecasts are compared to the second.
  Env.arguments = arguments.words().map(word => copy word)
  play(edit state, 0)
  tasks.cancel_when_with(
    edit state,
    () => main(),
    lent => {
      var reading = 1
      while tasks.sleep(if reading == 1 { every / 2 } else { every }) is :woke {
        play(edit lent, reading) catch e {
          if not tasks.is_canceled() { panic("{e}") }
        }

        reading += 1
      }
    },
  )
}

// Watches a `leaker`, with a reading each second.
pub fn run_leaker(options: Str) -> u8 {
  run_with("7 --every 1s {options}", second => show_with_kernel(leaker(second)))
}

// Lists process 7 each second. `process(n)` is what it's like at reading n.
pub fn run_briskly_on(options: Str, process: concurrent fn(Int) -> FakeProcess) -> u8 {
  run_briskly("7 --report-every 1s {options}", reading => show_with_kernel(process(reading)))
}

// This ends with the reading that fills the shortest window, so that a raise needn't wait.
pub const one_window = "--window 16s --for 16s"

// No test needs more than these allow.
pub const ample = "--allow-files 100000 --allow-memory 100G --allow-cpu 10h"

// Lets every limit be raised, with the default lead at the brisk speed.
pub const may_raise = "--lead 72s --min-gain 2s {ample}"

// Keeps a quarter of each limit free, with the default lead at the brisk speed.
pub const keep_a_quarter = "--lead 72s --keep-free 25%"

// It has 100 descriptors to use, and opens one each second.
pub fn leaker(second: Int) -> FakeProcess { FakeProcess { pid: 7, descriptors: 10 + second } }

// Its soft limit on open files is the usual one.
pub fn holding(descriptors: Int) -> FakeProcess {
  FakeProcess { pid: 7, descriptors, files: Limit { soft: 1024, hard: 100_000 } }
}

// Bytes stand in for files where many come and go, since the fake /proc shows them far faster.
pub fn mapping(bytes: Int) -> FakeProcess {
  FakeProcess { pid: 7, bytes, memory: Limit { soft: 1024, hard: 100_000 } }
}

// Shows a process with the limits that the fake kernel has for it, which begin as its own.
pub fn show_with_kernel(process: FakeProcess) {
  files = copy Kernel.limits.get_or_insert((process.pid, :files), process.files)
  memory = copy Kernel.limits.get_or_insert((process.pid, :memory), process.memory)
  cpu = copy Kernel.limits.get_or_insert((process.pid, :cpu), process.cpu)
  FakeProcess { ..process, files, memory, cpu }.show()
}

pub fn soft_limit(resource: Resource) -> u64 {
  Kernel.limits.get((7, resource))?.soft else panic("it was shown")
}

// The printed lines that have `part`, without their timestamps or the padding of their columns.
pub fn lines_with(part: Str) -> List<Text> {
  lines = Stdout.out.utf8_lossy().lines().map(line => {
    line.words().filter(word => not word.ends_with("Z")).join(" ")
  })

  lines.filter(line => line.contains(part))
}

// The marks in the lists, each from its percentage on.
pub fn listed_marks() -> List<Text> {
  lines_with(" api ").filter_map(line => copy line.cut_text("; LOW: ").1)
}

pub type Seconds = Int where 16 <= it <= 200

// It has spent 3.2s of the 4s that it may, and sleeps.
pub fn sleeper(hard: u64) -> FakeProcess {
  FakeProcess { pid: 7, user_ticks: 320, cpu: Limit { soft: 4, hard } }
}

pub const follow_api = "--pid-file api.pid --report-every 1s"

pub fn end_process(pid: Int) { io.remove_tree("/proc/{pid}", durable: false) }

// The last tests play three processes through generated events, and judge each round by what the
// kernel holds. Address space is kept under 1,000 bytes, so that it's printed exactly.
pub type Which = Int where 0 <= it <= 2
type Amount = u64 where 100 <= it <= 999
type Rate = Int where -3 <= it <= 6

type Event =
  | grows(Which, Rate)
  | rival_sets(Which, Amount, Amount)
  | becomes_stranger(Which)
  | is_unreadable(Which, Bool)

type Events = List<Event> where it.size <= 12

data Actor {
  process: FakeProcess,
  rate: Rate,
  has_grown: Bool = false,
  is_stranger: Bool = false,
  is_unreadable: Bool = false,
}

type Stage { actors: List<Actor> }

fn Stage.apply(edit self, event: Event) {
  match event {
    :grows(which, rate) => @actors[which].rate = rate
    :rival_sets(which, a, b) => @actors[which].process.memory = Limit {
      soft: min(a, b),
      hard: max(a, b),
    }
    :becomes_stranger(which) => @actors[which].is_stranger = true
    :is_unreadable(which, answer) => @actors[which].is_unreadable = answer
  }
}

// Moves on by a second, keeping any limit that was raised in the last one.
fn Stage.advance(edit self, limits: Map<(Int, Resource), Limit>) {
  for edit actor in @actors {
    if limits.get((actor.process.pid, :memory)) is some(limit) { actor.process.memory = limit }
    actor.process.bytes += actor.rate
    if actor.rate > 0 { actor.has_grown = true }
  }
}

fn Actor.show(self) {
  Kernel.limits[(@process.pid, :memory)] = @process.memory
  FakeProcess { ..@process, started: if @is_stranger { 9000 } else { 5000 } }.show()
  if @is_unreadable { io.save("/proc/{@process.pid}/limits", "") }
}

// Checks what the last round printed about this process, and did to it.
fn Actor.check_round(self, allowed: u64, share: Share?) {
  (pid, before) = (@process.pid, @process.memory)
  after = copy (Kernel.limits.get((pid, :memory)) else panic("it was shown"))
  raises = lines_with("{pid} (api) address space: raised")
  rows = lines_with("{pid} api address space")
  if @is_stranger or @is_unreadable {
    expect after == before and raises.is_empty() and rows.is_empty()
    return
  }

  [row] = rows else panic("it should have one row")
  cells = row.words().list()
  expect cells[5] == "{after.soft}B" and cells[6] == "{after.hard}B"
  was_low = @is_low_under(before, share)
  if not @has_grown {
    expect (was_low or after == before) and not row.contains("its first")
  }

  if after == before {
    expect raises.is_empty()
  } else {
    expect after.hard == before.hard and before.soft < after.soft <= min(allowed, before.hard)
    expect raises.size == 1 and raises[0].contains("from {before.soft}B to {after.soft}B")
    if row.contains("its first") or not was_low {
      expect raises[0].ends_with("now has {cells[8]})")
    } else {
      expect not raises[0].contains("bought")
    }
  }

  // A low limit gets twice the share, or all that it may. Only its trend can earn it more.
  is_for_reserve = raises.any(line => line.contains("to keep"))
  if was_low and share is some(percent) {
    var enough = before.soft
    while enough < min(allowed, before.hard) and @has_less_free(enough, 2 * percent) { enough += 1 }
    expect after.soft == enough or (after.soft > enough and not is_for_reserve)
  } else {
    expect not is_for_reserve
  }

  if @is_low_under(after, share) {
    expect after.soft >= min(allowed, after.hard)
    why = if after.soft == after.hard {
      "it's at the hard limit"
    } else {
      "the allowance is used up"
    }

    percent = max(100 * (Int(after.soft) - @process.bytes) / Int(after.soft), 0)
    expect row.ends_with("LOW: {percent}% free; not raised: {why}")
  } else {
    expect not row.contains("LOW") and lines_with("{pid} (api) address space: LOW").is_empty()
  }
}

fn Actor.is_low_under(self, limit: Limit, share: Share?) -> Bool {
  share is some(percent) and @has_less_free(limit.soft, percent)
}

fn Actor.has_less_free(self, soft: u64, percent: Int) -> Bool {
  100 * (Int(soft) - @process.bytes) < percent * Int(soft)
}

fn printed_dates() -> List<Text> {
  rows = Stdout.out.utf8_lossy().lines().filter(line => line.contains("its first"))
  rows.flat_map(row => row.words().filter(word => word.ends_with("Z")).map(word => copy word))
}

test "the rules hold in every round, whatever the processes and their rivals do" (
  rates: [Rate; 3],
  events: Events,
  allowed: Amount,
) {
  expect play_rounds(rates, events, allowed, none) == 0
}

test "the rules hold in every round with a share to keep free" (
  rates: [Rate; 3],
  events: Events,
  allowed: Amount,
  share: Share,
) {
  code = play_rounds(rates, events, allowed, share)
  expect code == if listed_marks().is_empty() { 0 } else { 3 }
}

// Only the last round's output is left afterward.
fn play_rounds(rates: [Rate; 3], events: Events, allowed: Amount, share: Share?) -> u8 {
  start = Stage {
    actors: List.filled_by(3, which => Actor {
      process: FakeProcess {
        pid: 7 + which,
        descriptors: 0,
        bytes: 150,
        memory: Limit { soft: 250, hard: 900 },
      },
      rate: rates[which],
    }),
  }

  options =
    "--every 1s --report-every 1s --for 40s --window 20s --lead 30s --allow-memory {allowed}"
  keep_free = share.map(percent => "--keep-free {percent}%") else ""
  run_with_state("7 8 9 {options} {keep_free}", start, (edit stage, second) => {
    if second > 0 {
      for actor in stage.actors { actor.check_round(allowed, share) }
      expect printed_dates().is_sorted()
      Stdout.out.clear()
    }

    stage.advance(copy Kernel.limits)
    if second % 2 == 0 and events.get(second / 2 - 7) is some(event) { stage.apply(event) }
    for actor in stage.actors { actor.show() }
  })
}
