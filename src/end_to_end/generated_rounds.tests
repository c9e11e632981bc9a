// These tests play three processes through generated events, and judge each round by what the
// kernel holds. Address space is kept under 1,000 bytes, so that it's printed exactly.
import io
import ../fake_proc { FakeProcess }
import ../kernel { Kernel }
import ../limits { Limit, Resource }
import ../main { Which, lines_with, listed_marks, run_with_state }
import ../reserve { Share }

with main

type Amount = u64 where 100 <= it <= 999
type Rate = Int where -3 <= it <= 6

type Event =
  | grows(Which, Rate)
  | rival_sets(Which, Amount, Amount)
  | becomes_stranger(Which)
  | is_unreadable(Which, Bool)

type Events = List<Event> where it.size <= 12

data Actor {
  process: FakeProcess,
  rate: Rate,
  has_grown: Bool = false,
  is_stranger: Bool = false,
  is_unreadable: Bool = false,
}

type Stage { actors: List<Actor> }

fn Stage.apply(edit self, event: Event) {
  match event {
    :grows(which, rate) => @actors[which].rate = rate
    :rival_sets(which, a, b) => @actors[which].process.memory = Limit {
      soft: min(a, b),
      hard: max(a, b),
    }
    :becomes_stranger(which) => @actors[which].is_stranger = true
    :is_unreadable(which, answer) => @actors[which].is_unreadable = answer
  }
}

// Moves on by a second, keeping any limit that was raised in the last one.
fn Stage.advance(edit self, limits: Map<(Int, Resource), Limit>) {
  for edit actor in @actors {
    if limits.get((actor.process.pid, :memory)) is some(limit) { actor.process.memory = limit }
    actor.process.bytes += actor.rate
    if actor.rate > 0 { actor.has_grown = true }
  }
}

fn Actor.show(self) {
  Kernel.limits[(@process.pid, :memory)] = @process.memory
  FakeProcess { ..@process, started: if @is_stranger { 9000 } else { 5000 } }.show()
  if @is_unreadable { io.save("/proc/{@process.pid}/limits", "") }
}

// Checks what the last round printed about this process, and did to it.
fn Actor.check_round(self, allowed: u64, share: Share?) {
  (pid, before) = (@process.pid, @process.memory)
  after = copy (Kernel.limits.get((pid, :memory)) else panic("it was shown"))
  raises = lines_with("{pid} (api) address space: raised")
  rows = lines_with("{pid} api address space")
  if @is_stranger or @is_unreadable {
    expect after == before and raises.is_empty() and rows.is_empty()
    return
  }

  [row] = rows else panic("it should have one row")
  cells = row.words().list()
  expect cells[5] == "{after.soft}B" and cells[6] == "{after.hard}B"
  was_low = @is_low_under(before, share)
  if not @has_grown {
    expect (was_low or after == before) and not row.contains("its first")
  }

  if after == before {
    expect raises.is_empty()
  } else {
    expect after.hard == before.hard and before.soft < after.soft <= min(allowed, before.hard)
    expect raises.size == 1 and raises[0].contains("from {before.soft}B to {after.soft}B")
    if row.contains("its first") or not was_low {
      expect raises[0].ends_with("now has {cells[8]})")
    } else {
      expect not raises[0].contains("bought")
    }
  }

  // A low limit gets twice the share, or all that it may. Only its trend can earn it more.
  is_for_reserve = raises.any(line => line.contains("to keep"))
  if was_low and share is some(percent) {
    var enough = before.soft
    while enough < min(allowed, before.hard) and @has_less_free(enough, 2 * percent) { enough += 1 }
    expect after.soft == enough or (after.soft > enough and not is_for_reserve)
  } else {
    expect not is_for_reserve
  }

  if @is_low_under(after, share) {
    expect after.soft >= min(allowed, after.hard)
    why = if after.soft == after.hard {
      "it's at the hard limit"
    } else {
      "the allowance is used up"
    }

    percent = max(100 * (Int(after.soft) - @process.bytes) / Int(after.soft), 0)
    expect row.ends_with("LOW: {percent}% free; not raised: {why}")
  } else {
    expect not row.contains("LOW") and lines_with("{pid} (api) address space: LOW").is_empty()
  }
}

fn Actor.is_low_under(self, limit: Limit, share: Share?) -> Bool {
  share is some(percent) and @has_less_free(limit.soft, percent)
}

fn Actor.has_less_free(self, soft: u64, percent: Int) -> Bool {
  100 * (Int(soft) - @process.bytes) < percent * Int(soft)
}

fn printed_dates() -> List<Text> {
  rows = Stdout.out.utf8_lossy().lines().filter(line => line.contains("its first"))
  rows.flat_map(row => row.words().filter(word => word.ends_with("Z")).map(word => copy word))
}

// Only the last round's output is left afterward.
fn play_rounds(rates: [Rate; 3], events: Events, allowed: Amount, share: Share?) -> u8 {
  start = Stage {
    actors: List.filled_by(3, which => Actor {
      process: FakeProcess {
        pid: 7 + which,
        descriptors: 0,
        bytes: 150,
        memory: Limit { soft: 250, hard: 900 },
      },
      rate: rates[which],
    }),
  }

  options =
    "--every 1s --report-every 1s --for 40s --window 20s --lead 30s --allow-memory {allowed}"
  keep_free = share.map(percent => "--keep-free {percent}%") else ""
  run_with_state("7 8 9 {options} {keep_free}", start, (edit stage, second) => {
    if second > 0 {
      for actor in stage.actors { actor.check_round(allowed, share) }
      expect printed_dates().is_sorted()
      Stdout.out.clear()
    }

    stage.advance(copy Kernel.limits)
    if second % 2 == 0 and events.get(second / 2 - 7) is some(event) { stage.apply(event) }
    for actor in stage.actors { actor.show() }
  })
}

test "the rules hold in every round, whatever the processes and their rivals do" (
  rates: [Rate; 3],
  events: Events,
  allowed: Amount,
) {
  expect play_rounds(rates, events, allowed, none) == 0
}

test "the rules hold in every round with a share to keep free" (
  rates: [Rate; 3],
  events: Events,
  allowed: Amount,
  share: Share,
) {
  code = play_rounds(rates, events, allowed, share)
  expect code == if listed_marks().is_empty() { 0 } else { 3 }
}
