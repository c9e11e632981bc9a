// Which shapes of use get a date and a raise: jobs, dips, peaks, cycles, bursts and noise.
import random
import ../fake_proc { FakeProcess, no_limit }
import ../kernel { Kernel }
import ../limits { Limit }
import ../main {
  ample, holding, lines_with, mapping, may_raise, run_briskly_on, run_with, show_with_kernel,
  soft_limit,
}
import ../units { duration_text }

with main

// Expects a date in each of these seconds' lists, and growth within a tenth of `rate` bytes a
// second.
fn expect_dates(from: Int, to: Int, rate: F64) {
  for row in lines_with("7 api address space")[from..to + 1] {
    growth = row.cut('+').1?.cut_text("B/s").0.to_float() else 0.0
    expect row.contains("its first") and (growth - rate).abs() <= rate / 10.0
  }
}

// Maps this much, and expects the limit to have been raised in time for it.
fn mapping_within_limit(bytes: Int) -> FakeProcess {
  expect bytes <= Int(Kernel.limits.get((7, :memory))?.soft else 1024)
  mapping(bytes)
}

// Every 5.5s a job takes 100, and 2s later it frees all but `kept` of that.
fn borrowing_job(reading: Int, kept: Int) -> Int {
  100 + kept * (reading / 55) + if reading % 55 >= 35 { 100 } else { 0 }
}

// It takes 120 more every 5.5s. At 30s a reload frees all but 10 for two readings.
fn reloading(reading: Int) -> Int {
  if reading is 300 | 301 { 10 } else { 100 + 120 * (reading / 55) }
}

// It holds 300 more for the first 0.8s of every 2.4s.
fn regular_peaks(reading: Int) -> Int {
  300 + if reading % 24 < 8 { 300 } else { 0 }
}

// Returns how much two bursts have added by this reading. They start at 20s and at 26.75s.
fn two_bursts(reading: Int, size: Int, length: Duration) -> Int {
  starts = [20s, 26750ms]
  starts.sum(start => size * (100ms * reading - start).ms().clamp(0, length.ms()) / length.ms())
}

test "a leak is raised in time for the peaks that ride on it" {
  // The peak at second 200 is the first that needs 600MiB.
  options = "--every 1s --for 199s --lead 1m --allow-memory 2G"
  code = run_with("7 {options}", second => {
    peak = if second % 5 == 0 { 400 } else { 0 }
    memory = Limit { ..no_limit, soft: 600 << 20 }
    show_with_kernel(FakeProcess { pid: 7, bytes: (second + peak) << 20, memory })
  })

  expect code == 0
    and lines_with("raised") == [
      "7 (api) address space: raised the soft limit from 600MiB to 660MiB, which bought 1m00s "
        + "(it had 1m00s left, and now has 2m00s)",
    ]
}

test "a leak is raised in time under a cycle of growth and release" {
  // It leaks 1MiB a second, and frees up to 87MiB of garbage twice a minute. It passes 400MiB at
  // second 326, on its way to a peak of 416MiB.
  code = run_with("7 --every 1s --window 3m --for 325s --lead 1m --allow-memory 2G", second => {
    memory = Limit { ..no_limit, soft: 400 << 20 }
    show_with_kernel(FakeProcess { pid: 7, bytes: (second + second % 30 * 3) << 20, memory })
  })

  expect code == 0 and Kernel.limits.get((7, :memory)) is some(limit) and limit.soft > 416 << 20
}

test "use that jitters about a flat line gets no date, and no raise" {
  counts = [49, 40, 55, 42, 50, 45, 57, 46, 60, 54, 42, 54, 53, 58, 56, 46]
  code = run_with("7 --every 1s --for 15s --allow-files 1000", second => {
    show_with_kernel(FakeProcess { pid: 7, descriptors: counts[second] })
  })

  expect code == 0 and lines_with("its first").is_empty() and Kernel.swap_limit never called
}

test "files that are opened and then closed every 7s are never raised" {
  are_batched = each(false, true)
  code = run_briskly_on("{may_raise} --for 30s", reading => {
    holding(50 + if are_batched { reading % 70 / 10 * 40 } else { reading % 70 * 4 })
  })

  expect code == 0 and Kernel.swap_limit never called
}

test "a process that maps 48MiB more every 6s is raised after its third step" {
  first = each(1, 30, 60)
  third = first + 120
  code = run_briskly_on("{may_raise} --for {third / 10 + 2}s", reading => {
    if reading > 0 {
      expect (soft_limit(:memory) > 200 << 20) == (reading > third)
    }

    bytes = (15 + 48 * ((reading + 60 - first) / 60)) << 20
    FakeProcess { pid: 7, bytes, memory: Limit { ..no_limit, soft: 200 << 20 } }
  })

  expect code == 0 and lines_with("its first")[0].contains("+8MiB/s")
}

test "a job that borrows more than it keeps is dated by what it keeps, and raised in time" {
  expect run_briskly_on(
    "{may_raise} --for 120s",
    reading => mapping_within_limit(borrowing_job(reading, 50)),
  ) == 0
  expect_dates(20, 120, 9.0)
}

test "a job that keeps nothing gets no date and no raise" {
  expect run_briskly_on("{may_raise} --for 120s", reading => mapping(borrowing_job(reading, 0)))
    == 0
  expect lines_with("its first") == [] and Kernel.swap_limit never called
}

test "a moment's dip leaves a leak in steps its date" {
  expect run_briskly_on("--for 43s", reading => mapping(reloading(reading))) == 0
  expect_dates(31, 43, 22.0)
}

test "a leak in steps is raised in time, though that's only due after a moment's dip" {
  options = "--lead 8s --for 50s {ample}"
  expect run_briskly_on(options, reading => mapping_within_limit(reloading(reading))) == 0
}

test "a job that spends 0.7s every 6s is listed at its average, and not at the trickle between" {
  code = run_briskly_on("{may_raise} --for 40s", reading => {
    job = 70 * (reading / 60) + 10 * min(reading % 60, 7)
    FakeProcess { pid: 7, user_ticks: job + reading / 25, cpu: Limit { soft: 60, hard: 60 } }
  })

  // With the trickle, it's 7.24s a minute.
  rows = lines_with("processor time")[13..]
  expect code == 0 and rows.size == 28
  for row in rows { expect row.contains(" +7.") and row.contains("s/m ") }
}

test "batches that keep growing are dated from their peaks, and raised in time" {
  // The batch at reading 384 is the first that needs over 1024.
  code = run_briskly_on("{may_raise} --for 20s", reading => {
    mapping(50 + if reading % 12 < 3 { 30 * (reading / 12 + 1) } else { 0 })
  })

  expect code == 0
    and lines_with("address space")[18..20] == [
      "7 (api) address space: raised the soft limit from 1KiB to 4130B, which bought 2m04s "
        + "(it had 19s left, and now has 2m24s)",
      "7 api address space 530B 4.03KiB 97.7KiB +25B/s 2m24s 2m24s to 2m24s its first",
    ]
}

test "a leak under far larger peaks is dated, and raised in time" {
  code = run_briskly_on("{may_raise} --for 100s", reading => {
    if reading == 840 { expect soft_limit(:memory) > 1024 }
    mapping_within_limit(regular_peaks(reading) + reading / 2)
  })

  expect code == 0
  expect_dates(20, 100, 5.0)
}

test "the date of a leak under far larger peaks is counted from the peaks" {
  expect run_briskly_on("--for 60s", reading => mapping(regular_peaks(reading) + reading / 2)) == 0
  for second in 20..=60 {
    left = lines_with("7 api address space")[second].words().get(8) else "none"
    expect [83, 84, 85, 86].any(end => left == duration_text(1s * (end - second)))
  }
}

test "regular peaks with no leak under them get no date and no raise" {
  expect run_briskly_on("{may_raise} --for 100s", reading => mapping(regular_peaks(reading))) == 0
  expect Kernel.swap_limit never called
  expect lines_with("7 api address space")[20..].all(row => row.ends_with("no steady rise"))
}

test "two steps, level peaks and fading peaks get no date and no raise" {
  pattern = each("steps", "level", "fading")
  code = run_briskly_on("{may_raise} --for 45s", reading => {
    extra = match pattern {
      "steps" => 200 * [210, 280].count(step => reading >= step)
      "level" => if reading % 60 < 5 { 300 } else { 0 }
      else => if reading % 12 < 3 { 800 - 15 * (reading / 12) } else { 0 }
    }

    mapping(50 + extra)
  })

  expect code == 0 and lines_with("its first").is_empty() and Kernel.swap_limit never called
}

test "two steps get no date though the use between them jitters" {
  var rng = random.new(each(1..=3))
  jitter = List.filled_by(451, _ => rng.below(20))
  code = run_briskly_on("{may_raise} --for 45s", reading => {
    mapping(50 + jitter[reading] + 200 * [210, 280].count(step => reading >= step))
  })

  expect code == 0 and lines_with("its first") == [] and Kernel.swap_limit never called
}

test "two bursts that take a while get no date and no raise" {
  length = each(1300ms, 2s, 2500ms)
  code = run_briskly_on(
    "{may_raise} --for 44s",
    reading => holding(100 + two_bursts(reading, 300, length)),
  )
  expect code == 0 and lines_with("its first") == [] and soft_limit(:files) == 1024
}

test "two spells of work in a process that's otherwise asleep get no date and no raise" {
  code = run_briskly_on("{may_raise} --for 44s", reading => {
    FakeProcess {
      pid: 7,
      user_ticks: two_bursts(reading, 200, 2s),
      cpu: Limit { ..no_limit, soft: 6 },
    }
  })

  expect code == 0 and lines_with("its first") == [] and soft_limit(:cpu) == 6
}
