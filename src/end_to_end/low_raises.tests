// The raises that --keep-free makes.
import io
import ../fake_proc { FakeProcess, no_limit }
import ../kernel { Kernel }
import ../limits { Limit, unlimited }
import ../main {
  ample, holding, keep_a_quarter, lines_with, mapping, run_briskly, show_with_kernel, sleeper,
  soft_limit,
}

with main

test "a sudden, fast leak is raised before it has a date, and never meets its limit" {
  code = run_briskly("7 {ample} {keep_a_quarter} --for 42s", reading => {
    bytes = 50 + 20 * max(reading - 220, 0)
    show_with_kernel(mapping(bytes))
    expect bytes < Int(soft_limit(:memory)) and (soft_limit(:memory) > 1024) == (reading > 256)
  })

  expect code == 0
    and lines_with("raised")[0]
      == "7 (api) address space: raised the soft limit from 1KiB to 1540B "
        + "to keep 25% free (it had 254B free, and now has 770B)"
}

test "a burst is raised once if it makes the limit low, and has no date" {
  code = run_briskly("7 {ample} {keep_a_quarter} --for 45s --report-every 100ms", reading => {
    show_with_kernel(holding(if 210 <= reading < 215 { 850 } else { 50 }))
  })

  expect code == 0 and lines_with("its first").is_empty()
  expect lines_with("(api)") == [
    "7 (api) open files: raised the soft limit from 1024 to 1700 to keep 25% free "
      + "(it had 174 free, and now has 850)",
  ]
}

test "a warm-up that leaves the share free isn't raised" {
  code = run_briskly("7 {ample} {keep_a_quarter} --for 20s", reading => {
    show_with_kernel(holding(3 + 10 * min(reading, 15)))
  })

  expect code == 0 and Kernel.swap_limit never called
}

test "a leak whose limit is lowered gets one raise, for being low or for its trend" {
  (rate, raise) = each(
    (
      1,
      "1800B to keep 25% free (it had 50B free, and now has 900B), "
        + "which bought 14m10s (it had 50s left, and now has 15m00s)",
    ),
    (15, "3060B, which bought 2m20s (it had 3.3s left, and now has 2m24s)"),
  )

  code = run_briskly("7 {ample} {keep_a_quarter} --for 22s", reading => {
    if reading == 200 {
      Kernel.limits[(7, :memory)] = Limit { soft: 950, hard: 100_000 }
    }

    bytes = 900 + rate * (reading - 200).floor_div(10)
    show_with_kernel(FakeProcess { pid: 7, bytes, memory: Limit { soft: 4096, hard: 100_000 } })
  })

  expect code == 0
    and lines_with("(api)") == [
      "7 (api) address space: someone else changed the limit from 4KiB (hard 100000B) to 950B "
        + "(hard 100000B)",
      "7 (api) address space: raised the soft limit from 950B to {raise}",
    ]
}

test "low limits are raised at the first reading, and the first list has the new ones" {
  code = run_briskly("7 8 9 10 {ample} {keep_a_quarter} --for 0s", _ => {
    for at, count in [768, 769, 1024] {
      show_with_kernel(FakeProcess { ..holding(count), pid: 7 + at })
    }

    memory = Limit { ..no_limit, soft: 200 << 20 }
    show_with_kernel(FakeProcess { pid: 10, bytes: 160 << 20, memory })
  })

  expect code == 0
    and lines_with("(api)") == [
      "8 (api) open files: raised the soft limit from 1024 to 1538 to keep 25% free "
        + "(it had 255 free, and now has 769)",
      "9 (api) open files: raised the soft limit from 1024 to 2048 to keep 25% free "
        + "(it had 0 free, and now has 1024)",
      "10 (api) address space: raised the soft limit from 200MiB to 320MiB to keep 25% free "
        + "(it had 40MiB free, and now has 160MiB)",
    ]

  expect lines_with("learning") == [
    "7 api open files 768 1024 100000 learning, with 1 of 16 readings",
    "8 api open files 769 1538 100000 learning, with 1 of 16 readings",
    "9 api open files 1024 2048 100000 learning, with 1 of 16 readings",
    "10 api open files 3 100 1000 learning, with 1 of 16 readings",
    "10 api address space 160MiB 320MiB unlimited learning, with 1 of 16 readings",
  ]
}

test "one raise is enough for a limit that was lowered below some descriptors" {
  (from, to, soft, free) =
    each((400, 900, 1800, 900), (700, 800, 1000, 500), (1000, 1100, 800, 400))
  code = run_briskly("7 {ample} {keep_a_quarter} --for 300ms", _ => {
    show_with_kernel(FakeProcess { ..holding(400), files: Limit { soft: 500, hard: 100_000 } })
    for number in from..to { io.save("/proc/7/fd/{number}", "", durable: false) }
  })

  had = if from == 400 { 0 } else { 100 }
  expect code == 0
    and lines_with("(api)") == [
      "7 (api) open files: raised the soft limit from 500 to {soft} to keep 25% free "
        + "(it had {had} free, and now has {free})",
    ]
}

test "processor time that's low is raised by whole seconds, to 5s below the hard limit at most" {
  (hard, soft, free) = each((unlimited, 7, "3.8s"), (11, 6, "2.8s"))
  expect run_briskly("7 {ample} {keep_a_quarter} --for 1s", _ => show_with_kernel(sleeper(hard)))
    == 0
  expect lines_with("(api)") == [
    "7 (api) processor time: raised the soft limit from 4s to {soft}s to keep 25% free "
      + "(it had 0.8s free, and now has {free})",
  ]
}

test "a process that exits during its first raise is announced once, and isn't listed" {
  Kernel.next_refusal = :gone
  expect run_briskly("7 {ample} {keep_a_quarter} --for 1s", _ => show_with_kernel(mapping(900)))
    == 0
  expect lines_with("") == ["7 (api) has exited"]
}

test "a first raise that can't be printed is logged, and is the last" {
  Stdout.write_unbuffered.answer_next(:failed(:full))
  code = run_briskly("7 8 {ample} {keep_a_quarter} --for 0s", _ => {
    for pid in 7..=8 { show_with_kernel(FakeProcess { ..mapping(900), pid }) }
  })

  expect code == 1 and Kernel.swap_limit.calls.size == 1
  expect Log.lines[0].contains("7 (api) address space: raised the soft limit from 1KiB to 1800B")
}
