// When a trend earns a raise, and how far it goes.
import io
import ../fake_proc { FakeProcess, no_limit, sigxcpu }
import ../kernel { Kernel }
import ../limits { Limit, unlimited }
import ../main {
  Seconds, leaker, lines_with, may_raise, one_window, run_briskly_on, run_leaker, run_with,
  show_with_kernel, soft_limit,
}
import ../units { duration_text }

with main

test "nothing is changed without an allowance for that resource" {
  expect run_leaker("--window 16s --for 30s {each("", "--allow-memory 1G --allow-cpu 1h")}") == 0
  expect Kernel.swap_limit never called
}

test "a limit is raised in steps, up to the allowance" {
  expect run_leaker("--window 16s --for 2m --lead 1m --allow-files 175") == 0
  expect lines_with("raised") == [
    "7 (api) open files: raised the soft limit from 100 to 160, which bought 1m00s "
      + "(it had 1m00s left, and now has 2m00s)",
    "7 (api) open files: raised the soft limit from 160 to 175, which bought 15s "
      + "(it had 1m00s left, and now has 1m15s)",
    "7 api open files 130 175 1000 +1/s 45s 45s to 45s its first; not raised: the allowance is used up",
  ]

  expect Kernel.limits.get((7, :files)) == Limit { soft: 175, hard: 1000 }
  expect lines_with("someone else").is_empty()
}

test "each process gets its own raise, though their limits start out the same" {
  code = run_with("8 7 9 --every 1s {one_window} --lead 2m --allow-files 900", second => {
    show_with_kernel(leaker(second))
    show_with_kernel(FakeProcess { pid: 8, descriptors: 50 })
    show_with_kernel(FakeProcess { pid: 9, descriptors: 2 * second })
  })

  expect code == 0
    and lines_with("raised").map(line => line.cut(',').0) == [
      "7 (api) open files: raised the soft limit from 100 to 266",
      "9 (api) open files: raised the soft limit from 100 to 512",
    ]

  expect [7, 8, 9].map(pid => Kernel.limits.get((pid, :files))?.soft) == [266, 100, 512]
}

test "each allowance is read in its own units, and a gain ends where another limit does" {
  code = run_with("7 --every 1s {one_window} --allow-memory 1G --allow-cpu 10m", second => {
    show_with_kernel(FakeProcess {
      pid: 7,
      bytes: (second + 1) << 20,
      user_ticks: second * 100,
      memory: Limit { ..no_limit, soft: 100 << 20 },
      cpu: Limit { soft: 60, hard: 900 },
    })
  })

  expect code == 0
    and lines_with("raised") == [
      "7 (api) address space: raised the soft limit from 100MiB to 1GiB, which bought 8m21s before "
        + "processor time runs out (it had 1m23s left, and now has 16m47s)",
      "7 (api) processor time: raised the soft limit from 60s to 600s, which bought 9m00s "
        + "(it had 44s left, and now has 9m44s)",
    ]
}

test "a raise that buys too little is explained" {
  expect run_leaker("--for 15s --allow-files 110") == 0 and Kernel.swap_limit never called
  expect lines_with("not raised: it would buy only 10s").size == 1
}

test "--min-gain sets how much is too little" {
  least = each(10, 11)
  expect run_leaker("{one_window} --allow-files 110 --min-gain {least}s") == 0
  expect Kernel.limits.get((7, :files))?.soft == if least == 10 { 110 } else { 100 }
}

test "a limit isn't raised if the process is about to meet a hard limit anyway" {
  code = run_with("7 --every 1s --for 15s --allow-files 900 --allow-cpu 1h", second => {
    cpu = Limit { soft: 60, hard: 60 }
    show_with_kernel(FakeProcess { ..leaker(second), user_ticks: second * 100, cpu })
  })

  expect code == 0 and Kernel.swap_limit never called
  expect lines_with("not raised") == [
    "7 api processor time 15s 60s 60s +1s/s 45s 45s to 45s its first; not raised: it's at the hard limit",
    "7 api open files 25 100 1000 +1/s 1m15s 1m15s to 1m15s not raised: processor time would run out anyway",
  ]
}

test "a soft limit on processor time that the process ignores doesn't hold back a raise" {
  code = run_with("7 --every 1s {one_window} --allow-files 900", second => {
    // Linux adds a second to the soft limit each time that it sends SIGXCPU.
    show_with_kernel(leaker(second))
    cpu = Limit { ..no_limit, soft: u64(second + 1) }
    FakeProcess { ..leaker(second), user_ticks: second * 100, cpu, ignored_signals: sigxcpu }.show()
  })

  expect code == 0 and Kernel.limits.get((7, :files))?.soft == 900
}

test "processor time only cuts a gain short where it's sure to stop the process" (
  a: Seconds,
  b: Seconds,
  allowed: Seconds?,
  other_signals: u32,
) {
  // It uses a whole core, and runs out of descriptors at second 90.
  (soft, hard) = (min(a, b), max(a, b))
  handling = each("default", "blocked", "ignored", "caught")
  others = u64(other_signals) & ~sigxcpu
  process = FakeProcess {
    ..leaker(0),
    cpu: Limit { soft: u64(soft), hard: u64(hard) },
    blocked_signals: if handling == "blocked" { others | sigxcpu } else { others },
    ignored_signals: if handling == "ignored" { others | sigxcpu } else { others },
    caught_signals: if handling == "caught" { others | sigxcpu } else { others },
  }

  allowances = "--allow-files 900 " + (allowed.map(seconds => "--allow-cpu {seconds}s") else "")
  code = run_with("7 --every 1s {one_window} --min-gain 1s {allowances}", second => {
    show_with_kernel(FakeProcess { ..process, descriptors: 10 + second, user_ticks: second * 100 })
  })

  stopped_at = if handling == "default" { max(soft, min(allowed else 0, hard - 5)) } else { hard }
  raises = lines_with("open files: raised")
  expect code == 0 and raises.size == if stopped_at > 90 { 1 } else { 0 }
  for line in raises {
    expect line.contains("bought {duration_text(1s * (stopped_at - 90))} before processor time")
  }
}

test "a process that saves its work on SIGXCPU is left 5s to do it" {
  code = run_briskly_on("{may_raise} --for 6s", reading => FakeProcess {
    pid: 7,
    user_ticks: 10 * reading,
    cpu: Limit { soft: 4, hard: 12 },
    caught_signals: sigxcpu,
  })

  expect code == 0 and Kernel.limits.get((7, :cpu)) == Limit { soft: 7, hard: 12 }
}

test "the hard limit decides how far processor time is raised, if at all" {
  (hard, raised) = each((u64(12), 8), (14, 9), (unlimited, 62))
  code = run_briskly_on("{may_raise} --for 15s", reading => {
    FakeProcess { pid: 7, user_ticks: 4 * reading, cpu: Limit { soft: 8, hard } }
  })

  expect code == 0 and soft_limit(:cpu) == u64(raised)
  if hard == 12 {
    expect lines_with("its first").last()
      == "7 api processor time 6s 8s 12s +24s/m 5s 5s to 5s its first; "
        + "not raised: it's within 5s of the hard limit, and SIGXCPU has to come first"
  }
}

test "a lead that's shorter than the readings' interval still comes in time" {
  expect run_leaker("--for 89s --lead 10ms --allow-files 500") == 0
  expect lines_with("raised the soft limit from 100 to 102").size == 1
}

test "descriptors that a raise brings under the limit aren't counted as time bought" {
  code = run_with("7 --every 1s --window 16s --for 31s --lead 1m --allow-files 500", second => {
    show_with_kernel(leaker(second))
    for number in 100..150 { io.save("/proc/7/fd/{number}", "") }
  })

  expect code == 0
    and lines_with("open files")[1..] == [
      "7 (api) open files: raised the soft limit from 100 to 210, which bought 1m00s "
        + "(it had 1m00s left, and now has 2m00s)",
      "7 api open files 91 210 1000 +1/s 1m59s 1m59s to 1m59s its first",
    ]
}
