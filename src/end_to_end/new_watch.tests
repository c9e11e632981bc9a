// A new watch can't tell a warm-up from a leak, so it waits for evidence before it raises.
import ../fake_proc { FakeProcess }
import ../kernel { Kernel }
import ../main {
  holding, lines_with, may_raise, run_briskly_on, run_with, show_with_kernel, soft_limit,
}

with main

const warm_up_options = "7 --every 1s --window 3m --lead 5m --allow-files 1000"

// From second `start`, it opens two descriptors each second for 15 seconds, and then no more.
fn show_warm_up(start: Int, second: Int) {
  show_with_kernel(FakeProcess { pid: 7, descriptors: 3 + 2 * (second - start).clamp(0, 15) })
}

test "a new watch dates a warm-up until it's over, and doesn't raise its limit" {
  expect run_with("{warm_up_options} --for 40s --report-every 15s", at => show_warm_up(0, at)) == 0
  expect lines_with("open files")[1..] == [
    "7 api open files 33 100 1000 +2/s 33s 33s to 33s its first; not raised: the raise awaits more readings",
    "7 api open files 33 100 1000 +1/s 1m02s 31s to never its first; not raised: the raise awaits more readings",
    "7 api open files 33 100 1000 no steady rise",
  ]
}

test "a warm-up is a burst, with no date or raise, if enough readings come before it" {
  expect run_with("{warm_up_options} --for 70s --report-every 1s", at => show_warm_up(30, at)) == 0
  expect Kernel.swap_limit never called and lines_with("its first").is_empty()
}

test "a process that opens 150 files as it starts isn't raised" {
  expect run_briskly_on("{may_raise} --for 5s", reading => holding(3 + 10 * min(reading, 15))) == 0
  expect Kernel.swap_limit never called
}

test "a leak is raised when the window is full, or sooner if it's that urgent" {
  (rate, raised_at) = each((15, 180), (100, 52))
  code = run_briskly_on("{may_raise} --for {raised_at / 10 + 1}s", reading => {
    if reading > 0 { expect (soft_limit(:files) > 1024) == (reading > raised_at) }
    holding(3 + rate * reading / 10)
  })

  expect code == 0
    and lines_with("not raised: the raise awaits more readings").size == (raised_at - 11) / 10
}

test "a leak is dated after 16 readings, though its raise has to wait" {
  expect run_briskly_on("{may_raise} --for 2s", reading => holding(3 + 15 * reading / 10)) == 0
  expect lines_with("open files")[1..] == [
    "7 api open files 18 1024 100000 learning, with 11 of 16 readings",
    "7 api open files 33 1024 100000 +15/s 1m06s 59s to 1m14s its first; "
      + "not raised: the raise awaits more readings",
  ]
}
