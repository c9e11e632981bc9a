// How a limit that stays low is marked and announced, and the exit code that it gives.
import io
import ../fake_proc { FakeProcess }
import ../kernel { Kernel }
import ../limits { Limit }
import ../main {
  ample, holding, keep_a_quarter, leaker, lines_with, listed_marks, mapping, run_briskly, run_with,
  show_with_kernel, sleeper, soft_limit,
}

with main

const just_changed = "not raised: it has only just changed, and awaits the next reading"

fn low_news_count() -> Int { lines_with("(api) address space: LOW").size }

// It's low for 0.3s of each second for 20s, then not for 20s, and then for good.
fn wavering(reading: Int) -> Int {
  if reading >= 400 or (reading < 200 and reading % 10 >= 7) { 780 } else { 760 }
}

test "a limit that's still low is marked, with the reason" {
  (allowance, hard, soft, marks) = each(
    (
      "",
      u64(9000),
      u64(1024),
      ["12% free; not raised: there's no allowance for it"] + List<Text>(),
    ),
    ("--allow-cpu 1h", 9000, 1024, ["12% free; not raised: there's no allowance for it"]),
    ("--allow-files 1000", 9000, 1024, ["12% free; not raised: the allowance is used up"]),
    ("--allow-files 1100", 9000, 1100, ["18% free; not raised: the allowance is used up"]),
    ("--allow-files 1200", 9000, 1200, []),
    ("--allow-files 9000", 1024, 1024, ["12% free; not raised: it's at the hard limit"]),
  )

  code = run_briskly("7 {allowance} {keep_a_quarter} --for 0s", _ => {
    show_with_kernel(FakeProcess { ..holding(900), files: Limit { soft: 1024, hard } })
  })

  expect soft_limit(:files) == soft and listed_marks() == marks
  expect lines_with("(api) open files: LOW") == marks.map(mark => "7 (api) open files: LOW: {mark}")
  expect code == if marks.is_empty() { 0 } else { 3 }
}

test "without --keep-free, no limit is low" {
  expect run_with("7 {ample} --for 0s", _ => show_with_kernel(holding(900))) == 0
  expect Kernel.swap_limit never called and lines_with("LOW").is_empty()
}

test "processor time within 5s of the hard limit stays low" {
  expect run_briskly("7 {ample} {keep_a_quarter} --for 0s", _ => show_with_kernel(sleeper(9))) == 3
  expect Kernel.swap_limit never called
  expect listed_marks()
    == ["20% free; not raised: it's within 5s of the hard limit, and SIGXCPU has to come first"]
}

test "a low limit that a rival sets during a raise stands until the next reading" {
  Kernel.rivals = [Limit { soft: 1000, hard: 100_000 }]
  expect run_briskly("7 {ample} {keep_a_quarter} --for 100ms", _ => show_with_kernel(mapping(900)))
    == 0
  expect listed_marks() == ["10% free; {just_changed}"]
  expect lines_with("raised the").map(line => line.cut_text(" to keep").0)
    == ["7 (api) address space: raised the soft limit from 1000B to 1800B"]
}

test "a trend's raise that takes in enough descriptors to be low is marked, and raised again" {
  options = "--every 1s --window 16s --lead 1m --keep-free 40% --report-every 1s --for 31s"
  code = run_with("7 {options} {ample}", second => {
    show_with_kernel(leaker(second))
    for number in 100..300 { io.save("/proc/7/fd/{number}", "", durable: false) }
  })

  expect code == 0 and listed_marks() == ["33% free; {just_changed}"]
  expect lines_with("raised the").map(line => line.cut_text(" (it had").0) == [
    "7 (api) open files: raised the soft limit from 100 to 360, which bought 1m00s",
    "7 (api) open files: raised the soft limit from 360 to 1000 to keep 40% free",
  ]
}

test "a low limit whose raise is refused is marked with the refusal, and tried again" {
  Kernel.next_refusal = :other(12)
  expect run_briskly("7 {ample} {keep_a_quarter} --for 100ms", _ => show_with_kernel(mapping(900)))
    == 0
  expect listed_marks() == ["12% free; not raised: system error 12"] and soft_limit(:memory) == 1800
}

test "a limit that's low on and off is announced once a spell, and marked only while it's low" {
  code = run_briskly("7 {keep_a_quarter} --for 45s --report-every 100ms", reading => {
    if reading is 7 | 8 | 400 | 401 {
      expect low_news_count() == [7, 400].count(start => reading > start)
    }

    show_with_kernel(mapping(wavering(reading)))
  })

  rows = lines_with("7 api address space")
  expect low_news_count() == 2 and rows.size == 451 and lines_with("its first").is_empty()
  for reading, row in rows {
    expect row.contains("LOW: 23% free") == (wavering(reading) == 780)
  }

  expect code == 3
}

test "LOW is only announced again after a whole window without the mark" {
  (unmarked, count) = each((179, 1), (180, 2))
  is_unreadable = each(false, true)
  code = run_briskly("7 {keep_a_quarter} --for 40s", reading => {
    // The first stretch of being low is longer than a window too.
    is_marked = reading < 200 or reading >= 200 + unmarked
    show_with_kernel(mapping(if is_marked or is_unreadable { 900 } else { 700 }))
    if is_unreadable and not is_marked { io.save("/proc/7/limits", "") }
  })

  expect code == 3 and low_news_count() == count
}

test "LOW is announced for each limit of each process" {
  code = run_briskly("7 8 {keep_a_quarter} --for 1s", _ => {
    for pid in 7..=8 {
      show_with_kernel(FakeProcess { ..mapping(900), pid, descriptors: 80 })
    }
  })

  expect code == 3
    and lines_with("(api)").map(line => line.cut(';').0) == [
      "7 (api) open files: LOW: 20% free",
      "7 (api) address space: LOW: 12% free",
      "8 (api) open files: LOW: 20% free",
      "8 (api) address space: LOW: 12% free",
    ]
}

test "a refused raise is announced once a spell, though the limit is low on and off" {
  Kernel.is_denied = true
  code = run_briskly(
    "7 {ample} {keep_a_quarter} --for 45s",
    at => show_with_kernel(mapping(wavering(at))),
  )
  spell: List<Text> = [
    "7 (api) address space: couldn't raise the limit: permission denied",
    "7 (api) address space: LOW: 23% free; not raised: permission denied",
  ]

  expect code == 3 and lines_with("(api)") == spell + spell
}

test "the exit code is 3 only if the last list has a limit marked LOW" {
  (ending, expected) = each(("low", 3), ("recovered", 0), ("exited", 0), ("unreadable", 0))
  pids = each("7", "7 8")
  code = run_briskly("{pids} {keep_a_quarter} --for 1s", reading => {
    FakeProcess { pid: 8 }.show()
    now = if reading < 10 { "low" } else { ending }
    state = if now == "exited" { "Z" } else { "S" }
    FakeProcess { ..mapping(if now == "recovered" { 700 } else { 900 }), state }.show()
    if now == "unreadable" { io.save("/proc/7/limits", "") }
  })

  expect Int(code) == expected
}

test "lost output ends the watch with 1, though a limit is low" {
  lost_at = each(0, 10)
  code = run_briskly("7 {keep_a_quarter} --for 1s", reading => {
    mapping(900).show()
    if reading == lost_at { Stdout.write_unbuffered.answer_next(:failed(:full)) }
  })

  expect code == 1 and Log.lines.last() is some(line) and line.contains("output was lost")
  expect Log.lines[0].contains("address space: LOW: 12% free") == (lost_at == 0)
}
