// What the user is told of a raise that's made, refused or raced, even if output is stuck or lost.
import settings { SizeBase }
import tasks
import ../fake_proc { FakeProcess, no_limit }
import ../kernel { Kernel }
import ../limits { Limit }
import ../main {
  Seconds, leaker, lines_with, one_window, run_leaker, run_with, run_with_state, show_with_kernel,
}

with main

// Its reader takes nothing between these times. It prints through `Console`.
type StuckStdout { from: MonotonicTime, until: MonotonicTime }

StuckStdout is Stdout {
  fn write(self, data: [u8]) { Console.print(data.utf8_lossy()) }
  fn flush(self) -> Stdout.flush { :done }

  fn write_unbuffered(self, data: [u8], _more_ms: Int) -> Stdout.write_unbuffered {
    now = Clock.monotonic()
    if @from <= now < @until and tasks.sleep(@until - now) is not :woke { return :canceled }
    @write(data)
    :done
  }
}

test "a process that exits during a raise isn't said to have been raised" {
  Kernel.next_refusal = :gone
  expect run_leaker("--allow-files 1000") == 0
  expect lines_with("(api)") == ["7 (api) has exited"]
}

test "a raise that meets an error is made at the next reading" {
  Kernel.next_refusal = :other(12)
  expect run_leaker("--window 16s --for 17s --allow-files 1000") == 0
  expect lines_with("(api)").map(line => line.cut(',').0) == [
    "7 (api) open files: couldn't raise the limit: system error 12",
    "7 (api) open files: raised the soft limit from 100 to 1000",
  ]
}

test "a refused raise is announced once, and the watch goes on" {
  Kernel.is_denied = true
  expect run_leaker("--window 16s --for 30s --allow-files 1000") == 0
  expect lines_with("denied") == [
    "7 (api) open files: couldn't raise the limit: permission denied",
    "7 api open files 40 100 1000 +1/s 1m00s 1m00s to 1m00s its first; not raised: permission denied",
  ]
}

test "a limit that a rival sets during a raise is used for the forecast" {
  Kernel.rivals = [Limit { soft: 900, hard: 1000 }]
  expect run_leaker("{one_window} --allow-files 500") == 0
  expect lines_with("open files")[1..] == [
    "7 (api) open files: someone else changed the limit from 100 (hard 1000) to 900 (hard 1000)",
    "7 api open files 26 900 1000 +1/s 14m34s 14m34s to 14m34s its first",
  ]
}

test "a rival's limit that's lost gets a warning" {
  Kernel.rivals = [Limit { soft: 100, hard: 2000 }]
  expect run_leaker("{one_window} --allow-files 500") == 0
  expect lines_with("WARNING: a raise replaced the limit 100 (hard 2000)").size == 1
}

test "a raise that can't be printed is logged, and is the last" {
  code = run_with("7 --every 1s --window 16s --for 5m --lead 1m --allow-files 900", second => {
    show_with_kernel(leaker(second))
    if second == 30 { Stdout.write_unbuffered.answer_next(:failed(:full)) }
  })

  expect code == 1 and Kernel.swap_limit.calls.size == 1 and Log.lines.size == 2
  expect Log.lines[0].contains("7 (api) open files: raised the soft limit from 100 to 160")
  expect Log.lines[1].starts_with("timeleft: output was lost")
}

// The program may be killed at any time, so news can't wait for the reader.
test "each raise is told within 2s, however long the output is stuck" (
  from: Seconds,
  span: Seconds,
) {
  start = Clock.monotonic() + 1s * from
  with Stdout = StuckStdout { from: start, until: start + 1s * span } {
    options = "--every 1s --for 200s --lead 1m --allow-memory 900"
    code = run_with_state("7 {options}", List<u64>(), (edit limits, second) => {
      memory = Limit { ..no_limit, soft: 100 }
      show_with_kernel(FakeProcess { pid: 7, descriptors: 0, bytes: 10 + min(second, 200), memory })
      limits.push(Kernel.limits.get((7, :memory))?.soft else panic("it was shown"))
      if limits.get(second - 2) is some(soft) and soft > 100 {
        news = " to {soft}B, which bought"
        expect Console.out.contains(news) or Log.lines.any(line => line.contains(news))
      }
    })

    expect code == 0 and Kernel.swap_limit.calls.size > 0
  }
}

test "a process can't forge the news of a raise by changing its name" {
  code = run_with("7 --every 1s {one_window} --allow-files 1000", second => {
    show_with_kernel(FakeProcess {
      ..leaker(second),
      name: if second < 5 { "api" } else { "a\n8 (b" },
    })
  })

  expect code == 0 and lines_with("raised")[0].starts_with("7 (a\u{fffd}8 (b) open files: raised")
}

test "a small raise of a large limit says what it changed" {
  code = run_with("7 --every 1s {one_window} --lead 1m --allow-memory 8G", second => {
    memory = Limit { ..no_limit, soft: 4 << 30 }
    show_with_kernel(FakeProcess { pid: 7, bytes: (4 << 30) + 1000 * (second - 76), memory })
  })

  expect code == 0
    and lines_with("raised").map(line => line.cut(',').0)
      == ["7 (api) address space: raised the soft limit from 4GiB to 4295027296B"]
}

test "each limit in the news reads back as the one that the kernel had" (odd: u16, shift: u8) {
  soft = (1 << 20) + (Int(odd) << (Int(shift) % 32))
  theirs = Limit { soft: u64(soft), hard: u64(soft) * 3 }
  code = run_with("7 --every 1s {one_window} --lead 1m --allow-memory 1000T", second => {
    if second == 1 { Kernel.limits[(7, :memory)] = theirs }
    show_with_kernel(FakeProcess { pid: 7, bytes: soft + 1000 * (second - 76) })
  })

  words = lines_with("(api) address space").join(" ").split_in(ascii_set(" ),")).list()
  sizes = words.filter(word => word.ends_with("B")).map(word => SizeBase.binary.parse_size(word))
  ours = Kernel.limits.get((7, :memory))?.soft else panic("it was shown")
  expect code == 0 and sizes == [soft, soft * 3, soft, Int(ours)]
}
