// How a service is followed through its PID file, and a stranger with its PID is left alone.
import io
import ../dated_files { save_dated }
import ../fake_proc { FakeProcess, just_started }
import ../kernel { Kernel }
import ../main {
  ample, end_process, follow_api, holding, lines_with, mapping, run_briskly, show_with_kernel,
}

with main

const waiting = "waiting for a process from api.pid"

// Shows a service that has just started, or is still running. It writes its PID file at the start.
fn serve(process: FakeProcess) {
  if not io.exists("/proc/{process.pid}") { io.save("api.pid", "{process.pid}\n") }
  show_with_kernel(process)
}

// Returns the lines of each list, without its headings. News is left out.
fn lists() -> List<List<Text>> {
  var found = List<List<Text>>()
  for line in lines_with(" ") {
    if line.starts_with("expected collisions") {
      found.push([])
    } else if not line.starts_with("PID ") and not line.contains("(api)") {
      found[found.size - 1].push(line)
    }
  }

  found
}

test "the watch waits for a service that doesn't come back, until --for ends it" {
  start = Clock.monotonic()
  code = run_briskly("{follow_api} {each("", "--pid-file api.pid")} --for 4s", reading => {
    if reading < 10 { serve(holding(400)) }
    if reading == 10 {
      io.remove("api.pid")
      end_process(7)
    }
  })

  empty_list: List<Text> = ["expected collisions: 0", waiting]
  expect code == 0 and Clock.monotonic() - start == 4s and lines_with("waiting").size == 4
  expect lines_with("").last_items(9)
    == ["7 (api) has exited"] + List.filled(4, empty_list).join([])
}

test "each file that's waiting ends the list, and doesn't change the exit code" {
  (bytes, expected) = each((700, 0), (900, 3))
  code = run_briskly(
    "{follow_api} 9 --pid-file db.pid --pid-file web.pid --keep-free 25% --for 1s",
    at => {
      if at == 0 {
        serve(mapping(0))
        io.save("db.pid", "9")
        io.save("web.pid", "7")
      }

      FakeProcess { ..mapping(bytes), pid: 9 }.show()
      if at == 5 { end_process(7) }
    },
  )

  expect Int(code) == expected and lines_with("waiting").size == 2
  expect lines_with("").last_items(2) == [waiting, "waiting for a process from web.pid"]
}

test "a service that can't be read hasn't exited, so nothing waits for it" {
  code = run_briskly("{follow_api} --for 2s", reading => {
    serve(mapping(0))
    if reading > 0 { io.save("/proc/7/limits", "") }
  })

  expect code == 0 and lines_with("waiting").is_empty() and lines_with("can't be read").size == 1
}

test "lost output ends a watch that's waiting" {
  code = run_briskly(follow_api, reading => {
    if reading == 0 { serve(mapping(0)) }
    if reading == 1 { end_process(7) }
    if reading == 25 { Stdout.write_unbuffered.answer_next(:failed(:full)) }
  })

  expect code == 1 and lines_with("waiting") == [waiting, waiting]
}

test "a service that restarts is watched again, and inherits no readings" {
  pid = each(8, 7)
  code = run_briskly("{follow_api} --for 12s", reading => {
    if reading < 50 { serve(holding(3 + 3 * reading)) }
    if reading == 50 {
      io.remove("api.pid")
      end_process(7)
    }

    if reading == 75 { serve(FakeProcess { ..holding(400), pid, started: 9000 }) }
    expect lines_with("now watched").size == if reading > 75 { 1 } else { 0 }
  })

  shown = lists()
  expect code == 0 and shown[4][0].ends_with("its first")
  expect lines_with("(api)") == ["7 (api) has exited", "{pid} (api) is now watched, from api.pid"]
  for list in shown[5..8] { expect list == [waiting] }
  expect shown[8][0] == "{pid} api open files 400 1024 100000 learning, with 6 of 16 readings"
  for list in shown[8..] {
    expect list.size == 3 and not list.any(row => row.contains("its first"))
  }
}

test "a service that restarts is raised from its own limit, at the reading that finds it" {
  pid = each(8, 7)
  code = run_briskly("{follow_api} --keep-free 25% --allow-files 4000 --for 1s", reading => {
    if reading < 10 { return serve(holding(900)) }
    end_process(7)
    Kernel.limits.clear()
    serve(FakeProcess { ..holding(800), pid, started: 9000 })
  })

  expect code == 0 and Kernel.limits.get((pid, :files))?.soft == 1600
  expect lines_with("(api)").map(line => line.cut_text(" to keep").0) == [
    "7 (api) open files: raised the soft limit from 1024 to 1800",
    "7 (api) has exited",
    "{pid} (api) is now watched, from api.pid",
    "{pid} (api) open files: raised the soft limit from 1024 to 1600",
  ]

  expect lines_with("waiting").is_empty()
  expect lists()[1][0] == "{pid} api open files 800 1600 100000 learning, with 1 of 16 readings"
}

test "a new process's low limit is announced at the reading that finds it" {
  code = run_briskly("{follow_api} --keep-free 25% --for 1s", reading => {
    serve(if reading < 10 { mapping(0) } else { FakeProcess { ..mapping(900), pid: 8 } })
  })

  expect code == 3
    and lines_with("(api)").map(line => line.cut(';').0)
      == ["8 (api) is now watched, from api.pid", "8 (api) address space: LOW: 12% free"]
}

test "a process that has been replaced in the file is watched until it exits" {
  code = run_briskly("{follow_api} --for 6s", reading => {
    if reading == 0 { serve(FakeProcess { pid: 7 }) }
    if reading == 20 { serve(FakeProcess { pid: 8 }) }
    if reading == 50 { end_process(7) }
  })

  pids = lists().map(list => list.map(row => row.cut(' ').0).join(""))
  expect code == 0 and pids == ["777", "777", "777888", "777888", "777888", "888", "888"]
  expect lines_with("(api)") == ["8 (api) is now watched, from api.pid", "7 (api) has exited"]
}

test "a service keeps its readings whatever becomes of its file" {
  code = run_briskly("{follow_api} --for 5s", reading => {
    serve(mapping(reading))
    match reading {
      10 => io.save("api.pid", "")
      20 => io.save("api.pid", "starting")
      25 => io.save("api.pid", "4194305")
      30 => io.remove("api.pid")
      40 => io.save("api.pid", "7")
      else => {}
    }

    Fs.denied = if 45 <= reading < 48 { ["api.pid"] } else { [] }
  })

  expect code == 0 and lines_with("(api)").is_empty() and lines_with("waiting").is_empty()
  expect lists().map(list => list.size) == [3, 3, 3, 3, 3, 3] and lines_with("its first").size == 4
}

test "a stranger that gets the PID in a file that's left behind is left alone" {
  arrives_at = each(5, 8)
  code = run_briskly("{follow_api} {each("", "7")} --keep-free 25% {ample} --for 2s", reading => {
    if reading == 0 { serve(mapping(0)) }
    if reading == 5 { end_process(7) }
    if reading == arrives_at {
      show_with_kernel(FakeProcess { ..mapping(900), started: 9000 })
    }
  })

  expect code == 0 and Kernel.swap_limit never called
  expect lines_with("(api)") == ["7 (api) has exited"] and lists()[1..] == [[waiting], [waiting]]
}

test "a stranger is left alone if a service wrote that PID again just before it exited" {
  pid = each(7, 8)
  code = run_briskly("{follow_api} --keep-free 25% {ample} --for 2s", reading => {
    if reading == 0 { serve(mapping(0)) }
    if reading == 2 { serve(FakeProcess { ..mapping(0), pid }) }
    if reading == 5 {
      io.save("api.pid", "{pid}\n")
      end_process(pid)
    }

    if reading == 6 {
      show_with_kernel(FakeProcess { ..mapping(900), pid, started: 9000 })
    }
  })

  expect code == 0 and Kernel.swap_limit never called
  expect lines_with("(api)").last() == "{pid} (api) has exited" and lines_with("").last() == waiting
}

test "a stranger is left alone if a service dies unseen, and the service is watched again" {
  pid = each(8, 9)
  code = run_briskly("{follow_api} --keep-free 25% {ample} --for 3s", reading => {
    match reading {
      0 => serve(holding(3))
      5 => end_process(7)
      6 => io.save("api.pid", "8\n")
      9 => show_with_kernel(FakeProcess { ..holding(900), pid: 8, started: 9000 })
      25 => {
        expect lines_with("(api)") == ["7 (api) has exited"] and Kernel.swap_limit never called
        expect lists()[1..] == [[waiting], [waiting]]
        show_with_kernel(FakeProcess { ..holding(900), pid, started: just_started })
        save_dated("new.pid", "{pid}\n", Clock.now() - 24h)
        io.rename("new.pid", "api.pid")
      }
      26 => expect Kernel.limits.get((pid, :files))?.soft == 1800
      else => {}
    }
  })

  expect code == 0 and lines_with("now watched") == ["{pid} (api) is now watched, from api.pid"]
  expect Kernel.swap_limit.calls.size == 1
}

test "a new process isn't raised if its arrival can't be printed" {
  code = run_briskly("{follow_api} --keep-free 25% {ample}", reading => {
    serve(if reading < 5 { mapping(0) } else { FakeProcess { ..mapping(900), pid: 8 } })
    if reading == 5 { Stdout.write_unbuffered.answer_next(:failed(:full)) }
  })

  expect code == 1 and Kernel.swap_limit never called
  expect Log.lines[0].ends_with("8 (api) is now watched, from api.pid")
}
