import ./forecast { Track }
import ./limits { Limit, unlimited }
import ./sample_tracks { leak, track_of }

fn row(pid: Pid, name: Str, track: Track) -> Row { Row { pid, name, forecast: track.forecast() } }
fn soft(value: u64) -> Limit { Limit { soft: value, hard: unlimited } }

test "collisions come soonest first, and each process's first is marked" {
  rows = [
    row(7, "api", leak(:files, Limit { soft: 1000, hard: 4096 }, 400, 2)),
    row(7, "api", leak(:memory, soft(unlimited), 1 << 29, 1 << 20)),
    row(7, "api", leak(:cpu, soft(60), 2000, 50)),
    row(8, "db", track_of(:files, soft(35), 32, i => i / 6)),
    row(8, "db", leak(:memory, soft(4096), 4096, 0)),
    row(8, "db", track_of(:cpu, soft(60), 3, i => i)),
  ]

  expect render(rows, Moment.epoch()) == """
    1970-01-01T00:00:00Z expected collisions: 3
    PID  NAME  LIMIT           USE  SOFT  HARD       GROWTH  LEFT   RANGE           DATE                  NOTE
    7    api   processor time  20s  60s   unlimited  +30s/m  1m20s  1m20s to 1m20s  1970-01-01T00:01:20Z  its first
    8    db    open files      5    35    unlimited  +10/m   2m59s  1m59s to never  1970-01-01T00:02:59Z  its first
    7    api   open files      400  1000  4096       +2/s    5m00s  5m00s to 5m00s  1970-01-01T00:05:00Z

    PID  NAME  LIMIT           USE     SOFT       HARD       OUTLOOK
    7    api   address space   512MiB  unlimited  unlimited  no limit
    8    db    address space   4KiB    4KiB       unlimited  no steady rise; AT ITS LIMIT
    8    db    processor time  0.02s   60s        unlimited  learning, with 3 of 16 readings


    """
}

test "a low limit is marked with one reason, and keeps its place" {
  low = Low { percent_free: 0, why: "why not" }
  rows = [
    row(7, "api", leak(:files, soft(90), 3, 0)),
    Row { ..row(8, "db", leak(:files, soft(90), 90, 0)), low },
    Row { ..row(9, "web", leak(:files, soft(900), 899, 1)), low, not_raised: "why not" },
  ]

  lines = render(rows, Moment.epoch()).lines()
  expect lines[2].ends_with("  its first; LOW: 0% free; not raised: why not")
  expect lines[5..7] == [
    "7    api   open files  3    90    unlimited  no steady rise",
    "8    db    open files  90   90    unlimited  no steady rise; AT ITS LIMIT; LOW: 0% free; "
      + "not raised: why not",
  ]
}

test "a collision that's too far off has no date" {
  expect render([row(7, "api", leak(:memory, soft(1 << 63), 400, 1))], Moment.epoch()).lines()[2]
    == "7    api   address space  400B  8EiB  unlimited  over 1000 years away"
}

test "descriptors above the limit don't put a process at its limit" {
  gauge = Gauge { resource: :files, limit: soft(3), used: 4, high_descriptors: [3, 8] }
  expect render([row(7, "api", Track.new(gauge, Clock.monotonic()))], Moment.epoch()).lines()[2]
    == "7    api   open files  2    3     unlimited  learning, with 1 of 16 readings"
}

test "use that can't be seen isn't shown as zero" {
  track = Track.new(Gauge { resource: :files, limit: soft(9), used: none }, Clock.monotonic())
  expect render([row(7, "api", track)], Moment.epoch()).lines()[2]
    == "7    api   open files  ?    9     unlimited  not permitted to see its use"
}

test "a process's name can't forge a line or control the terminal" {
  text = render([row(7, "a\n\x1b[2J", leak(:files, soft(9), 3, 0))], Moment.epoch())
  expect text.lines().size == 4 and not text.contains("\x1b")
}

expect waiting_text(["a\nb.pid"]) == "waiting for a process from a\u{fffd}b.pid\n"
