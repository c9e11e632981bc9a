import ./limits { Resource }
import ./sample_tracks { leak, track_of }

fn soft(value: u64) -> Limit { Limit { soft: value, hard: unlimited } }

fn times(track: Track) -> (Duration, Duration, Duration?) {
  :collision(collision) = track.forecast().outlook else panic("there's no collision")
  (collision.soonest, collision.expected, collision.latest)
}

test "the time left is the room divided by the rate" {
  expect times(leak(:files, soft(1000), 400, 2)) == (5m, 5m, 5m)
  expect times(leak(:memory, soft(1 << 30), 1 << 29, 1 << 20)).1 == 512s

  // It has used 20 seconds, and uses half a core.
  expect times(leak(:cpu, soft(60), 2000, 50)).1 == 80s
}

test "rising use that's past its limit has no time left" {
  expect times(leak(:memory, soft(300), 400, 2)) == (0s, 0s, 0s)
}

test "a forecast follows a changed limit, and keeps the trend" {
  var track = leak(:files, soft(1000), 400, 2)
  track.record(
    Gauge { resource: :files, limit: soft(422), used: 402 },
    Clock.monotonic() + 16s,
    31s,
  )
  expect times(track).1 == 10s
  track.set_limit(soft(442))
  expect times(track).1 == 20s
  track.set_limit(soft(unlimited))
  expect track.forecast().outlook is :no_limit
}

test "a burst that's under way only moves the early end of the range" {
  track = track_of(:files, soft(131), 32, i => if i == 31 { 121 } else { i })
  expect times(track) == (10s, 100s, 100s)
}

test "a dip that's under way only moves the late end of the range" {
  track = track_of(:files, soft(131), 32, i => if i == 31 { 1 } else { i })
  expect times(track) == (100s, 100s, 130s)
}

test "a burst of processor time is spent, but isn't expected again" {
  track = track_of(:cpu, soft(10), 32, i => if i == 31 { 900 } else { i })
  expect times(track) == (100s, 100s, 100s)
}

test "growth that often pauses may never arrive" {
  expect times(track_of(:files, soft(100), 32, i => i / 6)).2 is none
}

test "a forecast with no date gives the reason" {
  expect leak(:files, soft(1000), 400, each(0, -2)).forecast().outlook is :not_rising
  expect leak(:files, soft(400), 400, 0).forecast().outlook is :not_rising
  expect leak(:memory, soft(1 << 63), 400, 1).forecast().outlook is :far_off
  expect track_of(:files, soft(1000), 15, i => i).forecast().outlook is :learning(15)
}

test "use that can no longer be read has no forecast until it can" {
  var track = leak(:files, soft(1000), 400, 2)
  track.record(Gauge { ..track.gauge, used: none }, Clock.monotonic() + 16s, 31s)
  expect track.forecast().outlook is :hidden
  track.record(Gauge { ..track.gauge, used: 404 }, Clock.monotonic() + 17s, 31s)
  expect track.forecast().outlook is :collision(_)
}

test "a track starts afresh after a long gap in the readings" {
  var track = leak(:files, soft(1000), 400, 2)
  track.record(track.gauge, Clock.monotonic() + 1h, 31s)
  expect track.forecast().outlook is :learning(1)
}

test "the window fills once, however the readings jitter, and again after a gap" (delays: [u8; 7]) {
  gap = each(0, 20, 31, 100)
  start = Clock.monotonic()
  gauge = Gauge { resource: :files, limit: soft(1000), used: 5 }
  var track = Track.new(gauge, start)
  for second in 1..250 {
    if 70 < second <= 70 + gap { continue }
    track.record(gauge, start + 1s * second + 3ms * Int(delays[second % 7]), 31s)
    span = track.forecast().partial_span
    if second < 31 {
      expect span is some(covered) and covered.seconds() == second
    } else if gap > 0 and 103 <= second <= 100 + gap {
      expect span is some(covered) and covered < 1s * (second - 70 - gap)
    } else if gap == 0 or second < 100 or second > 102 + gap {
      expect span is none
    }
  }
}

test "a leak that has stopped is forgotten" {
  track = track_of(:files, soft(1000), 100, i => min(i, 68))
  expect track.samples.size == 32 and track.forecast().outlook is :not_rising
}

test "two readings at one instant count as one" {
  var track = track_of(:files, soft(1000), 1, _ => 5)
  track.record(Gauge { ..track.gauge, used: 6 }, Clock.monotonic(), 31s)
  expect track.samples.map(sample => sample.used) == [6]
}

// A Collision that's outside its range can't be built, so that would panic here.
test "any use and any limit have a forecast" (
  resource: Resource,
  limit: Limit,
  noise: List<Size>,
  step: u32,
) {
  track = track_of(resource, limit, 20, i => (noise.get(19 - i) else 0) / 2 + i * Int(step))
  expect track.forecast().gauge.limit == limit
}
