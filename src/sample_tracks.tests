import ./forecast { Track }
import ./limits { Limit, Resource }
import ./procfs { Gauge }

// Records one reading each second.
pub fn track_of(
  resource: Resource,
  limit: Limit,
  count: Int,
  used: fn(Int) -> Int,
  window: Duration = 31s,
) -> Track {
  start = Clock.monotonic()
  var track = Track.new(Gauge { resource, limit, used: used(0) }, start)
  for i in 1..count {
    track.record(Gauge { resource, limit, used: used(i) }, start + 1s * i, window)
  }

  track
}

// Use that has grown by `rate` each second of a whole window, and is now `level`.
pub fn leak(resource: Resource, limit: Limit, level: Int, rate: Int) -> Track {
  track_of(resource, limit, 16, i => level - rate * (15 - i), 15s)
}
