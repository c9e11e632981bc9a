// Keeps one resource's recent use, and works out when it will meet its limit.
import ./fits/series { Sample, Trend }
import ./limits { Limit, unlimited }
import ./procfs { Gauge }
import ./trend
import ./units { year }

// The times are counted from the last reading. `latest` is none if it may never come.
pub data Collision { trend: Trend, soonest: Duration, expected: Duration, latest: Duration? }
  where 0s <= soonest <= expected <= (latest else expected)

pub type Outlook =
  | collision(Collision)
  | no_limit
  | hidden          // The system won't show the use.
  | learning(Size)  // There are only this many samples so far.
  | not_rising
  | far_off

// `partial_span` is the time that the readings cover, until they reach back a whole window.
pub data Forecast { gauge: Gauge, outlook: Outlook, partial_span: Duration? }

// Dates are only written up to the year 9999, so a collision has to stop counting somewhere.
pub const far_off_years = 1000
pub const far_off = year * far_off_years

pub type Track {
  pub readonly gauge: Gauge,
  pub readonly samples: List<Sample> = [],
  pub readonly fills_window: Bool = false,
}

pub fn Track.new(gauge: Gauge, at: MonotonicTime) -> Track {
  claim not result.fills_window
  claim result.samples.size <= 1 and every sample in result.samples { gauge.used == sample.used }

  var track = Track { gauge }
  track.record(gauge, at, 0s)
  track
}

// Adds a reading, and forgets those that are older than `window`.
pub fn Track.record(edit self, gauge: Gauge, at: MonotonicTime, window: Duration) {
  claim @gauge == gauge
  claim if gauge.used is some(used) { @samples.last() == Sample { at, used } }
  claim if (old self).stays_flat(gauge) { series.never_rises(@samples) }

  // The window isn't filled until a reading is that old.
  claim if @fills_window and not old @fills_window {
    (old @samples).first() is some(oldest) and at - oldest.at >= window
  }

  @gauge = gauge
  if @samples.first() is some(oldest) and at - oldest.at >= window { @fills_window = true }
  @samples.retain(sample => sample.at >= at - window)

  // The oldest reading that's kept is seldom exactly a window old, but the first eighth has room
  // for two. So if that's empty, the readings were interrupted, and the window has to fill again.
  if @samples.is_empty() or at - @samples[0].at < window - window / 8 { @fills_window = false }
  used = gauge.used else return

  // A slope needs time to have passed, so two readings at one instant count as one.
  if @samples.last() is some(last) and last.at >= at { _ = @samples.pop() }
  @samples.push(Sample { at, used })
}

// Whether use has been flat or falling, and still is with this reading.
pub spec fn Track.stays_flat(self, gauge: Gauge) -> Bool {
  series.never_rises(@samples) and every sample in @samples { (gauge.used else 0) <= sample.used }
}

pub fn Track.set_limit(edit self, limit: Limit) {
  claim @gauge == Gauge { ..old @gauge, limit } and @samples == old @samples

  @gauge.limit = limit
}

// Nothing of a forecast is kept, so none can outlive the limit that it was made for.
pub fn Track.forecast(self) -> Forecast {
  claim result.gauge == @gauge
  claim if series.never_rises(@samples) { result.outlook is not :collision(_) }
  claim if result.outlook is :collision(collision) {
    time_left(@gauge, collision.trend, @gauge.limit.soft) == some(collision.expected)
  }

  claim (result.partial_span is none) == @fills_window
  claim if result.partial_span is some(span) and result.outlook is :collision(_) {
    span == @samples[@samples.size - 1].at - @samples[0].at
  }

  partial_span: Duration? = if @fills_window { none } else { @span() }
  Forecast { gauge: @gauge, outlook: @outlook(), partial_span }
}

fn Track.span(self) -> Duration {
  if @samples.is_empty() { 0s } else { @samples[@samples.size - 1].at - @samples[0].at }
}

fn Track.outlook(self) -> Outlook {
  soft = @gauge.limit.soft
  if soft == unlimited { return :no_limit }
  used = F64(@gauge.used else return :hidden)
  if @samples.size < series.min_samples { return :learning(@samples.size) }
  var fitted = trend.fit(@samples) else return :not_rising

  // Processor time that a burst has spent is never given back.
  if @gauge.resource is :cpu { fitted.level = used }

  // If the last reading is off the trend, the range allows for it to stay that way.
  expected = time_left(@gauge, fitted, soft) else return :far_off
  soonest = time_to_reach(@gauge, soft, max(fitted.level, used), fitted.fast)
    else panic("faster growth from a higher level can't take longer")
  latest = time_to_reach(@gauge, soft, min(fitted.level, used), fitted.slow)
  :collision(Collision { trend: fitted, soonest, expected, latest })
}

// Returns how long a soft limit is expected to last, or none if its end is too far off to date.
pub fn time_left(gauge: Gauge, fitted: Trend, soft: u64) -> Duration? {
  if soft == unlimited { return none }
  time_to_reach(gauge, soft, fitted.level, fitted.typical)
}

fn time_to_reach(gauge: Gauge, soft: u64, level: F64, rate: F64) -> Duration? {
  room = F64(soft) * F64(gauge.resource.scale) + F64(gauge.outside(soft)) - level
  if room <= 0.0 { return 0s }
  if rate <= 0.0 { return none }
  time = try Duration.from_float_seconds(room / rate)
  if time < far_off { time } else { none }
}
