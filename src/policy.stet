// Decides whether to raise a soft limit, and how far.
import ./fits/series { Trend }
import ./forecast { Collision, Forecast, far_off, time_left }
import ./limits { Limit, Resource, unlimited }
import ./procfs { Gauge }
import ./reserve { Share }

// The highest soft limits that the user allows, in the kernel's units. None allows no change.
pub data Allowance { files: u64? = none, memory: u64? = none, cpu: u64? = none }

pub fn Allowance.of(self, resource: Resource) -> u64? {
  match resource {
    :files => @files
    :memory => @memory
    :cpu => @cpu
  }
}

pub spec fn Allowance.covers(self, raise: Raise) -> Bool {
  @of(raise.resource) is some(allowed) and raise.soft <= allowed
}

// A limit is raised when it's expected to last no longer than `lead`, if that buys `min_gain`.
// It's also raised when it's low, which is when less than `keep_free` of it is free.
pub data Policy {
  allowance: Allowance,
  lead: Duration,
  min_gain: Duration,
  keep_free: Share? = none,
}

// Only this module can make a Raise, and it has no way to ask for another hard limit.
pub type Raise { pub readonly resource: Resource, pub readonly from: Limit, pub readonly soft: u64 }
  claim @from.soft < @soft <= @from.hard
  claim if @resource is :cpu and @from.hard != unlimited { @soft + 5 <= @from.hard }

// `before` and `after` are the time left under the old and the new limit. `bought` is less than
// their difference if the process will be stopped by another limit, `cut_short_by`, in between.
pub data Gain { before: Duration, after: Duration, bought: Duration, cut_short_by: Resource? }

// What a raise does for a low limit. `before` and `after` are what's free, in units of use. There's
// only a gain if the limit has a date.
pub data Relief { share: Share, before: i128, after: i128, gain: Gain? }

pub type Cause = trend(Gain) | low(Relief)
pub type Decision = leave | hold(Obstacle) | raise(Raise, Cause)

// Why a limit that's low or about to be hit isn't raised.
pub type Obstacle =
  | hard_limit
  | warning
  | no_allowance
  | allowance
  | too_little(Gain)
  | few_readings

// `all` has the forecasts for each of the process's resources, including `subject`.
pub fn Policy.decide(self, subject: Forecast, all: [Forecast]) -> Decision {
  claim if result is :raise(raise, _) {
    raise.resource == subject.gauge.resource and raise.from == subject.gauge.limit
  }

  // A raise needs an allowance, and stays within it.
  claim if result is :raise(raise, _) {
    @allowance.of(raise.resource) is some(allowed) and raise.soft <= allowed
  }

  // A limit that isn't low is left to its trend.
  claim if not @finds_low(subject.gauge) { identical(result, @decide_by_trend(subject, all)) }

  // With an allowance, a low limit gets a raise, or else a reason that's true.
  claim if @finds_low(subject.gauge) and @allowance.of(subject.gauge.resource) is not none {
    match result {
      :leave => false
      :hold(obstacle) => @is_stopped_by(obstacle, subject.gauge)
      :raise(raise, _) => raise.soft >= @restoring_limit(subject.gauge)
    }
  }

  // Of two raises, the higher is made, and the trend's wins a tie.
  claim if result is :raise(_, :trend(_)) { identical(result, @decide_by_trend(subject, all)) }
  claim if result is :raise(raise, :low(_)) {
    @finds_low(subject.gauge)
      and raise.soft == @restoring_limit(subject.gauge)
      and if @decide_by_trend(subject, all) is :raise(other, _) { other.soft < raise.soft }
  }

  // A raise for being low doesn't leave the process short of room that it could have been given.
  claim if result is :raise(raise, :low(_)) {
    raised = Gauge { ..subject.gauge, limit: Limit { ..raise.from, soft: raise.soft } }
    not @finds_low(raised) or @obstacle(raised) is not none
  }

  // A low limit's raise only claims time if the limit has a date, and never less than none.
  claim if result is :raise(raise, :low(relief)) {
    if subject.outlook is :collision(collision) {
      usual = @gain(subject.gauge, collision, raise.soft, all)
      relief.gain == Gain { ..usual, bought: max(usual.bought, 0s) }
    } else {
      relief.gain is none
    }
  }

  by_trend = @decide_by_trend(subject, all)
  by_reserve = @decide_by_reserve(subject, all)
  match (by_trend, by_reserve) {
    (_, :leave) => by_trend
    (:raise(for_trend, _), :raise(for_reserve, _)) if for_trend.soft >= for_reserve.soft => by_trend
    else => by_reserve
  }
}

pub spec fn Policy.finds_low(self, gauge: Gauge) -> Bool {
  @keep_free is some(share) and reserve.lacks(gauge, share)
}

// How far a low limit is to be raised.
spec fn Policy.restoring_limit(self, gauge: Gauge) -> Int {
  wanted = if @keep_free is some(share) { reserve.limit_to_restore(gauge, share) } else { 0 }
  keeps_warning = gauge.resource is :cpu and gauge.limit.hard != unlimited
  highest = gauge.limit.hard - if keeps_warning { 5 } else { 0 }
  min(wanted, min(@allowance.of(gauge.resource) else 0, highest))
}

// Whether this obstacle really rules out any raise of the limit.
pub spec fn Policy.is_stopped_by(self, obstacle: Obstacle, gauge: Gauge) -> Bool {
  (soft, hard) = (gauge.limit.soft, gauge.limit.hard)
  match obstacle {
    :hard_limit => soft >= hard
    :warning => gauge.resource is :cpu and hard != unlimited and soft < hard <= soft + 5
    :no_allowance => @allowance.of(gauge.resource) is none
    :allowance => @allowance.of(gauge.resource) is some(allowed) and soft >= allowed
    :too_little(_) | :few_readings => false
  }
}

// Decides as if a coming collision were the only reason for a raise.
fn Policy.decide_by_trend(self, subject: Forecast, all: [Forecast]) -> Decision {
  claim if result is :raise(raise, cause) {
    cause is :trend(_)
      and raise.resource == subject.gauge.resource
      and raise.from == subject.gauge.limit
      and @allowance.covers(raise)
  }

  // A raise needs a collision that's near, and buys useful time.
  claim if result is :raise(_, :trend(gain)) {
    subject.outlook is :collision(collision)
      and gain.before == collision.expected
      and gain.before <= @lead
      and @min_gain <= gain.bought <= gain.after - gain.before
  }

  // Until the readings fill the window, it has to be as near as the time that they cover.
  claim if result is :raise(_, :trend(gain)) and subject.partial_span is some(span) {
    gain.before <= span
  }

  // The gain is worked out for the very limit that's to be set.
  claim if result is :raise(raise, :trend(gain)) {
    subject.outlook is :collision(collision)
      and gain == @gain(subject.gauge, collision, raise.soft, all)
  }

  // With an allowance, a collision that's near gets a raise, or else a reason that's true.
  claim if @allowance.of(subject.gauge.resource) is some(allowed)
      and subject.outlook is :collision(collision)
      and collision.expected <= @lead {
    match result {
      :leave | :hold(:no_allowance) => false
      :hold(:hard_limit) => subject.gauge.limit.soft >= subject.gauge.limit.hard
      :hold(:warning) => subject.gauge.resource is :cpu
        and subject.gauge.limit.soft < subject.gauge.limit.hard <= subject.gauge.limit.soft + 5
      :hold(:allowance) => subject.gauge.limit.soft >= allowed
      :hold(:too_little(gain)) => gain.bought < @min_gain
        or limit_to_last(subject.gauge, collision.trend, @lead * 2) <= subject.gauge.limit.soft
      :hold(:few_readings) => subject.partial_span is some(span) and collision.expected > span
      :raise(_, _) => true
    }
  }

  (resource, limit) = (subject.gauge.resource, subject.gauge.limit)
  highest = @highest_allowed(subject.gauge) else return :leave
  :collision(collision) = subject.outlook else return :leave
  if collision.expected > @lead { return :leave }
  if @obstacle(subject.gauge) is some(obstacle) { return :hold(obstacle) }

  // Aiming for twice the lead leaves a whole lead before the next raise, and gives a leak no more
  // than it's about to need.
  soft = min(limit_to_last(subject.gauge, collision.trend, @lead * 2), highest)
  gain = @gain(subject.gauge, collision, soft, all)
  if soft <= limit.soft or gain.bought < @min_gain { return :hold(:too_little(gain)) }

  // A warm-up looks like a leak at first, and a raise is for good. This reason comes last, since it
  // tells the user that a raise will follow.
  if subject.partial_span is some(span) and gain.before > span { return :hold(:few_readings) }
  :raise(Raise { resource, from: limit, soft }, :trend(gain))
}

// Decides as if being low were the only reason for a raise.
fn Policy.decide_by_reserve(self, subject: Forecast, all: [Forecast]) -> Decision {
  gauge = subject.gauge
  share = @keep_free else return :leave
  if not reserve.is_low(gauge, share) { return :leave }
  highest = @highest_allowed(gauge) else return :leave
  if @obstacle(gauge) is some(obstacle) { return :hold(obstacle) }

  soft = min(reserve.limit_to_restore(gauge, share), highest)
  var relief = Relief {
    share,
    before: reserve.free(gauge, gauge.limit.soft),
    after: reserve.free(gauge, soft),
    gain: none,
  }

  // This raise is made even if another limit will stop the process first, and then it buys nothing.
  if subject.outlook is :collision(collision) {
    gain = @gain(gauge, collision, soft, all)
    relief.gain = Gain { ..gain, bought: max(gain.bought, 0s) }
  }

  :raise(Raise { resource: gauge.resource, from: gauge.limit, soft }, :low(relief))
}

// Returns the highest soft limit that a raise may set, or none if there's no allowance.
fn Policy.highest_allowed(self, gauge: Gauge) -> u64? {
  min(try @allowance.of(gauge.resource), gauge.resource.ceiling(gauge.limit.hard))
}

// Returns why a soft limit can't be raised at all.
pub fn Policy.obstacle(self, gauge: Gauge) -> Obstacle? {
  claim if result is some(obstacle) {
    @is_stopped_by(obstacle, gauge)
  } else {
    every obstacle: Obstacle { not @is_stopped_by(obstacle, gauge) }
  }

  (resource, limit) = (gauge.resource, gauge.limit)
  if limit.soft >= limit.hard { return :hard_limit }
  if limit.soft >= resource.ceiling(limit.hard) { return :warning }
  allowed = @allowance.of(resource) else return :no_allowance
  if limit.soft >= allowed { :allowance } else { none }
}

// Returns the time that a raise to `soft` would buy the process.
fn Policy.gain(self, gauge: Gauge, collision: Collision, soft: u64, all: [Forecast]) -> Gain {
  claim result.before == collision.expected
    and result.after == (time_left(gauge, collision.trend, soft) else far_off)
    and result.bought <= result.after - result.before
    and if result.cut_short_by is none { result.bought == result.after - result.before }

  // It only falls short of that where another limit would stop the process, even if that's raised.
  claim every other in all {
    if other.gauge.resource != gauge.resource {
      result.bought <= @longest_life(other) - result.before
    }
  }

  claim if result.cut_short_by is some(resource) {
    any other in all {
      other.gauge.resource == resource and result.bought == @longest_life(other) - result.before
    }
  }

  after = time_left(gauge, collision.trend, soft) else far_off
  var gain = Gain {
    before: collision.expected,
    after,
    bought: after - collision.expected,
    cut_short_by: none,
  }

  for other in all {
    if other.gauge.resource == gauge.resource { continue }
    gap = @longest_life(other) - gain.before
    if gap < gain.bought {
      gain.bought = gap
      gain.cut_short_by = other.gauge.resource
    }
  }

  gain
}

// Returns how long a resource would last if its limit were raised as far as it may be, or passed.
fn Policy.longest_life(self, subject: Forecast) -> Duration {
  claim if subject.outlook is :collision(collision)
      and @allowance.of(subject.gauge.resource) is none
      and not subject.gauge.may_pass_soft {
    result == collision.expected
  }

  // Otherwise it's the time under the highest limit that the process can get to.
  claim if subject.outlook is :collision(collision) {
    gauge = subject.gauge
    (soft, hard) = (gauge.limit.soft, gauge.limit.hard)
    if soft <= hard and gauge.may_pass_soft {
      result == (time_left(gauge, collision.trend, hard) else far_off)
    } else if soft <= hard and @allowance.of(gauge.resource) is some(allowed) {
      keeps_warning = gauge.resource is :cpu and hard != unlimited
      highest = if keeps_warning { max(soft + 5, hard) - 5 } else { hard }
      result == (time_left(gauge, collision.trend, allowed.clamp(soft, highest)) else far_off)
    }
  } else {
    result == far_off
  }

  :collision(collision) = subject.outlook else return far_off
  limit = subject.gauge.limit
  highest = if subject.gauge.may_pass_soft {
    limit.hard
  } else {
    @highest_allowed(subject.gauge) else return collision.expected
  }

  time_left(subject.gauge, collision.trend, max(limit.soft, highest)) else far_off
}

// Returns the soft limit that's expected to last for `span`.
fn limit_to_last(gauge: Gauge, fitted: Trend, span: Duration) -> u64 {
  used = gauge.resource.in_limit_units(fitted.level + fitted.typical * span.float_seconds())

  // A high descriptor only needs room if the new limit passes it.
  var needed = used.ceil() - F64(gauge.high_descriptors.size)
  for number in gauge.high_descriptors {
    if F64(number) < needed { needed += 1.0 }
  }

  if needed.to_int(low: 0) is some(whole) { u64(whole) } else { unlimited }
}
