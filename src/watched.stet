// One watched process: its readings so far, and what's worth telling the user as it happens.
import io
import ./announcing
import ./fits/series
import ./forecast { Track }
import ./holdups { Holdups, Reason }
import ./kernel { Refusal }
import ./limits { Limit, Resource }
import ./news
import ./policy { Cause, Policy, Raise }
import ./procfs { Gauge, Identity, ReadError, Reading }
import ./raising { Outcome }
import ./report { Low, Row }
import ./reserve

pub type Watched {
  pub readonly process: Identity,
  name: Text,
  tracks: List<Track>,
  holdups: Holdups = Holdups.new(),
  pub readonly state: State = :running,
}
  // There's a track for each resource, in the order of `Resource.all`.
  claim @tracks.size == Resource.all.size
  claim every at, track in @tracks { Int(track.gauge.resource) == at }
  claim every method { @process == old @process }

pub type State = running | unreadable | exited

pub fn Watched.new(reading: Reading) -> Watched {
  claim result.process == reading.process and result.has_recorded(reading)
  claim result.has_only(reading)

  now = Clock.monotonic()
  tracks = reading.gauges.map(gauge => Track.new(gauge, now))
  Watched { process: reading.process, name: reading.name, tracks }
}

// Whether each track has the limit and the use that were read for its resource.
spec fn Watched.has_recorded(self, reading: Reading) -> Bool {
  every at, gauge in reading.gauges { @tracks[at].gauge == gauge }
}

// Whether it's this reading's process, and has no other reading.
pub spec fn Watched.has_only(self, reading: Reading) -> Bool {
  @process == reading.process and every at, track in @tracks {
    track.samples.size <= 1
      and every sample in track.samples { reading.gauges[at].used == sample.used }
  }
}

// Takes a new reading.
pub fn Watched.refresh(edit self, window: Duration) {
  claim if succeeds { io.write_stdout never failed }

  // It only counts as running if it has just been read, and then it has all that was read.
  claim if succeeds and @state is :running {
    last procfs.read_process(old @process) returned reading and @has_recorded(reading)
  }

  claim if succeeds and @state is not :running { procfs.read_process(old @process) failed _ }

  // Flat or falling use stays that way in its track, whatever has become of the limit.
  claim if succeeds {
    every at, track in @tracks {
      if (old @tracks)[at].stays_flat(track.gauge) { series.never_rises(track.samples) }
    }
  }

  reading = procfs.read_process(@process) catch e {
    @notice_failure(e)
    return
  }

  now = Clock.monotonic()
  @name = reading.name
  if @state is :unreadable { @announce("can be read again") }
  @state = :running
  gauges = reading.gauges
  for at, gauge in gauges {
    invariant every done in 0..at { @tracks[done].gauge == gauges[done] }
    invariant every next in at..gauges.size { @tracks[next].samples == (old @tracks)[next].samples }

    @notice_limit(gauge.resource, gauge.limit)
    @tracks[Int(gauge.resource)].record(gauge, now, window)
  }
}

fn Watched.notice_failure(edit self, failure: ReadError) {
  match failure {
    :gone | :thread_of(_) => {
      @state = :exited
      @announce("has exited")
    }
    :unreadable(why) => {
      if @state is :running { @announce("can't be read for now: {why}") }
      @state = :unreadable
    }
  }
}

// Takes in a limit that has just been read.
fn Watched.notice_limit(edit self, resource: Resource, limit: Limit) {
  before = @tracks[Int(resource)].gauge.limit
  if limit == before { return }
  @tracks[Int(resource)].set_limit(limit)
  @announce(news.change_text(resource, before, limit))
}

pub fn Watched.raise_limits(edit self, rules: Policy) {
  // These save the same claims on `main` and `watch` a long search.
  claim before Policy.decide(asked, _, _) { asked == rules }
  claim before raising.apply(_, raise) { rules.allowance.covers(raise) }
  claim before raising.apply(_, _) { io.write_stdout never failed }
  claim if succeeds { io.write_stdout never failed }

  // A raise is the one that these rules have just chosen, from this process's own forecast.
  claim before Watched.carry_out(target, raise, cause) {
    target.process == (old self).process
      and last Policy.decide(rules, subject, all) returned :raise(chosen, promised)
      and chosen == raise
      and promised == cause
      and identical(subject, target.tracks[Int(raise.resource)].forecast())
      and identical(all, target.tracks.map(track => track.forecast()))
  }

  // Each limit that has an allowance is considered, and each raise that's chosen is tried.
  claim if succeeds and @state is :running {
    every resource in Resource.all {
      rules.allowance.of(resource) is none or was_considered(resource)
    }
  }

  claim after Policy.decide returned :raise(raise, _) { Watched.carry_out(_, raise) called }

  // The next forecasts will use the limits that the kernel was left with.
  claim every raising.apply(_, raise) returned outcome { @follows(raise, outcome) }
  claim @keeps_other_tracks(old self)

  // Fitting trends is most of a round's work, so it's skipped if nothing could come of it.
  if Resource.all.all(resource => rules.allowance.of(resource) is none) { return }

  var forecasts = @tracks.map(track => track.forecast())
  for next, resource in Resource.all {
    invariant forecasts.size == @tracks.size
    invariant every at, track in @tracks { identical(forecasts[at], track.forecast()) }
    invariant every raising.apply(_, raise) returned outcome {
      Int(raise.resource) < next and @follows(raise, outcome)
    }

    invariant @keeps_other_tracks(old self)
    invariant every done in Resource.all { Int(done) >= next or was_considered(done) }

    if @state is not :running { return }
    why: Reason? = match rules.decide(forecasts[Int(resource)], forecasts) {
      :leave => none
      :hold(obstacle) => :obstacle(obstacle)
      :raise(raise, cause) => {
        prove raise.resource == resource and Int(resource) == next
        spec tracks_before = @tracks
        refusal = @carry_out(raise, cause)

        // The other tracks are as they were, so their forecasts are still good.
        prove every at, track in @tracks {
          if at != next { identical(track, tracks_before[at]) }
        }

        prove every at, track in @tracks {
          if at != next { identical(forecasts[at], track.forecast()) }
        }

        // That may have changed the limit, or found it changed, and the next decision has to know.
        forecasts[Int(resource)] = @tracks[Int(resource)].forecast()
        refusal
      }
    }

    @note_holdup(resource, why)
  }
}

// Records why a limit wasn't raised in this round, and announces a refusal that's news.
fn Watched.note_holdup(edit self, resource: Resource, why: Reason?) {
  if why is some(reason) and @holdups.is_new_refusal(resource, reason) {
    @announce(news.refusal_text(resource, reason))
  }

  @holdups.set_reason(resource, why)
}

spec fn was_considered(resource: Resource) -> Bool {
  any Policy.decide(_, subject, _) returned _ { subject.gauge.resource == resource }
}

// Whether a raise's track has the limit that the raise ended with.
spec fn Watched.follows(self, raise: Raise, outcome: Outcome) -> Bool {
  @tracks[Int(raise.resource)].gauge.limit == match outcome {
    :raised => Limit { ..raise.from, soft: raise.soft }
    :changed(limit) => limit
    :not_restored(_, ours) => ours
  }
}

// Whether all that has changed in the tracks is limits on which the kernel has just reported.
spec fn Watched.keeps_other_tracks(self, before: Watched) -> Bool {
  every at, track in @tracks {
    earlier = before.tracks[at]
    track.samples == earlier.samples
      and track.gauge == Gauge { ..earlier.gauge, limit: track.gauge.limit }
      and (track.gauge.limit == earlier.gauge.limit
        or any raising.apply(_, raise) returned _ { Int(raise.resource) == at })
  }
}

// Returns the kernel's reason, if it refuses.
fn Watched.carry_out(edit self, raise: Raise, cause: Cause) -> Reason? {
  claim before raising.apply(process, asked) { process == (old self).process and asked == raise }
  claim raising.apply.calls.size == 1

  // A raise is announced if it was made, and only then. So is one that couldn't be taken back.
  claim after raising.apply returned :raised {
    Watched.announce(_, news.raise_text(raise, cause)) called
  }

  claim before news.raise_text(_, _) { raising.apply returned :raised }
  claim after raising.apply returned :not_restored(theirs, _) {
    Watched.announce(_, news.warning_text(raise.resource, theirs)) called
  }

  claim every raising.apply returned outcome { @follows(raise, outcome) }
  claim @keeps_other_tracks(old self)
  claim every at, track in @tracks {
    if at != Int(raise.resource) { identical(track, (old @tracks)[at]) }
  }

  resource = raise.resource
  outcome = raising.apply(@process, raise) catch e {
    match e {
      ReadError(failure) => @notice_failure(failure)
      Refusal(:gone) => @notice_failure(:gone)
      Refusal(:denied) => return :denied
      Refusal(:other(errno)) => return :system_error(errno)
    }

    return none
  }

  match outcome {
    :raised => {
      @tracks[Int(resource)].set_limit(Limit { ..raise.from, soft: raise.soft })
      @announce(news.raise_text(raise, cause))
    }
    :changed(limit) => @notice_limit(resource, limit)
    :not_restored(theirs, ours) => {
      @tracks[Int(resource)].set_limit(ours)
      @announce(news.warning_text(resource, theirs))
    }
  }

  none
}

// Announces each limit that this round's raises have left low, once in a spell.
pub fn Watched.announce_low_limits(edit self, rules: Policy, window: Duration) {
  claim if succeeds { io.write_stdout never failed }

  now = Clock.monotonic()
  for resource in Resource.all {
    gauge = @tracks[Int(resource)].gauge
    why: Reason? = if @state is :running { @why_low(rules, gauge) } else { none }
    begins_spell = @holdups.track_low_spell(resource, why, now, window)
    if begins_spell and @low_mark(rules, gauge) is some(low) {
      @announce("{resource.title}: {low.text()}")
    }
  }
}

// This goes by the limit as it is now, since a raise or a rival may have changed it since the
// reading.
fn Watched.low_mark(self, rules: Policy, gauge: Gauge) -> Low? {
  claim (result is not none) == rules.finds_low(gauge)
  claim if result is some(low) {
    low.percent_free == reserve.percent_free(gauge)
      and if rules.obstacle(gauge) is some(obstacle) { low.why == news.obstacle_text(obstacle) }
  }

  why = try @why_low(rules, gauge)
  Low { percent_free: reserve.percent_free(gauge), why: news.reason_text(why) }
}

// Returns why a limit is still low, or none if it isn't.
fn Watched.why_low(self, rules: Policy, gauge: Gauge) -> Reason? {
  if not reserve.is_low(gauge, try rules.keep_free) { return none }
  if rules.obstacle(gauge) is some(obstacle) { return :obstacle(obstacle) }

  // With nothing in its way, a raise has just been tried. It was refused, or else the limit
  // changed.
  @holdups.reason(gauge.resource) else :just_changed
}

// A process that couldn't be read has no rows, since its limits and its use may be out of date.
pub fn Watched.rows(self, rules: Policy) -> List<Row> {
  claim result.size == if @state is :running { @tracks.size } else { 0 }
  claim every at, row in result {
    row.pid == @process.pid and identical(row.forecast, @tracks[at].forecast())
  }

  // So a row has the last limit that was recorded, and no date for flat or falling use.
  claim every at, row in result {
    row.forecast.gauge == @tracks[at].gauge
      and if series.never_rises(@tracks[at].samples) { row.forecast.outlook is not :collision(_) }
  }

  // A row is marked if the limit that it shows is low, and only then.
  claim every row in result {
    row.low == @low_mark(rules, row.forecast.gauge)
      and (row.low is not none) == rules.finds_low(row.forecast.gauge)
  }

  if @state is not :running { return [] }
  @tracks.map(track => Row {
    pid: @process.pid,
    name: @name,
    forecast: track.forecast(),
    not_raised: @holdups.reason(track.gauge.resource).map(reason => news.reason_text(reason)),
    low: @low_mark(rules, track.gauge),
  })
}

pub fn Watched.announce(self, text: Str) {
  claim if succeeds {
    last Clock.now returned now
      and io.printed() == "{news.line(now, @process.pid, @name, text)}\n".bytes
  }

  claim if fails { Log.line called }

  announcing.print(news.line(Clock.now(), @process.pid, @name, text))
}
