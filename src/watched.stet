// One watched process: its readings so far, and the rows that it has in a list. Its raises are in
// watched_raises.stet.
part watched_raises

import io
import ./announcing
import ./fits/series
import ./forecast { Track }
import ./holdups { Holdups, Reason }
import ./kernel { Refusal }
import ./limits { Limit, Resource }
import ./news
import ./policy { Cause, Policy, Raise }
import ./procfs { Gauge, Identity, ReadError, Reading }
import ./raising { Outcome }
import ./report { Low, Row }
import ./reserve

pub type Watched {
  pub readonly process: Identity,
  name: Text,
  tracks: List<Track>,
  holdups: Holdups = Holdups.new(),
  pub readonly state: State = :running,
}
  // There's a track for each resource, in the order of `Resource.all`.
  claim @tracks.size == Resource.all.size
  claim every at, track in @tracks { Int(track.gauge.resource) == at }
  claim every method { @process == old @process }

pub type State = running | unreadable | exited

pub fn Watched.new(reading: Reading) -> Watched {
  claim result.process == reading.process and result.has_recorded(reading)
  claim result.has_only(reading)

  now = Clock.monotonic()
  tracks = reading.gauges.map(gauge => Track.new(gauge, now))
  Watched { process: reading.process, name: reading.name, tracks }
}

// Whether each track has the limit and the use that were read for its resource.
spec fn Watched.has_recorded(self, reading: Reading) -> Bool {
  every at, gauge in reading.gauges { @tracks[at].gauge == gauge }
}

// Whether it's this reading's process, and has no other reading.
pub spec fn Watched.has_only(self, reading: Reading) -> Bool {
  @process == reading.process and every at, track in @tracks {
    track.samples.size <= 1
      and every sample in track.samples { reading.gauges[at].used == sample.used }
  }
}

// Takes a new reading.
pub fn Watched.refresh(edit self, window: Duration) {
  claim if succeeds { io.write_stdout never failed }

  // It only counts as running if it has just been read, and then it has all that was read.
  claim if succeeds and @state is :running {
    last procfs.read_process(old @process) returned reading and @has_recorded(reading)
  }

  claim if succeeds and @state is not :running { procfs.read_process(old @process) failed _ }

  // Flat or falling use stays that way in its track, whatever has become of the limit.
  claim if succeeds {
    every at, track in @tracks {
      if (old @tracks)[at].stays_flat(track.gauge) { series.never_rises(track.samples) }
    }
  }

  reading = procfs.read_process(@process) catch e {
    @notice_failure(e)
    return
  }

  now = Clock.monotonic()
  @name = reading.name
  if @state is :unreadable { @announce("can be read again") }
  @state = :running
  gauges = reading.gauges
  for at, gauge in gauges {
    invariant every done in 0..at { @tracks[done].gauge == gauges[done] }
    invariant every next in at..gauges.size { @tracks[next].samples == (old @tracks)[next].samples }

    @notice_limit(gauge.resource, gauge.limit)
    @tracks[Int(gauge.resource)].record(gauge, now, window)
  }
}

fn Watched.notice_failure(edit self, failure: ReadError) {
  match failure {
    :gone | :thread_of(_) => {
      @state = :exited
      @announce("has exited")
    }
    :unreadable(why) => {
      if @state is :running { @announce("can't be read for now: {why}") }
      @state = :unreadable
    }
  }
}

// Takes in a limit that has just been read.
fn Watched.notice_limit(edit self, resource: Resource, limit: Limit) {
  before = @tracks[Int(resource)].gauge.limit
  if limit == before { return }
  @tracks[Int(resource)].set_limit(limit)
  @announce(news.change_text(resource, before, limit))
}

// Announces each limit that this round's raises have left low, once in a spell.
pub fn Watched.announce_low_limits(edit self, rules: Policy, window: Duration) {
  claim if succeeds { io.write_stdout never failed }

  now = Clock.monotonic()
  for resource in Resource.all {
    gauge = @tracks[Int(resource)].gauge
    why: Reason? = if @state is :running { @why_low(rules, gauge) } else { none }
    begins_spell = @holdups.track_low_spell(resource, why, now, window)
    if begins_spell and @low_mark(rules, gauge) is some(low) {
      @announce("{resource.title}: {low.text()}")
    }
  }
}

// This goes by the limit as it is now, since a raise or a rival may have changed it since the
// reading.
fn Watched.low_mark(self, rules: Policy, gauge: Gauge) -> Low? {
  claim (result is not none) == rules.finds_low(gauge)
  claim if result is some(low) {
    low.percent_free == reserve.percent_free(gauge)
      and if rules.obstacle(gauge) is some(obstacle) { low.why == news.obstacle_text(obstacle) }
  }

  why = try @why_low(rules, gauge)
  Low { percent_free: reserve.percent_free(gauge), why: news.reason_text(why) }
}

// Returns why a limit is still low, or none if it isn't.
fn Watched.why_low(self, rules: Policy, gauge: Gauge) -> Reason? {
  if not reserve.is_low(gauge, try rules.keep_free) { return none }
  if rules.obstacle(gauge) is some(obstacle) { return :obstacle(obstacle) }

  // With nothing in its way, a raise has just been tried. It was refused, or else the limit
  // changed.
  @holdups.reason(gauge.resource) else :just_changed
}

// A process that couldn't be read has no rows, since its limits and its use may be out of date.
pub fn Watched.rows(self, rules: Policy) -> List<Row> {
  claim result.size == if @state is :running { @tracks.size } else { 0 }
  claim every at, row in result {
    row.pid == @process.pid and identical(row.forecast, @tracks[at].forecast())
  }

  // So a row has the last limit that was recorded, and no date for flat or falling use.
  claim every at, row in result {
    row.forecast.gauge == @tracks[at].gauge
      and if series.never_rises(@tracks[at].samples) { row.forecast.outlook is not :collision(_) }
  }

  // A row is marked if the limit that it shows is low, and only then.
  claim every row in result {
    row.low == @low_mark(rules, row.forecast.gauge)
      and (row.low is not none) == rules.finds_low(row.forecast.gauge)
  }

  if @state is not :running { return [] }
  @tracks.map(track => Row {
    pid: @process.pid,
    name: @name,
    forecast: track.forecast(),
    not_raised: @holdups.reason(track.gauge.resource).map(reason => news.reason_text(reason)),
    low: @low_mark(rules, track.gauge),
  })
}

pub fn Watched.announce(self, text: Str) {
  claim if succeeds {
    last Clock.now returned now
      and io.printed() == "{news.line(now, @process.pid, @name, text)}\n".bytes
  }

  claim if fails { Log.line called }

  announcing.print(news.line(Clock.now(), @process.pid, @name, text))
}
