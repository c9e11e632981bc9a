// One watched process: its readings so far, and what's worth telling the user as it happens.
import io
import printf
import ./forecast { Track }
import ./limits { Limit, Resource }
import ./procfs { Identity, Reading }
import ./report { Row }
import ./units { limit_text, moment_text }

// There's a track for each resource, in the order of `Resource.all`.
pub type Watched {
  process: Identity,
  name: Text,
  tracks: List<Track>,
  pub readonly state: State = :running,
}

pub type State = running | unreadable | exited

pub fn Watched.new(reading: Reading) -> Watched {
  now = Clock.monotonic()
  tracks = reading.gauges.map(gauge => Track.new(gauge, now))
  Watched { process: reading.process, name: reading.name, tracks }
}

// Takes a new reading.
pub fn Watched.refresh(edit self, window: Duration) {
  reading = procfs.read_process(@process) catch e {
    match e {
      :gone => @mark_exited()
      :unreadable(why) => {
        if @state is :running { @announce("can't be read for now: {why}") }
        @state = :unreadable
      }
    }

    return
  }

  now = Clock.monotonic()
  @name = reading.name
  if @state is :unreadable { @announce("can be read again") }
  @state = :running
  for gauge in reading.gauges {
    @notice_limit(gauge.resource, gauge.limit)
    @tracks[Int(gauge.resource)].record(gauge, now, window)
  }
}

fn Watched.mark_exited(edit self) {
  @state = :exited
  @announce("has exited")
}

// Takes in a limit that has just been read.
fn Watched.notice_limit(edit self, resource: Resource, limit: Limit) {
  before = @tracks[Int(resource)].gauge.limit
  if limit == before { return }
  @tracks[Int(resource)].set_limit(limit)
  change = "from {pair_text(resource, before)} to {pair_text(resource, limit)}"
  @announce("{resource.title}: someone else changed the limit {change}")
}

fn pair_text(resource: Resource, limit: Limit) -> Text {
  "{limit_text(resource, limit.soft)} (hard {limit_text(resource, limit.hard)})"
}

// A process that couldn't be read has no rows, since its limits and its use may be out of date.
pub fn Watched.rows(self) -> List<Row> {
  if @state is not :running { return [] }
  @tracks.map(track => Row { pid: @process.pid, name: @name, forecast: track.forecast() })
}

fn Watched.announce(self, news: Str) {
  line = "{moment_text(Clock.now())} {@process.pid} ({@name}) {news}"
  io.write_stdout("{printf.replace_control_chars(line)}\n")
}
