// The command line.
import cli
import settings
import ./fits/series
import ./policy { Allowance, Policy }
import ./procfs { Pid }
import ./reserve { Share }
import ./watcher { Schedule }

// Forecasts which resource limit each process will hit first. It changes nothing unless an
// --allow option says how high a soft limit may go.
pub data Options {
  pids: List<Pid>,
  pid_files: List<cli.File>,  // watch the process that this file names, and follow its restarts
  every: Period = 5s,         // how often to read each process
  window: Period = 15m,       // how far back a trend looks
  report_every: Period = 1m,  // how often to list the forecasts
  run_for: Span?,             // stop after this long
  allow_files: Size?,         // raise the limit on open files, up to N
  allow_memory: ByteSize?,    // raise the limit on address space, up to SIZE, as in 8G
  allow_cpu: CpuTime?,        // raise the limit on processor time, up to TIME
  lead: Period = 1h,          // raise a limit once it has this long left
  min_gain: Period?,          // only if that buys this long (a tenth of --lead by default)
  keep_free: Percentage?,     // also raise or mark a limit with less than this free, as in 25%
}
  where pids.size + pid_files.size > 0, "give at least one PID or --pid-file",
    window >= every * series.min_samples, "--window has to be at least 16 times --every",
    (min_gain else lead) <= lead, "--min-gain can't be more than --lead"

pub type Period = Duration where it > 0s, "has to be more than 0s"
pub type Span = Duration where it >= 0s, "can't be negative"

// Linux turns this limit into 64 bits of nanoseconds, so a larger one would wrap round to a low
// one.
pub type CpuTime = Duration where 0s <= it <= 18_446_744_073s, "has to be from 0s to 584 years"

pub data ByteSize { bytes: u64 }

pub ByteSize is Shown {
  fn text(self) -> Text { "{@bytes}" }
}

pub ByteSize is FromText {
  misfit = "must be a size, such as 512M or 8G"

  fn read(text: Str) -> ByteSize? {
    ByteSize { bytes: try u64.of(try settings.SizeBase.binary.parse_size(text)) }
  }
}

pub data Percentage { share: Share }

pub Percentage is Shown {
  fn text(self) -> Text { "{@share}%" }
}

pub Percentage is FromText {
  misfit = "must be a whole percentage from 1% to 40%"

  fn read(text: Str) -> Percentage? {
    digits = try text.strip_suffix("%")
    Percentage { share: try Share.of(try digits.parse_digits(10)) }
  }
}

pub Options is cli.Cli {
  pids as "PID"
  pid_files as "--pid-file PATH"
  every as "--every TIME"
  window as "--window TIME"
  report_every as "--report-every TIME"
  run_for as "--for TIME"
  allow_files as "--allow-files N"
  allow_memory as "--allow-memory SIZE"
  allow_cpu as "--allow-cpu TIME"
  lead as "--lead TIME"
  min_gain as "--min-gain TIME"
  keep_free as "--keep-free PERCENT"
}

pub fn Options.schedule(self) -> Schedule {
  Schedule { every: @every, window: @window, report_every: @report_every, run_for: @run_for }
}

pub fn Options.policy(self) -> Policy {
  allowance = Allowance {
    files: @allow_files.map(count => u64(count)),
    memory: @allow_memory?.bytes,
    cpu: @allow_cpu.map(span => u64(span.seconds())),
  }

  // With a shorter lead, a collision could come and go between two readings.
  lead = max(@lead, @every * 2)
  min_gain = @min_gain else max(@lead / 10, 1us)
  Policy { allowance, lead, min_gain, keep_free: @keep_free?.share }
}
