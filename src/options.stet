// The command line.
import cli
import ./procfs { Pid }
import ./trend
import ./watcher { Schedule }

// Forecasts which resource limit each process will hit first.
pub data Options {
  pids: Pids,
  every: Period = 5s,         // how often to read each process
  window: Period = 15m,       // how far back a trend looks
  report_every: Period = 1m,  // how often to list the forecasts
  run_for: Span?,             // stop after this long
} where window >= every * trend.min_samples, "--window has to be at least 16 times --every"

pub type Pids = List<Pid> where it.size > 0
pub type Period = Duration where it > 0s, "has to be more than 0s"
pub type Span = Duration where it >= 0s, "can't be negative"

pub Options is cli.Cli {
  pids as "PID"
  every as "--every TIME"
  window as "--window TIME"
  report_every as "--report-every TIME"
  run_for as "--for TIME"
}

pub fn Options.schedule(self) -> Schedule {
  Schedule { every: @every, window: @window, report_every: @report_every, run_for: @run_for }
}
