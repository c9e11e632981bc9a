// Words amounts and times for people.
import time
import ./limits { Resource, unlimited }

// `amount` is in the units of the resource's limit.
pub fn amount_text(resource: Resource, amount: F64) -> Text {
  match resource {
    :files => number_text(amount)
    :memory => bytes_text(amount)
    :cpu => "{number_text(amount)}s"
  }
}

pub fn limit_text(resource: Resource, limit: u64) -> Text {
  if limit == unlimited { "unlimited" } else { amount_text(resource, F64(limit)) }
}

// A change of limit may be too small to show in three digits, so this rounds nothing.
pub fn exact_limit_text(resource: Resource, limit: u64) -> Text {
  if limit == unlimited { return "unlimited" }
  match resource {
    :files => "{limit}"
    :memory => exact_bytes_text(limit)
    :cpu => "{limit}s"
  }
}

// `rate` is in the units of the resource's limit, per second.
pub fn rate_text(resource: Resource, rate: F64) -> Text {
  for (unit, seconds) in [("s", 1.0), ("m", 60.0), ("h", 3600.0)] {
    if rate * seconds >= 1.0 { return "+{amount_text(resource, rate * seconds)}/{unit}" }
  }

  "+{amount_text(resource, rate * 86_400.0)}/d"
}

pub const year = 24h * 365

// Gives the two largest units, rounded down, as in "2h05m".
pub fn duration_text(span: Duration) -> Text {
  if span >= year { return "{span / year}y{span / 24h % 365}d" }
  if span >= 24h { return "{span / 24h}d{(span / 1h % 24).zero_pad(2)}h" }
  if span >= 1h { return "{span / 1h}h{(span / 1m % 60).zero_pad(2)}m" }
  if span >= 1m { return "{span / 1m}m{(span / 1s % 60).zero_pad(2)}s" }
  if span >= 10s { return "{span / 1s}s" }
  "{span.round_down(100ms).float_seconds()}s"
}

pub fn moment_text(moment: Moment) -> Text { "{time.format(moment)[..19]}Z" }

// Keeps at least three digits, down to hundredths.
fn number_text(number: F64) -> Text {
  places = if number >= 100.0 { 0 } else if number >= 10.0 { 1 } else { 2 }
  number.to_fixed(places).without_trailing_zeros()
}

fn bytes_text(bytes: F64) -> Text {
  var amount = bytes
  for unit in ["B", "KiB", "MiB", "GiB", "TiB", "PiB"] {
    if amount < 1024.0 { return "{number_text(amount)}{unit}" }
    amount /= 1024.0
  }

  "{number_text(amount)}EiB"
}

fn exact_bytes_text(bytes: u64) -> Text {
  var amount = bytes
  for unit in ["B", "KiB", "MiB", "GiB"] {
    if amount == 0 or amount % 1024 != 0 { return "{amount}{unit}" }
    amount /= 1024
  }

  "{amount}TiB"
}

expect amount_text(:files, 1000.0) == "1000" and amount_text(:files, 0.0) == "0"
expect amount_text(:cpu, 1.25) == "1.25s" and amount_text(:cpu, 10.0) == "10s"
expect amount_text(:memory, 1023.0) == "1023B" and amount_text(:memory, 1536.0) == "1.5KiB"
expect limit_text(:memory, 4 << 30) == "4GiB" and limit_text(:memory, 1 << 63) == "8EiB"
expect limit_text(:cpu, unlimited) == "unlimited"
expect exact_limit_text(:memory, 1536 << 20) == "1536MiB" and exact_limit_text(:memory, 0) == "0B"
expect rate_text(:files, 0.5) == "+30/m" and rate_text(:files, 0.00001) == "+0.86/d"
expect rate_text(:memory, 2048.0) == "+2KiB/s" and rate_text(:cpu, 0.25) == "+15s/m"

expect [0s, 1.29s, 59.9s, 65s, 125m, 49h, year + 72h].map(span => duration_text(span))
  == ["0s", "1.2s", "59s", "1m05s", "2h05m", "2d01h", "1y3d"]

expect moment_text(Moment.epoch() + 61.5s) == "1970-01-01T00:01:01Z"
