// Words amounts and times for people.
import ./limits { Resource, unlimited }

// `amount` is in the units of the resource's limit.
pub fn amount_text(resource: Resource, amount: F64) -> Text {
  match resource {
    :files => number_text(amount)
    :memory => bytes_text(amount)
    :cpu => "{number_text(amount)}s"
  }
}

pub fn limit_text(resource: Resource, limit: u64) -> Text {
  if limit == unlimited { "unlimited" } else { amount_text(resource, F64(limit)) }
}

// Keeps at least three digits, down to hundredths.
fn number_text(number: F64) -> Text {
  places = if number >= 100.0 { 0 } else if number >= 10.0 { 1 } else { 2 }
  number.to_fixed(places).without_trailing_zeros()
}

fn bytes_text(bytes: F64) -> Text {
  var amount = bytes
  for unit in ["B", "KiB", "MiB", "GiB", "TiB", "PiB"] {
    if amount < 1024.0 { return "{number_text(amount)}{unit}" }
    amount /= 1024.0
  }

  "{number_text(amount)}EiB"
}

expect amount_text(:files, 1000.0) == "1000" and amount_text(:files, 0.0) == "0"
expect amount_text(:cpu, 1.25) == "1.25s" and amount_text(:cpu, 10.0) == "10s"
expect amount_text(:memory, 1023.0) == "1023B" and amount_text(:memory, 1536.0) == "1.5KiB"
expect limit_text(:memory, 4 << 30) == "4GiB" and limit_text(:memory, 1 << 63) == "8EiB"
expect limit_text(:cpu, unlimited) == "unlimited"
