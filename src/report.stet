// Lays out the forecasts: the expected collisions, soonest first, and then the other limits.
import unicode
import ./forecast { Collision, Forecast }
import ./procfs { Gauge, Pid }
import ./trend
import ./units { amount_text, duration_text, limit_text, moment_text, rate_text }

// `not_raised` says why a limit that needs raising is still as it was.
pub data Row { pid: Pid, name: Text, forecast: Forecast, not_raised: Text? = none }

const gauge_headings: List<Text> = ["PID", "NAME", "LIMIT", "USE", "SOFT", "HARD"]

pub fn render(rows: [Row], now: Moment) -> Text {
  var collisions: List<List<Text>> = [gauge_headings + ["GROWTH", "LEFT", "RANGE", "DATE", "NOTE"]]
  var others: List<List<Text>> = [gauge_headings + ["OUTLOOK"]]
  var listed = Set<Int>()
  for row in soonest_first(rows) {
    gauge = row.forecast.gauge
    var notes = List<Text>()
    match row.forecast.outlook {
      :collision(_) => if listed.add(row.pid) { notes.push("its first") }
      :no_limit => notes.push("no limit")
      :hidden => notes.push("not permitted to see its use")
      :learning(count) => notes.push("learning, with {count} of {trend.min_samples} readings")
      :not_rising => notes.push("no steady rise")
      :far_off => notes.push("over {forecast.far_off_years} years away")
    }

    if is_at_limit(gauge) { notes.push("AT ITS LIMIT") }
    if row.not_raised is some(why) { notes.push("not raised: {why}") }
    if row.forecast.outlook is :collision(collision) {
      collisions.push(
        gauge_cells(row) + collision_cells(gauge, collision, now) + [notes.join("; ")]
      )
    } else {
      others.push(gauge_cells(row) + [notes.join("; ")])
    }
  }

  var text = "{moment_text(now)} expected collisions: {collisions.size - 1}\n"
  for cells in [collisions, others] {
    if cells.size > 1 { text.add("{unicode.format_table(cells, [])}\n") }
  }

  text
}

// The rows that have no collision go last. Ties keep their order.
fn soonest_first(rows: [Row]) -> List<Row> {
  claim is_permutation(result, rows)
  claim every later in 0..result.size {
    every earlier in 0..later {
      if result[later].forecast.outlook is :collision(second) {
        result[earlier].forecast.outlook is :collision(first) and first.expected <= second.expected
      }
    }
  }

  rows.sorted_by(row => urgency(row))
}

fn urgency(row: Row) -> (Bool, Duration) {
  if row.forecast.outlook is :collision(collision) {
    (false, collision.expected)
  } else {
    (true, 0s)
  }
}

// Use that's stuck at its limit is flat, and so has no date, but it mustn't look healthy.
fn is_at_limit(gauge: Gauge) -> Bool {
  gauge.counted() is some(used) and u64(used / gauge.resource.scale) >= gauge.limit.soft
}

fn gauge_cells(row: Row) -> List<Text> {
  gauge = row.forecast.gauge
  (resource, limit, used) = (gauge.resource, gauge.limit, gauge.counted())
  use_text = used.map(amount => amount_text(resource, resource.in_limit_units(F64(amount))))
  soft = limit_text(resource, limit.soft)
  ["{row.pid}", row.name, resource.title, use_text else "?", soft, limit_text(resource, limit.hard)]
}

fn collision_cells(gauge: Gauge, collision: Collision, now: Moment) -> List<Text> {
  latest = collision.latest.map(span => duration_text(span)) else "never"
  [
    rate_text(gauge.resource, gauge.resource.in_limit_units(collision.trend.typical)),
    duration_text(collision.expected),
    "{duration_text(collision.soonest)} to {latest}",
    moment_text(now + collision.expected),
  ]
}
