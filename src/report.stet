// Lays out the forecasts: the expected collisions, soonest first, and then the other limits.
import printf
import unicode
import ./fits/series
import ./forecast { Collision, Forecast, Outlook }
import ./procfs { Gauge, Pid }
import ./units { amount_text, duration_text, limit_text, moment_text, rate_text }

// `not_raised` says why a limit that needs raising is still as it was. A low one gives its own
// reason.
pub data Row {
  pid: Pid,
  name: Text,
  forecast: Forecast,
  not_raised: Text? = none,
  low: Low? = none,
}

// The mark on a limit that's still low after any raise, and why it isn't raised further.
pub data Low { percent_free: Int, why: Text }

pub fn Low.text(self) -> Text { "LOW: {@percent_free}% free; not raised: {@why}" }

const gauge_headings: List<Text> = ["PID", "NAME", "LIMIT", "USE", "SOFT", "HARD"]

pub fn render(rows: [Row], now: Moment) -> Text {
  // The text is a heading and two tables. The first lists each collision once, soonest first, and
  // the second lists the other rows.
  claim last collision_table(due, now) returned first
    and last outlook_table(others) returned second
    and result == heading(due.size, now) + table_text(first) + table_text(second)
    and is_permutation(due, rows.filter(has_collision))
    and is_soonest_first(due)
    and identical(others, rows.filter(row => not has_collision(row)))

  due = soonest_first(rows).filter(has_collision)
  others = rows.filter(row => not has_collision(row))
  heading(due.size, now) + table_text(collision_table(due, now)) + table_text(outlook_table(others))
}

// Returns the lines that end a list while these PID files have no process.
pub fn waiting_text(files: [Text]) -> Text {
  files.map(file => "waiting for a process from {printf.replace_control_chars(file)}\n").join("")
}

fn has_collision(row: Row) -> Bool { row.forecast.outlook is :collision(_) }

fn heading(count: Int, now: Moment) -> Text { "{moment_text(now)} expected collisions: {count}\n" }

// The first line has the headings. A table with nothing below them isn't shown.
fn table_text(lines: [List<Text>]) -> Text {
  claim if lines.size > 1 { result == "{unicode.format_table(lines, [])}\n" }

  if lines.size > 1 { "{unicode.format_table(lines, [])}\n" } else { "" }
}

fn collision_table(rows: [Row], now: Moment) -> List<List<Text>> {
  proved require rows.all(has_collision)
  claim result.size == 1 + rows.size
  claim every at, row in rows {
    shows_limit(result[1 + at], row) and shows_time(result[1 + at], row, now)
  }

  var lines: List<List<Text>> = [gauge_headings + ["GROWTH", "LEFT", "RANGE", "DATE", "NOTE"]]
  var listed = Set<Int>()
  for row in rows {
    :collision(collision) = row.forecast.outlook else panic("it belongs in the other table")
    remark: Text? = if listed.add(row.pid) { "its first" } else { none }
    cells = gauge_cells(row) + collision_cells(row.forecast.gauge, collision, now)
    lines.push(cells + [notes(row, remark)])
  }

  lines
}

fn outlook_table(rows: [Row]) -> List<List<Text>> {
  claim result.size == 1 + rows.size
  claim every at, row in rows { shows_limit(result[1 + at], row) }

  var lines: List<List<Text>> = [gauge_headings + ["OUTLOOK"]]
  for row in rows {
    lines.push(gauge_cells(row) + [notes(row, why_no_date(row.forecast.outlook))])
  }

  lines
}

// Whether a line has this row's values under PID, LIMIT, SOFT and HARD.
spec fn shows_limit(line: [Text], row: Row) -> Bool {
  gauge = row.forecast.gauge
  line.size > 5
    and line[0] == "{row.pid}"
    and line[2] == gauge.resource.title
    and line[4] == limit_text(gauge.resource, gauge.limit.soft)
    and line[5] == limit_text(gauge.resource, gauge.limit.hard)
}

// Whether it has this row's expected time under LEFT and DATE.
spec fn shows_time(line: [Text], row: Row, now: Moment) -> Bool {
  line.size > 9
    and row.forecast.outlook is :collision(collision)
    and line[7] == duration_text(collision.expected)
    and line[9] == moment_text(now + collision.expected)
}

fn why_no_date(outlook: Outlook) -> Text? {
  match outlook {
    :collision(_) => none
    :no_limit => "no limit"
    :hidden => "not permitted to see its use"
    :learning(count) => "learning, with {count} of {series.min_samples} readings"
    :not_rising => "no steady rise"
    :far_off => "over {forecast.far_off_years} years away"
  }
}

fn notes(row: Row, remark: Text?) -> Text {
  var parts = List<Text>()
  if remark is some(text) { parts.push(text) }
  if is_at_limit(row.forecast.gauge) { parts.push("AT ITS LIMIT") }
  if row.low is some(low) {
    parts.push(low.text())
  } else if row.not_raised is some(why) {
    parts.push("not raised: {why}")
  }

  parts.join("; ")
}

// The rows that have no collision go last. Ties keep their order.
fn soonest_first(rows: [Row]) -> List<Row> {
  claim is_permutation(result, rows)
  claim is_soonest_first(result)

  rows.sorted_by(row => urgency(row))
}

spec fn is_soonest_first(rows: [Row]) -> Bool {
  every later in 0..rows.size {
    every earlier in 0..later {
      if rows[later].forecast.outlook is :collision(second) {
        rows[earlier].forecast.outlook is :collision(first) and first.expected <= second.expected
      }
    }
  }
}

fn urgency(row: Row) -> (Bool, Duration) {
  if row.forecast.outlook is :collision(collision) {
    (false, collision.expected)
  } else {
    (true, 0s)
  }
}

// Use that's stuck at its limit is flat, and so has no date, but it mustn't look healthy.
fn is_at_limit(gauge: Gauge) -> Bool {
  gauge.counted() is some(used) and u64(used / gauge.resource.scale) >= gauge.limit.soft
}

fn gauge_cells(row: Row) -> List<Text> {
  gauge = row.forecast.gauge
  (resource, limit, used) = (gauge.resource, gauge.limit, gauge.counted())
  use_text = used.map(amount => amount_text(resource, resource.in_limit_units(F64(amount))))
  soft = limit_text(resource, limit.soft)
  ["{row.pid}", row.name, resource.title, use_text else "?", soft, limit_text(resource, limit.hard)]
}

fn collision_cells(gauge: Gauge, collision: Collision, now: Moment) -> List<Text> {
  latest = collision.latest.map(span => duration_text(span)) else "never"
  [
    rate_text(gauge.resource, gauge.resource.in_limit_units(collision.trend.typical)),
    duration_text(collision.expected),
    "{duration_text(collision.soonest)} to {latest}",
    moment_text(now + collision.expected),
  ]
}
