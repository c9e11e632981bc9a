import random

// Makes one sample each second.
fn series(count: Int, used: fn(Int) -> Int) -> List<Sample> {
  start = Clock.monotonic()
  List.filled_by(count, i => Sample { at: start + 1s * i, used: used(i) })
}

fn rising(samples: [Sample]) -> Trend { fit(samples) else panic("there's no trend") }

test "a straight line is fitted exactly" {
  count = each(16, 17, 31, 181)
  expect fit(series(count, i => 100 + 3 * i))
    == Trend { level: F64(100 + 3 * (count - 1)), slow: 3.0, typical: 3.0, fast: 3.0 }
}

test "flat or falling use has no trend" (drops: List<u8>) {
  var used = drops.sum(drop => Int(drop)), amounts = List<Int>()
  for i in 0..16 + drops.size {
    amounts.push(used)
    if i < drops.size { used -= Int(drops[i]) }
  }

  expect fit(series(amounts.size, i => amounts[i])) is none
}

type Burst = spike | dip | step | ramp

// A spike, a dip or a ramp lasts for a sixteenth of the samples. A step and a ramp stay up.
fn Burst.added(self, count: Int, start: Int, i: Int) -> Int {
  width = count / 16
  match self {
    :spike => if start <= i < start + width { 5000 } else { 0 }
    :dip => if start <= i < start + width { -900 } else { 0 }
    :step => if i >= start { 5000 } else { 0 }
    :ramp => 5000 * (i - start).clamp(0, width)
  }
}

test "a burst doesn't give flat use a trend, wherever it comes" {
  burst = each(Burst.all)
  count = each(16, 50, 181)
  for start in 0..count {
    expect fit(series(count, i => 1000 + burst.added(count, start, i))) is none
  }
}

test "nor do two bursts" {
  (first, second) = (each(Burst.all), each(Burst.all))
  for a in 0..48 {
    for b in 0..48 {
      expect fit(series(48, i => 2000 + first.added(48, a, i) + second.added(48, b, i))) is none
    }
  }
}

test "a warm-up that lasts for four of the first readings is never a trend" {
  for count in 16..=181 { expect fit(series(count, i => 100 * min(i, 4))) is none }
}

test "a burst doesn't change the rate of a leak, wherever it comes" {
  burst = each(Burst.all)
  count = each(16, 50, 181)
  for start in 0..count {
    trend = rising(series(count, i => 1000 + 2 * i + burst.added(count, start, i)))
    expect trend.typical == 2.0 and trend.slow == 2.0 and trend.fast == 2.0
  }
}

type Cycle = List<u8> where 2 <= it.size <= 11

test "the level of a leak under any short cycle is that of its peaks" (cycle: Cycle, speed: u8) {
  rate = 64 + Int(speed)  // This is fast enough to show through the cycle.
  trend = rising(series(181, i => rate * i + 4 * Int(cycle[i % cycle.size])))
  peak = rate * 180 + 4 * Int(cycle.max() else 0)

  // The cycle may blur the rate, and peaks are carried forward at that rate for up to a minute.
  expect (trend.level - F64(peak)).abs() <= (trend.typical - F64(rate)).abs() * 60.0 + 0.001
}

test "two spikes aren't taken for peaks that will come again" {
  for a in 0..36 {
    for b in a + 4..36 {
      samples = series(48, i => 2 * i + Burst.spike.added(48, a, i) + Burst.spike.added(48, b, i))
      if fit(samples) is some(trend) { expect trend.level == 94.0 }
    }
  }
}

test "a burst that's over doesn't move the level of a leak" {
  burst = each(Burst.all)
  count = each(16, 50, 181)
  for start in 0..count * 3 / 4 {
    samples = series(count, i => 1000 + 2 * i + burst.added(count, start, i))
    expect rising(samples).level == F64(samples[count - 1].used)
  }
}

test "nor does a one-off drop leave the level where it was" {
  for start in 0..145 {
    samples = series(181, i => 1000 + 2 * i - if i >= start { 100 } else { 0 })
    expect rising(samples).level == F64(samples[180].used)
  }
}

test "a spike in the last sample doesn't move the level" {
  count = each(16, 181)
  expect rising(series(count, i => if i == count - 1 { 9000 } else { i })).level == F64(count - 1)
}

test "growth in steps is a trend, at about the right rate" {
  period = each(2..=36)
  for phase in 0..period {
    trend = rising(series(181, i => 1000 * ((i + phase) / period)))
    rate = 1000.0 / F64(period)
    expect rate / 2.0 <= trend.typical <= rate * 2.0
  }
}

test "a sawtooth that gets nowhere has no trend" {
  period = each(2..=90)
  for phase in 0..period {
    expect fit(series(181, i => 100 * ((i + phase) % period))) is none
  }
}

// The middles can be fooled here: a cycle of 11.9 readings reads like one of 12 with a slow leak.
test "nor have the extremes of one that drifts against the readings" {
  for tenths in 21..=900 {
    for phase in 0..tenths by 17 {
      expect fit_extremes(series(181, i => 100 * ((10 * i + phase) % tenths))) is none
    }
  }
}

// Each cycle fits in the window four times, and frees no more than the window leaks.
test "a leak under a long cycle is found, at about its rate and the level of its peaks" (
  phase: u8,
  size: u8,
) {
  period = each(12..=45)
  swing = 1800 * Int(size) / 255
  is_sawtooth = each(true, false)
  trend = rising(series(181, i => {
    step = (i + Int(phase)) % period
    10 * i + if is_sawtooth { swing * step / (period - 1) } else { swing * (2 * step / period) }
  }))

  expect 5.0 <= trend.typical <= 14.0
  expect (trend.level - F64(1800 + swing)).abs() <= 450.0  // A quarter of the window leaks this.
}

test "a leak is found under noise, and its range holds the real rate" {
  var rng = random.new(1)
  for _ in 0..200 {
    trend = rising(series(181, i => 2 * i + rng.below(100)))
    expect trend.slow < 2.0 < trend.fast and 1.0 < trend.typical < 3.0
  }
}

test "noise alone is seldom taken for a trend" {
  var rng = random.new(1), mistakes = 0
  spread = each(2, 5, 1000)
  for _ in 0..2000 {
    if fit(series(181, _ => rng.below(spread))) is not none { mistakes += 1 }
  }

  expect mistakes <= 4
}

// Every reading is another chance to be fooled, so this counts whole watches and not fits.
test "few watches ever take noise for a trend" {
  var rng = random.new(1), mistakes = 0
  spread = each(5, 20, 1000)
  for _ in 0..200 {
    samples = series(360, _ => rng.below(spread))
    for count in min_samples..=samples.size {
      if fit(samples[..count].last_items(181)) is not none {
        mistakes += 1
        break
      }
    }
  }

  expect mistakes <= 6
}

test "a leak that starts or stops is a trend while it fills over half of the window" {
  for length in 105..=180 {
    expect fit(series(181, i => min(i, length))) is not none
    expect fit(series(181, i => max(i, 180 - length))) is not none
  }
}

test "any trend rises, and its rates are in order" (amounts: List<Size>, step: u8) {
  samples = series(16 + amounts.size, i => amounts.get(i) else i * Int(step))
  if fit(samples) is some(trend) {
    expect 0.0 <= trend.slow <= trend.typical <= trend.fast and trend.typical > 0.0
  }
}
