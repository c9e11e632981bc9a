import random

// Makes one sample each second.
fn series(count: Int, used: fn(Int) -> Int) -> List<Sample> {
  start = Clock.monotonic()
  List.filled_by(count, i => Sample { at: start + 1s * i, used: used(i) })
}

fn rising(samples: [Sample]) -> Trend { fit(samples) else panic("there's no trend") }

test "a straight line is fitted exactly" {
  count = each(16, 17, 31, 181)
  expect fit(series(count, i => 100 + 3 * i))
    == Trend { level: F64(100 + 3 * (count - 1)), slow: 3.0, typical: 3.0, fast: 3.0 }
}

test "flat or falling use has no trend" (drops: List<u8>) {
  var used = drops.sum(drop => Int(drop)), amounts = List<Int>()
  for i in 0..16 + drops.size {
    amounts.push(used)
    if i < drops.size { used -= Int(drops[i]) }
  }

  expect fit(series(amounts.size, i => amounts[i])) is none
}

type Burst = spike | dip | step | ramp

// A spike, a dip or a ramp lasts for a sixteenth of the samples. A step and a ramp stay up.
fn Burst.added(self, count: Int, start: Int, i: Int) -> Int {
  width = count / 16
  match self {
    :spike => if start <= i < start + width { 5000 } else { 0 }
    :dip => if start <= i < start + width { -900 } else { 0 }
    :step => if i >= start { 5000 } else { 0 }
    :ramp => 5000 * (i - start).clamp(0, width)
  }
}

test "a burst doesn't give flat use a trend, wherever it comes" {
  burst = each(Burst.all)
  count = each(16, 50, 181)
  for start in 0..count {
    expect fit(series(count, i => 1000 + burst.added(count, start, i))) is none
  }
}

test "two bursts don't give flat use a trend, wherever they come" {
  (first, second) = (each(Burst.all), each(Burst.all))
  for a in 0..48 {
    for b in 0..48 {
      expect fit(series(48, i => 2000 + first.added(48, a, i) + second.added(48, b, i))) is none
    }
  }
}

// Use climbs by `pace` at each of `length` readings after `start`, and stays up.
data Spell { start: Int, length: Int, pace: Int }

fn Spell.added(self, i: Int) -> Int { @pace * (i - @start).clamp(0, @length) }

// Draws two spells that last for no more than `longest` in all. They may overlap, or be cut short
// by either end of the samples.
fn draw_spells(edit rng: random.Rng, count: Int, longest: Int) -> List<Spell> {
  first = rng.below(longest + 1)
  lengths = [first, longest - first - rng.below(min(longest - first, 3) + 1)]
  lengths.map(length => {
    Spell { start: rng.below(count + length) - length, length, pace: 10 << rng.below(6) }
  })
}

test "two long bursts are no trend, while they take under half of the window" (seed: u32) {
  var rng = random.new(Int(seed))
  count = each(16, 25, 60, 181)
  base = each("flat", "falling", "ticking", "released")

  // A tick, or a short pause between the two, adds to the time that use climbs for.
  pause = max(count / 32, 1)
  for longest in 1..=count * 7 / 16 - 2 * pause {
    spells = draw_spells(edit rng, count, longest)
    event = rng.below(count)
    expect fit(series(count, i => {
      added = spells.sum(spell => spell.added(i))
      match base {
        "flat" => added
        "falling" => 1000 - i + added
        "ticking" => added + if i >= event { 1 } else { 0 }
        else => if i < count - event / 8 { added } else { 0 }
      }
    })) is none
  }
}

test "two long bursts don't change the rate of a leak" (seed: u32) {
  var rng = random.new(Int(seed))
  for longest in 1..=60 {
    spells = draw_spells(edit rng, 181, longest)
    expect rising(series(181, i => 2 * i + spells.sum(spell => spell.added(i)))).typical == 2.0
  }
}

test "two long bursts leave a leak its date, though they make most of its slopes far too steep" {
  spells = [Spell { start: 11, length: 13, pace: 320 }, Spell { start: 115, length: 45, pace: 320 }]
  expect rising(series(181, i => 2 * i + spells.sum(spell => spell.added(i)))).typical == 2.0
}

test "a warm-up that lasts for four of the first readings is never a trend" {
  for count in 16..=181 { expect fit(series(count, i => 100 * min(i, 4))) is none }
}

test "a burst doesn't change the rate of a leak, wherever it comes" {
  burst = each(Burst.all)
  count = each(16, 50, 181)
  for start in 0..count {
    trend = rising(series(count, i => 1000 + 2 * i + burst.added(count, start, i)))
    expect trend.typical == 2.0 and trend.slow == 2.0 and trend.fast == 2.0
  }
}

test "the end of a long dip in a leak doesn't pass for a burst" {
  for length in 12..=20 {
    for start in 0..160 by 3 {
      trend =
        rising(series(181, i => 1000 + 2 * i - if start <= i < start + length { 900 } else { 0 }))
      expect trend.typical == 2.0
    }
  }
}

type Cycle = List<u8> where 2 <= it.size <= 11

test "the level of a leak under any short cycle is that of its peaks" (cycle: Cycle, speed: u8) {
  rate = 64 + Int(speed)  // This is fast enough to show through the cycle.
  trend = rising(series(181, i => rate * i + 4 * Int(cycle[i % cycle.size])))
  peak = rate * 180 + 4 * Int(cycle.max() else 0)

  // The cycle may blur the rate, and peaks are carried forward at that rate for up to a minute.
  expect (trend.level - F64(peak)).abs() <= (trend.typical - F64(rate)).abs() * 60.0 + 0.001
}

test "two spikes aren't taken for peaks that will come again" {
  for a in 0..36 {
    for b in a + 4..36 {
      samples = series(48, i => 2 * i + Burst.spike.added(48, a, i) + Burst.spike.added(48, b, i))
      if fit(samples) is some(trend) { expect trend.level == 94.0 }
    }
  }
}

test "a burst that's over doesn't move the level of a leak" {
  burst = each(Burst.all)
  count = each(16, 50, 181)
  for start in 0..count * 3 / 4 {
    samples = series(count, i => 1000 + 2 * i + burst.added(count, start, i))
    expect rising(samples).level == F64(samples[count - 1].used)
  }
}

test "the level of a leak follows a one-off drop" {
  for start in 0..145 {
    samples = series(181, i => 1000 + 2 * i - if i >= start { 100 } else { 0 })
    expect rising(samples).level == F64(samples[180].used)
  }
}

test "a spike in the last sample doesn't move the level" {
  count = each(16, 181)
  expect rising(series(count, i => if i == count - 1 { 9000 } else { i })).level == F64(count - 1)
}

test "growth in steps is a trend, at about the right rate" {
  period = each(2..=36)
  for phase in 0..period {
    trend = rising(series(181, i => 1000 * ((i + phase) / period)))
    rate = 1000.0 / F64(period)
    expect is_within_a_third(trend.typical, rate)
  }
}

fn is_within_a_third(rate: F64, truth: F64) -> Bool { (rate - truth).abs() <= truth / 3.0 }

// A job starts after reading `first` and every `period` readings from then, and runs for `width`.
data Job { first: Int, period: Int, width: Int = 1 }

// Returns how many thousandths of a run it has done by reading i, counting one before the first.
fn Job.done(self, i: Int) -> Int {
  since = i - @first + @period
  1000 * (since / @period) + 1000 * min(since % @period, @width) / @width
}

fn Job.whole_runs(self, count: Int) -> Int { (count - 1 - @first - @width) / @period + 1 }

test "three or more even steps are a trend, within a third of their rate" {
  count = each(16, 23, 40, 100, 181)
  trickle = each(0, 50, 600)  // It adds this much in each period.
  for period in 2..=count / 2 {
    for first in 0..period by 1 + period / 16 {
      for width in [1, 1 + period / 8, period / 2] {
        job = Job { first, period, width }
        if job.whole_runs(count) < 3 { continue }
        rate = fit(series(count, i => job.done(i) + trickle * i / period))?.typical
        expect is_within_a_third(rate else 0.0, F64(1000 + trickle) / F64(period))
      }
    }
  }
}

test "steps that are only roughly alike are a trend, even under noise" (seed: u32) {
  var rng = random.new(Int(seed))
  period = each(12, 25, 40, 55)
  noise = each(1, 150)
  first = rng.below(period - 4)

  // Each may come a little late, and be a tenth smaller or larger.
  steps = List.filled_by(16, n => (1 + first + n * period + rng.below(4), 900 + rng.below(201)))
  samples =
    series(181, i => rng.below(noise) + steps.sum(((at, size)) => if i >= at { size } else { 0 }))
  expect is_within_a_third(rising(samples).typical, 1000.0 / F64(period))
}

test "a job is followed by what it keeps, and not by what it borrows or by a burst" {
  job = Job { first: each(10, 25), period: each(36, 50) }
  rate = 1000.0 / F64(job.period)
  borrowed = series(181, i => job.done(i) + 4 * (job.done(i) - job.done(i - 6)))
  expect is_within_a_third(rising(borrowed).typical, rate)
  burst = series(181, i => job.done(i) + if i > job.first + job.period / 2 { 50_000 } else { 0 })
  expect is_within_a_third(rising(burst).typical, rate)
}

// Returns the use at reading i, if each run keeps `kept`, and holds `borrowed` more for `length`.
fn Job.used(self, i: Int, kept: Int, borrowed: Int, length: Int) -> Int {
  (kept * @done(i) + borrowed * (@done(i) - @done(i - length))) / 1000
}

test "a job is dated by what it keeps and counted from its tops, whatever it borrows" (
  size: u16,
  phase: u8,
) {
  period = each(8, 13, 24, 37, 46, 55, 60)
  borrowed = each(10, 50, 1 + Int(size))
  for length in 1..period by 1 + period / 12 {
    job = Job { first: (Int(phase) + 7 * length) % period - period, period }
    trend = rising(series(181, i => job.used(i, 50, borrowed, length)))
    expect is_within_a_third(trend.typical, 50.0 / F64(period))

    // The level is between the top of the last run and that of the next, give or take a reading.
    top = F64(job.used(180, 50, 0, length) + borrowed)
    expect top - trend.typical <= trend.level <= top + 50.0 + trend.typical
    expect fit(series(181, i => job.used(i, 0, borrowed, length))) is none
  }
}

test "the level of rare steps reaches the next one's by the time that it comes" {
  period = each(37..=60)
  for first in 0..period {
    job = Job { first, period }
    trend = rising(series(181, i => job.done(i)))
    next = first + 1 + period * job.whole_runs(181)
    expect F64(job.done(180)) <= trend.level <= F64(job.done(next))
    expect trend.level + trend.typical * F64(next - 180) >= F64(job.done(next)) - 0.001
  }
}

test "steps that have stopped for over half of the window are no trend, nor are new ones" {
  period = each(2..=60)
  for first in 0..period {
    job = Job { first, period }
    expect fit(series(181, i => job.done(min(i, 72)))) is none
    expect fit(series(181, i => job.done(max(i, 108)))) is none
  }
}

test "two steps aren't made three by a spike that keeps coming or by a trickle" {
  for a in 1..90 by 4 {
    for b in a + 1..181 {
      steps = series(181, i => 200 * [a, b].count(at => i >= at))
      expect fit(series(181, i => steps[i].used + if i % 45 == 0 { 200 } else { 0 })) is none
      expect fit(series(181, i => steps[i].used + i / 4))?.typical is some(rate) and rate < 0.34
    }
  }
}

test "a sawtooth that climbs in steps has no trend" {
  period = each(20..=90)
  for phase in 0..period {
    expect fit(series(181, i => 40 * ((i + phase) % period / 10))) is none
  }
}

test "a sawtooth that gets nowhere has no trend" {
  period = each(2..=90)
  for phase in 0..period {
    expect fit(series(181, i => 100 * ((i + phase) % period))) is none
  }
}

// The middles can be fooled here: a cycle of 11.9 readings reads like one of 12 with a slow leak.
test "a cycle that drifts against the readings has no trend in its extremes, peaks or steps" {
  for tenths in 21..=900 {
    for phase in 0..tenths by 17 {
      sawtooth = series(181, i => 100 * ((10 * i + phase) % tenths))
      zigzag = series(181, i => 100 * (2 * ((10 * i + phase) % tenths) - tenths).abs())
      expect extremes.fit(sawtooth) is none and peaks.fit(sawtooth) is none
      expect peaks.fit(zigzag) is none and steps.fit(sawtooth) is none and steps.fit(zigzag) is none
    }
  }
}

// Each cycle fits in the window four times, and frees no more than the window leaks.
test "a leak under a long cycle is found, at about its rate and the level of its peaks" (
  phase: u8,
  size: u8,
) {
  period = each(12..=45)
  swing = 1800 * Int(size) / 255
  is_sawtooth = each(true, false)
  trend = rising(series(181, i => {
    step = (i + Int(phase)) % period
    10 * i + if is_sawtooth { swing * step / (period - 1) } else { swing * (2 * step / period) }
  }))

  expect 5.0 <= trend.typical <= 14.0
  expect (trend.level - F64(1800 + swing)).abs() <= 450.0  // A quarter of the window leaks this.
}

type Shape = block | climb | hill

// Returns the use at reading i of peaks that begin every `period` readings, the nth with
// `height(n)`.
fn Shape.at(self, i: Int, period: Int, width: Int, height: fn(Int) -> Int) -> Int {
  (top, step) = (height(i / period), i % period)
  if step >= width { return 0 }
  match self {
    :block => top
    :climb => top * (step + 1) / width
    :hill => top * min(step + 1, width - step) / ((width + 1) / 2)
  }
}

test "peaks that keep growing are a trend, at their own rate and level" {
  shape = each(Shape.all)
  lowest_peak = each(0, 3000)
  leak = each(0, 2)
  for period in 2..=45 {
    for width in [1, 1 + period / 8, period / 2] {
      if shape is :hill and period + width > 45 { continue }  // Four don't fit whole.

      // Level peaks that are this sharp can be read just as these are, and they must get no date.
      if shape is not :block and lowest_peak > 0 and 1 < width <= 5 { continue }
      for phase in 0..period by 1 + period / 8 {
        trend = rising(series(181, i => {
          500
            + leak * i
            + shape.at(i + phase, period, width, n => lowest_peak + 25 * period * (n + 1))
        }))

        // A peak that came now would be this high, give or take the growth in one period.
        line = 500 + leak * 180 + lowest_peak + 25 * (180 + phase + period)
        expect (trend.typical - F64(25 + leak)).abs() <= 2.5
        expect (trend.level - F64(line)).abs() <= F64(27 * period)
      }
    }
  }
}

test "peaks of any height that a leak lifts are a trend" (size: u16, phase: u8) {
  shape = each(Shape.all)
  period = each(7, 12, 19, 24, 33, 45)
  leak = each(1, 20)
  for width in [1, period / 3, period / 2, period - 1] {
    // Where use is nearly always moving, the leak has to show above that.
    height = if shape is :block or width <= period / 3 { Int(size) } else { leak * width * 10 }
    cycle = List.filled_by(181, i => shape.at(i + Int(phase), period, width, _ => height))
    trend = rising(series(181, i => 300 + leak * i + cycle[i]))
    expect is_within_a_third(trend.typical, F64(leak))
    expect (trend.level - F64(300 + leak * 180 + height)).abs() <= F64(leak * 45)
    expect fit(series(181, i => 300 + cycle[i])) is none
  }
}

test "peaks that grow unevenly, under noise or beside a burst, are a trend" (seed: u32) {
  var rng = random.new(Int(seed))
  growth = each("jittery", "compound", "burst")
  phase = rng.below(12)
  heights = List.filled_by(16, n => match growth {
    "jittery" => 300 + 30 * n + rng.below(40)
    "compound" => (200.0 * 1.08.powi(n)).to_int_clamped(0, 1000)
    else => if n == phase { 5000 } else { 300 + 30 * n }
  })

  trend =
    rising(series(181, i => rng.below(10) + Shape.block.at(i + phase, 12, 3, n => heights[n])))
  expect is_within_a_third(trend.typical, 2.5)
}

type Leak = steps | job | under_peaks | under_sawtooth | growing_peaks

fn Leak.used(self, i: Int) -> Int {
  match self {
    :steps => 120 * (i / 55)
    :job => 50 * (i / 55) + if i % 55 >= 35 { 100 } else { 0 }
    :under_peaks => i + Shape.block.at(i, 24, 8, _ => 300)
    :under_sawtooth => 2 * i + 3 * (i % 30)
    :growing_peaks => Shape.block.at(i, 12, 3, n => 30 * (n + 1))
  }
}

test "a dip or two that are over leave any leak its rate and its level" (seed: u32) {
  var rng = random.new(Int(seed))
  leak = each(Leak.all)
  dip_count = each(1, 2)
  for length in 1..=5 {
    phase = rng.below(60)
    starts = [12 + rng.below(60), 100 + rng.below(69)]
    dips = starts.last_items(dip_count)
    plain = series(181, i => 500 + leak.used(i + phase))
    dipped =
      series(181, i => if dips.any(at => at <= i < at + length) { 10 } else { plain[i].used })
    (expected, trend) = (rising(plain), rising(dipped))

    // Even with no dip, the rate under a long sawtooth is only good to within half.
    slack = expected.typical / if leak is :under_sawtooth { 2.0 } else { 5.0 }
    expect (trend.typical - expected.typical).abs() <= slack
    expect (trend.level - expected.level).abs() <= expected.typical * 45.0
  }
}

test "a short dip of any depth, or one in every period, leaves steps their date" {
  steps = series(181, i => 500 + Leak.steps.used(i + 20))
  depth = each(10, 100, 500)
  length = each(1, 2, 5)
  for at in 1..=180 - length {
    dipped = series(181, i => steps[i].used - if at <= i < at + length { depth } else { 0 })
    expect fit(dipped) is not none
  }

  for ago in 1..55 {
    expect fit(series(181, i => if (180 - i) % 55 == ago { 10 } else { steps[i].used })) is not none
  }
}

test "level or fading peaks are no trend, even with two that are higher" {
  shape = each(Shape.all)
  fade = each(0, 15)
  for period in [5, 12, 20, 30, 45] {
    for a in 0..180 / period {
      for b in a..=180 / period {
        samples = series(181, i => shape.at(i, period, 3, n => {
          800 - fade * n + if n == a { 100 } else if n == b { 200 } else { 0 }
        }))

        expect fit(samples) is none
      }
    }
  }
}

test "level peaks on a base that steps up twice are no trend" {
  period = each(12, 20, 30, 45)
  for a in 0..181 by 3 {
    for b in a..181 by 3 {
      steps = series(181, i => 100 * [a, b].count(at => i >= at))
      expect fit(series(181, i => steps[i].used + Shape.block.at(i, period, 3, _ => 800))) is none
    }
  }
}

test "peaks that have stopped coming or growing for half of the window are no trend" {
  for period in 2..=45 {
    for phase in 0..period {
      last = (90 + phase) / period
      expect fit(series(181, i => Shape.block.at(i + phase, period, 1, n => 99 * min(n + 1, last))))
        is none
      expect fit(series(181, i => Shape.block.at(i + phase, period, 1, n => if n < last {
        99 * (n + 1)
      } else {
        0
      }))) is none
    }
  }
}

test "few watches ever take random peaks for a trend" {
  var rng = random.new(1), mistakes = 0
  period = each(4, 12, 30, 45)
  for _ in 0..200 {
    heights = List.filled_by(360, _ => rng.below(800))
    if is_ever_a_trend(series(360, i => 50 + Shape.block.at(i, period, 3, n => heights[n]))) {
      mistakes += 1
    }
  }

  expect mistakes <= 6
}

test "a leak is found under noise, and its range holds the real rate" {
  var rng = random.new(1)
  for _ in 0..200 {
    trend = rising(series(181, i => 2 * i + rng.below(100)))
    expect trend.slow < 2.0 < trend.fast and 1.0 < trend.typical < 3.0
  }
}

test "noise alone is seldom taken for a trend" {
  var rng = random.new(1), mistakes = 0
  spread = each(2, 5, 1000)
  for _ in 0..2000 {
    if fit(series(181, _ => rng.below(spread))) is not none { mistakes += 1 }
  }

  expect mistakes <= 4
}

// Every reading is another chance to be fooled, so this judges a whole watch and not one fit.
fn is_ever_a_trend(samples: [Sample]) -> Bool {
  for count in min_samples..=samples.size {
    if fit(samples[..count].last_items(181)) is not none { return true }
  }

  false
}

test "few watches ever take noise for a trend" {
  var rng = random.new(1), mistakes = 0
  spread = each(5, 20, 1000)
  for _ in 0..200 {
    if is_ever_a_trend(series(360, _ => rng.below(spread))) { mistakes += 1 }
  }

  expect mistakes <= 6
}

test "few watches take noise for a trend because of one or two bursts" {
  var rng = random.new(1), mistakes = 0
  spread = each(2, 5, 20, 100)
  burst_count = each(1, 2)
  for _ in 0..50 {
    first = 20 + rng.below(160)
    starts = [first, first + 5 + rng.below(80)]
    samples =
      series(360, i => rng.below(spread) + 1000 * starts[..burst_count].count(start => i >= start))
    if is_ever_a_trend(samples) { mistakes += 1 }
  }

  expect mistakes <= 10
}

test "few watches take noise for a trend because of two long bursts" {
  var rng = random.new(1), mistakes = 0
  spread = each(3, 20)
  for _ in 0..50 {
    first = Spell { start: 170, length: 13 + rng.below(18), pace: 20 }
    second = Spell { ..first, start: 200 + rng.below(80) }
    samples = series(360, i => rng.below(spread) + first.added(i) + second.added(i))
    if is_ever_a_trend(samples) { mistakes += 1 }
  }

  expect mistakes <= 5
}

test "a leak is still found under noise and a burst" {
  var rng = random.new(1)
  burst = each(Burst.all)
  for start in 0..181 by 3 {
    trend = rising(series(181, i => 1000 + 3 * i + rng.below(100) + burst.added(181, start, i)))
    expect 1.5 < trend.typical < 4.5
  }
}

test "a leak that starts or stops is a trend while it fills over half of the window" {
  for length in 105..=180 {
    expect fit(series(181, i => min(i, length))) is not none
    expect fit(series(181, i => max(i, 180 - length))) is not none
  }
}

test "any pattern of steps, with a burst, has its rates in order" (gains: List<u8>, burst_at: u8) {
  var used = 0, samples = series(181, _ => 0)
  for i in 0..samples.size {
    gain = Int(gains.get(i % (gains.size + 1)) else 0)
    used += gain * gain * if i == Int(burst_at) { 1000 } else { 1 }
    samples[i].used = used
  }

  if fit(samples) is some(trend) {
    expect 0.0 <= trend.slow <= trend.typical <= trend.fast and trend.typical > 0.0
  }
}

test "any trend rises, and its rates are in order" (amounts: List<Size>, step: u8) {
  samples = series(16 + amounts.size, i => amounts.get(i) else i * Int(step))
  if fit(samples) is some(trend) {
    expect 0.0 <= trend.slow <= trend.typical <= trend.fast and trend.typical > 0.0
  }
}
