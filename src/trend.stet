// Fits a trend to a resource's use, in a way that isolated bursts don't move.
//
// The samples are cut into 16 stretches, and each is summed up by its median, which hides a short
// spike. Growth is measured from each stretch to the next but one, which gives 14 slopes. A burst
// that stays, as one of processor time does, spoils only the two or three slopes that span it. So
// the rate is the median slope, and the range leaves out the three lowest and the three highest.
// Longer bursts can spoil most of the slopes, so the rise has to show with the bursts cut out too.
//
// A limit is met by the peaks of use, so a peak that comes in five stretches counts in the level.
//
// A cycle of growth and release that's longer than a stretch swamps those slopes. A leak under one
// shows in the lowest and the highest use of each quarter of the samples, so they're fitted too.
//
// A job that runs now and then makes steps, which those slopes would take for bursts or measure
// badly. So steps are looked for first. Peaks that outgrow the use between them are fitted apart.
// A moment's dip would mislead all of those, so it's filled in before any of them.
import ./fits/bursts
import ./fits/dips
import ./fits/peaks
import ./fits/series { Sample, Trend, min_samples, never_rises, peak, slope, usual_move }
import ./fits/steps
import ./fits/stretches {
  level, mostly_rises, outlier_count, ranked, slope_count, sorted_slopes, stretch_middles,
  stretches,
}

const quarter_count = 7

// Returns none unless use is rising steadily. Each sample has to be later than the one before.
pub fn fit(readings: [Sample]) -> Trend? {
  require readings.size >= min_samples

  // Flat or falling use has no trend.
  claim if never_rises(readings) { result is none }

  samples = dips.fill(readings)
  base = fit_steps(samples) else fit_around_bursts(samples)
  by_peaks = peaks.fit(samples) else return base
  if base is some(fitted) and fitted.typical >= by_peaks.slow { return base }
  Trend { ..by_peaks, level: max(by_peaks.level, level(samples, by_peaks.typical)) }
}

fn fit_steps(samples: [Sample]) -> Trend? {
  require samples.size >= min_samples
  claim if never_rises(samples) { result is none }

  found = try steps.fit(samples)
  slopes = sorted_slopes(stretch_middles(samples))
  Trend {
    level: max(found.level, level(samples, found.rate)),
    slow: slopes[outlier_count].clamp(0.0, found.rate),
    typical: found.rate,
    fast: max(slopes[slope_count - 1 - outlier_count], found.rate),
  }
}

fn fit_around_bursts(samples: [Sample]) -> Trend? {
  require samples.size >= min_samples
  claim if never_rises(samples) { result is none }

  whole = fit_steady(samples)
  if whole is none and not mostly_rises(stretch_middles(samples)) { return none }
  rest = bursts.cut_out(samples) else return whole
  calm = try fit_steady(rest)

  // The whole has more samples to go by, so it wins unless the rest rules its rate out. The rest
  // alone has to rise evenly, or noise would get a second chance.
  if whole is some(fitted) and fitted.typical <= calm.fast { return fitted }
  if whole is none and calm.fast > calm.slow * 3.0 { return none }
  Trend { ..calm, level: level(samples, calm.typical), fast: whole?.fast else calm.fast }
}

fn fit_steady(samples: [Sample]) -> Trend? {
  require samples.size >= min_samples
  claim if never_rises(samples) { result is none }

  by_middles = fit_middles(samples)
  by_extremes = fit_extremes(samples) else return by_middles

  // The middles stand up better to bursts, so they win unless the extremes rule their rate out.
  chosen = if by_middles is some(fitted)
      and by_extremes.slow <= fitted.typical <= by_extremes.fast {
    fitted
  } else {
    by_extremes
  }

  Trend { ..chosen, level: max(chosen.level, cycle_peak(samples, chosen.typical)) }
}

fn fit_middles(samples: [Sample]) -> Trend? {
  require samples.size >= min_samples
  claim if never_rises(samples) { result is none }

  middles = stretch_middles(samples)
  if not mostly_rises(middles) { return none }

  slopes = sorted_slopes(middles)
  typical = slopes[(slope_count - 1) / 2]

  // A sawtooth, such as a garbage collector makes, rises most of the time and gets nowhere.
  (early, late) = floors(samples)
  if slope(early, late) < typical / 3.0 { return none }

  // Noise gets this far now and then, but it seldom climbs by more than it zigzags.
  if (late.used - early.used) * 2 <= zigzag(middles) * 3 { return none }
  if bursts.explain(middles, typical) { return none }

  Trend {
    level: level(samples, typical),
    slow: slopes[outlier_count],
    typical,
    fast: slopes[slope_count - 1 - outlier_count],
  }
}

// Returns none unless the lows and the highs both climb evenly, from each quarter to the next.
fn fit_extremes(samples: [Sample]) -> Trend? {
  require samples.size >= min_samples
  claim if never_rises(samples) { result is none }

  climb = lowest(quarter(samples, quarter_count - 1)).used - lowest(quarter(samples, 0)).used
  if climb <= 0 { return none }

  // A cycle that drifts against the readings moves its lows, though it gets nowhere. But that's by
  // only a part of its swing, and by no more than it moves between two readings.
  lows = List.filled_by(quarter_count, i => lowest(quarter(samples, i)))
  highs = List.filled_by(quarter_count, i => highest(quarter(samples, i)))
  swings = List.filled_by(quarter_count, i => highs[i].used - lows[i].used)
  if swings.all(swing => climb * 2 <= swing) and climb <= 3 * usual_move(samples) { return none }

  // Neither noise nor two bursts move all of these alike.
  slopes = (sorted_slopes(lows) + sorted_slopes(highs)).sorted()
  (slow, fast) = (slopes[0], slopes[slopes.size - 1])
  if slow <= 0.0 or fast > slow * 3.0 { return none }

  typical = extremes_rate(samples).clamp(slow, fast)
  Trend { level: level(samples, typical), slow, typical, fast }
}

// Returns the median slope of the lows and the highs, going by when in its quarter each one came.
fn extremes_rate(samples: [Sample]) -> F64 {
  var slopes = List<F64>()
  for sign in [1, -1] {
    slopes += sorted_slopes(List.filled_by(quarter_count, i => {
      quarter(samples, i).min_by(sample => sign * sample.used) else panic("no quarter is empty")
    }))
  }

  slopes.sorted()[slopes.size / 2]
}

// Each quarter overlaps the next by half.
fn quarter(samples: [Sample], i: Int) -> [Sample] { stretches(samples, 2 * i, 2 * i + 4) }

fn lowest(samples: [Sample]) -> Sample { ranked(samples, 0) }
fn highest(samples: [Sample]) -> Sample { ranked(samples, samples.size - 1) }

// Returns the lower quartile of the first half of the samples, and that of the second.
fn floors(samples: [Sample]) -> (Sample, Sample) {
  earlier = samples[..samples.size / 2]
  later = samples[samples.size / 2..]
  (ranked(earlier, earlier.size / 4), ranked(later, later.size / 4))
}

// Returns the median of how much each change between stretches differs from the one before it.
fn zigzag(middles: [Sample]) -> Int {
  bends = List.filled_by(middles.size - 2, i => {
    (middles[i + 2].used - 2 * middles[i + 1].used + middles[i].used).abs()
  })

  bends.sorted()[(bends.size - 1) / 2]
}

// Returns the height that use reaches in most quarters, and in the last.
fn cycle_peak(samples: [Sample], rate: F64) -> F64 {
  now = samples[samples.size - 1].at
  peaks = List.filled_by(quarter_count, i => peak(quarter(samples, i), rate, now))
  min(peaks.sorted()[quarter_count / 2], peaks[quarter_count - 1])
}
