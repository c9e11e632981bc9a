// Finds a leak under a cycle of growth and release. A cycle that's longer than a stretch swamps the
// slopes of the middles, but the leak shows in the lowest and the highest use of each quarter of
// the samples.
import ./median
import ./series { Sample, Trend, min_samples, never_rises, peak, usual_move }
import ./stretches { level, sorted_slopes, stretches }

// There are this many, since they overlap.
const quarter_count = 7

// Returns none unless the lows and the highs both climb evenly, from each quarter to the next.
pub fn fit(samples: [Sample]) -> Trend? {
  require samples.size >= min_samples
  claim if never_rises(samples) { result is none }

  climb = lowest(quarter(samples, quarter_count - 1)).used - lowest(quarter(samples, 0)).used
  if climb <= 0 { return none }

  // A cycle that drifts against the readings moves its lows, though it gets nowhere. But that's by
  // only a part of its swing, and by no more than it moves between two readings.
  lows = List.filled_by(quarter_count, i => lowest(quarter(samples, i)))
  highs = List.filled_by(quarter_count, i => highest(quarter(samples, i)))
  swings = List.filled_by(quarter_count, i => highs[i].used - lows[i].used)
  if swings.all(swing => climb * 2 <= swing) and climb <= 3 * usual_move(samples) { return none }

  // Neither noise nor two bursts move all of these alike.
  slopes = (sorted_slopes(lows) + sorted_slopes(highs)).sorted()
  (slow, fast) = (slopes[0], slopes[slopes.size - 1])
  if slow <= 0.0 or fast > slow * 3.0 { return none }

  typical = extremes_rate(samples).clamp(slow, fast)
  Trend { level: level(samples, typical), slow, typical, fast }
}

// Returns the height that use reaches in most quarters, and in the last.
pub fn cycle_peak(samples: [Sample], rate: F64) -> F64 {
  now = samples[samples.size - 1].at
  peaks = List.filled_by(quarter_count, i => peak(quarter(samples, i), rate, now))
  last = peaks[quarter_count - 1]
  min(median.lower(peaks), last)
}

// Returns the median slope of the lows and the highs, going by when in its quarter each one came.
fn extremes_rate(samples: [Sample]) -> F64 {
  var slopes = List<F64>()
  for sign in [1, -1] {
    slopes += sorted_slopes(List.filled_by(quarter_count, i => {
      quarter(samples, i).min_by(sample => sign * sample.used) else panic("no quarter is empty")
    }))
  }

  median.upper(slopes)
}

// Each quarter overlaps the next by half.
fn quarter(samples: [Sample], i: Int) -> [Sample] { stretches(samples, 2 * i, 2 * i + 4) }

// Steady growth would have been at its lowest at the first sample.
fn lowest(samples: [Sample]) -> Sample {
  low = samples.min_by(sample => sample.used) else panic("no quarter is empty")
  Sample { at: samples[0].at, used: low.used }
}

// Steady growth would have been at its highest at the last sample.
fn highest(samples: [Sample]) -> Sample {
  high = samples.max_by(sample => sample.used) else panic("no quarter is empty")
  Sample { at: samples[samples.size - 1].at, used: high.used }
}
