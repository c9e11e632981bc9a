// Finds an ordinary, steady rise. Its rate is the median slope of the stretches' middles.
import ./bursts
import ./median
import ./series { Sample, Trend, min_samples, never_rises, slope }
import ./stretches {
  level, mostly_rises, outlier_count, ranked, slope_count, sorted_slopes, stretch_middles,
}

// Returns none unless the middles mostly rise, and no sawtooth, noise or bursts explain that.
pub fn fit(samples: [Sample]) -> Trend? {
  require samples.size >= min_samples
  claim if never_rises(samples) { result is none }

  middles = stretch_middles(samples)
  if not mostly_rises(middles) { return none }

  slopes = sorted_slopes(middles)
  typical = slopes[median.lower_rank(slope_count)]

  // A sawtooth, such as a garbage collector makes, rises most of the time and gets nowhere.
  (early, late) = floors(samples)
  if slope(early, late) < typical / 3.0 { return none }

  // Noise gets this far now and then, but it seldom climbs by more than it zigzags.
  if (late.used - early.used) * 2 <= zigzag(middles) * 3 { return none }
  if bursts.explain(middles, typical) { return none }

  Trend {
    level: level(samples, typical),
    slow: slopes[outlier_count],
    typical,
    fast: slopes[slope_count - 1 - outlier_count],
  }
}

// Returns the lower quartile of the first half of the samples, and that of the second.
fn floors(samples: [Sample]) -> (Sample, Sample) {
  earlier = samples[..samples.size / 2]
  later = samples[samples.size / 2..]
  (ranked(earlier, earlier.size / 4), ranked(later, later.size / 4))
}

// Returns the median of how much each change between stretches differs from the one before it.
fn zigzag(middles: [Sample]) -> Int {
  bends = List.filled_by(middles.size - 2, i => {
    (middles[i + 2].used - 2 * middles[i + 1].used + middles[i].used).abs()
  })

  median.lower(bends)
}
