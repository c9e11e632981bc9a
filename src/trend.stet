// Chooses the trend of a resource's use from the fits in fits/, which are tried in this order.
//
// 1. Dips are filled in, since they would mislead every fit.
// 2. Regular steps are looked for. If there are any, they're the base trend, since the fits in 3
//    would take them for bursts or measure them badly.
// 3. Otherwise the base is a steady rise, which is fitted by the middles and by the extremes. The
//    middles win, unless the extremes rule their rate out. If there are bursts, that's done again
//    with them cut out, and the rise has to show there too. That second fit wins if the first found
//    nothing, or is too steep for it.
// 4. Growing peaks are looked for. They win if there's no base, or if they outgrow it.
import ./fits/bursts
import ./fits/dips
import ./fits/extremes
import ./fits/middles
import ./fits/peaks
import ./fits/series { Sample, Trend, min_samples, never_rises }
import ./fits/steps
import ./fits/stretches { level, mostly_rises, stretch_middles }

// Returns none unless use is rising steadily. Each sample has to be later than the one before.
pub fn fit(readings: [Sample]) -> Trend? {
  require readings.size >= min_samples

  // Flat or falling use has no trend.
  claim if never_rises(readings) { result is none }

  samples = dips.fill(readings)
  base = steps.fit(samples) else fit_around_bursts(samples)
  by_peaks = peaks.fit(samples) else return base
  if base is some(fitted) and fitted.typical >= by_peaks.slow { return base }
  Trend { ..by_peaks, level: max(by_peaks.level, level(samples, by_peaks.typical)) }
}

// Long bursts can spoil most of the slopes, so the rise has to show with them cut out too.
fn fit_around_bursts(samples: [Sample]) -> Trend? {
  require samples.size >= min_samples
  claim if never_rises(samples) { result is none }

  whole = fit_steady(samples)
  if whole is none and not mostly_rises(stretch_middles(samples)) { return none }
  rest = bursts.cut_out(samples) else return whole
  calm = try fit_steady(rest)

  // The whole has more samples to go by, so it wins unless the rest rules its rate out. The rest
  // alone has to rise evenly, or noise would get a second chance.
  if whole is some(fitted) and fitted.typical <= calm.fast { return fitted }
  if whole is none and calm.fast > calm.slow * 3.0 { return none }
  Trend { ..calm, level: level(samples, calm.typical), fast: whole?.fast else calm.fast }
}

fn fit_steady(samples: [Sample]) -> Trend? {
  require samples.size >= min_samples
  claim if never_rises(samples) { result is none }

  by_middles = middles.fit(samples)
  by_extremes = extremes.fit(samples) else return by_middles

  // The middles stand up better to bursts, so they win unless the extremes rule their rate out.
  chosen = if by_middles is some(fitted)
      and by_extremes.slow <= fitted.typical <= by_extremes.fast {
    fitted
  } else {
    by_extremes
  }

  Trend { ..chosen, level: max(chosen.level, extremes.cycle_peak(samples, chosen.typical)) }
}
