// Finds peaks that keep growing, whatever use does between them.
import ./loans { kept_use, loans, usual_loan }
import ./median
import ./series { Sample, Trend, carried, min_samples, never_rises, slope }

// `height` is how much of the use at its top was given back. `blur` is how far the next highest
// sample of the peak is below that, and so about how much higher it may have gone between two.
data Peak { top: Sample, height: Int, blur: Int }

const min_peaks = 4

// Returns none unless there are four peaks or more across the samples, and they climb evenly.
pub fn fit(samples: [Sample]) -> Trend? {
  require samples.size >= min_samples
  claim if never_rises(samples) { result is none }

  if never_grows(samples) { return none }
  var peaks = find_peaks(samples)

  // The real top of the first may have come before the samples began.
  if peaks.size > min_peaks and peaks[0].top.at == samples[0].at { peaks.remove(0) }
  count = peaks.size
  if count < min_peaks { return none }

  // A few random peaks often rise by chance, so they have to rise very evenly. With more, the
  // slopes may differ more, and those that a burst has spoiled can be left out.
  lag = max(count / 5, 1)
  slopes = List.filled_by(count - lag, i => slope(peaks[i].top, peaks[i + lag].top)).sorted()
  outliers = (count - min_peaks) / 4
  (slow, typical, fast) =
    (slopes[outliers], slopes[median.lower_rank(slopes.size)], slopes[slopes.size - 1 - outliers])
  if slow <= 0.0 or fast > slow * F64(count - 1) / 2.0 { return none }

  // The heights have to make a real part of that rise, or it's the base's, or chance.
  (early, late) = (peaks[..count / 2], peaks[count - count / 2..])
  growth =
    median.upper(late.map(peak => peak.height)) - median.upper(early.map(peak => peak.height))
  if F64(growth) * 4.0 < typical * (late[0].top.at - early[0].top.at).float_seconds() {
    return none
  }

  // A cycle that drifts against the readings is caught ever nearer its top, but doesn't grow.
  if growth <= median.upper(peaks.map(peak => peak.blur)) { return none }

  now = samples[samples.size - 1].at
  recent = carried(peaks.last_items(3).map(peak => peak.top), typical, now)
  Trend { level: median.lower(recent), slow, typical, fast }
}

fn never_grows(samples: [Sample]) -> Bool {
  claim if never_rises(samples) { result }

  for i in 1..samples.size {
    if samples[i].used > samples[i - 1].used { return false }
  }

  true
}

// Returns the spells in which use is at least a third as high as it gets in each third of the
// samples. Heights are measured from what's kept, so a leak below the peaks doesn't join them up.
fn find_peaks(samples: [Sample]) -> List<Peak> {
  heights = loans(samples, kept_use(samples))
  reached = usual_loan(heights)
  if reached == 0 { return [] }

  var peaks = List<Peak>(), start = 0
  for i, height in heights {
    // The last sample has given nothing back, so every spell ends.
    if height * 3 >= reached { continue }
    if start < i {
      ranked = List.filled_by(i - start, n => start + n).sorted_by(at => heights[at]).reversed()
      (top, next) = (ranked[0], ranked.get(1) else ranked[0])
      peaks.push(Peak {
        top: samples[top],
        height: heights[top],
        blur: heights[top] - heights[next],
      })
    }

    start = i + 1
  }

  peaks
}
