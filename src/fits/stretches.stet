// Cuts the samples into 16 stretches, and sums each up by its median, which hides a short spike.
//
// Growth is measured from each stretch to the next but one, which gives 14 slopes. A burst that
// stays, as one of processor time does, spoils only the two or three slopes that span it. So a
// range leaves out the three lowest and the three highest.
import ./median
import ./series { Sample, carried, min_samples, never_rises, peak, slope }

// Each stretch needs a sample.
const stretch_count = min_samples

const slope_lag = 2
pub const slope_count = stretch_count - slope_lag
pub const outlier_count = 3

// The level goes by the samples of this many stretches at the end.
const level_stretches = 3

// A burst can touch two stretches, so two bursts don't reach this.
const recurring_count = 5

// Returns the samples of the stretches `from..to`.
pub fn stretches(samples: [Sample], from: Int, to: Int) -> [Sample] {
  samples[samples.size * from / stretch_count..samples.size * to / stretch_count]
}

pub fn stretch_middles(samples: [Sample]) -> List<Sample> {
  require samples.size >= min_samples
  claim result.size == stretch_count
  claim if never_rises(samples) { never_rises(result) }

  var middles = List<Sample>()
  for i in 0..stretch_count {
    // Every middle so far is at least as high as every sample that's still to come.
    invariant middles.size == i
    invariant if never_rises(samples) {
      never_rises(middles) and every earlier in middles {
        every at in samples.size * i / stretch_count..samples.size {
          samples[at].used <= earlier.used
        }
      }
    }

    middles.push(middle(stretches(samples, i, i + 1)))
  }

  middles
}

fn middle(samples: [Sample]) -> Sample { ranked(samples, median.lower_rank(samples.size)) }

// Returns the use that has this rank, at the time that steady growth would have reached it.
pub fn ranked(samples: [Sample], rank: Int) -> Sample {
  claim any at in 0..samples.size { samples[at].used == result.used }

  Sample { at: samples[rank].at, used: samples.map(sample => sample.used).sorted()[rank] }
}

// Returns the slopes from each point to the next but one.
pub fn sorted_slopes(points: [Sample]) -> List<F64> {
  List.filled_by(points.size - slope_lag, i => slope(points[i], points[i + slope_lag])).sorted()
}

// Noise around a flat line falls about as often as it rises, so it seldom passes this. Growth that
// comes in steps has slopes that do neither.
pub fn mostly_rises(middles: [Sample]) -> Bool {
  claim if never_rises(middles) { not result }

  var rises = 0, falls = 0
  for i in 0..slope_count {
    change = middles[i + slope_lag].used - middles[i].used
    if change > 0 { rises += 1 } else if change < 0 { falls += 1 }
  }

  rises > slope_count / 2 and falls <= outlier_count
}

// Returns the median of the recent samples, or the height of peaks that recur if that's higher,
// since it's the peaks that meet a limit.
pub fn level(samples: [Sample], rate: F64) -> F64 {
  now = samples[samples.size - 1].at
  recent = carried(stretches(samples, stretch_count - level_stretches, stretch_count), rate, now)
  peaks = List.filled_by(stretch_count, i => peak(stretches(samples, i, i + 1), rate, now))

  // Peaks only count while they're still coming, or a one-off drop would leave the level behind.
  highest_recent = recent.max() else panic("no stretch is empty")
  recurring = min(peaks.sorted()[stretch_count - recurring_count], highest_recent)
  max(median.lower(recent), recurring)
}
