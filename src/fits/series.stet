// What every fit takes and gives, and the arithmetic that they share.
import ./median

pub data Sample { at: MonotonicTime, used: Size }

// The rates are in units of use per second. `level` is how high use goes at the time of the last
// sample, counting peaks that keep coming, but no isolated burst that was under way.
pub data Trend { level: F64, slow: F64, typical: F64, fast: F64 }

// No fit works on fewer.
pub const min_samples = 16

pub spec fn never_rises(samples: [Sample]) -> Bool {
  every later in 0..samples.size {
    every earlier in 0..later { samples[later].used <= samples[earlier].used }
  }
}

pub fn slope(from: Sample, to: Sample) -> F64 {
  F64(to.used - from.used) / (to.at - from.at).float_seconds()
}

// Returns the median of how far use moves between one sample and the next.
pub fn usual_move(samples: [Sample]) -> Int {
  moves = List.filled_by(samples.size - 1, i => (samples[i + 1].used - samples[i].used).abs())
  median.upper(moves)
}

pub fn peak(samples: [Sample], rate: F64, now: MonotonicTime) -> F64 {
  carried(samples, rate, now).max() else panic("no stretch is empty")
}

// Returns what each sample's use would have grown to by `now`.
pub fn carried(samples: [Sample], rate: F64, now: MonotonicTime) -> List<F64> {
  samples.map(sample => F64(sample.used) + rate * (now - sample.at).float_seconds())
}
