// Tells a rise from flat use that one or two bursts have lifted.
import ./climbs { Climb }
import ./series { Sample, carried, min_samples }
import ./spans

// A burst is over this many times as steep as the usual use, and as large as the third largest
// climb.
const burst_factor = 3

// Returns the samples as they'd be if the bursts and the time that they took had never been.
// Returns none if there's one short burst at most, which a median outvotes, or if they last for
// about half of the samples, as a leak does.
pub fn cut_out(samples: [Sample]) -> List<Sample>? {
  require samples.size >= min_samples
  claim if result is some(rest) { rest.size >= min_samples }

  steep = steep_climbs(samples)
  third_largest = climbs.third_largest_size(steep) else 0
  found = steep.filter(climb => {
    climb.size > third_largest * burst_factor and not ends_a_dip(samples, climb)
  })

  length = found.sum(burst => burst.top - burst.foot)
  is_harmless = found.size < 2 and length <= spans.moment(samples.size)
  if is_harmless or F64(length) > spans.about_half(samples.size) { return none }

  var rest = copy samples
  for _, burst in reverse found { cut(edit rest, burst, noise: third_largest / 4) }

  // If too few are left for a fit, some count twice.
  count = max(rest.size, min_samples)
  List.filled_by(count, i => rest[i * rest.size / count])
}

// Whether use had been over halfway up this climb before, and for longer than a spike.
fn ends_a_dip(samples: [Sample], climb: Climb) -> Bool {
  halfway = samples[climb.foot].used + climb.size / 2
  samples[..climb.foot].count(sample => sample.used > halfway) > spans.moment(samples.size)
}

// Use that falls by no more than `noise` hasn't given any of the burst back.
fn cut(edit samples: List<Sample>, burst: Climb, noise: Int) {
  foot = samples[burst.foot]
  span = samples[burst.top].at - foot.at

  // Only what's still held is taken off, or the end of a spike would be left as a drop.
  var held = burst.size
  for edit sample in samples[burst.top + 1..] {
    held = (sample.used - max(foot.used - noise, 0)).clamp(0, held)
    sample = Sample { at: sample.at - span, used: sample.used - held }
  }

  samples.remove_range(burst.foot + 1, burst.top + 1)
}

// Returns the spells in which use grew far faster than usual, in order.
fn steep_climbs(samples: [Sample]) -> List<Climb> {
  reach = spans.pause(samples.size)
  gains = List.filled_by(samples.size - reach, i => samples[i + reach].used - samples[i].used)

  // Bursts may make half of the gains, so the usual one is taken from well below the median.
  usual = max(gains.sorted()[gains.size / 3], 0)
  climbs.find(
    samples,
    gain => gain > usual * burst_factor,
    (from, to) => climb_within(samples, from, to),
  )
}

// Returns the shortest climb to the highest of the samples `from..to`, from the lowest before it.
fn climb_within(samples: [Sample], from: Int, to: Int) -> Climb {
  var top = from
  for i in from..to {
    if samples[i].used > samples[top].used { top = i }
  }

  var foot = top
  for i in reverse from..top {
    if samples[i].used < samples[foot].used { foot = i }
  }

  climbs.between(samples, foot, top)
}

// A burst that doesn't stand out from the noise adds rises to those that the noise makes by chance,
// and together they can pass for a trend. This says whether three flat levels fit the points far
// better than growth at this rate does, and there's no clear rise within those levels.
pub fn explain(points: [Sample], rate: F64) -> Bool {
  require points.size >= 3

  // Use isn't noisy if it never falls, or if it always rises except at a burst or two.
  amounts = points.map(point => F64(point.used))
  changes = List.filled_by(points.size - 1, i => points[i + 1].used - points[i].used)
  if changes.all(change => change >= 0) or changes.count(change => change <= 0) <= 2 {
    return false
  }

  (first, second) = best_cuts(amounts)
  off_the_line = scatter(carried(points, rate, points[0].at))
  if off_the_line < 3.0 * scatter_in_levels(amounts, first, second) { return false }

  var pairs = 0, net_rises = 0
  for level in [points[..first], points[first..second], points[second..]] {
    for later in 1..level.size {
      pairs += later
      net_rises += level[..later].sum(earlier => (level[later].used - earlier.used).sign())
    }
  }

  net_rises * 3 < pairs * 2
}

// Returns where the second and the third level have to begin, to leave the least scatter.
fn best_cuts(amounts: [F64]) -> (Int, Int) {
  var cuts = List<(Int, Int)>()
  for second in 2..amounts.size {
    for first in 1..second { cuts.push((first, second)) }
  }

  cuts.min_by(((first, second)) => scatter_in_levels(amounts, first, second))
    else panic("three amounts can be cut twice")
}

fn scatter_in_levels(amounts: [F64], first: Int, second: Int) -> F64 {
  scatter(amounts[..first]) + scatter(amounts[first..second]) + scatter(amounts[second..])
}

// Returns the sum of their squared distances from their mean.
fn scatter(amounts: [F64]) -> F64 {
  mean = amounts.sum() / F64(amounts.size)
  amounts.sum(amount => (amount - mean) * (amount - mean))
}
