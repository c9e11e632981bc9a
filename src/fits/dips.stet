// Hides the moments in which use dips and comes straight back, as it does in a reload. Otherwise
// they would pass for the lows of a cycle, and all the use before them would seem to be given back.
import ./series { Sample, min_samples, never_rises, usual_move }
import ./spans

// Use that hardly ever moves may still wander by a few units.
const least_noise = 4

// A sharp fall or rise is over this many times what use usually moves between two samples. Filling
// the lows of noise would make it likelier to pass for a trend.
const noise_factor = 8

// A dip is below both of its sides by over this part of its fall, since under a leak any valley
// starts a little low.
const depth_divisor = 16

// Falls are all but the same if they differ by no more than this part.
const likeness_divisor = 64

// Only this many of the largest falls are looked at, so that a cycle in a long window is quick.
const most_dips = 32

// A sample that's low after a sharp fall is in a dip, unless that fall recurs, as a cycle's does.
type Low = dip | cycle

// Returns the samples with use held where it was through each dip.
pub fn fill(samples: [Sample]) -> List<Sample> {
  require samples.size >= min_samples
  claim result.size == samples.size
  claim if never_rises(samples) { never_rises(result) }

  lows = find_lows(samples)
  var filled = copy samples
  for i in 1..filled.size {
    if lows.get(i) == :dip { filled[i].used = filled[i - 1].used }
  }

  filled
}

// Returns the samples that are low for a moment, by their indexes.
fn find_lows(samples: [Sample]) -> Map<Int, Low> {
  longest = spans.moment(samples.size)
  falls = List.filled_by(samples.size - 1, i => samples[i].used - samples[i + 1].used)
  if falls.all(fall => fall <= least_noise) { return Map() }

  noise = max(noise_factor * usual_move(samples), least_noise)
  sharp = falls.filter(fall => fall > noise).sorted()
  too_small = sharp.get(sharp.size - 1 - most_dips) else noise
  var lows = Map<Int, Low>()
  for top, fall in falls {
    // Use has to fall sharply, and then rise sharply within a moment.
    end = min(top + 1 + longest, samples.size - 1)
    if fall <= too_small or not falls[top..end].any(later => -later > noise) { continue }

    sides = samples[..top + 1].last_items(longest) + samples[end..].first_items(longest)
    lowest = sides.map(sample => sample.used).min() else panic("no side is empty")
    floor = lowest - max(noise, fall / depth_divisor)
    for i in top + 1..end {
      if samples[i].used >= floor { continue }

      // A sample may follow several falls, and any that doesn't recur makes it a dip.
      edit low = lows.get_or_insert(i, :cycle)
      if not recurs(fall, sharp) { low = :dip }
    }

    // Lows that take more than a moment in all are a cycle's, so none is filled.
    if lows.size > longest { return Map() }
  }

  lows
}

// Whether three of the falls, which are sorted, are all but the same as this one.
fn recurs(fall: Int, falls: [Int]) -> Bool {
  slack = fall / likeness_divisor
  first = falls.partition_point(other => other < fall - slack)
  falls.get(first + 2) is some(third) and third <= fall + slack
}
