// Hides the moments in which use dips and comes straight back, as it does in a reload. Otherwise
// they would pass for the lows of a cycle, and all the use before them would seem to be given back.
import ./series { Sample, min_samples, never_rises, usual_move }
import ./spans

// Use that hardly ever moves may still wander by a few units.
const least_noise = 4

// Only this many of the largest falls are looked at, so that a cycle in a long window is quick.
const most_dips = 32

// Returns the samples with use held where it was through each dip.
pub fn fill(samples: [Sample]) -> List<Sample> {
  require samples.size >= min_samples
  claim result.size == samples.size
  claim if never_rises(samples) { never_rises(result) }

  dipped = find(samples)
  var filled = copy samples
  for i in 1..filled.size {
    if dipped.has(i) { filled[i].used = filled[i - 1].used }
  }

  filled
}

// Returns the indexes of the samples that are in dips.
fn find(samples: [Sample]) -> Set<Int> {
  longest = spans.moment(samples.size)
  falls = List.filled_by(samples.size - 1, i => samples[i].used - samples[i + 1].used)
  if falls.all(fall => fall <= least_noise) { return Set() }

  // Filling the lows of noise would make it likelier to pass for a trend.
  noise = max(8 * usual_move(samples), least_noise)
  sharp = falls.filter(fall => fall > noise).sorted()
  too_small = sharp.get(sharp.size - 1 - most_dips) else noise
  var low = Set<Int>(), dipped = Set<Int>()
  for top, fall in falls {
    end = min(top + 1 + longest, samples.size - 1)
    if fall <= too_small or not falls[top..end].any(later => -later > noise) { continue }

    // A dip has to be well below both sides, since under a leak any valley starts a little low.
    sides = samples[..top + 1].last_items(longest) + samples[end..].first_items(longest)
    lowest = sides.map(sample => sample.used).min() else panic("no side is empty")
    floor = lowest - max(noise, fall / 16)
    for i in top + 1..end {
      if samples[i].used >= floor { continue }
      low.add(i)
      if not recurs(fall, sharp) { dipped.add(i) }
    }

    // Lows that take this much of the time are a cycle's, as are those whose falls recur.
    if low.size > longest { return Set() }
  }

  dipped
}

// Whether three of the falls, which are sorted, are all but the same as this one.
fn recurs(fall: Int, falls: [Int]) -> Bool {
  first = falls.partition_point(other => other < fall - fall / 64)
  falls.get(first + 2) is some(third) and third <= fall + fall / 64
}
