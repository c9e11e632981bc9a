// Finds growth that comes in regular steps, as a job that runs now and then makes.
import ./climbs { Climb }
import ./loans { kept_use, loans, usual_loan }
import ./median
import ./series { Sample, Trend, min_samples, never_rises, peak, slope, usual_move }
import ./spans
import ./stretches { level, outlier_count, slope_count, sorted_slopes, stretch_middles }

// The rate is in units of use per second. `level` is where the line through the tops of the steps
// has got to by the last sample. `size` is the third largest step's, and `period` is how many
// samples the second comes after the first.
data Steps { rate: F64, level: F64, size: Int, period: Int }

const min_steps = 3

// Steps are alike if they're within this factor of the third largest.
const size_factor = 3

// Returns none unless three like steps are kept, and spread evenly across the samples.
pub fn fit(samples: [Sample]) -> Trend? {
  require samples.size >= min_samples
  claim if never_rises(samples) { result is none }

  now = samples[samples.size - 1]
  if samples.all(sample => sample.used >= now.used) { return none }

  kept = kept_use(samples)
  given_back = loans(samples, kept)
  found = try (fit_borrowing(samples, kept, given_back) else fit_plain(samples, kept, given_back))
  slopes = sorted_slopes(stretch_middles(samples))
  Trend {
    level: max(found.level, level(samples, found.rate)),
    slow: slopes[outlier_count].clamp(0.0, found.rate),
    typical: found.rate,
    fast: max(slopes[slope_count - 1 - outlier_count], found.rate),
  }
}

// A job may borrow more than it keeps, and give that back when it ends.
fn fit_borrowing(samples: [Sample], kept: [Sample], given_back: [Int]) -> Steps? {
  borrowed = usual_loan(given_back)
  if borrowed == 0 { return none }

  // The newest run may not have ended, so it keeps no more than its top less the usual loan.
  recent = samples[samples.size * 2 / 3..]
  top = recent.map(sample => sample.used).max() else panic("no third is empty")
  settled = kept.map(sample => Sample { ..sample, used: min(sample.used, top - borrowed) })
  found = try find_steps(settled, loans(samples, settled), borrowed)

  // Noise and cycles give back much of the time too. But noise doesn't repeat, and a cycle that
  // drifts against the readings climbs by less than it moves between two.
  if not repeats(samples, found.period, found.rate) { return none }
  if found.size <= 2 * usual_move(samples) { return none }

  // A leak that goes on during a run seems to be kept from its start, which puts the level early.
  reached = peak(recent, found.rate, samples[samples.size - 1].at)
  Steps { ..found, level: min(found.level, reached) }
}

// A job that borrows nothing, or only briefly, gives little back.
fn fit_plain(samples: [Sample], kept: [Sample], given_back: [Int]) -> Steps? {
  found = try find_steps(kept, given_back, borrowed: 0)

  // Noise and cycles give back much of the time, so the steps have to stand out from that.
  upper_quartile = given_back.sorted()[samples.size * 3 / 4]
  if found.size > 2 * upper_quartile { found } else { none }
}

// Finds like, even steps in what's kept. `given_back` is the rest of each sample's use, and
// `borrowed` is how far each run's top is above what it keeps.
fn find_steps(kept: [Sample], given_back: [Int], borrowed: Int) -> Steps? {
  rises = steep_rises(kept)
  usual = try climbs.third_largest_size(rises)
  (smallest, largest) = (usual.ceil_div(size_factor), usual * size_factor)
  var steps = rises.filter(rise => smallest <= rise.size <= largest)

  // A step that has only just come has to stand out from any spikes, or it may be one.
  lately = kept.size - spans.moment(kept.size)
  tallest_spike = (given_back.max() else panic("there are samples")) - borrowed
  steps.retain(step => step.top < lately or step.size > 2 * tallest_spike)
  if steps.size < min_steps or not are_spread_evenly(steps, kept.size) { return none }

  // The first step may have begun before the samples did, so growth is measured from its top. The
  // newest is left out while it may still be under way.
  (first, previous, newest) = (steps[0].top, steps[steps.size - 2].top, steps[steps.size - 1].top)
  last = if newest < kept.size - 1 { newest } else { previous }
  bursts = rises.filter(rise => rise.size > largest and first < rise.top < last)
  discounted = bursts.sum(burst => burst.size)
  rate = slope(kept[first], Sample { ..kept[last], used: kept[last].used - discounted })

  // A step that's overdue is still only one step.
  now = kept[kept.size - 1].at
  since_newest = min(now - kept[newest].at, kept[newest].at - kept[previous].at)
  Steps {
    rate,
    level: F64(kept[newest].used + borrowed) + rate * since_newest.float_seconds(),
    size: usual,
    period: steps[1].top - first,
  }
}

// Whether most samples have grown at about this rate since the one that's `period` before them.
fn repeats(samples: [Sample], period: Int, rate: F64) -> Bool {
  slopes = List.filled_by(samples.size - period, i => slope(samples[i], samples[i + period]))
  slopes.count(seen => (seen - rate).abs() <= rate / 4.0) * 4 >= slopes.size * 3
}

// Returns the spells in which use grew faster than its usual pace, in order.
fn steep_rises(kept: [Sample]) -> List<Climb> {
  third = (kept.size - 1) / 3
  gains = List.filled_by(3, i => kept[third * (i + 1)].used - kept[third * i].used)
  pace = F64(median.lower(gains)) / F64(third)
  usual = pace * F64(spans.pause(kept.size))
  climbs.find(
    kept,
    gain => F64(gain) > usual,
    (from, to) => {
      climbs.between(kept, from, from + furthest_ahead(kept[from..to], pace))
    },
  )
}

// Returns the index of the sample that's furthest above a line that climbs by `pace` at each.
fn furthest_ahead(spell: [Sample], pace: F64) -> Int {
  leads = List.filled_by(spell.size, i => F64(spell[i].used - spell[0].used) - pace * F64(i))
  leads.find_max_by(lead => lead) else panic("no spell is empty")
}

// Whether they span about half of the samples, and no gap is over twice as long as another.
fn are_spread_evenly(steps: [Climb], count: Int) -> Bool {
  gaps = List.filled_by(steps.size - 1, i => steps[i + 1].top - steps[i].top).sorted()
  F64(gaps.sum()) >= spans.about_half(count) and gaps[gaps.size - 1] <= gaps[0] * 2
}
