// Tells a rise from noisy, flat use that one or two bursts have lifted. Each burst adds rises to
// those that the noise makes by chance, and together they can pass for a trend.
import ./trend { Sample }

// Whether three flat levels fit the points far better than growth at this rate does, and there's
// no clear rise within those levels.
pub fn explain(points: [Sample], rate: F64) -> Bool {
  require points.size >= 3

  // Use isn't noisy if it never falls, or if it always rises except at a burst or two.
  amounts = points.map(point => F64(point.used))
  changes = List.filled_by(points.size - 1, i => points[i + 1].used - points[i].used)
  if changes.all(change => change >= 0) or changes.count(change => change <= 0) <= 2 {
    return false
  }

  (first, second) = best_cuts(amounts)
  off_the_line = scatter(trend.carried(points, rate, points[0].at))
  if off_the_line < 3.0 * scatter_in_levels(amounts, first, second) { return false }

  var pairs = 0, net_rises = 0
  for level in [points[..first], points[first..second], points[second..]] {
    for later in 1..level.size {
      pairs += later
      net_rises += level[..later].sum(earlier => (level[later].used - earlier.used).sign())
    }
  }

  net_rises * 3 < pairs * 2
}

// Returns where the second and the third level have to begin, to leave the least scatter.
fn best_cuts(amounts: [F64]) -> (Int, Int) {
  var cuts = List<(Int, Int)>()
  for second in 2..amounts.size {
    for first in 1..second { cuts.push((first, second)) }
  }

  cuts.min_by(((first, second)) => scatter_in_levels(amounts, first, second))
    else panic("three amounts can be cut twice")
}

fn scatter_in_levels(amounts: [F64], first: Int, second: Int) -> F64 {
  scatter(amounts[..first]) + scatter(amounts[first..second]) + scatter(amounts[second..])
}

// Returns the sum of their squared distances from their mean.
fn scatter(amounts: [F64]) -> F64 {
  mean = amounts.sum() / F64(amounts.size)
  amounts.sum(amount => (amount - mean) * (amount - mean))
}
