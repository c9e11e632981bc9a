// Works out how much of a soft limit is free, and which limit would keep a share of it so.
import ./limits { unlimited }
import ./procfs { Gauge }

// The percentage of each soft limit that's to be kept free.
pub type Share = Int where 1 <= it <= 40

pub fn is_low(gauge: Gauge, share: Share) -> Bool {
  claim result == lacks(gauge, share)

  soft = gauge.limit.soft
  used = gauge.counted() else return false
  soft != unlimited and (capacity(gauge, soft) - used) * 100 < capacity(gauge, soft) * share
}

// Whether less than this share of the soft limit is known to be free.
pub spec fn lacks(gauge: Gauge, share: Int) -> Bool {
  gauge.used is not none
    and gauge.limit.soft != unlimited
    and not leaves_free(gauge, gauge.limit.soft, share)
}

// Whether the use that would take up room under this soft limit leaves that percentage of it free.
pub spec fn leaves_free(gauge: Gauge, soft: u64, percent: Int) -> Bool {
  gauge.used is some(used)
    and (used - gauge.outside(soft)) * 100 <= soft * gauge.resource.scale * (100 - percent)
}

// Returns how much more could be used under this soft limit, in units of use.
pub fn free(gauge: Gauge, soft: u64) -> i128 {
  max(capacity(gauge, soft) - (seen_use(gauge) - gauge.outside(soft)), 0)
}

// Returns the percentage of the soft limit that's free, rounded down.
pub fn percent_free(gauge: Gauge) -> Int {
  claim result >= 0
  claim if result > 0 { leaves_free(gauge, gauge.limit.soft, result) }
  claim if gauge.limit.soft > 0 { not leaves_free(gauge, gauge.limit.soft, result + 1) }

  soft = gauge.limit.soft
  if soft == 0 { 0 } else { Int(free(gauge, soft) * 100 / capacity(gauge, soft)) }
}

// Returns the lowest soft limit, from the present one up, that leaves twice the share free. Raising
// it that far leaves a whole share to use before the next raise.
pub fn limit_to_restore(gauge: Gauge, share: Share) -> u64 {
  claim result >= gauge.limit.soft
  claim leaves_free(gauge, result, 2 * share)
  claim every soft: u64 {
    if gauge.limit.soft <= soft < result { not leaves_free(gauge, soft, 2 * share) }
  }

  // A high descriptor only needs room if the new limit passes it, which may then pass the next.
  high = gauge.high_descriptors
  inside = seen_use(gauge) - high.size
  var passed = 0, lowest = limit_to_hold(gauge, inside, share)
  while passed < high.size and high[passed] < lowest {
    invariant 0 <= passed <= high.size and lowest == limit_to_hold(gauge, inside + passed, share)
    invariant every at in 0..passed { high[at] < lowest }
    invariant every soft: u64 {
      if gauge.limit.soft <= soft and leaves_free(gauge, soft, 2 * share) { lowest <= soft }
    }

    passed += 1
    prove every soft: u64 {
      if lowest <= soft { gauge.outside(soft) <= high.size - passed }
    } by {
      outside_between(high, passed, soft)
    }

    lowest = limit_to_hold(gauge, inside + passed, share)
  }

  proof outside_between(high, passed, lowest)
  lowest
}

// Bounds how many of the numbers are at or above `soft`, by those on each side of a position.
proof fn outside_between(numbers: [u64], at: Int, soft: u64) {
  require 0 <= at <= numbers.size
  claim if every i in 0..at { numbers[i] < soft } {
    numbers.count(number => number >= soft) <= numbers.size - at
  }

  claim if every i in at..numbers.size { numbers[i] >= soft } {
    numbers.count(number => number >= soft) >= numbers.size - at
  }
}

fn limit_to_hold(gauge: Gauge, used: Size, share: Share) -> u64 {
  max(gauge.limit.soft, u64((used * 100).ceil_div(gauge.resource.scale * (100 - 2 * share))))
}

// Converts a soft limit to units of use.
fn capacity(gauge: Gauge, soft: u64) -> i128 { i128(soft) * gauge.resource.scale }

fn seen_use(gauge: Gauge) -> Size { gauge.used else panic("use that can't be seen is never low") }
