// The resources that are watched, and the kernel's limits on them.

// /proc gives times in clock ticks, both for processor time and for when a process started. Linux
// fixes their rate for programs (USER_HZ), whatever its own timer's is.
pub const ticks_per_second = 100

// Use is counted in descriptors, bytes and clock ticks. The kernel's limits are in descriptors,
// bytes and seconds, and `scale` is how many units of use make one unit of the limit.
pub table Resource | title: Str       | scale: Int {
  files            | "open files"     | 1
  memory           | "address space"  | 1
  cpu              | "processor time" | ticks_per_second
}

// This is RLIM_INFINITY. It's the largest u64, so limits compare as plain numbers.
pub const unlimited: u64 = 0xffff_ffff_ffff_ffff

pub data Limit { soft: u64, hard: u64 }

// Converts an amount of use to the units of its limit.
pub fn Resource.in_limit_units(self, amount: F64) -> F64 { amount / F64(@scale) }

// The kernel sends SIGXCPU at the soft limit on processor time, and kills at the hard one. A raise
// leaves this many seconds between them, for the process to act on that warning.
pub const warning_seconds: u64 = 5

// Returns the highest soft limit that a raise may set under this hard limit.
pub fn Resource.ceiling(self, hard: u64) -> u64 {
  if self is not :cpu or hard == unlimited { return hard }
  if hard > warning_seconds { hard - warning_seconds } else { 0 }
}
