// The resources that are watched, and the kernel's limits on them.

// Use is counted in descriptors, bytes and clock ticks. The kernel's limits are in descriptors,
// bytes and seconds, and `scale` is how many units of use make one unit of the limit.
pub table Resource | title: Str       | scale: Int {
  files            | "open files"     | 1
  memory           | "address space"  | 1
  cpu              | "processor time" | 100
}

// This is RLIM_INFINITY. It's the largest u64, so limits compare as plain numbers.
pub const unlimited: u64 = 0xffff_ffff_ffff_ffff

pub data Limit { soft: u64, hard: u64 }

// Converts an amount of use to the units of its limit.
pub fn Resource.in_limit_units(self, amount: F64) -> F64 { amount / F64(@scale) }
