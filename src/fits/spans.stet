// The lengths of time that the rules in README.md go by. Each is a share of `count` samples, and is
// itself a number of samples.

// A spike or a dip lasts for no longer than this.
pub fn moment(count: Int) -> Int { count / 16 }

// A pause this long ends a climb.
pub fn pause(count: Int) -> Int { max(count / 32, 1) }

// Bursts last for no longer than this in all, and regular steps span at least this.
pub fn about_half(count: Int) -> F64 { F64(count) * 7.0 / 16.0 }

// The default window holds 181 samples.
expect moment(181) == 11 and pause(181) == 5 and about_half(181) == 79.1875
expect moment(16) == 1 and pause(16) == 1 and about_half(16) == 7.0
