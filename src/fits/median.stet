// An even count of values has two in the middle. The fits take one of them and never their mean, so
// each says which.

pub fn lower<T: Ordered + Copy>(take values: List<T>) -> T {
  values.sort()
  values[lower_rank(values.size)]
}

pub fn upper<T: Ordered + Copy>(take values: List<T>) -> T {
  values.sort()
  values[values.size / 2]
}

// Returns where the lower median comes among this many sorted values.
pub fn lower_rank(count: Int) -> Int { (count - 1) / 2 }

expect lower<Int>([7, 1, 4]) == 4 and upper<Int>([7, 1, 4]) == 4
expect lower<Int>([7, 1, 9, 4]) == 4 and upper<Int>([7, 1, 9, 4]) == 7
