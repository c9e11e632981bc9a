import ./limits { Limit, Resource }

fn gauge_of(resource: Resource, soft: u64, used: Size?) -> Gauge {
  Gauge { resource, limit: Limit { soft, hard: unlimited }, used }
}

// It has these descriptors open, which have to be in order.
fn holding(held: [u64], soft: u64) -> Gauge {
  Gauge { ..gauge_of(:files, soft, held.size), high_descriptors: held.filter(n => n >= soft) }
}

fn numbers(from: Int, to: Int) -> List<u64> { List.filled_by(to - from, i => u64(from + i)) }

test "a limit is low with less than the share free, and not with exactly that" {
  expect [768, 769, 1024].map(used => is_low(gauge_of(:files, 1024, used), 25))
    == [false, true, true]
  expect [300, 301, 900].map(used => is_low(gauge_of(:cpu, 4, used), 25)) == [false, true, true]
}

test "a limit isn't low if it's unlimited, or its use can't be seen" {
  expect not is_low(gauge_of(each(Resource.all), unlimited, 1 << 56), 40)
  expect not is_low(gauge_of(:files, each(0, 1024), none), 40)
}

test "the largest and the smallest limits are judged like any other" {
  expect not is_low(gauge_of(:cpu, unlimited - 1, 1 << 56), 40)
  expect limit_to_restore(gauge_of(:memory, 0, 1 << 56), 40) == 5 << 56
  expect is_low(gauge_of(:memory, 0, 1), 1) and free(gauge_of(:memory, 0, 1), 0) == 0
  expect not is_low(holding([0, 1, 2], 0), 40)
}

test "the percentage that's free is rounded down, and is never below 0" {
  expect [769, 900, 1014, 1024, 5000].map(used => percent_free(gauge_of(:memory, 1024, used)))
    == [24, 12, 0, 0, 0]
  expect percent_free(gauge_of(:cpu, 4, 320)) == 20 and percent_free(gauge_of(:cpu, 0, 1)) == 0
}

test "the new limit is the lowest that leaves twice the share free" {
  expect limit_to_restore(gauge_of(:files, 1024, 769), 25) == 1538
  expect limit_to_restore(gauge_of(:memory, 200 << 20, 160 << 20), 25) == 320 << 20
  expect limit_to_restore(gauge_of(:cpu, 4, 320), 25) == 7
  expect limit_to_restore(gauge_of(:files, 100, 100), 1) == 103
}

test "the new limit counts the descriptors that it takes in, and no others" {
  expect limit_to_restore(holding(numbers(0, 900), 500), 25) == 1800
  expect limit_to_restore(holding(numbers(0, 400) + numbers(700, 800), 500), 25) == 1000
  expect limit_to_restore(holding(numbers(0, 400) + numbers(800, 900), 500), 25) == 800
  expect limit_to_restore(holding(numbers(0, 400) + numbers(1000, 1100), 500), 25) == 800
}

test "the new limit agrees with trying each one in turn" (
  run: u8,
  more: List<u8>,
  soft: u8,
  share: Share,
) {
  held = Set.of(numbers(0, Int(run)) + more.map(number => 2 * u64(number))).keys().sorted()
  gauge = holding(held, soft)
  expect free(gauge, soft) == unused(held, soft)
  expect is_low(gauge, share) == (unused(held, soft) * 100 < share * Int(soft))

  var lowest = u64(soft)
  while unused(held, lowest) * 100 < 2 * share * Int(lowest) { lowest += 1 }
  expect limit_to_restore(gauge, share) == lowest and free(gauge, lowest) == unused(held, lowest)
}

fn unused(held: [u64], soft: u64) -> Int { Int(soft) - held.count(number => number < soft) }
