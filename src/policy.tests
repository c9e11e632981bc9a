import ./sample_tracks { leak, track_of }

fn policy(allowance: Allowance) -> Policy { Policy { allowance, lead: 10m, min_gain: 1m } }

// 400 are open, and it opens two more each second.
fn files(soft: u64, hard: u64) -> Forecast { leak(:files, Limit { soft, hard }, 400, 2).forecast() }

// It has used 100 seconds, and uses a whole core.
fn cpu(soft: u64, hard: u64) -> Forecast {
  leak(:cpu, Limit { soft, hard }, 10_000, 100).forecast()
}

// Returns the new soft limit and the time that it buys.
fn raised(decision: Decision) -> (u64, Duration) {
  :raise(raise, :trend(gain)) = decision else panic("it isn't raised")
  (raise.soft, gain.bought)
}

test "a limit is raised to last for twice the lead" {
  generous = policy(Allowance { files: 9000, cpu: 9000 })
  expect raised(generous.decide(files(1000, 9000), [])) == (2800, 15m)
  expect raised(generous.decide(files(1600, 9000), [])) == (2800, 10m)
  expect raised(generous.decide(cpu(160, unlimited), [])) == (1300, 19m)
}

test "a raise stops at the allowance or the hard limit, whichever is lower" {
  expect raised(policy(Allowance { files: 1500 }).decide(files(1000, 2000), [])) == (1500, 250s)
  expect raised(policy(Allowance { files: 2000 }).decide(files(1000, 1500), [])) == (1500, 250s)
}

test "a raise of processor time stops 5s below a finite hard limit" {
  generous = Policy { allowance: Allowance { cpu: 9000 }, lead: 10m, min_gain: 1s }
  expect raised(generous.decide(cpu(160, 300), [])) == (295, 135s)
  expect raised(generous.decide(cpu(160, 166), [])) == (161, 1s)
  expect generous.decide(cpu(160, u64(each(161..=165))), []) is :hold(:warning)
  expect generous.decide(cpu(0, u64(each(1..=5))), []) is :hold(:warning)
  expect generous.decide(cpu(160, 160), []) is :hold(:hard_limit)
}

test "until the window is full, a raise needs a collision within the time that the readings cover" {
  count = each(16..=40)
  rules = policy(Allowance { files: 9000 })
  for left in 0..60 {
    track = track_of(:files, Limit { soft: u64(count - 1 + left), hard: 9000 }, count, i => i)
    decision = rules.decide(track.forecast(), [])
    if count - 1 >= 31 or left <= count - 1 {
      expect raised(decision).0 == u64(count - 1 + 1200)
    } else {
      expect decision is :hold(:few_readings)
    }
  }
}

test "a limit is left alone with no allowance for it, no trend, or plenty of time" {
  expect policy(Allowance { memory: 9000, cpu: 9000 }).decide(files(1000, 9000), []) is :leave
  generous = policy(Allowance { files: 9000 })
  expect generous.decide(files(1602, 9000), []) is :leave
  expect generous.decide(leak(:files, Limit { soft: 9, hard: 99 }, 8, 0).forecast(), []) is :leave
}

test "an allowance below the limit doesn't lower it" {
  expect policy(Allowance { files: each(0, 999, 1000) }).decide(files(1000, 9000), [])
    is :hold(:allowance)
  expect policy(Allowance { files: 9000 }).decide(files(1000, 1000), []) is :hold(:hard_limit)
}

test "a raise has to buy the least gain" {
  expect raised(policy(Allowance { files: 1120 }).decide(files(1000, 9000), [])) == (1120, 1m)
  expect policy(Allowance { files: 1119 }).decide(files(1000, 9000), []) is :hold(:too_little(_))
}

test "a raise that leaves use above the limit buys nothing" {
  subject = leak(:memory, Limit { soft: 100, hard: 9000 }, 4000, 1).forecast()
  expect policy(Allowance { memory: 3000 }).decide(subject, [])
    is :hold(:too_little(Gain { bought: 0s, .. }))
}

test "no time is bought beyond another limit that can't be raised" {
  (subject, only_files) = (files(1000, 9000), policy(Allowance { files: 9000 }))
  expect only_files.decide(subject, [subject, cpu(160, 9000)])
    is :hold(:too_little(Gain { cut_short_by: :cpu, .. }))
  expect raised(only_files.decide(subject, [subject, cpu(700, 9000)])) == (2800, 5m)
}

test "another limit that's already above its allowance lasts as long as it is" {
  (subject, rules) = (files(1000, 9000), policy(Allowance { files: 9000, cpu: 200 }))
  expect raised(rules.decide(subject, [subject, cpu(700, 9000)])) == (2800, 5m)
}

test "two limits that can both be raised don't hold each other back" {
  both = policy(Allowance { files: 9000, cpu: 9000 })
  all = [files(1000, 9000), cpu(400, 9000)]
  expect all.map(subject => raised(both.decide(subject, all))) == [(2800, 15m), (1300, 15m)]
}

test "the time bought is what the next forecast gains" (
  resource: Resource,
  soft: u16,
  hard: u32,
  allowed: u32,
  rate: u8,
) {
  var track = leak(resource, Limit { soft, hard }, 4000, Int(rate))
  allowance = Allowance { files: allowed, memory: allowed, cpu: allowed }
  :raise(raise, :trend(gain)) = policy(allowance).decide(track.forecast(), []) else return
  track.set_limit(Limit { soft: raise.soft, hard })
  expect track.forecast().outlook is :collision(next) and next.expected == gain.before + gain.bought

  // One raise is enough for now.
  expect policy(allowance).decide(track.forecast(), []) is not :raise(_, _)
}

// This works in whole numbers, and shares no arithmetic with the code.
test "a limit is raised just when there's room for the least gain" (left: u8, room: u8, rate: u8) {
  resource = each(Resource.all)
  is_hard = each(false, true)
  per_second = 1 + Int(rate) % 4
  soft = 4000 + 10 * Int(left)
  ceiling = soft + 2 * Int(room)
  hard = u64(if not is_hard { 99_999 } else if resource is :cpu { ceiling + 5 } else { ceiling })
  allowed = u64(if is_hard { 99_999 } else { ceiling })
  ticks = if resource is :cpu { 100 } else { 1 }
  track = leak(resource, Limit { soft: u64(soft), hard }, 4000 * ticks, per_second * ticks)
  rules = policy(Allowance { files: allowed, memory: allowed, cpu: allowed })

  is_useful = soft - 4000 <= 600 * per_second and ceiling - soft >= 60 * per_second
  decision = rules.decide(track.forecast(), [])
  expect (decision is :raise(_, _)) == is_useful
  if is_useful {
    expect raised(decision).0 == u64(min(ceiling, 4000 + 1200 * per_second))
  }
}

// Counts how many more descriptors Linux would hand out, one by one.
fn free_numbers(held: [u64], soft: u64) -> Int {
  var free = 0
  for number in 0..soft {
    if not held.has(number) { free += 1 }
  }

  free
}

test "a raise buys a second for each number that it frees" (offsets: List<u8>, extra: u8) {
  // It opens one descriptor each second. It has 0 to 49 open, and some more from 100 up.
  high_descriptors = Set.of(offsets.map(offset => 100 + u64(offset))).keys().sorted()
  held = List.filled_by(50, number => u64(number)) + high_descriptors
  var track = leak(:files, Limit { soft: 100, hard: 9000 }, held.size, 1)
  track.record(Gauge { ..track.gauge, high_descriptors }, Clock.monotonic() + 15s, 15s)

  allowed = 101 + u64(extra)
  rules = Policy { allowance: Allowance { files: allowed }, lead: 1m, min_gain: 1s }
  decision = rules.decide(track.forecast(), [])
  reachable = min(free_numbers(held, allowed), 120)
  if reachable == 50 {
    expect decision is :hold(:too_little(_))
  } else {
    (soft, bought) = raised(decision)
    expect free_numbers(held, soft) == reachable and bought == 1s * (reachable - 50)
  }
}

fn keeping_a_quarter(allowance: Allowance) -> Policy {
  Policy { ..policy(allowance), keep_free: 25 }
}

// Returns the new soft limit of a raise that's made because the limit is low, and what it does.
fn relieved(decision: Decision) -> (u64, Relief) {
  :raise(raise, :low(relief)) = decision else panic("it isn't raised for being low")
  (raise.soft, relief)
}

test "a low limit is raised at its first reading, and when its use is flat or falling" {
  (count, rate) = each((1, 0), (40, 0), (40, -2))
  limit = Limit { soft: 1024, hard: 9000 }
  subject = track_of(:files, limit, count, i => 900 + rate * (i + 1 - count)).forecast()
  expect relieved(keeping_a_quarter(Allowance { files: 9000 }).decide(subject, []))
    == (1800, Relief { share: 25, before: 124, after: 900, gain: none })
  expect policy(Allowance { files: 9000 }).decide(subject, []) is :leave
  expect keeping_a_quarter(Allowance { memory: 9000 }).decide(subject, []) is :leave
}

test "a low limit's raise is still made if it's cut short" {
  (hard, allowed, soft) = each((u64(9000), u64(101), u64(101)), (106, 9000, 101), (150, 9000, 145))
  subject = leak(:cpu, Limit { soft: 100, hard }, 9000, 0).forecast()
  expect relieved(keeping_a_quarter(Allowance { cpu: allowed }).decide(subject, [])).0 == soft
}

test "a low limit that can't be raised has a reason" {
  (hard, allowed, obstacle) =
    each((u64(100), u64(9000), Obstacle.hard_limit), (105, 9000, :warning), (9000, 99, :allowance))
  subject = leak(:cpu, Limit { soft: 100, hard }, 9000, 0).forecast()
  expect keeping_a_quarter(Allowance { cpu: allowed }).decide(subject, []) == :hold(obstacle)
}

test "of two raises the higher is made, and the trend's wins a tie" {
  rules = keeping_a_quarter(Allowance { files: 9000 })
  limit = Limit { soft: 1300, hard: 9000 }
  expect raised(rules.decide(leak(:files, limit, 1199, 1).forecast(), [])).0 == 2399
  expect raised(rules.decide(leak(:files, limit, 1200, 1).forecast(), [])).0 == 2400
  expect relieved(rules.decide(leak(:files, limit, 1201, 1).forecast(), [])).0 == 2402
  expect raised(rules.decide(leak(:files, Limit { ..limit, hard: 2000 }, 1201, 1).forecast(), []))
    == (2000, 700s)
}

test "a trend that doesn't earn a raise neither holds back a low limit's nor adds to it" {
  rules = keeping_a_quarter(Allowance { files: 9000 })
  subject = files(500, 9000)
  waiting = Forecast { ..subject, partial_span: 15s }
  gain = Gain { before: 50s, after: 200s, bought: 150s, cut_short_by: none }
  expected = (u64(800), Relief { share: 25, before: 100, after: 400, gain })
  expect relieved(rules.decide(waiting, [])) == expected
  expect relieved(Policy { ..rules, lead: 49s }.decide(subject, [])) == expected
  expect relieved(Policy { ..rules, min_gain: 1h }.decide(subject, [])) == expected
}

test "a low limit is raised though another will stop the process, and says what little it buys" {
  (seconds, bought) = each((u64(110), 0s), (u64(150), 0s), (u64(160), 10s))
  subject = files(500, 9000)
  rules = keeping_a_quarter(Allowance { files: 9000 })
  (soft, relief) = relieved(rules.decide(subject, [subject, cpu(seconds, seconds)]))
  expect soft == 800
    and relief.gain == Gain { before: 50s, after: 200s, bought, cut_short_by: :cpu }
}
