test "a refusal is news unless the last round had the same one" {
  var holdups = Holdups.new()
  expect holdups.is_new_refusal(:files, :denied)
  holdups.set_reason(:files, :denied)
  expect not holdups.is_new_refusal(:files, :denied)
  expect holdups.is_new_refusal(:files, :system_error(12)) and holdups.is_new_refusal(:cpu, :denied)
  holdups.set_reason(:files, none)
  expect holdups.is_new_refusal(:files, :denied)
}

test "an obstacle is never announced as a refusal" (obstacle: Obstacle) {
  expect not Holdups.new().is_new_refusal(:files, :obstacle(obstacle))
}

test "the refusal in a LOW mark isn't news again until its spell has ended" {
  var holdups = Holdups.new()
  start = Clock.monotonic()
  expect holdups.track_low_spell(:files, :denied, start, 10s)
  for second in 1..=11 {
    expect not holdups.is_new_refusal(:files, :denied)
    expect not holdups.track_low_spell(:files, none, start + 1s * second, 10s)
  }

  expect holdups.is_new_refusal(:files, :denied)
}
