const brisk = Settings {
  healthy_leak: 3.0,
  healthy_cooling: 2.2,
  settle_seconds: 60,
  utc_offset_seconds: 0,
}

// Cuts a log that has a time and a level for each sample.
fn cut_levels(levels: [(Int, F64)]) -> List<(Int, Int, Activity)> {
  samples =
    levels.map(((time, liters)) => Sample { time, tank: 4.0, air: 30.0, liters, watts: 0.0 })
  cut(samples, brisk).map(stretch => (stretch.first, stretch.end, stretch.activity))
}

test "an empty log has no stretches" { expect cut_levels([]).is_empty() }

test "a pouring parts two quiet stretches" {
  expect cut_levels([(0, 90.0), (60, 90.0), (120, 90.0), (180, 99.0), (240, 99.0), (300, 99.0)])
    == [(0, 2, :quiet), (2, 5, :pouring), (5, 6, :quiet)]
}

test "a gap is a step of more than the longest allowed" {
  expect cut_levels([(0, 90.0), (900, 90.0), (1801, 90.0)]) == [(0, 2, :quiet), (2, 3, :quiet)]
}

test "milk that was poured during a gap is left to settle after it" {
  expect cut_levels([(0, 90.0), (5000, 200.0), (5060, 200.0), (5120, 200.0)])
    == [(0, 1, :quiet), (1, 3, :pouring), (3, 4, :quiet)]
}

test "midnight begins a new stretch" {
  expect cut_levels([(86_398, 90.0), (86_399, 90.0), (86_400, 90.0)])
    == [(0, 2, :quiet), (2, 3, :quiet)]
}
