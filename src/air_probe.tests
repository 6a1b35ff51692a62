import ./readings { Column }

const usual = Settings { healthy_leak: 3.0, healthy_cooling: 2.2 }

// Samples that are 15 minutes apart, in which nothing changes.
fn still(count: Size) -> List<Sample> {
  List.filled_by(count, i => Sample {
    time: 900 * i,
    tank: 4.0,
    air: 30.0,
    liters: 100.0,
    watts: 0.0,
  })
}

// Whether the probe is stuck by a rule other than having one reading throughout.
fn has_air_stopped(samples: [Sample], settings: Settings) -> Bool {
  clock = clock_without_gaps(samples, settings)
  has_long_lull(samples, clock, settings) or has_hour_by_leap(samples, clock, settings)
}

test "the air has stopped after 6 hours of one reading, and a larger change starts the count again" {
  var samples = still(25)
  expect has_air_stopped(samples, usual)
  samples[24].time -= 1
  expect not has_air_stopped(samples, usual)

  samples = still(48)
  for edit sample in samples[24..] { sample.air = 30.250_001 }
  expect not has_air_stopped(samples, usual)
}

test "the air may flicker by 0.25 degrees, as the readings are written" {
  (low, high) = each((15.0, 15.1), (30.0, 30.25), (15.85, 16.1), (-0.1, 0.15))
  var samples = still(25)
  for i in 0..25 {
    samples[i].air = if i % 2 == 0 { low } else { high }
  }

  expect is_stuck(samples, usual)
  samples[each(1, 11, 23)].air = low + 0.251
  expect not is_stuck(samples, usual)
}

test "the 6 hours may begin anywhere in a slow drift" {
  direction = each(1.0, -1.0)
  var samples = still(27)
  for edit sample in samples[2..] { sample.air += 0.3 * direction }
  samples[1].air += 0.1 * direction
  samples[26].air += 0.1 * direction
  expect is_stuck(samples[..26], usual) and not is_stuck(samples[..25] + samples[26..], usual)
}

test "a gap doesn't count toward the air's 6 hours, or start them again" {
  samples = still(27)
  expect has_air_stopped(samples[..10] + samples[11..], usual)
  expect not has_air_stopped(samples[..10] + samples[12..], usual)
}

test "an hour is enough if the air's reading leaps more than 5 degrees, just before it or after" {
  (edge, neighbor) = each((0, 1), (5, 4))
  var samples = still(6)
  samples[edge].air = 35.0
  expect not has_air_stopped(samples, usual)
  samples[edge].air = each(24.9, 35.2)
  expect has_air_stopped(samples, usual)
  samples[neighbor].air = 30.1
  expect not has_air_stopped(samples, usual)
}

test "a leap passes over an air reading that was filled in, and no other" {
  (edge, middle) = each((0, 1), (6, 5))
  var samples = still(7)
  (samples[edge].air, samples[middle].air) = (35.2, 32.6)
  samples[middle].filled_in = each(none, some(Column.tank))
  expect not is_stuck(samples, usual)
  samples[middle].filled_in = :air
  expect is_stuck(samples, usual)
  samples[edge].air = 35.0
  expect not is_stuck(samples, usual)
}

test "a leap over a filled-in reading allows for a gap beside it" {
  var samples = still(10)
  (samples[0].air, samples[4].air, samples[4].filled_in) = (22.0, 28.4, :air)
  expect not is_stuck(samples[..1] + samples[4..], usual)
  samples[0].air = 21.9
  expect is_stuck(samples[..1] + samples[4..], usual)
}

test "across a gap, a leap has to be 3 degrees more for each hour" {
  (end_of_gap, weather) = each((2, 6.5), (20, 20.0))
  var samples = still(end_of_gap + 6)
  samples[0].air = 30.0 - weather
  expect not has_air_stopped(samples[..1] + samples[end_of_gap..], usual)
  samples[0].air -= 0.1
  expect has_air_stopped(samples[..1] + samples[end_of_gap..], usual)
}
