import ./damage { with_reading }
import ./fixtures { still, stuck_in, usual }
import ./readings { Column }
import ./village { Village }

// Adds a last sample whose air is a degree warmer, so that the log doesn't have one reading
// throughout. That's too much for a flicker, and too little for a leap.
fn then_warmer(samples: [Sample]) -> List<Sample> {
  last = samples[samples.size - 1]
  samples + [Sample { ..last, time: last.time + 1, air: last.air + 1.0 }]
}

test "the air has stopped after 6 hours of one reading, and a larger change starts the count again" {
  var samples = still(25)
  expect is_stuck(then_warmer(samples), usual)
  samples[24].time -= 1
  expect not is_stuck(then_warmer(samples), usual)

  samples = still(48)
  for edit sample in samples[24..] { sample.air = 30.250_001 }
  expect not is_stuck(samples, usual)
}

test "the air may flicker by 0.25 degrees, as the readings are written" {
  (low, high) = each((15.0, 15.1), (30.0, 30.25), (15.85, 16.1), (-0.1, 0.15))
  var samples = still(25)
  for i in 0..25 {
    samples[i].air = if i % 2 == 0 { low } else { high }
  }

  expect is_stuck(samples, usual)
  samples[each(1, 11, 23)].air = low + 0.251
  expect not is_stuck(samples, usual)
}

test "the 6 hours may begin anywhere in a slow drift" {
  direction = each(1.0, -1.0)
  var samples = still(27)
  for edit sample in samples[2..] { sample.air += 0.3 * direction }
  samples[1].air += 0.1 * direction
  samples[26].air += 0.1 * direction
  expect is_stuck(samples[..26], usual) and not is_stuck(samples[..25] + samples[26..], usual)
}

test "a gap doesn't count toward the air's 6 hours, or start them again" {
  samples = then_warmer(still(27))
  expect is_stuck(samples[..10] + samples[11..], usual)
  expect not is_stuck(samples[..10] + samples[12..], usual)
}

test "an hour is enough if the air's reading leaps more than 5 degrees, just before it or after" {
  (edge, neighbor) = each((0, 1), (5, 4))
  var samples = still(6)
  samples[edge].air = 35.0
  expect not is_stuck(samples, usual)
  samples[edge].air = each(24.9, 35.2)
  expect is_stuck(samples, usual)
  samples[neighbor].air = 30.1
  expect not is_stuck(samples, usual)
}

test "a leap passes over an air reading that was filled in, and no other" {
  (edge, middle) = each((0, 1), (6, 5))
  var samples = still(7)
  (samples[edge].air, samples[middle].air) = (35.2, 32.6)
  samples[middle].filled_in = each(none, some(Column.tank))
  expect not is_stuck(samples, usual)
  samples[middle].filled_in = :air
  expect is_stuck(samples, usual)
  samples[edge].air = 35.0
  expect not is_stuck(samples, usual)
}

test "a leap over a filled-in reading allows for a gap beside it" {
  var samples = still(10)
  (samples[0].air, samples[4].air, samples[4].filled_in) = (22.0, 28.4, :air)
  expect not is_stuck(samples[..1] + samples[4..], usual)
  samples[0].air = 21.9
  expect is_stuck(samples[..1] + samples[4..], usual)
}

test "across a gap, a leap has to be 3 degrees more for each hour" {
  (end_of_gap, weather) = each((2, 6.5), (20, 20.0))
  var samples = still(end_of_gap + 6)
  samples[0].air = 30.0 - weather
  expect not is_stuck(samples[..1] + samples[end_of_gap..], usual)
  samples[0].air -= 0.1
  expect is_stuck(samples[..1] + samples[end_of_gap..], usual)
}

test "air that reads the same throughout is stuck, even in a log of under 6 hours" {
  var samples = still(16)
  samples[3].air = F64.nan()
  expect stuck_in(samples) == :air_probe
  samples[15].air = 30.1
  expect stuck_in(samples) is none
}

test "air that reads 0 C for 2 hours is stuck, whatever outages hide the start and the end" {
  start = 1h * each(3..20)
  end = start + 2h
  (outage, is_logged) = (each(0m, 10m, 20m, 60m, 120m), each(true, false))
  var samples = Village { step_seconds: 300 }.samples()
  for from in [start - outage, end] {
    samples = with_reading(samples, :air, -127.0, from, from + outage - 1s)
  }

  samples.retain(sample => is_logged or sample.air != -127.0)
  expect stuck_in(samples) is none
  expect stuck_in(with_reading(samples, :air, 0.0, start, end - 1s)) == :air_probe
}
