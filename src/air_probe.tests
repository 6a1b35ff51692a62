import math { tau }
import random
import ./damage { missing, with_held, with_reading }
import ./fixtures { flickering_log, still, stuck_in, usual }
import ./readings { Column }
import ./reports { verdicts }
import ./village { Village, new_year, varied_village }

// ---- The rules ----

// Adds a last sample whose air is a degree warmer, so that the log doesn't have one reading
// throughout. That's too much for a flicker, and too little for a leap.
fn then_warmer(samples: [Sample]) -> List<Sample> {
  last = samples[samples.size - 1]
  samples + [Sample { ..last, time: last.time + 1, air: last.air + 1.0 }]
}

test "the air has stopped after 6 hours of one reading, and a larger change starts the count again" {
  var samples = still(25)
  expect is_stuck(then_warmer(samples), usual)
  samples[24].time -= 1
  expect not is_stuck(then_warmer(samples), usual)

  samples = still(48)
  for edit sample in samples[24..] { sample.air = 30.250_001 }
  expect not is_stuck(samples, usual)
}

test "the air may flicker by 0.25 degrees, as the readings are written" {
  (low, high) = each((15.0, 15.1), (30.0, 30.25), (15.85, 16.1), (-0.1, 0.15))
  var samples = still(25)
  for i in 0..25 {
    samples[i].air = if i % 2 == 0 { low } else { high }
  }

  expect is_stuck(samples, usual)
  samples[each(1, 11, 23)].air = low + 0.251
  expect not is_stuck(samples, usual)
}

test "the 6 hours may begin anywhere in a slow drift" {
  direction = each(1.0, -1.0)
  var samples = still(27)
  for edit sample in samples[2..] { sample.air += 0.3 * direction }
  samples[1].air += 0.1 * direction
  samples[26].air += 0.1 * direction
  expect is_stuck(samples[..26], usual) and not is_stuck(samples[..25] + samples[26..], usual)
}

test "a gap doesn't count toward the air's 6 hours, or start them again" {
  samples = then_warmer(still(27))
  expect is_stuck(samples[..10] + samples[11..], usual)
  expect not is_stuck(samples[..10] + samples[12..], usual)
}

test "an hour is enough if the air's reading leaps more than 5 degrees, just before it or after" {
  (edge, neighbor) = each((0, 1), (5, 4))
  var samples = still(6)
  samples[edge].air = 35.0
  expect not is_stuck(samples, usual)
  samples[edge].air = each(24.9, 35.2)
  expect is_stuck(samples, usual)
  samples[neighbor].air = 30.1
  expect not is_stuck(samples, usual)
}

test "a leap passes over an air reading that was filled in, and no other" {
  (edge, middle) = each((0, 1), (6, 5))
  var samples = still(7)
  (samples[edge].air, samples[middle].air) = (35.2, 32.6)
  samples[middle].filled_in = each(none, some(Column.tank))
  expect not is_stuck(samples, usual)
  samples[middle].filled_in = :air
  expect is_stuck(samples, usual)
  samples[edge].air = 35.0
  expect not is_stuck(samples, usual)
}

test "a leap over a filled-in reading allows for a gap beside it" {
  var samples = still(10)
  (samples[0].air, samples[4].air, samples[4].filled_in) = (22.0, 28.4, :air)
  expect not is_stuck(samples[..1] + samples[4..], usual)
  samples[0].air = 21.9
  expect is_stuck(samples[..1] + samples[4..], usual)
}

test "across a gap, a leap has to be 3 degrees more for each hour" {
  (end_of_gap, weather) = each((2, 6.5), (20, 20.0))
  var samples = still(end_of_gap + 6)
  samples[0].air = 30.0 - weather
  expect not is_stuck(samples[..1] + samples[end_of_gap..], usual)
  samples[0].air -= 0.1
  expect is_stuck(samples[..1] + samples[end_of_gap..], usual)
}

// ---- Whole logs ----

test "air that reads the same throughout is stuck, even in a log of under 6 hours" {
  var samples = still(16)
  samples[3].air = F64.nan()
  expect stuck_in(samples) == :air_probe
  samples[15].air = 30.1
  expect stuck_in(samples) is none
}

test "air that reads 0 C for 2 hours is stuck, whatever outages hide the start and the end" {
  start = 1h * each(3..20)
  end = start + 2h
  (outage, is_logged) = (each(0m, 10m, 20m, 60m, 120m), each(true, false))
  var samples = Village { step_seconds: 300 }.samples()
  for from in [start - outage, end] {
    samples = with_reading(samples, :air, -127.0, from, from + outage - 1s)
  }

  samples.retain(sample => is_logged or sample.air != -127.0)
  expect stuck_in(samples) is none
  expect stuck_in(with_reading(samples, :air, 0.0, start, end - 1s)) == :air_probe
}

test "an air probe that's stuck low isn't taken for a leak" {
  samples = with_reading(Village {}.samples(), :air, 15.0, 0h, 24h)
  expect verdicts(samples) == [:undetermined(:stuck_air_probe)]
}

// The air probe used to get a leak blamed in each of these villages.
test "an air probe that sticks at any hour, briefly or for good, gets nothing blamed" {
  samples = Village { ..varied_village(each(22, 39, 147)), days: 2 }.samples()
  (from, length) = (1h * each(24..48), each(5h, 8h, 24h))
  found = verdicts(with_held(samples, :air, from, from + length - 1s))
  expect found.all(verdict => verdict is :healthy | :undetermined(_))
}

test "in many villages, an air probe that drops to 0 C for the evening gets nothing blamed" {
  samples = Village { ..varied_village(each(0..40)), days: 2 }.samples()
  found = verdicts(with_reading(samples, :air, 0.0, each(19h, 42h), 48h))
  expect found.all(verdict => verdict is :healthy | :undetermined(_))
}

test "in many villages, a dead air probe that flickers at random is stuck" {
  var rng = random.new(1), samples = varied_village(each(0..40)).samples()
  for edit sample in samples { sample.air = 15.0 + 0.25 * rng.float() }
  expect verdicts(samples).all(verdict => {
    verdict is :undetermined(:stuck_air_probe | :too_little_on_time)
  })
}

test "an air probe that reads 0 C after the logger restarts isn't taken for weak cooling" {
  restart = new_year + 19 * 3600
  samples = Village { ..varied_village(10), days: 1 }.samples()
    .filter(sample => not restart <= sample.time < restart + 20 * 60)
  expect verdicts(with_reading(samples, :air, 0.0, 19h, 24h)) == [:undetermined(:stuck_air_probe)]
}

test "an air probe that rounds to whole degrees isn't stuck" {
  samples = Village {}.samples().map(sample => {
    hour = F64(sample.time - new_year) / 3600.0
    Sample { ..sample, air: (30.45 + 6.0 * (tau * (hour - 9.0) / 24.0).sin()).round() }
  })

  expect verdicts(samples) == [:healthy]
}

test "a change in the air's reading starts its 6 hours again, even across a gap" {
  samples = flickering_log(15, 9)
  before = with_reading(samples[..4 * 4 + 1], :air, 30.0, 0h, 4h)
  after = with_reading(samples[5 * 4..], :air, 31.0, 5h, 9h)
  expect verdicts(before + after) == [:undetermined(:implausible)]
}

test "the air's 6 hours go by the caller's longest step" {
  warm = with_reading(flickering_log(30, 8), :air, 31.0, 0h, 8h)
  samples = with_reading(warm, :air, 30.0, 0h, 6h)
  expect verdicts(samples, Settings { ..usual, max_step_seconds: 1800 })
    == [:undetermined(:stuck_air_probe)]
}

test "a missing reading at either end of a leap doesn't hide a stuck air probe" {
  (step_seconds, leap) = (each(60, 600, 900), each(-9.0, -5.5, 5.5, 9.0))
  var samples = Village { step_seconds }.samples()
  from = each(1h, 9h, 19h)
  first = from.seconds() / step_seconds
  last = first + 2 * 3600 / step_seconds

  // The reading leaps at one end of its two hours, and hardly moves at the other.
  (edge, outward, far) = each((first, -1, last + 1), (last, 1, first - 1))
  held = samples[far].air + 0.1
  samples = with_reading(samples, :air, held, from, from + 2h)
  for i in [edge + outward, edge + 2 * outward] { samples[i].air = held + leap }
  expect verdicts(samples) == [:undetermined(:stuck_air_probe)]

  samples[edge + each(0, outward)].air = missing
  expect verdicts(samples) == [:undetermined(:stuck_air_probe)]
}
