import random
import ./damage { overwrite, with_held, with_reading }
import ./fixtures { coarse, usual }
import ./readings { Column }
import ./reports { report_on, verdicts }
import ./village { Village, chillers, new_year, varied_village }

// ---- The rule ----

// Three hours of one tank reading, a minute apart, with the compressor on in the chosen minutes.
fn flat_run(is_on: fn(Int) -> Bool) -> List<Sample> {
  List.filled_by(181, minute => {
    watts = if is_on(minute) { 50.0 } else { 49.0 }
    Sample { time: 60 * minute, tank: 4.0, air: 30.0, liters: 100.0, watts }
  })
}

test "it takes 3 hours from the first sample to the last" {
  var run = flat_run(_ => true)
  expect is_stuck(run, usual)
  run[0].time = 1
  expect not is_stuck(run, usual)
  expect not is_stuck([], usual)
}

test "it takes 30 minutes of work in all, with the compressor on at both ends of each step" {
  var run = flat_run(minute => minute <= 10 or 100 <= minute <= 120)
  expect is_stuck(run, usual)
  run[120].time -= 1
  expect not is_stuck(run, usual)
}

test "work needs air that's 5 degrees warmer at both ends, as the readings are written" {
  (tank, air) = each((4.0, 9.0), (3.2, 8.2), (3.12, 8.12))
  var run = flat_run(minute => minute <= 30).map(sample => Sample { ..sample, tank, air })
  expect is_stuck(run, usual)
  run[each(0, 30)].air -= 0.001
  expect not is_stuck(run, usual)
}

test "a gap doesn't end a run, but isn't work" {
  run = flat_run(minute => minute <= 30)
  expect is_stuck(run[..31] + run[180..], usual)
  expect is_stuck(run[..1] + run[15..], usual)
  expect not is_stuck(run[..1] + run[16..], usual)
}

test "the smallest change in the reading ends a run, and its work isn't carried over" {
  working = flat_run(_ => true)[..180]
  resting = flat_run(_ => false).map(sample => Sample { ..sample, time: sample.time + 3 * 3600 })
  expect is_stuck(working + resting, usual)
  expect not is_stuck(working + resting.map(sample => Sample { ..sample, tank: 4.000_001 }), usual)
}

// ---- Whole logs ----

test "a stuck probe isn't taken for weak cooling" {
  samples = with_reading(Village {}.samples(), :tank, 4.0, 0h, 24h)
  expect verdicts(samples) == [:undetermined(:stuck_tank_probe)]
}

test "a probe that only flickers in its last digit isn't taken for weak cooling" {
  var samples = Village {}.samples()
  for i in 0..samples.size { samples[i].tank = 4.0 + 0.01 * F64(i % 2) }
  expect verdicts(samples) == [:undetermined(:implausible)]
}

test "in many villages, a dead probe that flickers at random gets nothing blamed" {
  for seed in 0..200 {
    var rng = random.new(seed), samples = Village { ..varied_village(seed), days: 1 }.samples()
    for edit sample in samples {
      sample.tank = if rng.chance(0.5) { 4.0625 } else { 4.0 }
    }

    expect verdicts(samples) is [:undetermined(_)]
  }
}

test "a probe that sticks at any hour until the evening's milk gets no sound part blamed" {
  samples = Village { step_seconds: each(60, 600), mean_air: each(24.0, 40.0) }.samples()
  expect verdicts(with_held(samples, :tank, 1h * each(0..=17), 24h)) is [:undetermined(_)]
}

test "a day with a stuck probe keeps its estimate and predictions" {
  report = report_on(with_held(Village {}.samples(), :tank, 8h, 24h))
  expect report.days[0].verdict == :undetermined(:stuck_tank_probe)
  expect report.days[0].estimate is not none
  for stretch in report.stretches {
    expect report.predicted_celsius[stretch.first].is_finite() == (stretch.activity == :quiet)
  }
}

test "unreadable samples don't end a flat run or its work, and don't lengthen it" {
  var samples = with_reading(Village {}.samples(), :tank, 6.01, 6h, 9h)
  (first, last) = (6 * 30, 9 * 30)
  for i in first + 1..last by 2 { (samples[i].tank, samples[i].air) = (85.0, 85.0) }
  expect verdicts(samples) == [:undetermined(:stuck_tank_probe)]

  samples[each(first, last)].liters = F64.nan()
  expect verdicts(samples) == [:healthy]
}

test "a reading that's filled in doesn't end a flat run" {
  var samples = with_held(Village {}.samples(), :tank, 6h, 9h)
  column = each(Column.all)
  for i in 6 * 30 + 1..9 * 30 by 2 { overwrite(edit samples[i], column, F64.nan()) }
  expect verdicts(samples) == [:undetermined(:stuck_tank_probe)]
}

test "midnight ends a flat run" {
  samples = Village { leak: 12.0, mean_air: 40.0, powered: (0.0, 24.0), days: 2 }.samples()
  (from, to, expected) =
    each((22h, 26h, [false, false]), (20h, 26h, [true, false]), (21h, 27h, [false, true]))
  found = verdicts(with_held(samples, :tank, from, to))
  expect found.map(verdict => verdict == :undetermined(:stuck_tank_probe)) == expected
}

test "a stuck tank probe comes after too little time, and before the other sensors" {
  restless = Village { leak: 9.0, cooling: 0.2, powered: (0.0, 24.0) }.samples()
  expect verdicts(with_held(restless, :tank, 0h, 24h)) == [:undetermined(:too_little_off_time)]

  dim = Village { powered: (12.0, 12.75) }.samples()
  expect verdicts(with_held(dim, :tank, 0h, 24h)) == [:undetermined(:too_little_on_time)]

  others_stuck = Village {}.samples().map(sample => Sample { ..sample, air: 30.0, liters: 300.0 })
  expect verdicts(others_stuck) == [:undetermined(:stuck_gauge)]
  expect verdicts(with_held(others_stuck, :tank, 6h, 9h)) == [:undetermined(:stuck_tank_probe)]
}

test "a day says that its tank probe is stuck, even if its verdict is too little time" {
  samples = Village {}.samples()
  settings = Settings { ..usual, min_on_seconds: each(3600, 36_000) }
  expect report_on(with_held(samples, :tank, 8h, 24h), settings).days[0].is_tank_probe_stuck
  expect not report_on(with_held(samples, :watts, 8h, 12h), settings).days[0].is_tank_probe_stuck
}

// ---- A coarse probe ----

test "in many villages, a probe that rounds to 0.5 C gets no wrong verdict, even unannounced" {
  (leak, cooling, truth) = each(chillers)

  logs = List.filled_by(40, seed => {
    Village { ..varied_village(seed), leak, cooling, resolution: 0.5 }.samples()
  })

  announced = logs.flat_map(log => verdicts(log, coarse))
  unannounced = logs.flat_map(log => verdicts(log, usual))
  expect (announced + unannounced).all(verdict => verdict == truth or verdict is :undetermined(_))
  expect announced.count(verdict => verdict == truth) > announced.size / 3
}

test "one step of a coarse probe, in milk that's about as warm as the air, isn't a leak" {
  village = Village { ..varied_village(each(354, 776, 1123, 1395, 1644, 2425)), resolution: 0.5 }
  expect verdicts(village.samples(), coarse).all(verdict => verdict is :healthy | :undetermined(_))
}

test "a coarse probe that takes no step in any short spell isn't weak cooling" {
  village = Village { ..varied_village(each(1601, 2206)), resolution: 0.5, days: 1 }
  expect verdicts(village.samples()) is [:undetermined(_)]
}

test "one odd reading a day from a coarse probe doesn't get a leak called healthy" {
  var samples = Village { ..varied_village(27), leak: 7.0, resolution: 0.5 }.samples()
  for hour in [2, 26, 50] {
    at = samples.partition_point(sample => sample.time < new_year + 3600 * hour)
    samples[at].tank += 0.01
  }

  expect not verdicts(samples).has(:healthy)
}

test "with a coarse probe, each fault is still called by its own name" {
  village = Village { resolution: 0.5 }
  expect verdicts(village.samples(), coarse) == [:healthy]
  expect verdicts(Village { ..village, leak: 6.0 }.samples(), coarse) == [:leaking]
  expect verdicts(Village { ..village, cooling: 1.3 }.samples(), coarse) == [:weak_cooling]
  expect verdicts(Village { ..village, leak: 6.0, cooling: 1.3 }.samples(), coarse)
    == [:leaking_and_weak]
}
