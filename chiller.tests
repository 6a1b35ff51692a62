// Tests of the whole library. Those about one sensor, filled-in readings or repeated lines are
// beside that module, in src.

import random
import ./src/damage { overwrite }
import ./src/fixtures { flickering_log, usual }
import ./src/readings { Column, Sample }
import ./src/reports { report_on, verdicts }
import ./src/verdict { Verdict }
import ./src/village { Village, chillers, new_year, varied_village }

// ---- Settings ----

test "the default limits and times stay as they are" {
  expect default_settings(3.0, 2.2) == usual
  expect usual.max_leak_ratio == 1.5 and usual.min_cooling_ratio == 0.7
  expect usual.min_on_seconds == 3600 and usual.min_off_seconds == 2 * 3600
  expect usual.settle_seconds == 15 * 60 and usual.max_step_seconds == 15 * 60
}

test "the default settings for findings stay as they are" {
  expect usual.warm_celsius == 10.0 and usual.long_warm_seconds == 8 * 3600
  expect usual.confirm_days == 3 and usual.clear_days == 2
}

// ---- Days and predictions ----

test "a day that's missing from the log is still reported, and the others are judged apart" {
  later = Village { leak: 6.0 }.samples()
    .map(sample => Sample { ..sample, time: sample.time + 2 * 86_400 })
  days = report_on(Village {}.samples() + later).days
  expect days.map(day => day.start - new_year) == [0, 86_400, 2 * 86_400]
  expect days.map(day => day.verdict) == [:healthy, :undetermined(:too_little_on_time), :leaking]
  expect days[1].first_stretch == days[1].end_stretch
}

test "each day has its own quiet time and warm time, with or without a verdict" {
  warm = flickering_log(15, 9)
    .map(sample => Sample { ..sample, time: sample.time + 2 * 86_400, tank: 20.0, watts: 0.0 })
  days = report_on(flickering_log(15, 8) + warm).days
  expect days.map(day => day.quiet_seconds) == [8 * 3600, 0, 9 * 3600]
  expect days.map(day => day.warm_seconds) == [0, 0, 9 * 3600]
}

test "a day without sun is undetermined, however badly the tank leaks" {
  dark = Village { leak: 9.0, powered: (12.0, 12.5) }
  expect verdicts(dark.samples()) == [:undetermined(:too_little_on_time)]
}

test "a compressor that never rests leaves the day undetermined" {
  failing = Village { leak: 9.0, cooling: 0.2, powered: (0.0, 24.0) }
  expect verdicts(failing.samples()) == [:undetermined(:too_little_off_time)]
}

test "predictions follow the tank through each fitted stretch, and there are no others" {
  dark = Village { powered: (0.0, 0.0) }.samples()
    .map(sample => Sample { ..sample, time: sample.time + 86_400 })
  samples = Village { leak: 6.0, step_seconds: 60 }.samples() + dark
  report = report_on(samples)
  expect report.days.map(day => day.estimate is not none) == [true, false]

  var errors = List<F64>()
  for index, stretch in report.stretches {
    is_fitted = stretch.activity == :quiet and index < report.days[0].end_stretch
    for i in stretch.first..stretch.end {
      expect report.predicted_celsius[i].is_nan() == not is_fitted
      if is_fitted {
        errors.push((report.predicted_celsius[i] - samples[i].tank).abs())
      }
    }
  }

  // The largest errors come while the probe lags behind a small load that's cooling fast.
  expect errors.size > 1000 and errors.all(error => error < 1.0)
  expect errors.sum() / F64(errors.size) < 0.2
}

// ---- Verdicts, in any weather ----

test "each fault is called by its own name" {
  expect verdicts(Village {}.samples()) == [:healthy]
  expect verdicts(Village { leak: 6.0 }.samples()) == [:leaking]
  expect verdicts(Village { cooling: 1.3 }.samples()) == [:weak_cooling]
  expect verdicts(Village { leak: 6.0, cooling: 1.3 }.samples()) == [:leaking_and_weak]
}

test "a heat wave isn't a fault" {
  expect verdicts(Village { mean_air: 46.0 }.samples()) == [:healthy]
}

test "clouds that stop the compressor between samples aren't taken for weak cooling" {
  village = Village { cloudiness: 0.5, liters: 500.0, step_seconds: each(600, 900), days: 10 }
  expect verdicts(village.samples()).all(verdict => verdict is :healthy | :undetermined(_))
}

test "weak cooling still shows on a cloudy day, if it's logged often enough" {
  village = Village { cloudiness: 0.3, cooling: 1.1, step_seconds: 60 }
  expect verdicts(village.samples()) == [:weak_cooling]
}

fn verdicts_in_many_villages(leak: F64, cooling: F64) -> List<Verdict> {
  List
    .filled_by(40, seed => Village { ..varied_village(seed), leak, cooling })
    .flat_map(village => verdicts(village.samples()))
}

test "in many villages, a part that's sound is never blamed, and most days get the right verdict" {
  (leak, cooling, truth) = each(chillers)

  found = verdicts_in_many_villages(leak, cooling)
  expect found.all(verdict => verdict == truth or verdict is :undetermined(_))

  // By design, weak cooling is often too close to call on a cloudy day with long steps.
  expect found.count(verdict => verdict == truth) > found.size / 2
}

// ---- A leak for part of the day ----

test "in many villages, a leak that some hours show isn't called healthy, or weak cooling" {
  (leak, ajar_leak) = each((3.0, 10.0), (3.0, 20.0), (3.0, 30.0), (6.0, 25.0))
  var shown = 0
  for seed in 0..300 {
    var rng = random.new(seed + 1000)
    hours = rng.between(4, 16)
    from = rng.between(0, 24 - hours)
    ajar = (F64(from), F64(from + hours))
    samples = Village { ..varied_village(seed), leak, ajar, ajar_leak, days: 1 }.samples()
    alone = samples.filter(sample => 0 <= sample.time - new_year - 3600 * from < 3600 * hours)
    if verdicts(alone) == [:leaking] {
      expect verdicts(samples) is [:leaking | :undetermined(_)]
      shown += 1
    }
  }

  expect shown > 75
}

// These hours can't be judged alone, since the compressor has no power in them.
test "a bad leak for any two hours of the night isn't called healthy" {
  from = each(0.0, 0.5, 1.25, 2.0, 3.5, 4.0, 21.0, 21.5, 22.0)
  village = Village {
    ajar: (from, from + 2.0),
    ajar_leak: each(10.0, 20.0),
    liters: each(150.0, 800.0),
    step_seconds: each(60, 600),
  }

  expect verdicts(village.samples()) is [:leaking | :undetermined(_)]
}

// ---- A trickle of warm milk ----

test "warm milk that trickles in all day isn't taken for a leak" {
  village = Village { trickle: each(1.5, 2.5), step_seconds: each(60, 300) }
  expect verdicts(village.samples()) == [:undetermined(:too_close_to_call)]
}

test "a bad leak still shows through a trickle" {
  expect verdicts(Village { trickle: 1.5, leak: 7.0 }.samples()) == [:leaking]
}

test "a brisk trickle of warm milk, read by a working gauge, isn't a leak" {
  village = Village { ..varied_village(142), trickle: 6.0, days: 1 }
  expect verdicts(village.samples()) == [:undetermined(:too_close_to_call)]
}

test "in many villages, no trickle gets a part blamed, however noisy the gauge" {
  (level_noise, level_tolerance) = each((0.5, 5.0), (1.0, 5.0), (1.0, 8.0), (2.0, 15.0))
  found = List
    .filled_by(200, seed => {
      Village { ..varied_village(seed), trickle: 0.04 * F64(seed), level_noise }
    })
    .flat_map(village => report_on(village.samples(), Settings { ..usual, level_tolerance }).days)
  expect found.all(day => day.verdict is :healthy | :undetermined(_))

  // The ranges reach the true figures, and don't merely stay within the limits.
  estimates = found.filter_map(day => day.estimate)
  misses = estimates.count(estimate => estimate.leak.low > 3.0 or estimate.cooling.high < 2.2)
  expect misses < estimates.size / 100
}

// ---- Damaged logs ----

type Spot = Int where 0 <= it < 144

// What a logger or its wiring can do to a day of 144 samples.
type Damage = garble(Spot, Column, F64) | lose(Spot, Spot)

fn damaged_day(damages: [Damage]) -> List<Sample> {
  var samples = Village { step_seconds: 600 }.samples(), lost = Set<Int>()
  for damage in damages {
    match damage {
      :garble(at, column, value) => overwrite(edit samples[at], column, value)
      :lose(from, to) => for at in from..to { lost.add(samples[at].time) }
    }
  }

  samples.filter(sample => not lost.has(sample.time))
}

test "in a damaged log, each prediction is a number, within a day that has an estimate" (
  damages: [Damage],
) {
  report = report_on(damaged_day(damages))
  has_estimate = report.days.any(day => day.estimate is not none)
  for stretch in report.stretches {
    for predicted in report.predicted_celsius[stretch.first..stretch.end] {
      expect predicted.is_finite() == (has_estimate and stretch.activity == :quiet)
    }
  }
}

test "damage to a healthy chiller's log isn't a fault" (damages: [Damage]) {
  expect verdicts(damaged_day(damages)).all(verdict => verdict is :healthy | :undetermined(_))
}

test "a spike in the power reading isn't taken for weak cooling" {
  damages: List<Damage> = [
    :garble(111, :liters, 0.0),
    :garble(120, :watts, 0.0),
    :garble(117, :watts, 7247.0),
  ]
  expect verdicts(damaged_day(damages)) == [:healthy]
}

test "a spike in the power reading is left out, with a reading that's filled in from it" {
  (watts, offset) = (each(2000.0, 7000.0, 65_535.0), each(-1, 1))
  var samples = Village {}.samples()
  for at in 20..samples.size - 1 by 20 {
    (samples[at].watts, samples[at + offset].watts) = (watts, F64.nan())
  }

  report = report_on(samples)
  expect report.stretches.all(stretch => stretch.activity != :unreadable)
  expect report.days[0].verdict == :healthy
}

test "three garbled power readings in a row aren't taken for weak cooling" {
  var samples = Village { ..varied_village(4), days: 2 }.samples()
  first = samples.partition_point(sample => sample.time < new_year + 26 * 3600)
  for edit sample in samples[first..first + 3] { sample.watts = 65_535.0 }
  expect verdicts(samples)[1] == :undetermined(:too_close_to_call)
}

// Readings that are wrong, but not so wrong that a sample is unreadable.
const wrong_readings: List<(Column, F64)> = [
  (:tank, 0.0),
  (:tank, 4.0),
  (:tank, 10.0),
  (:air, -40.0),
  (:air, 0.0),
  (:air, 80.0),
  (:liters, 60.0),
  (:liters, 9999.0),
  (:watts, 0.0),
  (:watts, 700.0),
  (:watts, 2000.0),
  (:watts, 7000.0),
  (:watts, 65_535.0),
]

test "any sensor that's wrong for up to an hour, at any time of day, gets no sound part blamed" {
  (column, value) = each(wrong_readings)
  for liters in [150.0, 800.0] {
    true_log = Village { liters, step_seconds: 300 }.samples()
    for count in [2, 3, 6, 12] {
      for first in 0..true_log.size - count by 3 {
        var samples = copy true_log
        for edit sample in samples[first..first + count] { overwrite(edit sample, column, value) }
        expect verdicts(samples) is [:healthy | :undetermined(_)]
      }
    }
  }
}

// ---- Findings ----

test "a dead compressor leaves the milk warm and the days without a verdict, and blames no part" {
  found = report_on(Village { powered: (0.0, 0.0), days: 8 }.samples()).findings
  expect found.map(finding => (finding.kind, finding.opened))
    == [(:milk_left_warm, 2), (:no_verdict, 6)]
  expect found.all(finding => finding.since == 0 and finding.last_seen == 7)
  expect found.all(finding => finding.cleared is none)
}

test "in many villages, a fortnight's fault is mostly found, and a sound part never is" {
  (leak, cooling, truth) =
    each((7.0, 2.2, FindingKind.leaking), (3.0, 1.1, FindingKind.weak_cooling))
  found = List
    .filled_by(20, seed => Village { ..varied_village(seed), leak, cooling, days: 14 })
    .flat_map(village => report_on(village.samples()).findings)
    .filter(finding => finding.kind is not :milk_left_warm | :no_verdict)
  expect found.all(finding => finding.kind == truth and finding.cleared is none)
  expect found.size > 10
}

test "a compressor that draws its power and removes no heat is found weak, with the milk warm" {
  found = report_on(Village { cooling: 0.0, days: 4 }.samples()).findings
  expect found.map(finding => finding.kind) == [:weak_cooling, :milk_left_warm]
  expect found[0].median is some(cooling) and cooling.abs() < 0.05
}
