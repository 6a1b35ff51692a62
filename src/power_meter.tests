import ./damage { overwrite, with_held, with_reading }
import ./fixtures { usual }
import ./readings { Column }
import ./reports { report_on, verdicts }
import ./village { Village, varied_village }

// ---- The rule ----

// A log that starts at 50 W. The reading rises at each `x`, repeats at each `.`, repeats across a
// gap at each `_`, rises across one at each `/`, and drops to standby at each `o`.
fn log_of(steps: Str, step_seconds: Int) -> List<Sample> {
  var sample = Sample { time: 0, tank: 4.0, air: 30.0, liters: 100.0, watts: 50.0 }
  var samples: List<Sample> = [sample]
  for step in steps.bytes {
    sample.time += if step is '_' | '/' { 901 } else { step_seconds }
    if step is 'x' | '/' { sample.watts = max(sample.watts, 50.0) + 0.000_001 }
    if step == 'o' {
      sample.watts = if sample.watts == 49.0 { 48.0 } else { 49.0 }
    }

    samples.push(sample)
  }

  samples
}

fn is_stuck_meter(steps: Str, step_seconds: Int) -> Bool {
  is_stuck(log_of(steps, step_seconds), usual)
}

test "a standstill takes both 6 on steps and 30 minutes" {
  expect is_stuck_meter(each("xxxxxx......", "xxx......xxx", "......xxxxxx"), 300)
  expect not is_stuck_meter("xxxxxx......", 299)
  expect not is_stuck_meter("xxxxxx.....", 900)
  expect not is_stuck([], usual)
}

test "the smallest change ends a run, and its on steps aren't carried over" {
  expect not is_stuck_meter("x".repeat(50) + ".....x.....", 300)
}

test "a gap doesn't end a run, but adds neither a step nor time" {
  expect is_stuck_meter("xxxxxx..._...", 300)
  expect not is_stuck_meter("xxxxxx..._..", 900)
  expect not is_stuck_meter("xxxxxx..._...", 299)
}

test "a steady standby reading is no standstill, and doesn't hide one" {
  expect not is_stuck_meter("xxxxxxo......", 300)
  expect is_stuck_meter("xxxxxx......o......", 300)
}

test "it takes 6 changes, with no gap and the compressor on at both ends" {
  expect not is_stuck_meter("xxxxx......" + each("", "/", "o", "oo", "ox"), 300)
  expect is_stuck_meter("xxxxx......x", 300)
}

test "the reading has to change in four fifths of the other on steps" {
  expect is_stuck_meter("xxx.xxx.xx......", 300)
  expect not is_stuck_meter("xxx.xxx.x......", 300)
  expect is_stuck_meter("xxxx.".repeat(19) + ".xxxx......", 300)
  expect not is_stuck_meter("xxxx.".repeat(19) + ".xxx......", 300)
}

test "one standstill never hides another, and the steps between them are changes" {
  expect is_stuck_meter("xxxxx" + "......x".repeat(each(1..10)), 300)
  expect is_stuck_meter("......x".repeat(6) + "......", 300)
}

test "the caller's settings say what's a gap, and when the compressor is on" {
  samples = log_of("xxxxxx......", 1800)
  slow = Settings { ..usual, max_step_seconds: 1800 }
  expect is_stuck(samples, slow)
  expect not is_stuck(samples, Settings { ..slow, max_step_seconds: 1799 })
  expect not is_stuck(samples, Settings { ..slow, running_watts: 51.0 })
}

// ---- Whole logs ----

test "a stuck power meter isn't taken for weak cooling" {
  samples = Village { ..varied_village(6), days: 1 }.samples()
  expect verdicts(with_held(samples, :watts, 9h, 13h)) == [:undetermined(:stuck_power_meter)]
}

test "in many villages, a meter that sticks at any hour gets nothing blamed, if it's been lively" {
  samples = Village { ..varied_village(each(0..40)), days: 1 }.samples()
  for from_hour in 0..24 {
    for hours in [1, 4, 24] {
      held = with_held(samples, :watts, 1h * from_hour, 1h * (from_hour + hours))
      var changes = 0
      for i in 1..held.size {
        (before, after) = (held[i - 1].watts, held[i].watts)
        if before >= 50.0 and after >= 50.0 and before != after { changes += 1 }
      }

      // README.md's limit is that a meter with fewer changes is believed.
      if changes >= 6 { expect verdicts(held) is [:healthy | :undetermined(_)] }
    }
  }
}

test "in many villages, a working meter isn't called stuck, however it rounds" {
  step = each(1.0, 5.0, 20.0, 100.0)
  samples = varied_village(each(0..40))
    .samples()
    .map(sample => Sample { ..sample, watts: (sample.watts / step).round() * step })
  expect not verdicts(samples).has(:undetermined(:stuck_power_meter))
}

test "a day with a stuck meter keeps its estimate and predictions" {
  report = report_on(with_held(Village {}.samples(), :watts, 8h, 12h))
  expect report.days[0].verdict == :undetermined(:stuck_power_meter)
  expect report.days[0].estimate is not none
  for stretch in report.stretches {
    expect report.predicted_celsius[stretch.first].is_finite() == (stretch.activity == :quiet)
  }
}

test "a meter's standstill counts during a pouring, and unreadable samples don't end it" {
  var samples = with_reading(Village {}.samples(), :watts, 700.0, 7h + 20m, 7h + 50m)
  (first, last) = (7 * 30 + 10, 7 * 30 + 25)
  for edit sample in samples[first + 7..first + 9] { sample.watts = F64.nan() }
  report = report_on(samples)
  expect report.stretches.all(stretch => {
    stretch.activity != :quiet or stretch.end <= first or last < stretch.first
  })

  expect report.days[0].verdict == :undetermined(:stuck_power_meter)

  // The run's end still counts if it's filled in, and doesn't if it's unreadable.
  end = each(first, last)
  samples[end].tank = 85.0
  expect verdicts(samples) == [:undetermined(:stuck_power_meter)]

  samples[end].air = 85.0
  expect verdicts(samples) == [:healthy]
}

test "a reading that's filled in doesn't end a meter's standstill" {
  var samples = with_held(Village {}.samples(), :watts, 8h, 12h)
  column = each(Column.all)
  for i in 8 * 30 + 1..12 * 30 by 2 { overwrite(edit samples[i], column, F64.nan()) }
  expect verdicts(samples) == [:undetermined(:stuck_power_meter)]
}

test "midnight ends a meter's standstill" {
  samples = Village { leak: 12.0, mean_air: 40.0, powered: (0.0, 24.0), days: 2 }.samples()
  (before, after, expected) =
    each((30m, 28m, [false, false]), (32m, 28m, [true, false]), (30m, 30m, [false, true]))
  found = verdicts(with_reading(samples, :watts, 700.0, 24h - before, 24h + after))
  expect found.map(verdict => verdict == :undetermined(:stuck_power_meter)) == expected
}

test "a stuck power meter comes after too little time and the other sensors" {
  restless = Village { leak: 9.0, cooling: 0.2, powered: (0.0, 24.0) }.samples()
  expect verdicts(with_held(restless, :watts, 8h, 12h)) == [:undetermined(:too_little_off_time)]

  held = with_held(Village {}.samples(), :watts, 8h, 12h)
  expect verdicts(held, Settings { ..usual, min_on_seconds: 12 * 3600 })
    == [:undetermined(:too_little_on_time)]
  expect verdicts(with_held(held, :tank, 6h, 9h)) == [:undetermined(:stuck_tank_probe)]
  expect verdicts(with_reading(held, :liters, 300.0, 0h, 24h)) == [:undetermined(:stuck_gauge)]
  expect verdicts(with_reading(held, :air, 30.0, 0h, 24h)) == [:undetermined(:stuck_air_probe)]
}
