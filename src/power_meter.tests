import ./fixtures { usual }

// A log that starts at 50 W. The reading rises at each `x`, repeats at each `.`, repeats across a
// gap at each `_`, rises across one at each `/`, and drops to standby at each `o`.
fn log_of(steps: Str, step_seconds: Int) -> List<Sample> {
  var sample = Sample { time: 0, tank: 4.0, air: 30.0, liters: 100.0, watts: 50.0 }
  var samples: List<Sample> = [sample]
  for step in steps.bytes {
    sample.time += if step is '_' | '/' { 901 } else { step_seconds }
    if step is 'x' | '/' { sample.watts = max(sample.watts, 50.0) + 0.000_001 }
    if step == 'o' {
      sample.watts = if sample.watts == 49.0 { 48.0 } else { 49.0 }
    }

    samples.push(sample)
  }

  samples
}

fn is_stuck_meter(steps: Str, step_seconds: Int) -> Bool {
  is_stuck(log_of(steps, step_seconds), usual)
}

test "a standstill takes both 6 on steps and 30 minutes" {
  expect is_stuck_meter(each("xxxxxx......", "xxx......xxx", "......xxxxxx"), 300)
  expect not is_stuck_meter("xxxxxx......", 299)
  expect not is_stuck_meter("xxxxxx.....", 900)
  expect not is_stuck([], usual)
}

test "the smallest change ends a run, and its on steps aren't carried over" {
  expect not is_stuck_meter("x".repeat(50) + ".....x.....", 300)
}

test "a gap doesn't end a run, but adds neither a step nor time" {
  expect is_stuck_meter("xxxxxx..._...", 300)
  expect not is_stuck_meter("xxxxxx..._..", 900)
  expect not is_stuck_meter("xxxxxx..._...", 299)
}

test "a steady standby reading is no standstill, and doesn't hide one" {
  expect not is_stuck_meter("xxxxxxo......", 300)
  expect is_stuck_meter("xxxxxx......o......", 300)
}

test "it takes 6 changes, with no gap and the compressor on at both ends" {
  expect not is_stuck_meter("xxxxx......" + each("", "/", "o", "oo", "ox"), 300)
  expect is_stuck_meter("xxxxx......x", 300)
}

test "the reading has to change in four fifths of the other on steps" {
  expect is_stuck_meter("xxx.xxx.xx......", 300)
  expect not is_stuck_meter("xxx.xxx.x......", 300)
  expect is_stuck_meter("xxxx.".repeat(19) + ".xxxx......", 300)
  expect not is_stuck_meter("xxxx.".repeat(19) + ".xxx......", 300)
}

test "one standstill never hides another, and the steps between them are changes" {
  expect is_stuck_meter("xxxxx" + "......x".repeat(each(1..10)), 300)
  expect is_stuck_meter("......x".repeat(6) + "......", 300)
}

test "the caller's settings say what's a gap, and when the compressor is on" {
  samples = log_of("xxxxxx......", 1800)
  slow = Settings { ..usual, max_step_seconds: 1800 }
  expect is_stuck(samples, slow)
  expect not is_stuck(samples, Settings { ..slow, max_step_seconds: 1799 })
  expect not is_stuck(samples, Settings { ..slow, running_watts: 51.0 })
}
