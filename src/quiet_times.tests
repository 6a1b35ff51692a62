import ./fixtures { quiet, usual }

fn at_powers(powers: [F64]) -> List<Sample> {
  List.filled_by(powers.size, i => {
    Sample { time: 60 * i, tank: 4.0, air: 30.0, liters: 100.0, watts: powers[i] }
  })
}

test "standby power is off, and a step in which the compressor switched is neither" {
  samples = at_powers([0.0, 49.0, 50.0, 600.0, 600.0, 0.0])
  expect measure(samples, [quiet(0, 6)], usual)
    == QuietTimes { quiet_seconds: 300, on_seconds: 120, off_seconds: 60 }
}

test "only the time inside quiet stretches counts" {
  stretches = [quiet(0, 2), quiet(2, 4), Stretch { first: 4, end: 7, activity: :pouring }]
  expect measure(at_powers([600.0; 7]), stretches, usual)
    == QuietTimes { quiet_seconds: 120, on_seconds: 120, off_seconds: 0 }
}

// The compressor switches at every step, so there's no time on or off.
fn at_temperatures(readings: [F64]) -> List<Sample> {
  List.filled_by(readings.size, i => {
    Sample { time: 60 * i, tank: readings[i], air: 30.0, liters: 100.0, watts: F64(i % 2 * 700) }
  })
}

test "a step is warm only if both of its readings are above the caller's limit" {
  samples = at_temperatures([9.0, 10.0, 10.1, 12.0, 11.0, 10.0, 10.0])
  (warm_celsius, warm_seconds) = each((10.0, 120), (9.0, 300), (-5.0, 360), (11.0, 0))
  expect measure(samples, [quiet(0, 7)], Settings { ..usual, warm_celsius })
    == QuietTimes { quiet_seconds: 360, warm_seconds }
}

test "only the time inside quiet stretches is quiet or warm" {
  other = Stretch { first: 5, end: 8, activity: each(:pouring, :emptying, :nearly_empty) }
  expect measure(at_temperatures([20.0; 8]), [quiet(0, 2), quiet(2, 3), quiet(3, 5), other], usual)
    == QuietTimes { quiet_seconds: 120, warm_seconds: 120 }
}
