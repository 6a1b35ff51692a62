const usual = Settings { healthy_leak: 3.0, healthy_cooling: 2.2 }

// The compressor switches at every step, which makes no difference here.
fn at_temperatures(readings: [F64]) -> List<Sample> {
  List.filled_by(readings.size, i => {
    Sample { time: 60 * i, tank: readings[i], air: 30.0, liters: 100.0, watts: F64(i % 2 * 700) }
  })
}

fn quiet(first: Size, end: Size) -> Stretch { Stretch { first, end, activity: :quiet } }

test "a step is warm only if both of its readings are above the caller's limit" {
  samples = at_temperatures([9.0, 10.0, 10.1, 12.0, 11.0, 10.0, 10.0])
  (warm_celsius, warm_seconds) = each((10.0, 120), (9.0, 300), (-5.0, 360), (11.0, 0))
  expect measure(samples, [quiet(0, 7)], Settings { ..usual, warm_celsius })
    == Warmth { quiet_seconds: 360, warm_seconds }
}

test "only the time inside quiet stretches is quiet or warm" {
  other = Stretch { first: 5, end: 8, activity: each(:pouring, :emptying, :nearly_empty) }
  expect measure(at_temperatures([20.0; 8]), [quiet(0, 2), quiet(2, 3), quiet(3, 5), other], usual)
    == Warmth { quiet_seconds: 120, warm_seconds: 120 }
}
