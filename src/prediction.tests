import ./fit { Measurement }
import ./fixtures { usual }

fn with_leak(leak: F64) -> Estimate {
  Estimate {
    leak: Measurement { value: leak, low: leak, high: leak },
    cooling: Measurement { value: 2.0, low: 2.0, high: 2.0 },
    misfit: 0.0,
  }
}

// The tank's temperature after an hour from 10 C, in air at 32 C, if a degree takes 360 kJ.
fn after_an_hour(leak: F64, watts: F64) -> F64 {
  before = Sample { time: 0, tank: 99.0, air: 32.0, liters: 100.0, watts }
  step(10.0, before, Sample { ..before, time: 3600 }, 360_000.0, with_leak(leak), usual)
}

test "without a leak, cooling is a straight line" {
  expect after_an_hour(0.0, 0.0) == 10.0
  expect after_an_hour(0.0, 300.0).is_near(4.0, 1e-12)
}

test "a leak draws the tank toward the air, and never past it" {
  expect after_an_hour(100.0, 0.0).is_near(32.0 - 22.0 * (-1.0).exp(), 1e-12)
  expect after_an_hour(1e6, 0.0).is_near(32.0, 1e-12)
}

test "a step takes the air and the power at their means" {
  before = Sample { time: 0, tank: 99.0, air: 32.0, liters: 100.0, watts: 600.0 }
  after = Sample { time: 3600, tank: 99.0, air: 40.0, liters: 100.0, watts: 0.0 }

  // The tank heads for 30 C, where a leak from air at 36 C makes up for 300 W of power.
  expect step(10.0, before, after, 360_000.0, with_leak(100.0), usual)
    .is_near(30.0 - 20.0 * (-1.0).exp(), 1e-12)
}
