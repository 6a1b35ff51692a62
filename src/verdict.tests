import ./fixtures { roughly, round_limits }

const just_enough = QuietTimes { on_seconds: 3600, off_seconds: 7200 }

fn verdict_for(leak: F64, cooling: F64) -> Verdict {
  judge(just_enough, none, roughly(leak, cooling), round_limits)
}

test verdict_for {
  4.0, 2.0             => :healthy
  5.5, 1.75            => :healthy
  6.6, 2.0             => :leaking
  6.6, 1.5             => :leaking
  4.0, 1.2             => :weak_cooling
  6.0, 0.0             => :weak_cooling
  6.6, 1.2             => :leaking_and_weak
  6.5, 2.0             => :undetermined(:too_close_to_call)
  5.6, 2.0             => :undetermined(:too_close_to_call)
  4.0, 1.25            => :undetermined(:too_close_to_call)
  4.0, 1.7             => :undetermined(:too_close_to_call)
  F64.nan(), F64.nan() => :undetermined(:too_close_to_call)
  0.0, 0.0             => :undetermined(:implausible)
  1.3, 0.0             => :undetermined(:implausible)
  1.4, 0.0             => :weak_cooling
  20.0, 10.0           => :undetermined(:implausible)
}

test "a second too little leaves even a glaring fault undetermined" {
  broken = roughly(30.0, 0.1)
  expect judge(just_enough, none, broken, round_limits) == :leaking_and_weak
  expect judge(QuietTimes { ..just_enough, on_seconds: 3599 }, none, broken, round_limits)
    == :undetermined(:too_little_on_time)
  expect judge(QuietTimes { ..just_enough, off_seconds: 7199 }, none, broken, round_limits)
    == :undetermined(:too_little_off_time)
}

test "a fit that's missing or poor blames nothing" {
  expect judge(just_enough, none, none, round_limits) == :undetermined(:poor_fit)

  poor = Estimate { ..roughly(30.0, 0.1), misfit: each(0.31, F64.nan()) }
  expect judge(just_enough, none, poor, round_limits) == :undetermined(:poor_fit)
}

test "a gauge that reads four times the milk isn't a leak, though the cooling's range is wide" {
  var estimate = roughly(16.0, 8.0)
  estimate.cooling.low = 5.0
  expect judge(just_enough, none, estimate, round_limits) == :undetermined(:implausible)
}
