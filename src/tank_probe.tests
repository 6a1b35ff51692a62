import ./fixtures { usual }

// Three hours of one tank reading, a minute apart, with the compressor on in the chosen minutes.
fn flat_run(is_on: fn(Int) -> Bool) -> List<Sample> {
  List.filled_by(181, minute => {
    watts = if is_on(minute) { 50.0 } else { 49.0 }
    Sample { time: 60 * minute, tank: 4.0, air: 30.0, liters: 100.0, watts }
  })
}

test "it takes 3 hours from the first sample to the last" {
  var run = flat_run(_ => true)
  expect is_stuck(run, usual)
  run[0].time = 1
  expect not is_stuck(run, usual)
  expect not is_stuck([], usual)
}

test "it takes 30 minutes of work in all, with the compressor on at both ends of each step" {
  var run = flat_run(minute => minute <= 10 or 100 <= minute <= 120)
  expect is_stuck(run, usual)
  run[120].time -= 1
  expect not is_stuck(run, usual)
}

test "work needs air that's 5 degrees warmer at both ends, as the readings are written" {
  (tank, air) = each((4.0, 9.0), (3.2, 8.2), (3.12, 8.12))
  var run = flat_run(minute => minute <= 30).map(sample => Sample { ..sample, tank, air })
  expect is_stuck(run, usual)
  run[each(0, 30)].air -= 0.001
  expect not is_stuck(run, usual)
}

test "a gap doesn't end a run, but isn't work" {
  run = flat_run(minute => minute <= 30)
  expect is_stuck(run[..31] + run[180..], usual)
  expect is_stuck(run[..1] + run[15..], usual)
  expect not is_stuck(run[..1] + run[16..], usual)
}

test "the smallest change in the reading ends a run, and its work isn't carried over" {
  working = flat_run(_ => true)[..180]
  resting = flat_run(_ => false).map(sample => Sample { ..sample, time: sample.time + 3 * 3600 })
  expect is_stuck(working + resting, usual)
  expect not is_stuck(working + resting.map(sample => Sample { ..sample, tank: 4.000_001 }), usual)
}
