// Adds up the time for which the milk was left alone, and how much of that it spent warm.

import ./readings { Sample, is_in_order }
import ./settings { Settings }
import ./stretches { Stretch }

pub data Warmth { quiet_seconds: Int, warm_seconds: Int }

// The time from the first sample of each quiet stretch to its last.
pub spec fn quiet_time(samples: [Sample], stretches: [Stretch]) -> Int {
  stretches.sum(stretch => {
    if stretch.activity == :quiet and stretch.first < stretch.end <= samples.size {
      samples[stretch.end - 1].time - samples[stretch.first].time
    } else {
      0
    }
  })
}

// The time between neighbors in quiet stretches whose tank readings are both above `celsius`.
pub spec fn time_above(celsius: F64, samples: [Sample], stretches: [Stretch]) -> Int {
  stretches.sum(stretch => {
    if stretch.activity == :quiet {
      steps_above(celsius, samples, stretch.first, stretch.end)
    } else {
      0
    }
  })
}

spec fn steps_above(celsius: F64, samples: [Sample], from: Int, to: Int) -> Int {
  if not 0 <= from < to - 1 < samples.size { return 0 }

  (before, after) = (samples[to - 2], samples[to - 1])
  step = if before.tank > celsius and after.tank > celsius { after.time - before.time } else { 0 }
  steps_above(celsius, samples, from, to - 1) + step
}

pub fn measure(samples: [Sample], stretches: [Stretch], settings: Settings) -> Warmth {
  proved require is_in_order(samples)
  proved require every stretch in stretches { stretch.first < stretch.end <= samples.size }
  proved require every i in 1..stretches.size { stretches[i - 1].end == stretches[i].first }

  claim result.quiet_seconds == quiet_time(samples, stretches)
  claim result.warm_seconds == time_above(settings.warm_celsius, samples, stretches)

  var quiet_seconds = 0, warm_seconds = 0
  for at, stretch in stretches {
    invariant quiet_seconds == quiet_time(samples, stretches[..at])
    invariant warm_seconds == time_above(settings.warm_celsius, samples, stretches[..at])
    invariant 0 <= warm_seconds <= quiet_seconds
    invariant quiet_seconds <= if at == 0 { 0 } else { samples[stretches[at - 1].end - 1].time }

    if stretch.activity == :quiet {
      quiet_seconds += samples[stretch.end - 1].time - samples[stretch.first].time
      warm_seconds += warm_seconds_in(samples, stretch, settings)
    }
  }

  Warmth { quiet_seconds, warm_seconds }
}

fn warm_seconds_in(samples: [Sample], stretch: Stretch, settings: Settings) -> Int {
  proved require is_in_order(samples) and stretch.first < stretch.end <= samples.size

  claim result == steps_above(settings.warm_celsius, samples, stretch.first, stretch.end)
  claim 0 <= result <= samples[stretch.end - 1].time - samples[stretch.first].time

  var seconds = 0
  for i in stretch.first + 1..stretch.end {
    invariant seconds == steps_above(settings.warm_celsius, samples, stretch.first, i)

    (before, after) = (samples[i - 1], samples[i])
    if before.tank > settings.warm_celsius and after.tank > settings.warm_celsius {
      seconds += after.time - before.time
    }
  }

  seconds
}
