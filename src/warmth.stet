// Adds up the time for which the milk was left alone, and how much of that it spent warm.

import ./readings { Sample, is_in_order }
import ./settings { Settings }
import ./stretches { Stretch }

pub data Warmth { quiet_seconds: Int, warm_seconds: Int }

pub fn measure(samples: [Sample], stretches: [Stretch], settings: Settings) -> Warmth {
  proved require is_in_order(samples)
  proved require every stretch in stretches { stretch.first < stretch.end <= samples.size }
  proved require every i in 1..stretches.size { stretches[i - 1].end == stretches[i].first }

  var quiet_seconds = 0, warm_seconds = 0
  for stretch in stretches {
    if stretch.activity == :quiet {
      quiet_seconds += samples[stretch.end - 1].time - samples[stretch.first].time
      warm_seconds += warm_seconds_in(samples, stretch, settings)
    }
  }

  Warmth { quiet_seconds, warm_seconds }
}

fn warm_seconds_in(samples: [Sample], stretch: Stretch, settings: Settings) -> Int {
  proved require is_in_order(samples) and stretch.first < stretch.end <= samples.size

  var seconds = 0
  for i in stretch.first + 1..stretch.end {
    (before, after) = (samples[i - 1], samples[i])
    if before.tank > settings.warm_celsius and after.tank > settings.warm_celsius {
      seconds += after.time - before.time
    }
  }

  seconds
}
