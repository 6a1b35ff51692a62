// Adds up the time that the compressor spent on and off in quiet stretches.

import ./model
import ./readings { Sample, is_in_order }
import ./settings { Settings }
import ./stretches { Stretch }

// The time between two samples counts only if they agree about the compressor.
pub data Duty { on_seconds: Int, off_seconds: Int }

// The time in quiet stretches for which the compressor was on, or else off.
pub spec fn quiet_seconds(
  samples: [Sample],
  stretches: [Stretch],
  is_on: Bool,
  settings: Settings,
) -> Int {
  stretches.sum(stretch => {
    if stretch.activity == :quiet {
      steady_seconds(samples, stretch.first, stretch.end, is_on, settings)
    } else {
      0
    }
  })
}

spec fn steady_seconds(
  samples: [Sample],
  from: Int,
  to: Int,
  is_on: Bool,
  settings: Settings,
) -> Int {
  if not 0 <= from < to - 1 < samples.size { return 0 }

  (before, after) = (samples[to - 2], samples[to - 1])
  is_steady = (before.watts >= settings.running_watts) == is_on
    and (after.watts >= settings.running_watts) == is_on
  step = if is_steady { after.time - before.time } else { 0 }
  steady_seconds(samples, from, to - 1, is_on, settings) + step
}

pub fn measure(samples: [Sample], stretches: [Stretch], settings: Settings) -> Duty {
  proved require is_in_order(samples)
  proved require every stretch in stretches { stretch.first < stretch.end <= samples.size }
  proved require every i in 1..stretches.size { stretches[i - 1].end == stretches[i].first }

  claim result.on_seconds == quiet_seconds(samples, stretches, true, settings)
  claim result.off_seconds == quiet_seconds(samples, stretches, false, settings)

  var on_seconds = 0, off_seconds = 0
  for at, stretch in stretches {
    invariant on_seconds == quiet_seconds(samples, stretches[..at], true, settings)
    invariant off_seconds == quiet_seconds(samples, stretches[..at], false, settings)
    invariant on_seconds >= 0 and off_seconds >= 0
    invariant on_seconds + off_seconds
      <= if at == 0 { 0 } else { samples[stretches[at - 1].end - 1].time }

    if stretch.activity == :quiet {
      duty = measure_stretch(samples, stretch, settings)
      on_seconds += duty.on_seconds
      off_seconds += duty.off_seconds
    }
  }

  Duty { on_seconds, off_seconds }
}

fn measure_stretch(samples: [Sample], stretch: Stretch, settings: Settings) -> Duty {
  proved require is_in_order(samples) and stretch.first < stretch.end <= samples.size

  claim result.on_seconds == steady_seconds(samples, stretch.first, stretch.end, true, settings)
  claim result.off_seconds == steady_seconds(samples, stretch.first, stretch.end, false, settings)
  claim result.on_seconds >= 0 and result.off_seconds >= 0
  claim result.on_seconds + result.off_seconds
    <= samples[stretch.end - 1].time - samples[stretch.first].time

  var on_seconds = 0, off_seconds = 0
  for i in stretch.first + 1..stretch.end {
    invariant on_seconds == steady_seconds(samples, stretch.first, i, true, settings)
    invariant off_seconds == steady_seconds(samples, stretch.first, i, false, settings)
    invariant on_seconds >= 0 and off_seconds >= 0
    invariant on_seconds + off_seconds <= samples[i - 1].time - samples[stretch.first].time

    is_on = model.is_running(samples[i], settings)
    if is_on != model.is_running(samples[i - 1], settings) { continue }

    step = samples[i].time - samples[i - 1].time
    if is_on { on_seconds += step } else { off_seconds += step }
  }

  Duty { on_seconds, off_seconds }
}
