// Adds up the time in quiet stretches, and how much of it had the compressor on, the compressor off
// and the milk warm.

import ./model
import ./readings { Sample, is_in_order }
import ./settings { Settings }
import ./stretches { Stretch }

// The time between two samples counts as on, off or warm only if both of them are.
pub data QuietTimes {
  quiet_seconds: Int = 0,
  on_seconds: Int = 0,
  off_seconds: Int = 0,
  warm_seconds: Int = 0,
}

// Whether these are the times of the quiet ones among `stretches`.
pub spec fn QuietTimes.are_those_of(
  self,
  stretches: [Stretch],
  samples: [Sample],
  settings: Settings,
) -> Bool {
  @quiet_seconds == quiet_time(samples, stretches)
    and @on_seconds == time_on_or_off(samples, stretches, true, settings)
    and @off_seconds == time_on_or_off(samples, stretches, false, settings)
    and @warm_seconds == time_above(settings.warm_celsius, samples, stretches)
}

// The time from the first sample of each quiet stretch to its last.
spec fn quiet_time(samples: [Sample], stretches: [Stretch]) -> Int {
  stretches.sum(stretch => {
    if stretch.activity == :quiet and stretch.first < stretch.end <= samples.size {
      samples[stretch.end - 1].time - samples[stretch.first].time
    } else {
      0
    }
  })
}

// The time in quiet stretches for which the compressor was on, or else off.
spec fn time_on_or_off(
  samples: [Sample],
  stretches: [Stretch],
  is_on: Bool,
  settings: Settings,
) -> Int {
  stretches.sum(stretch => {
    if stretch.activity == :quiet {
      steady_seconds(samples, stretch.first, stretch.end, is_on, settings)
    } else {
      0
    }
  })
}

spec fn steady_seconds(
  samples: [Sample],
  from: Int,
  to: Int,
  is_on: Bool,
  settings: Settings,
) -> Int {
  if not 0 <= from < to - 1 < samples.size { return 0 }

  (before, after) = (samples[to - 2], samples[to - 1])
  is_steady = (before.watts >= settings.running_watts) == is_on
    and (after.watts >= settings.running_watts) == is_on
  step = if is_steady { after.time - before.time } else { 0 }
  steady_seconds(samples, from, to - 1, is_on, settings) + step
}

// The time between neighbors in quiet stretches whose tank readings are both above `celsius`.
spec fn time_above(celsius: F64, samples: [Sample], stretches: [Stretch]) -> Int {
  stretches.sum(stretch => {
    if stretch.activity == :quiet {
      steps_above(celsius, samples, stretch.first, stretch.end)
    } else {
      0
    }
  })
}

spec fn steps_above(celsius: F64, samples: [Sample], from: Int, to: Int) -> Int {
  if not 0 <= from < to - 1 < samples.size { return 0 }

  (before, after) = (samples[to - 2], samples[to - 1])
  step = if before.tank > celsius and after.tank > celsius { after.time - before.time } else { 0 }
  steps_above(celsius, samples, from, to - 1) + step
}

pub fn measure(samples: [Sample], stretches: [Stretch], settings: Settings) -> QuietTimes {
  proved require is_in_order(samples)
  proved require every stretch in stretches { stretch.first < stretch.end <= samples.size }
  proved require every i in 1..stretches.size { stretches[i - 1].end == stretches[i].first }

  claim result.are_those_of(stretches, samples, settings)

  var total = QuietTimes {}
  for at, stretch in stretches {
    invariant total.are_those_of(stretches[..at], samples, settings)
    invariant total.fit_in(if at == 0 { 0 } else { samples[stretches[at - 1].end - 1].time })

    if stretch.activity == :quiet {
      own = measure_stretch(samples, stretch.first, stretch.end, settings)
      total.quiet_seconds += own.quiet_seconds
      total.on_seconds += own.on_seconds
      total.off_seconds += own.off_seconds
      total.warm_seconds += own.warm_seconds
    }
  }

  total
}

fn measure_stretch(samples: [Sample], first: Size, end: Size, settings: Settings) -> QuietTimes {
  proved require is_in_order(samples) and first < end <= samples.size

  claim result.quiet_seconds == samples[end - 1].time - samples[first].time
  claim result.on_seconds == steady_seconds(samples, first, end, true, settings)
  claim result.off_seconds == steady_seconds(samples, first, end, false, settings)
  claim result.warm_seconds == steps_above(settings.warm_celsius, samples, first, end)
  claim result.fit_in(result.quiet_seconds)

  var times = QuietTimes {}
  for i in first + 1..end {
    invariant times.quiet_seconds == samples[i - 1].time - samples[first].time
    invariant times.on_seconds == steady_seconds(samples, first, i, true, settings)
    invariant times.off_seconds == steady_seconds(samples, first, i, false, settings)
    invariant times.warm_seconds == steps_above(settings.warm_celsius, samples, first, i)
    invariant times.fit_in(times.quiet_seconds)

    (before, after) = (samples[i - 1], samples[i])
    step = after.time - before.time
    times.quiet_seconds += step

    is_on = model.is_running(after, settings)
    if is_on == model.is_running(before, settings) {
      if is_on { times.on_seconds += step } else { times.off_seconds += step }
    }

    if before.tank > settings.warm_celsius and after.tank > settings.warm_celsius {
      times.warm_seconds += step
    }
  }

  times
}

// Whether the times could have passed within this many seconds. That keeps their sums in range.
spec fn QuietTimes.fit_in(self, seconds: Int) -> Bool {
  @on_seconds >= 0
    and @off_seconds >= 0
    and @on_seconds + @off_seconds <= @quiet_seconds
    and 0 <= @warm_seconds <= @quiet_seconds <= seconds
}
