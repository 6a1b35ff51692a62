// Decides whether the air probe is stuck. Weather can really stand still for a while, so this goes
// by the rules that NOTES.md gives.

import ./readings { Sample, is_in_order }
import ./settings { Settings }

// Whether one day's readable samples have one air reading throughout, keep within 0.25 degrees for
// 6 hours, or keep one reading for an hour beside a leap.
pub spec fn is_stuck_by_rule(readable: [Sample], settings: Settings) -> Bool {
  (not readable.is_empty() and every sample in readable { sample.air == readable[0].air })
    or (any last in 0..readable.size {
      any first in 0..last { is_long_lull(readable, first, last, settings) }
    })
    or (any last in 0..readable.size {
      any first in 0..last { is_hour_by_leap(readable, first, last, settings) }
    })
}

spec fn is_long_lull(readable: [Sample], first: Int, last: Int, settings: Settings) -> Bool {
  0 <= first < last < readable.size
    and seconds_until(readable, last, settings) - seconds_until(readable, first, settings)
      >= 6 * 3600
    and every i in first..=last {
      every j in first..=last { readable[i].air - readable[j].air <= 0.250_000_001 }
    }
}

spec fn is_hour_by_leap(readable: [Sample], first: Int, last: Int, settings: Settings) -> Bool {
  0 <= first < last < readable.size
    and (first == 0 or readable[first].air != readable[first - 1].air)
    and (every i in first + 1..=last { readable[i].air == readable[i - 1].air })
    and (last == readable.size - 1 or readable[last + 1].air != readable[last].air)
    and seconds_until(readable, last, settings) - seconds_until(readable, first, settings) >= 3600
    and (shows_leap(readable, first - 1, first, settings)
      or shows_leap(readable, last, last + 1, settings))
}

// Whether the air leaps between two neighbors.
spec fn shows_leap(readable: [Sample], from: Int, to: Int, settings: Settings) -> Bool {
  0 <= from < to < readable.size
    and (readable[to].air - readable[from].air).abs()
      > 5.0 + 3.0 * F64(gap_before(readable, to, settings)) / 3600.0
}

// The length of the step that ends at `at`, if it's a gap, or else 0.
spec fn gap_before(readable: [Sample], at: Int, settings: Settings) -> Int {
  if not 0 < at < readable.size { return 0 }

  step = readable[at].time - readable[at - 1].time
  if step > settings.max_step_seconds { step } else { 0 }
}

// The seconds from the first sample to the one at `last`, apart from gaps.
spec fn seconds_until(readable: [Sample], last: Int, settings: Settings) -> Int {
  if not 0 < last < readable.size { return 0 }

  step = readable[last].time - readable[last - 1].time
  seconds_until(readable, last - 1, settings) + step - gap_before(readable, last, settings)
}
