// Decides whether the tank's probe is stuck. A log can't always show whether the probe or the milk
// stood still, so this goes by the one rule that README.md gives.

import ./readings { Sample }
import ./settings { Settings }

// Whether one day's readable samples have a flat run of 3 hours that holds 30 minutes of work.
pub spec fn has_stuck_run(readable: [Sample], settings: Settings) -> Bool {
  any last in 0..readable.size {
    any first in 0..last { is_stuck_run(readable, first, last, settings) }
  }
}

spec fn is_stuck_run(readable: [Sample], first: Int, last: Int, settings: Settings) -> Bool {
  0 <= first < last < readable.size
    and (every i in first + 1..=last { readable[i].tank == readable[i - 1].tank })
    and readable[last].time - readable[first].time >= 3 * 3600
    and work_until(readable, last, settings) - work_until(readable, first, settings) >= 30 * 60
}

// The seconds of work from the first sample to the one at `last`.
spec fn work_until(readable: [Sample], last: Int, settings: Settings) -> Int {
  if not 0 < last < readable.size { return 0 }

  (before, after) = (readable[last - 1], readable[last])
  is_work = after.time - before.time <= settings.max_step_seconds
    and every sample in [before, after] {
      sample.watts >= settings.running_watts and sample.air - sample.tank >= 4.999_999_999
    }

  work_until(readable, last - 1, settings) + if is_work { after.time - before.time } else { 0 }
}
