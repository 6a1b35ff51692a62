// Decides whether the tank's probe is stuck. A log can't always show whether the probe or the milk
// stood still, so this goes by the one rule that README.md gives.

import ./model
import ./readings { Sample, is_gap, is_in_order }
import ./settings { Settings }

// Whether one day's readable samples have a flat run of 3 hours that holds 30 minutes of work.
pub spec fn is_stuck_by_rule(readable: [Sample], settings: Settings) -> Bool {
  any last in 0..readable.size {
    any first in 0..last { is_stuck_run(readable, first, last, settings) }
  }
}

spec fn is_stuck_run(readable: [Sample], first: Int, last: Int, settings: Settings) -> Bool {
  0 <= first < last < readable.size
    and (every i in first + 1..=last { readable[i].tank == readable[i - 1].tank })
    and readable[last].time - readable[first].time >= 3 * 3600
    and work_until(readable, last, settings) - work_until(readable, first, settings) >= 30 * 60
}

// The seconds of work from the first sample to the one at `last`.
spec fn work_until(readable: [Sample], last: Int, settings: Settings) -> Int {
  if not 0 < last < readable.size { return 0 }

  (before, after) = (readable[last - 1], readable[last])
  is_work = after.time - before.time <= settings.max_step_seconds
    and every sample in [before, after] {
      sample.watts >= settings.running_watts and sample.air - sample.tank >= 4.999_999_999
    }

  work_until(readable, last - 1, settings) + if is_work { after.time - before.time } else { 0 }
}

const min_run_seconds = 3 * 3600
const min_work_seconds = 30 * 60

// Milk that isn't being cooled can really stand still within 5 degrees of the air. This is a hair
// less, since in floating point 8.2 - 3.2 is under 5.
const min_degrees_below_air = 4.999_999_999

pub fn is_stuck(readable: [Sample], settings: Settings) -> Bool {
  proved require is_in_order(readable)

  claim result == is_stuck_by_rule(readable, settings)

  var first = 0, work_seconds = 0
  for last in 1..readable.size {
    invariant 0 <= first < last
    invariant first == 0 or readable[first].tank != readable[first - 1].tank
    invariant every i in first + 1..last { readable[i].tank == readable[i - 1].tank }
    invariant work_seconds
      == work_until(readable, last - 1, settings) - work_until(readable, first, settings)

    invariant every j in 0..last {
      every i in 0..j { not is_stuck_run(readable, i, j, settings) }
    }

    (before, after) = (readable[last - 1], readable[last])
    if after.tank != before.tank {
      (first, work_seconds) = (last, 0)
      continue
    }

    work_seconds += work_between(before, after, settings)
    if after.time - readable[first].time >= min_run_seconds and work_seconds >= min_work_seconds {
      return true
    }
  }

  false
}

fn work_between(before: Sample, after: Sample, settings: Settings) -> Int {
  is_work = not is_gap(before, after, settings)
    and is_working(before, settings)
    and is_working(after, settings)
  if is_work { after.time - before.time } else { 0 }
}

fn is_working(sample: Sample, settings: Settings) -> Bool {
  model.is_running(sample, settings) and sample.air - sample.tank >= min_degrees_below_air
}
