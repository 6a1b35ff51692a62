// Decides whether the power meter is stuck. A compressor can really hold one reading, so this goes
// by the one rule that README.md gives.

import ./readings { Sample }
import ./settings { Settings }

// Whether one day's readable samples have a standstill, though the reading changes in at least 6,
// and four fifths, of the on steps outside all standstills.
pub spec fn is_stuck_by_rule(readable: [Sample], settings: Settings) -> Bool {
  outside = on_steps_outside(readable, readable.size, settings)
  changes = outside.count(at => is_change(readable, at))
  (any last in 0..readable.size {
    any first in 0..last { is_standstill(readable, first, last, settings) }
  })
    and changes >= 6
    and 5 * changes >= 4 * outside.size
}

// The on steps before `end` that no standstill holds. A step has the index of its later sample.
spec fn on_steps_outside(readable: [Sample], end: Int, settings: Settings) -> [Int] {
  range_list(0, end).filter(at => {
    is_on_step(readable, at, settings) and not is_in_standstill(readable, at, settings)
  })
}

spec fn is_in_standstill(readable: [Sample], at: Int, settings: Settings) -> Bool {
  any last in at..readable.size {
    any first in 0..at { is_standstill(readable, first, last, settings) }
  }
}

spec fn is_standstill(readable: [Sample], first: Int, last: Int, settings: Settings) -> Bool {
  steps = range_list(first + 1, last + 1)
  is_whole_run(readable, first, last)
    and steps.count(at => is_on_step(readable, at, settings)) >= 6
    and steps.sum(at => on_seconds_at(readable, at, settings)) >= 30 * 60
}

spec fn is_whole_run(readable: [Sample], first: Int, last: Int) -> Bool {
  0 <= first <= last < readable.size
    and (first == 0 or is_change(readable, first))
    and (every at in first + 1..=last { not is_change(readable, at) })
    and (last == readable.size - 1 or is_change(readable, last + 1))
}

spec fn is_change(readable: [Sample], at: Int) -> Bool {
  0 < at < readable.size and readable[at].watts != readable[at - 1].watts
}

spec fn is_on_step(readable: [Sample], at: Int, settings: Settings) -> Bool {
  0 < at < readable.size
    and readable[at].time - readable[at - 1].time <= settings.max_step_seconds
    and readable[at - 1].watts >= settings.running_watts
    and readable[at].watts >= settings.running_watts
}

spec fn on_seconds_at(readable: [Sample], at: Int, settings: Settings) -> Int {
  if is_on_step(readable, at, settings) { readable[at].time - readable[at - 1].time } else { 0 }
}
