// Decides whether the power meter is stuck. A compressor can really hold one reading, so this goes
// by the one rule that README.md gives.

import ./model
import ./readings { Sample, is_gap, is_in_order }
import ./settings { Settings }

// Whether one day's readable samples have a standstill, though the reading changes in at least 6,
// and four fifths, of the on steps outside all standstills.
pub spec fn is_stuck_by_rule(readable: [Sample], settings: Settings) -> Bool {
  outside = on_steps_outside(readable, readable.size, settings)
  changes = outside.count(at => is_change(readable, at))
  (any last in 0..readable.size {
    any first in 0..last { is_standstill(readable, first, last, settings) }
  })
    and changes >= 6
    and 5 * changes >= 4 * outside.size
}

// The on steps before `end` that no standstill holds. A step has the index of its later sample.
spec fn on_steps_outside(readable: [Sample], end: Int, settings: Settings) -> [Int] {
  range_list(0, end).filter(at => {
    is_on_step(readable, at, settings) and not is_in_standstill(readable, at, settings)
  })
}

spec fn is_in_standstill(readable: [Sample], at: Int, settings: Settings) -> Bool {
  any last in at..readable.size {
    any first in 0..at { is_standstill(readable, first, last, settings) }
  }
}

spec fn is_standstill(readable: [Sample], first: Int, last: Int, settings: Settings) -> Bool {
  steps = range_list(first + 1, last + 1)
  is_whole_run(readable, first, last)
    and steps.count(at => is_on_step(readable, at, settings)) >= 6
    and steps.sum(at => on_seconds_at(readable, at, settings)) >= 30 * 60
}

spec fn is_whole_run(readable: [Sample], first: Int, last: Int) -> Bool {
  0 <= first <= last < readable.size
    and (first == 0 or is_change(readable, first))
    and (every at in first + 1..=last { not is_change(readable, at) })
    and (last == readable.size - 1 or is_change(readable, last + 1))
}

spec fn is_change(readable: [Sample], at: Int) -> Bool {
  0 < at < readable.size and readable[at].watts != readable[at - 1].watts
}

spec fn is_on_step(readable: [Sample], at: Int, settings: Settings) -> Bool {
  0 < at < readable.size
    and readable[at].time - readable[at - 1].time <= settings.max_step_seconds
    and readable[at - 1].watts >= settings.running_watts
    and readable[at].watts >= settings.running_watts
}

spec fn on_seconds_at(readable: [Sample], at: Int, settings: Settings) -> Int {
  if is_on_step(readable, at, settings) { readable[at].time - readable[at - 1].time } else { 0 }
}

// A lively meter doesn't keep one reading by chance for both this many on steps and this long.
const min_still_steps = 6
const min_still_seconds = 30 * 60

// A meter is lively if its reading changes in at least this many on steps, and this much of them.
const min_lively_changes = 6
const min_lively_percent = 80

pub fn is_stuck(readable: [Sample], settings: Settings) -> Bool {
  proved require is_in_order(readable)

  claim result == is_stuck_by_rule(readable, settings)

  // Outside the standstills, an on step is a change between two runs, or is unchanged within one.
  var first = 0, has_standstill = false, changes = 0, unchanged = 0
  while first < readable.size {
    decreases readable.size - first
    invariant has_standstill == any last in 0..first {
      any start in 0..last { is_standstill(readable, start, last, settings) }
    }

    invariant changes + unchanged == on_steps_outside(readable, first, settings).size
    invariant changes
      == on_steps_outside(readable, first, settings).count(at => is_change(readable, at))

    if first > 0 and is_on_between(readable[first - 1], readable[first], settings) { changes += 1 }
    run = run_from(readable, first, settings)
    if run.on_steps >= min_still_steps and run.on_seconds >= min_still_seconds {
      has_standstill = true
    } else {
      unchanged += run.on_steps
    }

    proof one_more_run(readable, first, run.last, settings)
    first = run.last + 1
  }

  steps = changes + unchanged
  is_lively = changes >= min_lively_changes and 100 * changes >= min_lively_percent * steps
  is_lively and has_standstill
}

// Consecutive samples that have one power reading.
data Run { last: Int, on_steps: Int, on_seconds: Int }

fn run_from(readable: [Sample], first: Int, settings: Settings) -> Run {
  proved require is_in_order(readable) and 0 <= first < readable.size
  proved require first == 0 or is_change(readable, first)

  claim is_whole_run(readable, first, result.last)
  claim result.on_steps
    == range_list(first + 1, result.last + 1).count(at => is_on_step(readable, at, settings))
  claim result.on_seconds
    == range_list(first + 1, result.last + 1).sum(at => on_seconds_at(readable, at, settings))

  var last = first, on_steps = 0, on_seconds = 0
  while last + 1 < readable.size and readable[last + 1].watts == readable[last].watts {
    invariant first <= last < readable.size
    invariant every at in first + 1..=last { not is_change(readable, at) }
    invariant on_steps
      == range_list(first + 1, last + 1).count(at => is_on_step(readable, at, settings))
    invariant on_seconds
      == range_list(first + 1, last + 1).sum(at => on_seconds_at(readable, at, settings))
    invariant 0 <= on_seconds <= readable[last].time - readable[first].time

    (before, after) = (readable[last], readable[last + 1])
    if is_on_between(before, after, settings) {
      on_steps += 1
      on_seconds += after.time - before.time
    }

    last += 1
  }

  Run { last, on_steps, on_seconds }
}

fn is_on_between(before: Sample, after: Sample, settings: Settings) -> Bool {
  not is_gap(before, after, settings)
    and model.is_running(before, settings)
    and model.is_running(after, settings)
}

// Whole runs don't overlap, so no standstill holds the step into a run, and only the run itself can
// hold the steps within it.
proof fn one_more_run(readable: [Sample], first: Int, last: Int, settings: Settings) {
  require is_whole_run(readable, first, last)

  spec before = on_steps_outside(readable, first, settings)
  spec after = on_steps_outside(readable, last + 1, settings)
  spec changes = Int(is_on_step(readable, first, settings))
  spec unchanged = if is_standstill(readable, first, last, settings) {
    0
  } else {
    range_list(first + 1, last + 1).count(at => is_on_step(readable, at, settings))
  }

  claim after.size == before.size + changes + unchanged
  claim after.count(at => is_change(readable, at))
    == before.count(at => is_change(readable, at)) + changes

  prove not is_in_standstill(readable, first, settings)
  prove every at in first + 1..=last {
    is_in_standstill(readable, at, settings) == is_standstill(readable, first, last, settings)
  }

  range_list_join(0, first + 1, last + 1)
}
