// Says where a log shows milk being moved, by NOTES.md's rules. This is only for claims. It shares
// no code with activity.stet, so that a slip there can't change the claims too.

import ./activity { Activity }
import ./readings { Sample }
import ./settings { Settings }

// Whether the activity is the right one for the sample at `at`.
pub spec fn describes(activity: Activity, samples: [Sample], at: Int, settings: Settings) -> Bool {
  if not 0 <= at < samples.size { return false }
  if samples[at].is_damaged() { return activity == :unreadable }
  if movement_at(samples, at, settings) is some(own) { return activity == own }

  has_milk = samples[at].liters >= settings.min_liters
  match activity {
    :quiet => has_milk and is_settled(samples, at, settings)
    :nearly_empty => not has_milk and is_settled(samples, at, settings)
    :pouring | :emptying => any i in 0..samples.size {
      movement_at(samples, i, settings) == activity and are_near(samples[i], samples[at], settings)
    }
    :unreadable => false
  }
}

// Whether no milk moved within `settle_seconds` of the sample at `at`, before or after.
pub spec fn is_settled(samples: [Sample], at: Int, settings: Settings) -> Bool {
  0 <= at < samples.size and every i in 0..samples.size {
    movement_at(samples, i, settings) is none or not are_near(samples[i], samples[at], settings)
  }
}

pub spec fn are_near(a: Sample, b: Sample, settings: Settings) -> Bool {
  (a.time - b.time).abs() <= settings.settle_seconds
}

// The pouring or emptying that shows at the sample at `at`, if any does.
pub spec fn movement_at(samples: [Sample], at: Int, settings: Settings) -> Activity? {
  movement_since(samples, last_movement(samples, at, settings), at, settings)
}

// The last sample before `end` at which a movement shows, or 0 if there's none.
pub spec fn last_movement(samples: [Sample], end: Int, settings: Settings) -> Int {
  claim result == 0 or 0 < result < end

  if end <= 0 { return 0 }

  earlier = last_movement(samples, end - 1, settings)
  if movement_since(samples, earlier, end - 1, settings) is none { earlier } else { end - 1 }
}

// The level is compared with every one since milk last moved, so a pouring shows however slow it
// is.
pub spec fn movement_since(
  samples: [Sample],
  since: Int,
  at: Int,
  settings: Settings,
) -> Activity? {
  opaque

  claim result is none or result == :pouring or result == :emptying

  if not 0 <= since <= at < samples.size or samples[at].is_damaged() { return none }

  has_risen = any i in since..at {
    not samples[i].is_damaged()
      and samples[at].liters - samples[i].liters > settings.level_tolerance
  }

  has_fallen = any i in since..at {
    not samples[i].is_damaged()
      and samples[i].liters - samples[at].liters > settings.level_tolerance
  }

  if has_risen { return :pouring }
  if has_fallen { return :emptying }

  if is_split_rise(samples, at, settings) { return :pouring }

  previous = last_undamaged(samples, at)
  if previous >= 0 and is_too_fast_for_leak(samples[previous], samples[at], settings) {
    :pouring
  } else {
    none
  }
}

// The last sample before `end` that isn't damaged, or -1 if there's none.
pub spec fn last_undamaged(samples: [Sample], end: Int) -> Int {
  claim result == -1 or 0 <= result < min(end, samples.size)

  if not 0 < end <= samples.size { return -1 }
  if samples[end - 1].is_damaged() { last_undamaged(samples, end - 1) } else { end - 1 }
}

// Whether the tank warmed faster than ten times the healthy leak could warm it.
pub spec fn is_too_fast_for_leak(before: Sample, after: Sample, settings: Settings) -> Bool {
  if not after.liters >= settings.min_liters { return false }

  watts = 10.0 * settings.healthy_leak * max(before.air - before.tank, 0.0)
  joules = watts * F64(after.time - before.time)
  joules_per_degree = settings.tank_heat_capacity + 4048.0 * after.liters
  after.tank - before.tank > joules / joules_per_degree + settings.temperature_tolerance
}

// Whether the tank warmed that fast between `at` and the logged reading before a filled-in one.
spec fn is_split_rise(samples: [Sample], at: Int, settings: Settings) -> Bool {
  2 <= at < samples.size
    and samples[at - 1].filled_in == :tank
    and is_too_fast_for_leak(samples[at - 2], samples[at], settings)
}

// Whether the sensors show nothing but milk left alone, in the samples `from..to`.
pub spec fn is_undisturbed(samples: [Sample], from: Int, to: Int, settings: Settings) -> Bool {
  0 <= from <= to <= samples.size
    and (every i in from..to {
      not samples[i].is_damaged() and samples[i].liters >= settings.min_liters
    })
    and (every i in from..to {
      every j in from..to {
        samples[i].liters - samples[j].liters <= settings.level_tolerance
      }
    })
    and (every i in from + 1..to {
      not is_too_fast_for_leak(samples[i - 1], samples[i], settings)
    })
    and (every i in from + 2..to { not is_split_rise(samples, i, settings) })
}

// Whether milk plainly moved between two neighboring samples.
pub spec fn is_step(before: Sample, after: Sample, settings: Settings) -> Bool {
  not before.is_damaged()
    and not after.is_damaged()
    and (after.liters - before.liters > settings.level_tolerance
      or before.liters - after.liters > settings.level_tolerance
      or is_too_fast_for_leak(before, after, settings))
}

pub proof fn steps_are_movements(samples: [Sample], settings: Settings) {
  claim every i in 1..samples.size {
    if is_step(samples[i - 1], samples[i], settings) {
      movement_at(samples, i, settings) is not none
    }
  }
}

pub proof fn undisturbed_log_has_no_movement(samples: [Sample], settings: Settings) {
  claim if is_undisturbed(samples, 0, samples.size, settings) {
    every i in 0..samples.size { movement_at(samples, i, settings) is none }
  }
}

// Samples that show no movement are level with one another.
pub proof fn no_movement_is_undisturbed(samples: [Sample], from: Int, to: Int, settings: Settings) {
  require 0 <= from <= to <= samples.size
  require every i in from..to {
    not samples[i].is_damaged()
      and samples[i].liters >= settings.min_liters
      and movement_at(samples, i, settings) is none
  }

  claim is_undisturbed(samples, from, to, settings)

  if from < to {
    no_movement_is_undisturbed(samples, from, to - 1, settings)
    last_movement_is_before(samples, from, to - 1, settings)
    prove movement_at(samples, to - 1, settings) is none
    prove every i in from..to - 1 {
      samples[to - 1].liters - samples[i].liters <= settings.level_tolerance
        and samples[i].liters - samples[to - 1].liters <= settings.level_tolerance
    }

    prove if from < to - 1 { last_undamaged(samples, to - 1) == to - 2 }
  }
}

proof fn last_movement_is_before(samples: [Sample], from: Int, to: Int, settings: Settings) {
  require 0 <= from <= to
  require every i in from..to { movement_at(samples, i, settings) is none }

  claim last_movement(samples, to, settings) <= from

  if from < to { last_movement_is_before(samples, from, to - 1, settings) }
}
