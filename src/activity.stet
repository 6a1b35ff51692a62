// Finds the pourings and emptyings in a log, and says what was going on at each sample.

import ./model
import ./readings { Sample, Time }
import ./settings { Settings }

pub type Activity =
  // The milk was left alone. These are the only stretches that are fitted.
  | quiet
  // Milk went in, or was about to, or was still mixing.
  | pouring
  // Milk went out, or was about to, or was still settling.
  | emptying
  // There was too little milk for the tank's temperature to mean much.
  | nearly_empty
  // A reading was missing or impossible.
  | unreadable

// The range of the levels that were read since milk last moved. Each new level is compared with
// the whole range, and not just the last reading, so that a slow pouring can't creep by.
type LevelRange { low: F64, high: F64 }

pub spec fn are_quiet(activities: [Activity], from: Int, to: Int) -> Bool {
  every i in from..to { activities.get(i) == :quiet }
}

// NOTES.md's rule for a rise in temperature that ten times the healthy leak couldn't explain.
// Claims use this and not `has_jumped`, so that a slip in the code or the model can't change them
// too.
pub spec fn is_too_fast_for_leak(before: Sample, after: Sample, settings: Settings) -> Bool {
  if not after.liters >= settings.min_liters { return false }

  watts = 10.0 * settings.healthy_leak * max(before.air - before.tank, 0.0)
  joules = watts * F64(after.time - before.time)
  joules_per_degree = settings.tank_heat_capacity + 4048.0 * after.liters
  after.tank - before.tank > joules / joules_per_degree + settings.temperature_tolerance
}

// Whether the sensors show nothing but milk left alone, in the samples `from..to`.
pub spec fn is_undisturbed(samples: [Sample], from: Int, to: Int, settings: Settings) -> Bool {
  0 <= from <= to <= samples.size
    and (every i in from..to {
      not samples[i].is_damaged() and samples[i].liters >= settings.min_liters
    })
    and (every i in from..to {
      every j in from..to {
        samples[i].liters - samples[j].liters <= settings.level_tolerance
      }
    })
    and (every i in from + 1..to {
      not is_too_fast_for_leak(samples[i - 1], samples[i], settings)
    })
}

// Returns the activity at each sample.
pub fn classify(samples: [Sample], settings: Settings) -> List<Activity> {
  claim result.size == samples.size
  claim every from in 0..samples.size {
    every to in from..=samples.size {
      if are_quiet(result, from, to) { is_undisturbed(samples, from, to, settings) }
    }
  }

  moments = find_movements(samples, settings)
  widen_movements(samples, moments, settings)
}

spec fn are_quiet_samples_steady(
  samples: [Sample],
  activities: [Activity],
  settings: Settings,
) -> Bool {
  activities.size <= samples.size and every i, activity in activities {
    if activity == :quiet {
      not samples[i].is_damaged()
        and samples[i].liters >= settings.min_liters
        and (i == 0
          or activities[i - 1] != :quiet
          or not is_too_fast_for_leak(samples[i - 1], samples[i], settings))
    }
  }
}

spec fn are_quiet_runs_level(
  samples: [Sample],
  activities: [Activity],
  settings: Settings,
) -> Bool {
  activities.size <= samples.size and every j in 0..activities.size {
    every i in 0..=j {
      if are_quiet(activities, i, j + 1) {
        samples[i].liters - samples[j].liters <= settings.level_tolerance
          and samples[j].liters - samples[i].liters <= settings.level_tolerance
      }
    }
  }
}

// Like `classify`, but marks a movement of milk only at the samples where it shows.
fn find_movements(samples: [Sample], settings: Settings) -> List<Activity> {
  claim result.size == samples.size
  claim are_quiet_samples_steady(samples, result, settings)
  claim are_quiet_runs_level(samples, result, settings)

  var activities = List<Activity>()
  var previous = samples.first_where(sample => sample.is_readable())
    else return List.filled(samples.size, Activity.unreadable)
  var range = LevelRange { low: previous.liters, high: previous.liters }
  for at, sample in samples {
    invariant activities.size == at and previous.is_readable()
    invariant -50.0 <= range.low <= range.high <= 1e6
    invariant if at > 0 and activities[at - 1] == :quiet { identical(previous, samples[at - 1]) }
    invariant every i in 0..at {
      if are_quiet(activities, i, at) { range.low <= samples[i].liters <= range.high }
    }

    invariant are_quiet_samples_steady(samples, activities, settings)
    invariant are_quiet_runs_level(samples, activities, settings)

    if not sample.is_readable() {
      activities.push(:unreadable)
      continue
    }

    if movement(range, previous, sample, settings) is some(activity) {
      activities.push(activity)
      range = LevelRange { low: sample.liters, high: sample.liters }
    } else {
      activities.push(if sample.liters < settings.min_liters { :nearly_empty } else { :quiet })
      range = LevelRange {
        low: min(range.low, sample.liters),
        high: max(range.high, sample.liters),
      }
    }

    previous = sample
  }

  activities
}

fn movement(range: LevelRange, previous: Sample, sample: Sample, settings: Settings) -> Activity? {
  if sample.liters - range.low > settings.level_tolerance { return :pouring }
  if range.high - sample.liters > settings.level_tolerance { return :emptying }
  if has_jumped(previous, sample, settings) { :pouring } else { none }
}

// Ruined insulation is taken to leak at most this many times as much as sound insulation.
const worst_leak_ratio = 10.0

// Whether the milk warmed faster than a leak could warm it. This catches a can that's too small for
// the level gauge, and a tank that was emptied and filled again between two samples.
fn has_jumped(before: Sample, after: Sample, settings: Settings) -> Bool {
  claim result == is_too_fast_for_leak(before, after, settings)

  // The probe's noise is never taken for a pouring.
  claim if before.time <= after.time
      and after.tank - before.tank <= settings.temperature_tolerance {
    not result
  }

  // With settings like the usual ones, a rise of 2 degrees within a minute always is.
  spec is_usual = settings.healthy_leak <= 3.0
    and settings.temperature_tolerance <= 0.5
    and 30_000.0 <= settings.tank_heat_capacity <= 1e9
    and settings.min_liters == 30.0
  spec has_milk = not before.is_damaged() and not after.is_damaged() and after.liters >= 30.0
  spec is_sudden = 0 < after.time - before.time <= 60 and after.tank - before.tank >= 2.0
  claim if is_usual and has_milk and is_sudden { result }

  worst_watts = worst_leak_ratio * settings.healthy_leak * max(before.air - before.tank, 0.0)
  worst_rise =
    worst_watts * F64(after.time - before.time) / model.heat_capacity(after.liters, settings)
  after.liters >= settings.min_liters
    and after.tank - before.tank > worst_rise + settings.temperature_tolerance
}

// Spreads each movement over the samples around it. A pouring begins before the gauge is sure of
// it, and the probe lags until the milk has mixed.
fn widen_movements(samples: [Sample], moments: [Activity], settings: Settings) -> List<Activity> {
  proved require moments.size == samples.size

  claim result.size == samples.size
  claim every i, activity in result {
    if activity == :quiet { moments[i] == :quiet }
  }

  var activities = copy moments
  var earlier: Movement? = none
  for i, sample in samples {
    activities[i] = widened(activities[i], sample.time, earlier, settings)
    if is_movement(moments[i]) {
      earlier = Movement { activity: moments[i], time: sample.time }
    }
  }

  var later: Movement? = none
  for i, sample in reverse samples {
    activities[i] = widened(activities[i], sample.time, later, settings)
    if is_movement(moments[i]) { later = Movement { activity: moments[i], time: sample.time } }
  }

  activities
}

type Movement { activity: Activity, time: Time } where is_movement(activity)

fn is_movement(activity: Activity) -> Bool { activity is :pouring | :emptying }

fn widened(activity: Activity, time: Time, nearest: Movement?, settings: Settings) -> Activity {
  moved = nearest else return activity
  is_near = (time - moved.time).abs() <= settings.settle_seconds
  if is_near and activity is :quiet | :nearly_empty { moved.activity } else { activity }
}
