// Finds the pourings and emptyings in a log, and says what was going on at each sample.

import ./model
import ./movements {
  describes, is_too_fast_for_leak, last_movement, last_undamaged, movement_at, movement_since,
  are_near,
}
import ./readings { Sample, Time, is_in_order }
import ./settings { Settings }

pub type Activity =
  // The milk was left alone. These are the only stretches that are fitted.
  | quiet
  // Milk went in, or was about to, or was still mixing.
  | pouring
  // Milk went out, or was about to, or was still settling.
  | emptying
  // There was too little milk for the tank's temperature to mean much.
  | nearly_empty
  // A reading was missing or impossible, and wasn't a lone one that could be filled in.
  | unreadable

// The range of the levels that were read since milk last moved. Each new level is compared with
// the whole range, and not just the last reading, so that a slow pouring can't creep by.
type LevelRange { low: F64, high: F64 }

// Returns the activity at each sample.
pub fn classify(samples: [Sample], settings: Settings) -> List<Activity> {
  proved require is_in_order(samples)

  claim result.size == samples.size
  claim every at, activity in result { describes(activity, samples, at, settings) }

  moments = find_movements(samples, settings)
  widen_movements(samples, moments, settings)
}

// What the sample at `at` shows, before any movement is spread over the samples around it.
spec fn moment_at(samples: [Sample], at: Int, settings: Settings) -> Activity {
  if not 0 <= at < samples.size or samples[at].is_damaged() { return :unreadable }

  movement_at(samples, at, settings)
    else if samples[at].liters >= settings.min_liters {
      Activity.quiet
    } else {
      Activity.nearly_empty
    }
}

// Like `classify`, but marks a movement of milk only at the samples where it shows.
fn find_movements(samples: [Sample], settings: Settings) -> List<Activity> {
  claim result.size == samples.size
  claim every at, activity in result { activity == moment_at(samples, at, settings) }

  var activities = List<Activity>()
  first = samples.find_where(sample => sample.is_readable())
    else return List.filled(samples.size, Activity.unreadable)
  var previous = samples[first]
  var range = LevelRange { low: previous.liters, high: previous.liters }
  for at, sample in samples {
    invariant activities.size == at
    invariant every i, activity in activities { activity == moment_at(samples, i, settings) }
    invariant (last_undamaged(samples, at) == -1) == (at <= first)
    invariant identical(
      previous,
      samples[if at <= first { first } else { last_undamaged(samples, at) }],
    )
    invariant if at <= first {
      last_movement(samples, at, settings) == 0 and range.low == samples[first].liters == range.high
    } else {
      range.spans(samples, last_movement(samples, at, settings), at)
    }

    if not sample.is_readable() {
      activities.push(:unreadable)
      continue
    }

    proof movement_is_right(
      range,
      previous,
      samples,
      last_movement(samples, at, settings),
      at,
      settings,
    )
    if movement(range, previous, samples, at, settings) is some(activity) {
      activities.push(activity)
      range = LevelRange { low: sample.liters, high: sample.liters }
    } else {
      activities.push(if sample.liters < settings.min_liters { :nearly_empty } else { :quiet })
      range = LevelRange {
        low: min(range.low, sample.liters),
        high: max(range.high, sample.liters),
      }
    }

    previous = sample
  }

  activities
}

// Whether these are the lowest and highest levels of the undamaged samples in `from..to`.
spec fn LevelRange.spans(self, samples: [Sample], from: Int, to: Int) -> Bool {
  0 <= from <= to <= samples.size
    and (every i in from..to {
      samples[i].is_damaged() or @low <= samples[i].liters <= @high
    })
    and (any i in from..to { not samples[i].is_damaged() and samples[i].liters == @low })
    and (any i in from..to { not samples[i].is_damaged() and samples[i].liters == @high })
}

proof fn movement_is_right(
  range: LevelRange,
  previous: Sample,
  samples: [Sample],
  since: Int,
  at: Int,
  settings: Settings,
) {
  require 0 <= since <= at < samples.size and not samples[at].is_damaged()
  require if last_undamaged(samples, at) == -1 {
    identical(previous, samples[at])
      and range.low == previous.liters == range.high
      and every i in 0..at { samples[i].is_damaged() }
  } else {
    identical(previous, samples[last_undamaged(samples, at)]) and range.spans(samples, since, at)
  }

  claim movement(range, previous, samples, at, settings)
    == movement_since(samples, since, at, settings)
}

fn movement(
  range: LevelRange,
  previous: Sample,
  samples: [Sample],
  at: Size,
  settings: Settings,
) -> Activity? {
  proved require at < samples.size

  sample = samples[at]
  if sample.liters - range.low > settings.level_tolerance { return :pouring }
  if range.high - sample.liters > settings.level_tolerance { return :emptying }
  if has_jumped(previous, sample, settings) { return :pouring }

  // A tank reading that was filled in splits a jump in two, and each part may be too small to show.
  follows_filled = at >= 2 and samples[at - 1].filled_in == :tank
  if follows_filled and has_jumped(samples[at - 2], sample, settings) { :pouring } else { none }
}

// Ruined insulation is taken to leak at most this many times as much as sound insulation.
const worst_leak_ratio = 10.0

// Whether the milk warmed faster than a leak could warm it. This catches a can that's too small for
// the level gauge, and a tank that was emptied and filled again between two samples.
fn has_jumped(before: Sample, after: Sample, settings: Settings) -> Bool {
  claim result == is_too_fast_for_leak(before, after, settings)

  // The probe's noise is never taken for a pouring.
  claim if before.time <= after.time
      and after.tank - before.tank <= settings.temperature_tolerance {
    not result
  }

  // With settings like the usual ones, a rise of 2 degrees within a minute always is.
  spec is_usual = settings.healthy_leak <= 3.0
    and settings.temperature_tolerance <= 0.5
    and 30_000.0 <= settings.tank_heat_capacity <= 1e9
    and settings.min_liters == 30.0
  spec has_milk = not before.is_damaged() and not after.is_damaged() and after.liters >= 30.0
  spec is_sudden = 0 < after.time - before.time <= 60 and after.tank - before.tank >= 2.0
  claim if is_usual and has_milk and is_sudden { result }

  worst_watts = worst_leak_ratio * settings.healthy_leak * max(before.air - before.tank, 0.0)
  worst_rise =
    worst_watts * F64(after.time - before.time) / model.heat_capacity(after.liters, settings)
  after.liters >= settings.min_liters
    and after.tank - before.tank > worst_rise + settings.temperature_tolerance
}

// Spreads each movement over the samples around it. A pouring begins before the gauge is sure of
// it, and the probe lags until the milk has mixed.
fn widen_movements(samples: [Sample], moments: [Activity], settings: Settings) -> List<Activity> {
  proved require moments.size == samples.size and is_in_order(samples)

  claim result.size == samples.size
  claim every i, activity in result {
    is_widened(activity, i, samples.size, samples, moments, settings)
  }

  var activities = copy moments
  var earlier: Movement? = none
  for i, sample in samples {
    invariant every j in 0..i { is_widened(activities[j], j, j, samples, moments, settings) }
    invariant match earlier {
      none => every j in 0..i { not is_movement(moments[j]) }
      some(moved) => (any j in 0..i {
        moments[j] == moved.activity and samples[j].time == moved.time
      }) and every j in 0..i { not is_movement(moments[j]) or samples[j].time <= moved.time }
    }

    activities[i] = widened(activities[i], sample.time, earlier, settings)
    if is_movement(moments[i]) {
      earlier = Movement { activity: moments[i], time: sample.time }
    }
  }

  var later: Movement? = none
  for i, sample in reverse samples {
    // The first pass spread the earlier movements. Behind this one, the later ones are spread too.
    invariant every j in i..samples.size {
      is_widened(activities[j], j, samples.size, samples, moments, settings)
    }

    invariant match later {
      none => every j in i..samples.size { not is_movement(moments[j]) }
      some(moved) => (any j in i..samples.size {
        moments[j] == moved.activity and samples[j].time == moved.time
      })
        and every j in i..samples.size {
          not is_movement(moments[j]) or samples[j].time >= moved.time
        }
    }

    activities[i] = widened(activities[i], sample.time, later, settings)
    if is_movement(moments[i]) { later = Movement { activity: moments[i], time: sample.time } }
  }

  activities
}

// Whether the sample at `at` has taken on a movement among the first `end`, if any is near it.
spec fn is_widened(
  activity: Activity,
  at: Int,
  end: Int,
  samples: [Sample],
  moments: [Activity],
  settings: Settings,
) -> Bool {
  if not 0 <= at < samples.size == moments.size or end > samples.size { return false }
  if moments[at] is not :quiet | :nearly_empty { return activity == moments[at] }

  if is_movement(activity) {
    any i in 0..end {
      moments[i] == activity and are_near(samples[i], samples[at], settings)
    }
  } else {
    activity == moments[at] and every i in 0..end {
      not is_movement(moments[i]) or not are_near(samples[i], samples[at], settings)
    }
  }
}

type Movement { activity: Activity, time: Time } where is_movement(activity)

fn is_movement(activity: Activity) -> Bool { activity is :pouring | :emptying }

fn widened(activity: Activity, time: Time, nearest: Movement?, settings: Settings) -> Activity {
  moved = nearest else return activity
  is_near = (time - moved.time).abs() <= settings.settle_seconds
  if is_near and activity is :quiet | :nearly_empty { moved.activity } else { activity }
}
