// Runs each day's fitted model over its quiet stretches.

import ./days { Day }
import ./fit { Estimate }
import ./model
import ./readings { Sample }
import ./settings { Settings }
import ./stretches { Stretch, tile }

// Whether the sample at `at` is in a fitted stretch, which is a quiet one in a day that has an
// estimate.
pub spec fn is_fitted(at: Int, stretches: [Stretch], days: [Day]) -> Bool {
  any day in days {
    day.estimate is not none and any i, stretch in stretches {
      day.first_stretch <= i < day.end_stretch
        and stretch.activity == :quiet
        and stretch.first <= at < stretch.end
    }
  }
}

// Whether each of the day's fitted stretches has the predictions of the day's own estimate.
pub spec fn covers(
  predicted: [F64],
  day: Day,
  samples: [Sample],
  stretches: [Stretch],
  settings: Settings,
) -> Bool {
  estimate = day.estimate else return true
  every i, stretch in stretches {
    if day.first_stretch <= i < day.end_stretch and stretch.activity == :quiet {
      follows_model(predicted, stretch.first, stretch.end, samples, estimate, settings)
    }
  }
}

// Whether the predictions `first..end` start at the tank's reading, and go on a step at a time.
spec fn follows_model(
  predicted: [F64],
  first: Int,
  end: Int,
  samples: [Sample],
  estimate: Estimate,
  settings: Settings,
) -> Bool {
  if not 0 <= first < end <= samples.size == predicted.size { return false }

  capacity = model.mean_heat_capacity(samples[first..end], settings)
  identical(predicted[first], samples[first].tank) and every i in first + 1..end {
    identical(
      predicted[i],
      step(predicted[i - 1], samples[i - 1], samples[i], capacity, estimate, settings),
    )
  }
}

// Returns a tank temperature for each sample, which is NaN outside the fitted stretches.
pub fn predict(
  samples: [Sample],
  stretches: [Stretch],
  days: [Day],
  settings: Settings,
) -> List<F64> {
  proved require tile(stretches, 0, samples.size)
  proved require every day in days { day.first_stretch <= day.end_stretch <= stretches.size }
  proved require every j in 0..days.size {
    every i in 0..j { days[i].end_stretch <= days[j].first_stretch }
  }

  claim result.size == samples.size
  claim every at, celsius in result { celsius.is_nan() or is_fitted(at, stretches, days) }
  claim every day in days { covers(result, day, samples, stretches, settings) }

  prove every j in 0..stretches.size {
    every i in 0..j { stretches[i].end <= stretches[j].first }
  }

  var predicted = List.filled(samples.size, F64.nan())
  for number, day in days {
    estimate = day.estimate else continue
    for index in day.first_stretch..day.end_stretch {
      invariant every at, celsius in predicted {
        celsius.is_nan() or is_fitted(at, stretches, days)
      }

      invariant every i in 0..number { covers(predicted, days[i], samples, stretches, settings) }
      invariant every i in day.first_stretch..index {
        if stretches[i].activity == :quiet {
          follows_model(
            predicted,
            stretches[i].first,
            stretches[i].end,
            samples,
            estimate,
            settings,
          )
        }
      }

      Stretch { first, end, activity } = stretches[index]
      if activity == :quiet { run(samples, first, end, estimate, settings, edit predicted) }
    }
  }

  predicted
}

// Only the first of the tank's readings is used, so the caller can see where the others stray.
fn run(
  samples: [Sample],
  first: Size,
  end: Size,
  estimate: Estimate,
  settings: Settings,
  edit predicted: [F64],
) {
  proved require first < end <= samples.size == predicted.size

  claim follows_model(predicted, first, end, samples, estimate, settings)
  claim every i in 0..predicted.size {
    first <= i < end or identical(predicted[i], (old predicted)[i])
  }

  capacity = model.mean_heat_capacity(samples[first..end], settings)
  predicted[first] = samples[first].tank
  for i in first + 1..end {
    predicted[i] = step(predicted[i - 1], samples[i - 1], samples[i], capacity, estimate, settings)
  }
}

// Solves the model exactly over one step, with the air and the power at their means.
fn step(
  tank: F64,
  before: Sample,
  after: Sample,
  capacity: F64,
  estimate: Estimate,
  settings: Settings,
) -> F64 {
  air = (before.air + after.air) / 2.0
  watts = (model.rated_watts(before, settings) + model.rated_watts(after, settings)) / 2.0
  heat_flow = estimate.leak.value * (air - tank) - estimate.cooling.value * watts
  degrees_per_watt = F64(after.time - before.time) / capacity

  // The flow dies away during the step, as the tank nears the temperature at which it balances.
  decay = estimate.leak.value * degrees_per_watt
  mean_flow = if decay == 0.0 { heat_flow } else { heat_flow * -(-decay).expm1() / decay }
  tank + mean_flow * degrees_per_watt
}

// A prediction can't be pulled toward the readings that it's compared with.
pub proof fn tank_readings_are_ignored(
  tank: F64,
  before: Sample,
  after: Sample,
  other: (F64, F64),
  capacity: F64,
  estimate: Estimate,
  settings: Settings,
) {
  claim identical(
    step(tank, before, after, capacity, estimate, settings),
    step(
      tank,
      Sample { ..before, tank: other.0 },
      Sample { ..after, tank: other.1 },
      capacity,
      estimate,
      settings,
    ),
  )
}
