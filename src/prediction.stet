// Runs each day's fitted model over its quiet stretches.

import ./days { Day }
import ./fit { Estimate }
import ./model
import ./readings { Sample }
import ./settings { Settings }
import ./stretches { Stretch }

// Returns a tank temperature for each sample, which is NaN outside the fitted stretches.
pub fn predict(
  samples: [Sample],
  stretches: [Stretch],
  days: [Day],
  settings: Settings,
) -> List<F64> {
  proved require every stretch in stretches { stretch.first < stretch.end <= samples.size }
  proved require every day in days { day.first_stretch <= day.end_stretch <= stretches.size }

  claim result.size == samples.size

  var predicted = List.filled(samples.size, F64.nan())
  for day in days {
    estimate = day.estimate else continue
    for Stretch { first, end, activity } in stretches[day.first_stretch..day.end_stretch] {
      if activity == :quiet {
        run(samples[first..end], estimate, settings, edit predicted[first..end])
      }
    }
  }

  predicted
}

// Only the first of the tank's readings is used, so the caller can see where the others stray.
fn run(quiet: [Sample], estimate: Estimate, settings: Settings, edit predicted: [F64]) {
  proved require 0 < quiet.size == predicted.size

  capacity = model.mean_heat_capacity(quiet, settings)
  predicted[0] = quiet[0].tank
  for i in 1..quiet.size {
    predicted[i] = step(predicted[i - 1], quiet[i - 1], quiet[i], capacity, estimate, settings)
  }
}

// Solves the model exactly over one step, with the air and the power at their means.
fn step(
  tank: F64,
  before: Sample,
  after: Sample,
  capacity: F64,
  estimate: Estimate,
  settings: Settings,
) -> F64 {
  air = (before.air + after.air) / 2.0
  watts = (model.rated_watts(before, settings) + model.rated_watts(after, settings)) / 2.0
  heat_flow = estimate.leak.value * (air - tank) - estimate.cooling.value * watts
  degrees_per_watt = F64(after.time - before.time) / capacity

  // The flow dies away during the step, as the tank nears the temperature at which it balances.
  decay = estimate.leak.value * degrees_per_watt
  mean_flow = if decay == 0.0 { heat_flow } else { heat_flow * -(-decay).expm1() / decay }
  tank + mean_flow * degrees_per_watt
}
