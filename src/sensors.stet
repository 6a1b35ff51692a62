// Looks for a sensor that's stuck at a believable value. A tank reading that stands still shows no
// cooling, the leak scales with the air's temperature, the cooling strength with the power, and
// both with the amount of milk, so any of the four could make up a fault.

import ./air_probe
import ./model
import ./power_meter
import ./readings { Sample, is_in_order }
import ./settings { Settings }
import ./stretches { Stretch }
import ./tank_probe

pub type Sensor = tank_probe | level_gauge | air_probe | power_meter

// Returns a sensor that was stuck during one day, given that day's stretches and readable samples.
pub fn find_stuck(
  samples: [Sample],
  stretches: [Stretch],
  readable: [Sample],
  settings: Settings,
) -> Sensor? {
  proved require every stretch in stretches { stretch.first < stretch.end <= samples.size }
  proved require is_in_order(readable) and every sample in readable { not sample.is_damaged() }

  claim (result == :tank_probe) == tank_probe.has_stuck_run(readable, settings)
  claim if air_probe.is_stuck_by_rule(readable, settings) {
    result is some(:tank_probe | :level_gauge | :air_probe)
  } else {
    result != :air_probe
  }

  claim if power_meter.is_stuck_by_rule(readable, settings) {
    result is not none
  } else {
    result != :power_meter
  }

  if tank_probe.is_stuck(readable, settings) { return :tank_probe }
  if has_gauge_missed_pouring(samples, stretches, settings)
      or has_gauge_stopped(samples, stretches) {
    return :level_gauge
  }

  if air_probe.is_stuck(readable, settings) { return :air_probe }
  if power_meter.is_stuck(readable, settings) { :power_meter } else { none }
}

// A gauge is lively if its reading changes in this part of its steps, and at least this many times.
// One that only flips between two readings changes in about half of them.
const min_lively_share = 0.8
const min_lively_changes = 12

// A lively gauge doesn't keep one reading by chance for both this many steps and this long.
const max_still_level_steps = 6
const max_still_level_seconds = 30 * 60

// Whether a lively gauge stood still in the quiet stretches, when it would hide a trickle of warm
// milk. A gauge that's steady by nature reads the same for hours, so this can't check one of those.
fn has_gauge_stopped(samples: [Sample], stretches: [Stretch]) -> Bool {
  proved require every stretch in stretches { stretch.first < stretch.end <= samples.size }

  quiet = stretches
    .filter(stretch => stretch.activity == :quiet)
    .flat_map(stretch => copy samples[stretch.first..stretch.end])

  // It may stick more than once, so its liveliness is judged without any of the standstills. Each
  // of the other runs has one change.
  runs = quiet.chunks_by(sample => sample.liters)
  changes = runs.count(run => not is_standstill(run))
  other_steps = runs.sum(run => if is_standstill(run) { 0.0 } else { F64(run.size) })
  is_lively = changes >= min_lively_changes and F64(changes) >= min_lively_share * other_steps
  is_lively and runs.any(run => is_standstill(run))
}

// Whether these samples, which have one level reading, are too many for a lively gauge.
fn is_standstill(run: [Sample]) -> Bool {
  run.size > max_still_level_steps
    and run[run.size - 1].time - run[0].time >= max_still_level_seconds
}

// Whether one of these stretches is a large pouring that the gauge didn't notice.
fn has_gauge_missed_pouring(samples: [Sample], stretches: [Stretch], settings: Settings) -> Bool {
  proved require every stretch in stretches { stretch.first < stretch.end <= samples.size }

  stretches.any(stretch => {
    // After a gap, a pouring shows only against the sample before its stretch.
    around = samples[max(stretch.first - 1, 0)..stretch.end]
    stretch.activity == :pouring
      and has_missed(around.filter(sample => sample.is_readable()), settings)
  })
}

fn has_missed(pouring: [Sample], settings: Settings) -> Bool {
  start = pouring.first() else return false
  if pouring.any(sample => (sample.liters - start.liters).abs() > settings.level_tolerance / 2.0) {
    return false
  }

  // A working gauge can miss its tolerance in milk, so it takes twice that to doubt it.
  excusable_heat = model.heat_of_pouring(2.0 * settings.level_tolerance, start.tank)
  excusable_rise = excusable_heat / model.heat_capacity(start.liters, settings)

  // A reading that was filled in may show part of a pouring that came after it, beyond a gap or a
  // midnight, which the gauge couldn't have noticed yet.
  pouring.any(sample => {
    sample.filled_in != :tank
      and sample.tank - start.tank > excusable_rise + settings.temperature_tolerance
  })
}
