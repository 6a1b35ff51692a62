// Looks for a sensor that's stuck at a believable value. A tank reading that stands still shows no
// cooling, the leak scales with the air's temperature, the cooling strength with the power, and
// both with the amount of milk, so any of the four could make up a fault.

import ./air_probe
import ./level_gauge
import ./power_meter
import ./readings { Sample, is_in_order }
import ./settings { Settings }
import ./stretches { Stretch, tile }
import ./tank_probe

pub type Sensor = tank_probe | level_gauge | air_probe | power_meter

// Returns a sensor that was stuck during one day, given all the log's stretches, and that day's own
// stretches and readable samples.
pub fn find_stuck(
  samples: [Sample],
  all: [Stretch],
  own: [Stretch],
  readable: [Sample],
  settings: Settings,
) -> Sensor? {
  proved require is_in_order(samples) and tile(all, 0, samples.size)
  proved require every stretch in own { stretch.first < stretch.end <= samples.size }
  proved require is_in_order(readable) and every sample in readable { not sample.is_damaged() }

  claim (result == :tank_probe) == tank_probe.is_stuck_by_rule(readable, settings)
  claim if air_probe.is_stuck_by_rule(readable, settings) {
    result is some(:tank_probe | :level_gauge | :air_probe)
  } else {
    result != :air_probe
  }

  claim if power_meter.is_stuck_by_rule(readable, settings) {
    result is not none
  } else {
    result != :power_meter
  }

  if tank_probe.is_stuck(readable, settings) { return :tank_probe }
  if level_gauge.is_stuck(samples, all, own, settings) { return :level_gauge }
  if air_probe.is_stuck(readable, settings) { return :air_probe }
  if power_meter.is_stuck(readable, settings) { :power_meter } else { none }
}
