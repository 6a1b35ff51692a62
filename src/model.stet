// How heat flows into and out of a tank of milk:
//
//     heat capacity * rate of warming = leak * (air - tank) - cooling * rated watts

import ./readings { Sample }
import ./settings { Settings }

// In joules for each liter and degree: whole milk weighs 1.03 kg a liter, and takes 3,930 J/kg/K.
const milk_heat_capacity = 4048.0

// Milk comes from the udder at about this temperature, and only cools on its way to the chiller.
const fresh_milk = 38.0

// Cooling strengths are stated for air at this temperature.
const rated_air = 32.0

// The joules that it takes to warm the tank and its milk by one degree.
pub fn heat_capacity(liters: F64, settings: Settings) -> F64 {
  settings.tank_heat_capacity + milk_heat_capacity * liters
}

// The heat capacity at the mean level of some samples.
pub fn mean_heat_capacity(samples: [Sample], settings: Settings) -> F64 {
  heat_capacity(samples.sum(sample => sample.liters) / F64(samples.size), settings)
}

// The most heat, in joules, that pouring in some milk could bring to a tank at this temperature.
pub fn heat_of_pouring(liters: F64, tank: F64) -> F64 {
  liters * milk_heat_capacity * max(fresh_milk - tank, 0.0)
}

pub fn is_running(sample: Sample, settings: Settings) -> Bool {
  sample.watts >= settings.running_watts
}

// The power that would cool as much in air at the rated temperature. Every compressor does less on
// a hot day, and without this, that would look like a fault.
pub fn rated_watts(sample: Sample, settings: Settings) -> F64 {
  if not is_running(sample, settings) { return 0.0 }
  sample.watts * (settings.cooling_loss_per_degree * (rated_air - sample.air)).exp()
}
