// How heat flows into and out of a tank of milk.

import ./settings { Settings }

// In joules for each liter and degree: whole milk weighs 1.03 kg a liter, and takes 3,930 J/kg/K.
const milk_heat_capacity = 4048.0

// The joules that it takes to warm the tank and its milk by one degree.
pub fn heat_capacity(liters: F64, settings: Settings) -> F64 {
  settings.tank_heat_capacity + milk_heat_capacity * liters
}
