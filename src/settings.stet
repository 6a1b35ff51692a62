// What the caller knows about one chiller and its sensors.

pub type Positive = F64 where it > 0.0 and it.is_finite(), "must be finite and above zero"
pub type Celsius = F64 where it.is_finite(), "must be finite"
pub type Seconds = Int where it > 0, "must be at least 1 second"
pub type DayCount = Int where it > 0, "must be at least 1 day"
pub type Fraction = F64 where 0.0 <= it <= 1.0, "must be from 0 to 1"
pub type LeakRatio = F64 where it >= 1.0 and it.is_finite(), "must be finite and at least 1"
pub type UtcOffset = Int where -86_400 < it < 86_400, "must be less than a day"

pub data Settings {
  // The heat that leaks in while the insulation is sound, in watts for each degree by which the air
  // is warmer than the tank.
  healthy_leak: Positive,
  // The watts of heat that a healthy compressor removes for each watt that it draws, in air at 32
  // C.
  healthy_cooling: Positive,
  // A leak of more than this many times the healthy one is a fault.
  max_leak_ratio: LeakRatio = 1.5,
  // A cooling strength of less than this part of the healthy one is a fault.
  min_cooling_ratio: Fraction = 0.7,
  // A day is undetermined unless its quiet stretches have this much time with the compressor on.
  min_on_seconds: Seconds = 3600,
  // And this much with it off.
  min_off_seconds: Seconds = 7200,
  // The heat that it takes to warm the empty tank by one degree, in joules.
  tank_heat_capacity: Positive = 30_000.0,
  // The part of its cooling strength that a healthy compressor loses for each degree of warmer air.
  cooling_loss_per_degree: Fraction = 0.02,
  // The compressor is on when it draws at least this much. Less is standby power.
  running_watts: Positive = 50.0,
  // How long the tank's probe takes to catch up after the compressor starts or stops.
  lag_seconds: Seconds = 300,
  // With less milk than this, the tank's probe may be out of the milk.
  min_liters: Positive = 30.0,
  // How far apart two level readings can be when no milk has moved.
  level_tolerance: Positive = 5.0,
  // How far apart two tank readings can be when the temperature hasn't changed, in degrees.
  temperature_tolerance: Positive = 0.3,
  // How long before and after a pouring or an emptying the tank counts as disturbed.
  settle_seconds: Seconds = 900,
  // Two samples that are further apart than this have a gap between them.
  max_step_seconds: Seconds = 900,
  // How far local time is ahead of UTC. Days begin at local midnight. The default is India's.
  utc_offset_seconds: UtcOffset = 19_800,
  // Milk is warm when the tank reads more than this.
  warm_celsius: Celsius = 10.0,
  // A day counts toward `milk_left_warm` if its quiet stretches have this much time with warm milk.
  long_warm_seconds: Seconds = 28_800,
  // A finding opens when it has this many days for it. `no_verdict` always takes 7.
  confirm_days: DayCount = 3,
  // It clears after this many days against it, with no day for between them. `no_verdict` takes 1.
  clear_days: DayCount = 2,
}
