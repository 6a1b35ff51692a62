// A simulated chiller for tests. It shares no arithmetic with the library, and has what the
// library's model leaves out: a thermostat, clouds, a slow probe, rounding and noise.

import math { tau }
import random
import ./readings { Sample }
import ./verdict { Verdict }

// Local midnight in India, on 1 January 2027.
pub const new_year = 1_798_741_800

pub data Village {
  leak: F64 = 3.0,
  // From the first of these hours to the second, the lid is ajar, and the leak is `ajar_leak`.
  ajar: (F64, F64) = (0.0, 0.0),
  ajar_leak: F64 = 20.0,
  cooling: F64 = 2.2,
  mean_air: F64 = 30.0,
  // The tank begins with this much cold milk.
  liters: F64 = 150.0,
  // Warm milk that arrives at a steady rate through the day, in liters an hour.
  trickle: F64 = 0.0,
  // Whether farmers come at 07:00 and 17:00, and a tanker at 14:00.
  has_visitors: Bool = true,
  // The compressor has power from the first of these hours to the second.
  powered: (F64, F64) = (6.0, 21.0),
  // The chance that a cloud stops the compressor, in each five minutes.
  cloudiness: F64 = 0.0,
  // The tank's probe rounds to a multiple of this many degrees.
  resolution: F64 = 0.0625,
  // The standard deviation of the level gauge's errors, in liters.
  level_noise: F64 = 0.5,
  step_seconds: Int = 120,
  days: Int = 1,
  seed: Int = 1,
}

const tick = 20

pub fn Village.samples(self) -> List<Sample> {
  var rng = random.new(@seed), samples = List<Sample>()
  var tank = 4.0, probe = 4.0, liters = @liters, is_wanted = false
  var weather = random.stream(@seed, 1), is_cloudy = false
  for second in 0..@days * 86_400 by tick {
    hour = F64(second % 86_400) / 3600.0
    air = @mean_air + 6.0 * (tau * (hour - 9.0) / 24.0).sin()
    is_wanted = probe > 5.0 or (is_wanted and probe > 3.0)
    if second % 300 == 140 { is_cloudy = weather.chance(@cloudiness) }
    is_on = is_wanted and not is_cloudy and @powered.0 <= hour < @powered.1 and liters > 20.0
    watts = if is_on { 700.0 + 100.0 * (hour * 5.0).sin() } else { 0.0 }
    if second % @step_seconds == 0 {
      samples.push(Sample {
        time: new_year + second,
        tank: ((probe + 0.03 * rng.normal()) / @resolution).round() * @resolution,
        air: air + 0.3 * rng.normal(),
        liters: liters + @level_noise * rng.normal(),
        watts: 12.0 + watts * (0.98 + 0.02 * rng.normal()),
      })
    }

    var poured = @trickle * F64(tick) / 3600.0
    if @has_visitors {
      if (7.0 <= hour < 8.0 or 17.0 <= hour < 18.0) and rng.chance(0.1) {
        poured += 1.0 + 9.0 * rng.float()
      }

      if 14.0 <= hour < 14.2 { liters = max(liters - 15.0, 0.0) }
    }

    removed = @cooling * watts * 0.98.pow(air - 32.0)
    leak = if @ajar.0 <= hour < @ajar.1 { @ajar_leak } else { @leak }
    joules = (leak * (air - tank) - removed) * F64(tick) + 4050.0 * poured * (35.0 - tank)
    liters += poured
    tank += joules / (30_000.0 + 4050.0 * liters)
    probe += (tank - probe) * F64(tick) / 120.0
  }

  samples
}

// Three days at one of many villages, which differ in weather, load, habits and logging.
pub fn varied_village(seed: Int) -> Village {
  var rng = random.new(seed)
  Village {
    mean_air: 15.0 + 28.0 * rng.float(),
    liters: 900.0 * rng.float(),
    trickle: if rng.chance(0.2) { 4.0 * rng.float() } else { 0.0 },
    cloudiness: 0.4 * rng.float(),
    powered: (6.0 + 3.0 * rng.float(), 16.0 + 8.0 * rng.float()),
    step_seconds: 60 * rng.between(1, 10),
    days: 3,
    seed,
  }
}

// A healthy, a leaking and a weak chiller, each as its leak, its cooling strength and its verdict.
pub const chillers: List<(F64, F64, Verdict)> = [
  (3.0, 2.2, :healthy),
  (7.0, 2.2, :leaking),
  (3.0, 1.1, :weak_cooling),
]
