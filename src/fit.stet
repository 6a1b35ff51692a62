// Fits the heat leak and the cooling strength to a day's quiet stretches. spells.stet chooses the
// samples, least_squares.stet finds the values, and ranges.stet gives them their ranges.

import ./least_squares { Normal }
import ./movements { is_undisturbed }
import ./ranges
import ./readings { Sample }
import ./settings { Settings }
import ./spells

// The true value is very likely from `low` to `high`. That range is three standard errors each way,
// or what the probe's rounding could explain if that's more, plus whatever unnoticed milk, or
// pauses of the compressor between samples, could explain. It's wider if one run or rest of the
// compressor disagrees with the others, if some hours plainly leak more than the whole day, or if
// the log has repeated lines.
pub data Measurement { value: F64, low: F64, high: F64 }

pub data Estimate {
  // The heat that leaks in, in watts for each degree by which the air is warmer than the tank.
  leak: Measurement,
  // The watts of heat that are removed for each watt that the compressor draws, in air at 32 C.
  cooling: Measurement,
  // How far the tank's readings are from the fitted curves, as a root mean square, in degrees.
  misfit: F64,
}

// Whether these consecutive samples cross no gap, pouring, emptying or unreadable sample.
pub spec fn is_fittable(part: [Sample], settings: Settings) -> Bool {
  is_undisturbed(part, 0, part.size, settings)
    and every i in 1..part.size { part[i].time - part[i - 1].time <= settings.max_step_seconds }
}

// Fits the samples of some quiet stretches. Returns none if they can't tell a leak from cooling.
pub fn estimate(quiet: [[Sample]], settings: Settings) -> Estimate? {
  proved require every part in quiet { is_fittable(part, settings) }

  day = spells.select(quiet, settings)
  ranges.of_day(try Normal.of(day.spells), day, settings)
}
