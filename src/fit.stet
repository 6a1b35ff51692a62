// Fits the heat leak and the cooling strength to quiet stretches, by linear least squares.

import ./calendar { day_of, start_of }
import ./least_squares { Normal, RestNormal, quick_leak_at_rest }
import ./movements { is_undisturbed }
import ./points { Point, centered, is_rest, within }
import ./readings { Sample }
import ./settings { Settings }
import ./spells { Selection, select }
import ./uncertainty { Figure, Solution, solve, solve_rests, unseen_pauses }

// The true value is very likely from `low` to `high`. That range is three standard errors each way,
// or what the probe's rounding could explain if that's more, plus whatever unnoticed milk, or
// pauses of the compressor between samples, could explain. It's wider if one part of the day
// disagrees with the rest.
pub data Measurement { value: F64, low: F64, high: F64 }

pub data Estimate {
  // The heat that leaks in, in watts for each degree by which the air is warmer than the tank.
  leak: Measurement,
  // The watts of heat that are removed for each watt that the compressor draws, in air at 32 C.
  cooling: Measurement,
  // How far the tank's readings are from the fitted curves, as a root mean square, in degrees.
  misfit: F64,
}

// Whether these consecutive samples cross no gap, pouring, emptying or unreadable sample.
pub spec fn is_fittable(part: [Sample], settings: Settings) -> Bool {
  is_undisturbed(part, 0, part.size, settings)
    and every i in 1..part.size { part[i].time - part[i - 1].time <= settings.max_step_seconds }
}

// Fits the samples of some quiet stretches. Returns none if they can't tell a leak from cooling.
pub fn estimate(quiet: [[Sample]], settings: Settings) -> Estimate? {
  proved require every part in quiet { is_fittable(part, settings) }

  Selection { spells, resolution, has_repeats, on_seconds } = select(quiet, settings)
  normal = try Normal.of(spells)
  var found = cross_checked(try measure(normal, spells, settings), spells, settings)
  if worst_passing_leak(found.leak.value, spells, resolution, settings) is some(worst) {
    // That leak may have lasted through the runs too, where it would pass for weak cooling.
    found.leak.high = max(found.leak.high, worst)
    found.cooling.high += max(normal.cooling_to_offset(worst - found.leak.value), 0.0)
  }

  if has_repeats { found.allow_for_repeats(on_seconds, settings) }
  found
}

// Repeated lines blur where a stretch begins, so the fit may be a reading or two from the one that
// the log would get without them. The ranges' healthy ends reach this much further, so that it
// doesn't tip a close call into blame.
const repeats_margin = 0.1

// Keeps repeated lines from getting a part blamed. `on_seconds` is the time on without them.
fn Estimate.allow_for_repeats(edit self, on_seconds: F64, settings: Settings) {
  @leak.low -= repeats_margin * (@leak.value - @leak.low)
  @cooling.high += repeats_margin * (@cooling.high - @cooling.value)

  // Without them, this day wouldn't have been judged at all.
  if on_seconds < F64(settings.min_on_seconds) {
    @leak.low = min(@leak.low, settings.healthy_leak)
    @cooling.high = max(@cooling.high, settings.healthy_cooling)
  }
}

// Fits the day again without each heavy spell, and widens a range where the rest disagree with it.
// A sensor that's wrong for one spell can outweigh the others, while the long night hides the
// misfit.
fn cross_checked(whole: Estimate, spells: [List<Point>], settings: Settings) -> Estimate {
  var checked = whole
  weights = spells.map(points => Weight.of(points))
  on_weight = weights.sum(weight => weight.on)
  off_weight = weights.sum(weight => weight.off)
  for i, weight in weights {
    if is_heavy(weight.on, on_weight) or is_heavy(weight.off, off_weight) {
      others = spells[..i] + spells[i + 1..]
      normal = Normal.of(others) else continue
      rest = measure(normal, others, settings) else continue
      checked.leak.allow_for(rest.leak)
      checked.cooling.allow_for(rest.cooling)
    }
  }

  checked
}

// How much a spell counts among those with the compressor on, or else among those with it off.
type Weight { on: F64, off: F64 }

fn Weight.of(points: [Point]) -> Weight {
  on = points.sum(point => point.chilling * point.chilling)
  off = if on > 0.0 { 0.0 } else { points.sum(point => point.warming * point.warming) }
  Weight { on, off }
}

// A spell with more than this part of the weight could decide a verdict alone.
const heavy_share = 0.2

// The only spell of its kind isn't left out, since it takes both kinds to tell a leak from cooling.
fn is_heavy(weight: F64, whole: F64) -> Bool { heavy_share * whole < weight < whole }

// Takes in the other range, if it rules this value out.
fn Measurement.allow_for(edit self, other: Measurement) {
  if other.low <= @value <= other.high { return }
  (@low, @high) = (min(@low, other.low), max(@high, other.high))
}

// A window of each of these lengths, in hours, begins at every hour of the day.
const window_hours: List<Int> = [2, 4, 6, 8, 12]

// On a day that leaks throughout, half the windows leak a little more than the whole, and fitting
// those would only take time.
const min_passing_ratio = 1.1

// Fits each window of the day alone, and returns the most that the leak may be in those that
// plainly leak more than both the limit and the whole day. A lid that's only ajar by day hardly
// moves the day's leak, since the night's long rests outweigh the short ones.
fn worst_passing_leak(
  whole_day: F64,
  spells: [List<Point>],
  resolution: F64,
  settings: Settings,
) -> F64? {
  first = try (try spells.first()).first()
  midnight = start_of(day_of(first.time, settings), settings)
  usual = max(min_passing_ratio * whole_day, settings.healthy_leak * settings.max_leak_ratio)
  rests = spells.filter(points => is_rest(points))
  var leaks = List<F64>()
  for hours in window_hours {
    for hour in 0..=24 - hours {
      (from, to) = (midnight + 3600 * hour, midnight + 3600 * (hour + hours))

      // The runs can firm up what the rests show, but can't tell a leak from weak cooling alone.
      if not quick_leak_at_rest(within(rests, from, to)) > usual { continue }

      window = within(spells, from, to).map(points => centered(points, resolution))
      alone = leak_range(leak_in(window, settings) else continue)
      if alone.low > usual { leaks.push(alone.high) }
    }
  }

  leaks.max()
}

fn leak_in(window: [List<Point>], settings: Settings) -> Figure? {
  if Normal.of(window) is some(normal) { return solve(normal, window, settings)?.leak }
  solve_rests(try RestNormal.of(window), window, settings)
}

// One fit's values, with ranges that allow for its own errors.
fn measure(normal: Normal, spells: [List<Point>], settings: Settings) -> Estimate? {
  Solution { leak, cooling, misfit } = try solve(normal, spells, settings)
  Estimate {
    leak: leak_range(leak),
    cooling: cooling_range(cooling, unseen_pauses(spells)),
    misfit,
  }
}

// Milk only brings heat, so what the gauge may hide widens just the healthy end of each range.
fn leak_range(leak: Figure) -> Measurement {
  var range = plain_range(leak)
  range.low -= leak.hidden_trickle
  range
}

// `paused` is the part of its running time for which the compressor may have paused unseen.
fn cooling_range(cooling: Figure, paused: F64) -> Measurement {
  var range = plain_range(cooling)
  range.high += cooling.hidden_trickle
  range.high += range.high.abs() * paused
  range
}

// The part of a range that's the same for the leak and the cooling strength.
fn plain_range(figure: Figure) -> Measurement {
  // A coarse probe's errors don't average out like noise. One step of 0.5 C, in the middle of a
  // night in which the milk hardly warmed, looks like a leak.
  margin = max(figure.noise, figure.rounding)

  // A liter or two an hour brings as much heat as a bad leak, and leaves no residuals. It can't be
  // told from a gauge that drifts, so it widens the range and leaves the value alone.
  without_trickle = figure.value - figure.trickle
  Measurement {
    value: figure.value,
    low: min(figure.value, without_trickle) - margin,
    high: max(figure.value, without_trickle) + margin,
  }
}
