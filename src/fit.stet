// Fits the heat leak and the cooling strength to quiet stretches, by linear least squares.

import ./calendar { day_of, start_of }
import ./movements { is_undisturbed }
import ./points { Point, centered, is_rest, total, within }
import ./readings { Sample }
import ./settings { Settings }
import ./spells { Selection, select }

// The true value is very likely from `low` to `high`. That range is three standard errors each way,
// or what the probe's rounding could explain if that's more, plus whatever unnoticed milk, or
// pauses of the compressor between samples, could explain. It's wider if one part of the day
// disagrees with the rest.
pub data Measurement { value: F64, low: F64, high: F64 }

pub data Estimate {
  // The heat that leaks in, in watts for each degree by which the air is warmer than the tank.
  leak: Measurement,
  // The watts of heat that are removed for each watt that the compressor draws, in air at 32 C.
  cooling: Measurement,
  // How far the tank's readings are from the fitted curves, as a root mean square, in degrees.
  misfit: F64,
}

// Whether these consecutive samples cross no gap, pouring, emptying or unreadable sample.
pub spec fn is_fittable(part: [Sample], settings: Settings) -> Bool {
  is_undisturbed(part, 0, part.size, settings)
    and every i in 1..part.size { part[i].time - part[i - 1].time <= settings.max_step_seconds }
}

// Fits the samples of some quiet stretches. Returns none if they can't tell a leak from cooling.
pub fn estimate(quiet: [[Sample]], settings: Settings) -> Estimate? {
  proved require every part in quiet { is_fittable(part, settings) }

  Selection { spells, resolution, has_repeats, on_seconds } = select(quiet, settings)
  normal = try Normal.of(spells)
  var found = cross_checked(try solve(normal, spells, settings), spells, settings)
  if worst_passing_leak(found.leak.value, spells, resolution, settings) is some(worst) {
    // That leak may have lasted through the runs too, where it would pass for weak cooling.
    found.leak.high = max(found.leak.high, worst)
    found.cooling.high += max(normal.cooling_to_offset(worst - found.leak.value), 0.0)
  }

  if has_repeats { found.allow_for_repeats(on_seconds, settings) }
  found
}

// Repeated lines blur where a stretch begins, so the fit may be a reading or two from the one that
// the log would get without them. The ranges' healthy ends reach this much further, so that it
// doesn't tip a close call into blame.
const repeats_margin = 0.1

// Keeps repeated lines from getting a part blamed. `on_seconds` is the time on without them.
fn Estimate.allow_for_repeats(edit self, on_seconds: F64, settings: Settings) {
  @leak.low -= repeats_margin * (@leak.value - @leak.low)
  @cooling.high += repeats_margin * (@cooling.high - @cooling.value)

  // Without them, this day wouldn't have been judged at all.
  if on_seconds < F64(settings.min_on_seconds) {
    @leak.low = min(@leak.low, settings.healthy_leak)
    @cooling.high = max(@cooling.high, settings.healthy_cooling)
  }
}

// Fits the day again without each heavy spell, and widens a range where the rest disagree with it.
// A sensor that's wrong for one spell can outweigh the others, while the long night hides the
// misfit.
fn cross_checked(whole: Estimate, spells: [List<Point>], settings: Settings) -> Estimate {
  var checked = whole
  weights = spells.map(points => Weight.of(points))
  on_weight = weights.sum(weight => weight.on)
  off_weight = weights.sum(weight => weight.off)
  for i, weight in weights {
    if is_heavy(weight.on, on_weight) or is_heavy(weight.off, off_weight) {
      others = spells[..i] + spells[i + 1..]
      normal = Normal.of(others) else continue
      rest = solve(normal, others, settings) else continue
      checked.leak.allow_for(rest.leak)
      checked.cooling.allow_for(rest.cooling)
    }
  }

  checked
}

// How much a spell counts among those with the compressor on, or else among those with it off.
type Weight { on: F64, off: F64 }

fn Weight.of(points: [Point]) -> Weight {
  on = points.sum(point => point.chilling * point.chilling)
  off = if on > 0.0 { 0.0 } else { points.sum(point => point.warming * point.warming) }
  Weight { on, off }
}

// A spell with more than this part of the weight could decide a verdict alone.
const heavy_share = 0.2

// The only spell of its kind isn't left out, since it takes both kinds to tell a leak from cooling.
fn is_heavy(weight: F64, whole: F64) -> Bool { heavy_share * whole < weight < whole }

// Takes in the other range, if it rules this value out.
fn Measurement.allow_for(edit self, other: Measurement) {
  if other.low <= @value <= other.high { return }
  (@low, @high) = (min(@low, other.low), max(@high, other.high))
}

// A window of each of these lengths, in hours, begins at every hour of the day.
const window_hours: List<Int> = [2, 4, 6, 8, 12]

// On a day that leaks throughout, half the windows leak a little more than the whole, and fitting
// those would only take time.
const min_passing_ratio = 1.1

// Fits each window of the day alone, and returns the most that the leak may be in those that
// plainly leak more than both the limit and the whole day. A lid that's only ajar by day hardly
// moves the day's leak, since the night's long rests outweigh the short ones.
fn worst_passing_leak(
  whole_day: F64,
  spells: [List<Point>],
  resolution: F64,
  settings: Settings,
) -> F64? {
  first = try (try spells.first()).first()
  midnight = start_of(day_of(first.time, settings), settings)
  usual = max(min_passing_ratio * whole_day, settings.healthy_leak * settings.max_leak_ratio)
  rests = spells.filter(points => is_rest(points))
  var leaks = List<F64>()
  for hours in window_hours {
    for hour in 0..=24 - hours {
      (from, to) = (midnight + 3600 * hour, midnight + 3600 * (hour + hours))

      // The runs can firm up what the rests show, but can't tell a leak from weak cooling alone.
      if not leak_at_rest(within(rests, from, to)) > usual { continue }

      window = within(spells, from, to).map(points => centered(points, resolution))
      normal = Normal.of(window) else Normal.of_rests(window) else continue
      alone = solve(normal, window, settings) else continue
      if alone.leak.low > usual { leaks.push(alone.leak.high) }
    }
  }

  leaks.max()
}

// The leak that best explains these parts of rests, which needn't be centered. It's NaN for none.
fn leak_at_rest(parts: [[Point]]) -> F64 {
  var products = 0.0, squares = 0.0
  for part in parts {
    var tank = 0.0, warming = 0.0
    for point in part {
      (tank, warming) = (tank + point.tank, warming + point.warming)
      products += point.tank * point.warming
      squares += point.warming * point.warming
    }

    products -= tank * warming / F64(part.size)
    squares -= warming * warming / F64(part.size)
  }

  products / squares
}

// The matrix of the normal equations.
type Normal { warming_squares: F64, chilling_squares: F64, overlap: F64, determinant: F64 }

// If the determinant is a smaller part than this of its first term, it may be only rounding.
const min_independence = 1e-9

fn Normal.of(spells: [List<Point>]) -> Normal? {
  warming_squares = total(spells, point => point.warming * point.warming)
  chilling_squares = total(spells, point => point.chilling * point.chilling)
  overlap = total(spells, point => point.warming * point.chilling)
  determinant = warming_squares * chilling_squares - overlap * overlap
  if not determinant > min_independence * warming_squares * chilling_squares { return none }

  Normal { warming_squares, chilling_squares, overlap, determinant }
}

// For spells that are all rests, which show only the leak. The cooling strength has no effect on
// them, so any weight will do for it, and what it comes to means nothing.
fn Normal.of_rests(spells: [List<Point>]) -> Normal? {
  if not spells.all(points => is_rest(points)) { return none }

  warming_squares = total(spells, point => point.warming * point.warming)
  Normal { warming_squares, chilling_squares: 1.0, overlap: 0.0, determinant: warming_squares }
}

// How much stronger the cooling has to be, to explain the same runs with this much more leak.
fn Normal.cooling_to_offset(self, leak: F64) -> F64 { -leak * @overlap / @chilling_squares }

// Returns the leak and the cooling strength that best explain a temperature, by Cramer's rule.
fn Normal.explain(self, spells: [List<Point>], temperature: fn(Point) -> F64) -> (F64, F64) {
  with_warming = total(spells, point => temperature(point) * point.warming)
  with_chilling = total(spells, point => temperature(point) * point.chilling)
  leak = (with_warming * @chilling_squares - with_chilling * @overlap) / @determinant
  cooling = (with_chilling * @warming_squares - with_warming * @overlap) / @determinant
  (leak, cooling)
}

// Returns how far an error of one degree at this point moves the leak and the cooling strength.
fn Normal.influence(self, point: Point) -> (F64, F64) {
  leak = point.warming * @chilling_squares - point.chilling * @overlap
  cooling = point.chilling * @warming_squares - point.warming * @overlap
  (leak / @determinant, cooling / @determinant)
}

// Returns the most that rounding could move the leak and the cooling strength, which is when every
// point's error pulls the estimate the same way.
fn Normal.worst_rounding(self, spells: [List<Point>]) -> (F64, F64) {
  leak = total(spells, point => point.rounding * @influence(point).0.abs())
  cooling = total(spells, point => point.rounding * @influence(point).1.abs())
  (leak, cooling)
}

// Returns the standard errors in the leak and the cooling strength that the trickle explains, going
// by the levels' own scatter. Each point counts for itself, since a liter matters more in a small
// load.
fn Normal.gauge_errors(self, spells: [List<Point>], leak: F64, cooling: F64) -> (F64, F64) {
  var residuals = List<F64>(), leak_squares = 0.0, cooling_squares = 0.0
  for points in spells {
    // Measuring from the spell's mean took out one point's worth of the scatter.
    weight = F64(points.size) / F64(points.size - 1)
    for point in points {
      residual = point.trickle - leak * point.warming - cooling * point.chilling
      (on_leak, on_cooling) = @influence(point)
      leak_squares += weight * (residual * on_leak).powi(2)
      cooling_squares += weight * (residual * on_cooling).powi(2)
      residuals.push(residual)
    }
  }

  repeats = redundancy(residuals)
  ((repeats * leak_squares).sqrt(), (repeats * cooling_squares).sqrt())
}

const standard_errors_in_margin = 3.0

fn solve(normal: Normal, spells: [List<Point>], settings: Settings) -> Estimate? {
  // Each spell spends one point on its starting temperature, and two go to the unknowns.
  freedom = spells.sum(points => F64(points.size - 1)) - 2.0
  if freedom < 1.0 { return none }

  (leak, cooling) = normal.explain(spells, point => point.tank)
  residuals = spells.flat_map(points => {
    points.map(point => point.tank - leak * point.warming - cooling * point.chilling)
  })

  misfit = (residuals.sum(residual => residual * residual) / freedom).sqrt()

  // A probe's rounding can hide a slow drift and leave no residuals, so some noise is assumed.
  noise = max(misfit, settings.temperature_tolerance / 10.0)
  spread = standard_errors_in_margin * noise * (redundancy(residuals) / normal.determinant).sqrt()

  // A liter or two an hour brings as much heat as a bad leak, and leaves no residuals either. It
  // can't be told from a gauge that drifts, so it widens the ranges and leaves the values alone.
  (trickle_leak, trickle_cooling) = normal.explain(spells, point => point.trickle)

  // A coarse probe's errors don't average out like noise. One step of 0.5 C, in the middle of a
  // night in which the milk hardly warmed, looks like a leak.
  (rounding_leak, rounding_cooling) = normal.worst_rounding(spells)
  leak_margin = max(spread * normal.chilling_squares.sqrt(), rounding_leak)
  cooling_margin = max(spread * normal.warming_squares.sqrt(), rounding_cooling)

  var leakage = measurement(leak, leak_margin, trickle_leak)
  var strength = measurement(cooling, cooling_margin, trickle_cooling)

  // The gauge's noise and rounding can hide part of a trickle. Milk only brings heat, so this
  // widens just the healthy end of each range.
  (hidden_leak, hidden_cooling) = normal.gauge_errors(spells, trickle_leak, trickle_cooling)
  leakage.low -= standard_errors_in_margin * hidden_leak
  strength.high += standard_errors_in_margin * hidden_cooling

  strength.high += strength.high.abs() * unseen_pauses(spells)
  Estimate { leak: leakage, cooling: strength, misfit }
}

// `suspect` is a part of `value` that may have another cause.
fn measurement(value: F64, margin: F64, suspect: F64) -> Measurement {
  Measurement {
    value,
    low: min(value, value - suspect) - margin,
    high: max(value, value - suspect) + margin,
  }
}

// This comes from simulated half-cloudy days, logged every 15 minutes. With 1, about five times as
// many days were wrongly blamed as with 2. More would hide real faults in such logs.
const unseen_pauses_per_stop = 2.0

// How long the compressor may have paused, as under a cloud, between samples that both show it on,
// as a part of its running time. One that's seen to stop every few samples may also stop unseen.
// Each spell counts as much as it does in the fit.
fn unseen_pauses(spells: [List<Point>]) -> F64 {
  paused = spells.sum(points => {
    // A reading that was filled in couldn't have shown a pause, so it doesn't add a step.
    steps = max(points.count(point => point.is_power_logged) - 1, 1)
    points.sum(point => point.chilling * point.chilling) / F64(steps)
  })

  unseen_pauses_per_stop * paused / total(spells, point => point.chilling * point.chilling)
}

// How many of these residuals are worth one independent residual. What the model misses changes
// slowly, and logging it more often mustn't narrow the ranges.
fn redundancy(residuals: [F64]) -> F64 {
  var lagged = 0.0
  for i in 1..residuals.size { lagged += residuals[i - 1] * residuals[i] }
  if lagged <= 0.0 { return 1.0 }

  correlation = lagged / residuals.sum(residual => residual * residual)
  min((1.0 + correlation) / (1.0 - correlation), F64(residuals.size))
}
