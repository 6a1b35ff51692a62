// Gives the fitted figures their ranges. Every widening is in this file, in this order.
//
// Any one fit allows for its own errors, whose sizes come from uncertainty.stet:
// - the tank probe's noise, or its rounding if that's more;
// - a trickle of warm milk, as the level gauge shows it and as the gauge may hide it;
// - pauses of the compressor between samples.
//
// The whole day's fit then allows for:
// - a heavy spell that disagrees with the others;
// - some hours that plainly leak more than the day;
// - repeated lines.

import ./calendar { day_of, start_of }
import ./fit { Estimate, Measurement }
import ./least_squares { Normal, RestNormal, quick_leak_at_rest }
import ./points { Point, centered, is_rest, within }
import ./settings { Settings }
import ./spells { Selection }
import ./uncertainty { Figure, Solution, solve, solve_rests, unseen_pauses }

// Returns a day's figures with their full ranges, or none if it has too few points.
pub fn of_day(normal: Normal, day: Selection, settings: Settings) -> Estimate? {
  var found = try of_one_fit(normal, day.spells, settings)
  allow_for_heavy_spells(edit found, day.spells, settings)
  allow_for_passing_leak(edit found, normal, day, settings)
  allow_for_repeats(edit found, day, settings)
  found
}

fn of_one_fit(normal: Normal, spells: [List<Point>], settings: Settings) -> Estimate? {
  Solution { leak, cooling, misfit } = try solve(normal, spells, settings)
  paused = unseen_pauses(spells)
  Estimate { leak: leak_range(leak), cooling: cooling_range(cooling, paused), misfit }
}

// The part of a range that's the same for the leak and the cooling strength.
fn plain_range(figure: Figure) -> Measurement {
  // A coarse probe's errors don't average out like noise. One step of 0.5 C, in the middle of a
  // night in which the milk hardly warmed, looks like a leak.
  margin = max(figure.noise, figure.rounding)

  // A liter or two an hour brings as much heat as a bad leak, and leaves no residuals. It can't be
  // told from a gauge that drifts, so it widens the range and leaves the value alone.
  without_trickle = figure.value - figure.trickle
  Measurement {
    value: figure.value,
    low: min(figure.value, without_trickle) - margin,
    high: max(figure.value, without_trickle) + margin,
  }
}

// Milk only brings heat, so what the gauge may hide widens just the healthy end of each range.
fn leak_range(leak: Figure) -> Measurement {
  var range = plain_range(leak)
  range.low -= leak.hidden_trickle
  range
}

// `paused` is the part of its running time for which the compressor may have paused unseen.
fn cooling_range(cooling: Figure, paused: F64) -> Measurement {
  var range = plain_range(cooling)
  range.high += cooling.hidden_trickle
  range.high += range.high.abs() * paused
  range
}

// Fits the day again without each heavy spell, and widens a range where the rest disagree with it.
// A sensor that's wrong for one spell can outweigh the others, while the long night hides the
// misfit.
fn allow_for_heavy_spells(edit found: Estimate, spells: [List<Point>], settings: Settings) {
  weights = spells.map(points => Weight.of(points))
  on_weight = weights.sum(weight => weight.on)
  off_weight = weights.sum(weight => weight.off)
  for i, weight in weights {
    if is_heavy(weight.on, on_weight) or is_heavy(weight.off, off_weight) {
      others = spells[..i] + spells[i + 1..]
      normal = Normal.of(others) else continue
      without = of_one_fit(normal, others, settings) else continue
      take_in(edit found.leak, without.leak)
      take_in(edit found.cooling, without.cooling)
    }
  }
}

// How much a spell counts among those with the compressor on, or else among those with it off.
type Weight { on: F64, off: F64 }

fn Weight.of(points: [Point]) -> Weight {
  on = points.sum(point => point.chilling * point.chilling)
  off = if on > 0.0 { 0.0 } else { points.sum(point => point.warming * point.warming) }
  Weight { on, off }
}

// A spell with more than this part of the weight could decide a verdict alone.
const heavy_share = 0.2

// The only spell of its kind isn't left out, since it takes both kinds to tell a leak from cooling.
fn is_heavy(weight: F64, whole: F64) -> Bool { heavy_share * whole < weight < whole }

// Takes in the other range, if it rules this value out.
fn take_in(edit range: Measurement, other: Measurement) {
  if other.low <= range.value <= other.high { return }
  (range.low, range.high) = (min(range.low, other.low), max(range.high, other.high))
}

// Takes in the worst leak that any few hours plainly show.
fn allow_for_passing_leak(
  edit found: Estimate,
  normal: Normal,
  day: Selection,
  settings: Settings,
) {
  worst = worst_passing_leak(found.leak.value, day, settings) else return
  found.leak.high = max(found.leak.high, worst)

  // That leak may have lasted through the runs too, where it would pass for weak cooling.
  found.cooling.high += max(normal.cooling_to_offset(worst - found.leak.value), 0.0)
}

// A window of each of these lengths, in hours, begins at every hour of the day.
const window_hours: List<Int> = [2, 4, 6, 8, 12]

// On a day that leaks throughout, half the windows leak a little more than the whole, and fitting
// those would only take time.
const min_passing_ratio = 1.1

// Fits each window of the day alone, and returns the most that the leak may be in those that
// plainly leak more than both the limit and the whole day. A lid that's only ajar by day hardly
// moves the day's leak, since the night's long rests outweigh the short ones.
fn worst_passing_leak(whole_day: F64, day: Selection, settings: Settings) -> F64? {
  first = try (try day.spells.first()).first()
  midnight = start_of(day_of(first.time, settings), settings)
  threshold = max(min_passing_ratio * whole_day, settings.healthy_leak * settings.max_leak_ratio)
  rests = day.spells.filter(points => is_rest(points))
  var leaks = List<F64>()
  for hours in window_hours {
    for hour in 0..=24 - hours {
      (from, to) = (midnight + 3600 * hour, midnight + 3600 * (hour + hours))

      // The runs can firm up what the rests show, but can't tell a leak from weak cooling alone.
      if not quick_leak_at_rest(within(rests, from, to)) > threshold { continue }

      window = within(day.spells, from, to).map(points => centered(points, day.resolution))
      alone = leak_range(leak_in(window, settings) else continue)
      if alone.low > threshold { leaks.push(alone.high) }
    }
  }

  leaks.max()
}

// A window in which the compressor never runs can still show its leak.
fn leak_in(window: [List<Point>], settings: Settings) -> Figure? {
  if Normal.of(window) is some(normal) { return solve(normal, window, settings)?.leak }
  solve_rests(try RestNormal.of(window), window, settings)
}

// Repeated lines blur where a stretch begins, so the fit may be a reading or two from the one that
// the log would get without them. The ranges' healthy ends reach this much further, so that it
// doesn't tip a close call into blame.
const repeats_margin = 0.1

// Keeps repeated lines from getting a part blamed.
fn allow_for_repeats(edit found: Estimate, day: Selection, settings: Settings) {
  if not day.has_repeats { return }

  found.leak.low -= repeats_margin * (found.leak.value - found.leak.low)
  found.cooling.high += repeats_margin * (found.cooling.high - found.cooling.value)

  // Without them, this day wouldn't have been judged at all.
  if day.on_seconds < F64(settings.min_on_seconds) {
    found.leak.low = min(found.leak.low, settings.healthy_leak)
    found.cooling.high = max(found.cooling.high, settings.healthy_cooling)
  }
}
