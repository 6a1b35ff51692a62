// Turns a spell's samples into the points that are fitted.
//
// The model is integrated over time, and not differenced, so a sensor's noise isn't amplified. Each
// spell has a starting temperature of its own. So it doesn't matter just when, between two samples,
// the compressor switched.

import ./fit { is_fittable }
import ./model
import ./readings { Sample, Time }
import ./repeats { is_drawn_from }
import ./settings { Settings }

// One sample of a spell. The model says that `tank = leak * warming + cooling * chilling`, where
// the last two are what a unit of each would have done to the temperature so far. Each is measured
// from its mean over the spell, which takes out the starting temperature.
//
// `trickle` is the part of `tank` that's due to warm milk, if each small change in the level is
// real. `rounding` is how far the probe's rounding may have moved `tank`, either way.
pub data Point {
  time: Time,
  tank: F64,
  warming: F64,
  chilling: F64,
  trickle: F64,
  rounding: F64 = 0.0,
  is_power_logged: Bool,
}

pub fn points_of(
  spell: [Sample],
  stretch: ProofOnly<[Sample]>,
  resolution: F64,
  settings: Settings,
) -> List<Point> {
  // The model is integrated from each sample to the next, and that never crosses a pouring or a
  // gap.
  proved require is_fittable(stretch, settings) and is_drawn_from(spell, stretch)

  capacity = model.mean_heat_capacity(spell, settings)
  mean_tank = spell.sum(sample => sample.tank) / F64(spell.size)
  var points = List<Point>(), warming = 0.0, chilling = 0.0
  for i, sample in spell {
    if i > 0 {
      // This is the trapezoid rule.
      before = spell[i - 1]
      weight = F64(sample.time - before.time) / (2.0 * capacity)
      warming += weight * (before.air - before.tank + sample.air - sample.tank)
      chilling -= weight
        * (model.rated_watts(before, settings) + model.rated_watts(sample, settings))
    }

    trickle = model.heat_of_pouring(sample.liters, mean_tank) / capacity
    is_power_logged = sample.filled_in != :watts
    points.push(Point {
      time: sample.time,
      tank: sample.tank,
      warming,
      chilling,
      trickle,
      is_power_logged,
    })
  }

  centered(points, resolution)
}

// Measures the points from their means, and works out their rounding.
pub fn centered(points: [Point], resolution: F64) -> List<Point> {
  rounding = lasting_rounding(points, resolution)
  count = F64(points.size)
  tank = points.sum(point => point.tank) / count
  warming = points.sum(point => point.warming) / count
  chilling = points.sum(point => point.chilling) / count
  trickle = points.sum(point => point.trickle) / count
  points.map(point => Point {
    time: point.time,
    tank: point.tank - tank,
    warming: point.warming - warming,
    chilling: point.chilling - chilling,
    trickle: point.trickle - trickle,
    rounding,
    is_power_logged: point.is_power_logged,
  })
}

// The part of a probe's rounding that doesn't average out over a spell. It's half a step if the
// reading hardly moves, and the errors cancel as it takes more steps.
fn lasting_rounding(points: [Point], resolution: F64) -> F64 {
  var coldest = F64.infinity(), warmest = -F64.infinity()
  for point in points {
    (coldest, warmest) = (min(coldest, point.tank), max(warmest, point.tank))
  }

  span = warmest - coldest
  resolution / 2.0 * if span > resolution { resolution / span } else { 1.0 }
}

// The step that the tank's probe rounds to, or 0 if its reading never moves. It's the median change
// and not the smallest, since a garbled reading can fall between two steps. So does one that was
// filled in, and there may be many of those, so they're passed over.
pub fn probe_resolution(quiet: [[Sample]]) -> F64 {
  var changes = List<F64>()
  for part in quiet {
    var last_logged: F64? = none
    for sample in part {
      if sample.filled_in == :tank { continue }

      change = (sample.tank - (last_logged else sample.tank)).abs()
      if change > 0.0 { changes.push(change) }
      last_logged = sample.tank
    }
  }

  changes.sort()
  if changes.is_empty() { 0.0 } else { changes[changes.size / 2] }
}

// Adds up a function of every point.
pub inline fn total(spells: [List<Point>], term: fn(Point) -> F64) -> F64 {
  spells.sum(points => points.sum(point => term(point)))
}

pub fn is_rest(points: [Point]) -> Bool { points.all(point => point.chilling == 0.0) }

// The parts of the spells from one time through another, where those have two points or more.
pub fn within(spells: [List<Point>], from: Int, to: Int) -> List<[Point]> {
  var parts = List<[Point]>()
  for points in spells {
    later = points[points.partition_point(point => point.time < from)..]
    part = later[..later.partition_point(point => point.time <= to)]
    if part.size >= 2 { parts.push(part) }
  }

  parts
}
