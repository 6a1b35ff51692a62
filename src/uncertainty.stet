// Works out how far each kind of error may have moved one fit's figures. ranges.stet puts those
// together.

import ./least_squares { Normal, RestNormal }
import ./points { Point, total }
import ./settings { Settings }

// A fitted leak or cooling strength, and its errors in the same units.
pub data Figure {
  value: F64,
  // How far the tank probe's noise may have moved it, either way.
  noise: F64,
  // The most that the probe's rounding could have moved it, either way.
  rounding: F64,
  // The part of the value that's due to warm milk, if each small change in the level is real.
  trickle: F64,
  // How much more of it may be due to milk that the level gauge's scatter hides.
  hidden_trickle: F64,
}

pub data Solution { leak: Figure, cooling: Figure, misfit: F64 }

const standard_errors_in_margin = 3.0

// Returns none if there are too few points to measure their scatter.
pub fn solve(normal: Normal, spells: [List<Point>], settings: Settings) -> Solution? {
  fitted = normal.explain(spells, point => point.tank)
  tank = try TankScatter.of(spells, settings, point => fitted.residual(point.tank, point))
  noise = normal.scatter(tank.margin, tank.redundancy)

  trickle = normal.explain(spells, point => point.trickle)
  levels = Residuals.of(spells, point => trickle.residual(point.trickle, point))

  leak = Figure {
    value: fitted.leak,
    noise: noise.leak,
    rounding: worst_rounding(spells, point => normal.influence(point).leak),
    trickle: trickle.leak,
    hidden_trickle: gauge_margin(spells, levels, point => {
      trickle.residual(point.trickle, point) * normal.influence(point).leak
    }),
  }

  cooling = Figure {
    value: fitted.cooling,
    noise: noise.cooling,
    rounding: worst_rounding(spells, point => normal.influence(point).cooling),
    trickle: trickle.cooling,
    hidden_trickle: gauge_margin(spells, levels, point => {
      trickle.residual(point.trickle, point) * normal.influence(point).cooling
    }),
  }

  Solution { leak, cooling, misfit: tank.misfit }
}

// Like `solve`, for spells that are all rests, and so show only the leak.
pub fn solve_rests(normal: RestNormal, rests: [List<Point>], settings: Settings) -> Figure? {
  leak = normal.explain(rests, point => point.tank)
  tank = try TankScatter.of(rests, settings, point => point.tank - leak * point.warming)

  trickle = normal.explain(rests, point => point.trickle)
  levels = Residuals.of(rests, point => point.trickle - trickle * point.warming)

  Figure {
    value: leak,
    noise: normal.scatter(tank.margin, tank.redundancy),
    rounding: worst_rounding(rests, point => normal.influence(point)),
    trickle,
    hidden_trickle: gauge_margin(rests, levels, point => {
      (point.trickle - trickle * point.warming) * normal.influence(point)
    }),
  }
}

// How the tank's readings scatter about the fitted curves. `margin` is the degrees of noise that
// the ranges allow for.
type TankScatter { misfit: F64, margin: F64, redundancy: F64 }

fn TankScatter.of(
  spells: [List<Point>],
  settings: Settings,
  residual: fn(Point) -> F64,
) -> TankScatter? {
  // Each spell spends one point on its starting temperature, and two go to the figures. Rests alone
  // are charged for both too, which errs toward a wider range.
  freedom = spells.sum(points => F64(points.size - 1)) - 2.0
  if freedom < 1.0 { return none }

  residuals = Residuals.of(spells, point => residual(point))
  misfit = (residuals.squares / freedom).sqrt()

  // A probe's rounding can hide a slow drift and leave no residuals, so some noise is assumed.
  noise = max(misfit, settings.temperature_tolerance / 10.0)
  TankScatter {
    misfit,
    margin: standard_errors_in_margin * noise,
    redundancy: residuals.redundancy(),
  }
}

// Rounding moves a figure most when every point's error pulls it the same way.
fn worst_rounding(spells: [List<Point>], influence: fn(Point) -> F64) -> F64 {
  total(spells, point => point.rounding * influence(point).abs())
}

// How far the levels' own scatter may have moved the part of a figure that the trickle explains.
// `pull` is how far one point's residual moves it. Each point counts for itself, since a liter
// matters more in a small load.
fn gauge_margin(spells: [List<Point>], levels: Residuals, pull: fn(Point) -> F64) -> F64 {
  var squares = 0.0
  for points in spells {
    // Measuring from the spell's mean took out one point's worth of the scatter.
    weight = F64(points.size) / F64(points.size - 1)
    for point in points { squares += weight * pull(point).powi(2) }
  }

  standard_errors_in_margin * (levels.redundancy() * squares).sqrt()
}

// Sums over all the points' residuals. `lagged` is of each one's product with the one before.
type Residuals { count: F64, squares: F64, lagged: F64 }

fn Residuals.of(spells: [List<Point>], residual_at: fn(Point) -> F64) -> Residuals {
  var squares = 0.0, lagged = 0.0, previous: F64? = none
  for points in spells {
    for point in points {
      residual = residual_at(point)
      squares += residual * residual
      if previous is some(before) { lagged += before * residual }
      previous = residual
    }
  }

  Residuals { count: spells.sum(points => F64(points.size)), squares, lagged }
}

// How many of these residuals are worth one independent residual. What the model misses changes
// slowly, and logging it more often mustn't narrow the ranges.
fn Residuals.redundancy(self) -> F64 {
  if @lagged <= 0.0 { return 1.0 }

  correlation = @lagged / @squares
  min((1.0 + correlation) / (1.0 - correlation), @count)
}

// This comes from simulated half-cloudy days, logged every 15 minutes. With 1, about five times as
// many days were wrongly blamed as with 2. More would hide real faults in such logs.
const unseen_pauses_per_stop = 2.0

// How long the compressor may have paused, as under a cloud, between samples that both show it on,
// as a part of its running time. One that's seen to stop every few samples may also stop unseen.
// Each spell counts as much as it does in the fit.
pub fn unseen_pauses(spells: [List<Point>]) -> F64 {
  paused = spells.sum(points => {
    // A reading that was filled in couldn't have shown a pause, so it doesn't add a step.
    steps = max(points.count(point => point.is_power_logged) - 1, 1)
    points.sum(point => point.chilling * point.chilling) / F64(steps)
  })

  unseen_pauses_per_stop * paused / total(spells, point => point.chilling * point.chilling)
}
