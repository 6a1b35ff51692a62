// Finds the leak and the cooling strength that best explain some points, by linear least squares.
// Unless a function says otherwise, each spell's points have to be centered.

import ./points { Point, is_rest, total }

pub data Figures { leak: F64, cooling: F64 }

// The part of a temperature at this point that the figures don't explain.
pub fn Figures.residual(self, temperature: F64, point: Point) -> F64 {
  temperature - @leak * point.warming - @cooling * point.chilling
}

// The matrix of the normal equations.
pub type Normal { warming_squares: F64, chilling_squares: F64, overlap: F64, determinant: F64 }

// If the determinant is a smaller part than this of its first term, it may be only rounding.
const min_independence = 1e-9

// Returns none if the spells can't tell a leak from cooling.
pub fn Normal.of(spells: [List<Point>]) -> Normal? {
  warming_squares = total(spells, point => point.warming * point.warming)
  chilling_squares = total(spells, point => point.chilling * point.chilling)
  overlap = total(spells, point => point.warming * point.chilling)
  determinant = warming_squares * chilling_squares - overlap * overlap
  if not determinant > min_independence * warming_squares * chilling_squares { return none }

  Normal { warming_squares, chilling_squares, overlap, determinant }
}

// Returns the figures that best explain a temperature, by Cramer's rule.
pub fn Normal.explain(self, spells: [List<Point>], temperature: fn(Point) -> F64) -> Figures {
  with_warming = total(spells, point => temperature(point) * point.warming)
  with_chilling = total(spells, point => temperature(point) * point.chilling)
  Figures {
    leak: (with_warming * @chilling_squares - with_chilling * @overlap) / @determinant,
    cooling: (with_chilling * @warming_squares - with_warming * @overlap) / @determinant,
  }
}

// Returns how far an error of one degree at this point moves each figure.
pub fn Normal.influence(self, point: Point) -> Figures {
  Figures {
    leak: (point.warming * @chilling_squares - point.chilling * @overlap) / @determinant,
    cooling: (point.chilling * @warming_squares - point.warming * @overlap) / @determinant,
  }
}

// Returns how far each figure scatters, if the temperatures scatter by this many degrees.
pub fn Normal.scatter(self, degrees: F64, redundancy: F64) -> Figures {
  spread = degrees * (redundancy / @determinant).sqrt()
  Figures { leak: spread * @chilling_squares.sqrt(), cooling: spread * @warming_squares.sqrt() }
}

// How much stronger the cooling has to be, to explain the same runs with this much more leak.
pub fn Normal.cooling_to_offset(self, leak: F64) -> F64 { -leak * @overlap / @chilling_squares }

// The one normal equation of spells that are all rests, which show only the leak. Its methods are
// `Normal`'s, for that figure alone.
pub type RestNormal { warming_squares: F64 }

// Returns none if the compressor runs in any of the spells.
pub fn RestNormal.of(spells: [List<Point>]) -> RestNormal? {
  if not spells.all(points => is_rest(points)) { return none }
  RestNormal { warming_squares: total(spells, point => point.warming * point.warming) }
}

pub fn RestNormal.explain(self, rests: [List<Point>], temperature: fn(Point) -> F64) -> F64 {
  total(rests, point => temperature(point) * point.warming) / @warming_squares
}

pub fn RestNormal.influence(self, point: Point) -> F64 { point.warming / @warming_squares }

pub fn RestNormal.scatter(self, degrees: F64, redundancy: F64) -> F64 {
  degrees * (redundancy / @warming_squares).sqrt()
}

// The leak that best explains these parts of rests, or NaN if there are none. `RestNormal` would
// need centered copies of them. This centers its sums instead, in one pass, since it's asked about
// every window of every day, and few of those go on to need a full fit.
pub fn quick_leak_at_rest(parts: [[Point]]) -> F64 {
  var products = 0.0, squares = 0.0
  for part in parts {
    var tank = 0.0, warming = 0.0
    for point in part {
      (tank, warming) = (tank + point.tank, warming + point.warming)
      products += point.tank * point.warming
      squares += point.warming * point.warming
    }

    products -= tank * warming / F64(part.size)
    squares -= warming * warming / F64(part.size)
  }

  products / squares
}
