import random
import ./fixtures { exact_curve, usual }
import ./stretches
import ./village { Village }

fn fit_all(samples: [Sample], settings: Settings = usual) -> Estimate? {
  estimate(stretches.quiet_parts(samples, stretches.cut(samples, settings)), settings)
}

test "the exact solution gives back its own leak and cooling strength" {
  found = fit_all(exact_curve()) else panic("no estimate")
  expect found.leak.value.is_near(4.0, 1e-5) and found.cooling.value.is_near(2.0, 1e-5)
  expect found.misfit < 1e-6 and found.leak.low < 3.99 and found.leak.high > 4.01
}

test "nothing that happens in a gap is fitted" {
  curve = exact_curve()
  later = curve.map(sample => Sample { ..sample, time: sample.time + 20_000 })
  found = fit_all(curve[..150] + later[120..]) else panic("no estimate")
  expect found.leak.value.is_near(4.0, 1e-5) and found.misfit < 1e-6
}

test "a run of the compressor that no sample caught doesn't hide the leak" {
  var curve = exact_curve()
  for edit sample in curve[120..] { (sample.tank, sample.air) = (sample.tank - 1.0, 31.0) }
  found = fit_all(curve) else panic("no estimate")
  expect found.leak.value.is_near(4.0, 1e-5)
}

test "there's no estimate without a spell of cooling, or without a difference from the air" {
  expect fit_all([]) is none
  expect fit_all(exact_curve()[60..]) is none
  expect fit_all(exact_curve().map(sample => Sample { ..sample, air: sample.tank })) is none
}

test "a noisy day with pourings gives both to within 5%, in any weather" {
  village = Village {
    leak: each(3.0, 7.0),
    cooling: each(1.2, 2.2),
    mean_air: each(18.0, 40.0),
    step_seconds: each(60, 300),
  }

  found = fit_all(village.samples()) else panic("no estimate")
  expect (found.leak.value / village.leak).is_near(1.0, 0.05)
  expect (found.cooling.value / village.cooling).is_near(1.0, 0.05)
}

test "the ranges hold the truth, wherever a coarse probe's steps fall" {
  offset = 0.05 * F64(each(0..10))
  curve = exact_curve()
    .map(sample => Sample { ..sample, tank: ((sample.tank + offset) * 2.0).round() / 2.0 })
  found = fit_all(curve, Settings { ..usual, temperature_tolerance: 0.6 }) else panic("no estimate")
  expect found.leak.low < 4.0 < found.leak.high and found.cooling.low < 2.0 < found.cooling.high
}

test "no one reading between a coarse probe's steps makes the ranges much narrower" {
  coarse = Settings { ..usual, temperature_tolerance: 0.6 }
  var samples = Village { liters: 800.0, mean_air: 20.0, resolution: 0.5 }.samples()
  before = fit_all(samples, coarse) else panic("no estimate")
  samples[30 * each(0..24)].tank += each(1e-9, -0.01, 0.1, 0.25)
  after = fit_all(samples, coarse) else panic("no estimate")
  expect after.leak.high - after.leak.low > 0.9 * (before.leak.high - before.leak.low)
  expect after.cooling.high - after.cooling.low > 0.9 * (before.cooling.high - before.cooling.low)
}

fn fit_one(quiet: [Sample]) -> Estimate { estimate([quiet], usual) else panic("no estimate") }

test "the first 5 minutes of a stretch, and after a switch, are left out, and no more" {
  start = each(0, 60)
  var curve = exact_curve()
  for edit sample in curve[start..start + 5] { sample.tank -= 0.1 }
  expect fit_one(curve).misfit < 1e-6

  curve[start + 5].tank -= 0.1
  expect fit_one(curve).misfit > 1e-3
}

test "there's no estimate from so few samples that any would fit exactly" {
  curve = exact_curve()
  expect estimate([curve[..7], curve[60..67]], usual) is none
  expect estimate([curve[..7], curve[60..68]], usual) is not none
}

// The exact curve with errors of 0.04 degrees in the tank's readings. Each error keeps the part
// `memory` of the one before.
fn noisy_fits(memory: F64) -> List<Estimate> {
  List.filled_by(200, seed => {
    var rng = random.new(seed), curve = exact_curve(), error = rng.normal()
    for edit sample in curve {
      error = memory * error + (1.0 - memory * memory).sqrt() * rng.normal()
      sample.tank += 0.04 * error
    }

    fit_one(curve)
  })
}

// The mean distance from a value to the low end of its range, in units of the values' real scatter.
fn margin_in_errors(found: [Measurement], truth: F64) -> F64 {
  scatter = (found.sum(one => (one.value - truth).powi(2)) / F64(found.size)).sqrt()
  found.sum(one => one.value - one.low) / F64(found.size) / scatter
}

test "the misfit is the probe's noise, and the ranges reach three standard errors" {
  fits = noisy_fits(0.0)
  expect (fits.sum(found => found.misfit) / F64(fits.size)).is_near(0.04, 0.002)
  expect 2.6 < margin_in_errors(fits.map(found => found.leak), 4.0) < 3.5
  expect 2.6 < margin_in_errors(fits.map(found => found.cooling), 2.0) < 3.5
}

test "errors that change slowly widen the ranges to match" {
  fits = noisy_fits(0.8)
  expect 2.3 < margin_in_errors(fits.map(found => found.leak), 4.0) < 3.5
  expect 2.3 < margin_in_errors(fits.map(found => found.cooling), 2.0) < 3.5
}

// The exact curve's chiller, with 4 liters of milk at 37 C trickling in over some of its minutes.
fn with_trickle(from: Int, to: Int) -> List<Sample> {
  var samples = List<Sample>(), tank = 10.0, liters = 200.0
  for minute in 0..180 {
    watts = if minute < 60 { 600.0 } else { 0.0 }
    samples.push(Sample { time: 60 * minute, tank, air: 32.0, liters, watts })

    poured = if from <= minute < to { 4.0 / F64(to - from) } else { 0.0 }
    liters += poured
    joules = 60.0 * (4.0 * (32.0 - tank) - 2.0 * watts) + 4048.0 * poured * (37.0 - tank)
    tank += joules / (30_000.0 + 4048.0 * liters)
  }

  samples
}

test "a trickle spoils the values, and the ranges still hold the truth" {
  while_on = fit_one(with_trickle(0, 60)).cooling
  expect while_on.value < 1.8 and while_on.high > 2.0

  while_off = fit_one(with_trickle(60, 180)).leak
  expect while_off.value > 6.0 and while_off.low < 4.0
}

test "where a coarse probe stands still, the ranges reach the step that it could have hidden" {
  var curve = exact_curve().map(sample => Sample { ..sample, tank: 10.0 })
  curve[0].tank = 10.5

  // The air flickers, so that these aren't repeated lines.
  for i in 0..curve.size by 2 { curve[i].air += 1e-9 }
  found = fit_one(curve)
  joules_per_step = 0.5 * (30_000.0 + 200.0 * 4048.0)
  expect found.leak.high > joules_per_step / (114.0 * 60.0 * (32.0 - 10.0))
  expect found.cooling.high > joules_per_step / (54.0 * 60.0 * 600.0)
}

test "where one spell disagrees with the rest, the value stays and the range takes in both" {
  curve = exact_curve()
  overread = curve[..60].map(sample => Sample { ..sample, watts: 1.1 * sample.watts })
  found = estimate([curve, overread], usual) else panic("no estimate")
  expect found.cooling.value.is_near(2.0 * 2.1 / 2.21, 1e-3)
  expect found.cooling.low < 2.0 / 1.1 and found.cooling.high > 2.0
}

test "a leak that passes leaves the values alone, and the ranges reach what it could explain" {
  usual_day = fit_all(Village {}.samples()) else panic("no estimate")
  expect usual_day.leak.high < 3.5 and usual_day.cooling.high < 2.5

  found = fit_all(Village { ajar: (7.0, 21.0) }.samples()) else panic("no estimate")
  expect found.leak.value < 4.5 and found.leak.high > 20.0
  expect found.cooling.value < 1.9 and found.cooling.high > 2.2
}

// The exact curve's readings from every few minutes, each on a line for every minute until the
// next.
fn repeated_curve(minutes: Int) -> List<Sample> {
  require minutes > 0

  curve = exact_curve()
  curve.map(sample => Sample { ..curve[sample.time / 60 / minutes * minutes], time: sample.time })
}

test "repeated lines are left out of the fit" {
  found = fit_one(repeated_curve(each(2, 10, 15)))
  expect found.leak.value.is_near(4.0, 1e-4) and found.cooling.value.is_near(2.0, 1e-4)
}

test "the ranges reach the healthy figures if there's too little time on without the repeats" {
  // The run's fresh readings are from 10 to 50 minutes, since the first line may not be one.
  (min_on_seconds, is_short) = each((40 * 60, false), (40 * 60 + 1, true))
  settings = Settings { healthy_leak: 1.0, healthy_cooling: 9.0, min_on_seconds }
  found = estimate([repeated_curve(10)], settings) else panic("no estimate")
  expect (found.leak.low <= 1.0) == is_short and (found.cooling.high >= 9.0) == is_short
}

test "a run isn't fitted across fresh readings that are a gap apart" {
  expect estimate([repeated_curve(16)], usual) is none
}
