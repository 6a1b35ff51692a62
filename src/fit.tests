import ./stretches
import ./village { Village }

const usual = Settings { healthy_leak: 3.0, healthy_cooling: 2.2 }

fn fit_all(samples: [Sample], settings: Settings = usual) -> Estimate? {
  estimate(stretches.quiet_parts(samples, stretches.cut(samples, settings)), settings)
}

// The exact solution for 200 liters in air at 32 C, with a leak of 4 and a cooling strength of 2.
// The compressor draws 600 W for the first hour of three.
fn exact_curve() -> List<Sample> {
  decay = -4.0 / (30_000.0 + 200.0 * 4048.0)
  limit = 32.0 - 2.0 * 600.0 / 4.0
  coldest = limit + (10.0 - limit) * (decay * 3600.0).exp()
  List.filled_by(180, minute => {
    seconds = F64(60 * minute)
    (tank, watts) = if minute < 60 {
      (limit + (10.0 - limit) * (decay * seconds).exp(), 600.0)
    } else {
      (32.0 + (coldest - 32.0) * (decay * (seconds - 3600.0)).exp(), 0.0)
    }

    Sample { time: 60 * minute, tank, air: 32.0, liters: 200.0, watts }
  })
}

test "the exact solution gives back its own leak and cooling strength" {
  found = fit_all(exact_curve()) else panic("no estimate")
  expect found.leak.value.is_near(4.0, 1e-5) and found.cooling.value.is_near(2.0, 1e-5)
  expect found.misfit < 1e-6 and found.leak.low < 3.99 and found.leak.high > 4.01
}

test "nothing that happens in a gap is fitted" {
  curve = exact_curve()
  later = curve.map(sample => Sample { ..sample, time: sample.time + 20_000 })
  found = fit_all(curve[..150] + later[120..]) else panic("no estimate")
  expect found.leak.value.is_near(4.0, 1e-5) and found.misfit < 1e-6
}

test "a run of the compressor that no sample caught doesn't hide the leak" {
  var curve = exact_curve()
  for edit sample in curve[120..] { (sample.tank, sample.air) = (sample.tank - 1.0, 31.0) }
  found = fit_all(curve) else panic("no estimate")
  expect found.leak.value.is_near(4.0, 1e-5)
}

test "there's no estimate without a spell of cooling, or without a difference from the air" {
  expect fit_all([]) is none
  expect fit_all(exact_curve()[60..]) is none
  expect fit_all(exact_curve().map(sample => Sample { ..sample, air: sample.tank })) is none
}

test "a noisy day with pourings gives both to within 5%, in any weather" {
  village = Village {
    leak: each(3.0, 7.0),
    cooling: each(1.2, 2.2),
    mean_air: each(18.0, 40.0),
    step_seconds: each(60, 300),
  }

  found = fit_all(village.samples()) else panic("no estimate")
  expect (found.leak.value / village.leak).is_near(1.0, 0.05)
  expect (found.cooling.value / village.cooling).is_near(1.0, 0.05)
}

test "the ranges hold the truth, wherever a coarse probe's steps fall" {
  offset = 0.05 * F64(each(0..10))
  curve = exact_curve()
    .map(sample => Sample { ..sample, tank: ((sample.tank + offset) * 2.0).round() / 2.0 })
  found = fit_all(curve, Settings { ..usual, temperature_tolerance: 0.6 }) else panic("no estimate")
  expect found.leak.low < 4.0 < found.leak.high and found.cooling.low < 2.0 < found.cooling.high
}

test "residuals that drift together count for less" {
  expect redundancy([0.0; 4]) == 1.0 and redundancy([1.0, -1.0, 1.0, -1.0]) == 1.0
  expect redundancy([1.0, 1.0, -1.0, -1.0]).is_near(5.0 / 3.0, 1e-12)
  expect redundancy([1.0; 4]) == 4.0
}

test "a lone spike in power is left out, and a high power that lasts is kept" {
  samples = [200.0, 200.0, 900.0, 200.0, 200.0, 200.0, 900.0, 900.0, 0.0].map(watts => Sample {
    time: 0,
    tank: 4.0,
    air: 30.0,
    liters: 100.0,
    watts,
  })

  expect between_spikes(samples, usual).map(part => part.size) == [2, 6]
}
