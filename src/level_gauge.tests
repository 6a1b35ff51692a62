import ./damage { missing, with_held, with_reading }
import ./fixtures { flickering_log, quiet, still, stuck_in, usual }
import ./reports { report_on, verdicts }
import ./sensors { Sensor }
import ./village { Village, new_year, varied_village }

// ---- Standstills ----

// Whether a gauge has stopped, if it changes at each `x` of a quiet stretch and not at each `.`.
fn is_stopped_gauge(steps: Str, step_seconds: Int) -> Bool {
  var samples = still(steps.size + 1)
  for i, step in steps.bytes {
    samples[i + 1].time = step_seconds * (i + 1)
    samples[i + 1].liters = samples[i].liters + if step == 'x' { 0.1 } else { 0.0 }
  }

  has_stopped(samples, [quiet(0, samples.size)])
}

test is_stopped_gauge {
  "xxxxxxxxxxxx......", 300     => true
  "......xxxxxxxxxxxx", 300     => true
  "xxxxxxxxxxxx......", 299     => false
  "xxxxxxxxxxxx.....", 900      => false
  "xxxxxxxxxxx......", 300      => false
  "xx.xx.xx.xxxxxx......", 300  => true
  "xx.xx.xx.xx.xxxx......", 300 => false
  "..................", 300     => false
}

type Steps = Int where 6 <= it <= 100

test "a lively gauge has stopped, however many times it does so" (first: Steps, others: [Steps]) {
  standstills = ([first] + others).map(steps => ".".repeat(steps))
  expect is_stopped_gauge("x".repeat(12) + standstills.join("x"), 300)
}

test "a brief standstill of many quick steps doesn't hide a long one" {
  var samples = List<Sample>(), time = 0
  for i, sample in still(100) {
    time += if i < 10 { 60 } else { 300 }
    liters = if i < 10 { 90.0 } else { 100.0 + 0.01 * F64(min(i, 93)) }
    samples.push(Sample { ..sample, time, liters })
  }

  expect has_stopped(samples, [quiet(0, 100)])
}

test "a gauge that's steady between many changes isn't lively" {
  expect not is_stopped_gauge("......x".repeat(20) + "......", 300)
}

test "a gauge that rests in an empty tank hasn't stopped" {
  var samples = still(30)
  for i in 0..15 { samples[i].liters += 0.1 * F64(i) }
  lively = quiet(0, 15)
  expect has_stopped(samples, [lively, quiet(15, 30)])
  expect not has_stopped(samples, [lively, Stretch { first: 15, end: 30, activity: :nearly_empty }])
}

// ---- A missed pouring ----

// Two hours of 100 liters at 4 C, which rise by these amounts at the fifth sample.
fn with_pouring(degrees: F64, liters: F64) -> List<Sample> {
  var samples = still(8)
  samples[0].air = 30.1
  for edit sample in samples[4..] {
    (sample.tank, sample.liters) = (4.0 + degrees, 100.0 + liters)
  }

  samples
}

fn stuck_after_pouring(degrees: F64, liters: F64) -> Sensor? {
  stuck_in(with_pouring(degrees, liters))
}

// Twice the gauge's tolerance in fresh milk would bring 3.17 degrees, and the probe may add 0.3.
test stuck_after_pouring {
  3.4, 0.0 => none
  3.5, 0.0 => :level_gauge
  9.0, 2.5 => :level_gauge
  9.0, 2.6 => none
}

test "how large a missed pouring has to be goes by the caller's tolerances" {
  // Twenty liters of fresh milk would bring 6.33 degrees.
  loose = Settings { ..usual, level_tolerance: 10.0, temperature_tolerance: 0.6 }
  expect not is_large(with_pouring(6.9, 0.0), loose)
  expect is_large(with_pouring(7.0, 0.0), loose)
}

test "a pouring that the gauge missed shows across a gap" {
  samples = with_pouring(9.0, 0.0)
  expect stuck_in(samples[..3] + samples[4..]) == :level_gauge
}

test "an unreadable sample just before a pouring doesn't put the gauge in doubt" {
  var samples = with_pouring(3.0, 0.0)
  samples[2].tank = -127.0
  expect stuck_in(samples) is none
}

// Two hours in which 100 liters are poured in after the first, and the tank's probe takes some
// minutes to follow. The gauge follows after its own delay, or never.
fn lagging_pouring(start: Int, delay: Int?) -> List<Sample> {
  List.filled_by(120, minute => {
    since = minute - 60
    Sample {
      time: start + 60 * since,
      tank: if since > 0 { 19.0 - 15.0 * 0.8.pow(F64(since)) } else { 4.0 },
      air: 30.0 + 0.01 * F64(minute),
      liters: if delay is some(minutes) and since > minutes { 200.0 } else { 100.0 },
      watts: 0.0,
    }
  })
}

// Whether the gauge is called stuck on either day, with the samples `first..end` unreadable, or
// else not logged at all.
fn is_gauge_doubted(take samples: List<Sample>, first: Int, end: Int, is_logged: Bool) -> Bool {
  for edit sample in samples[first..end] { sample.liters = F64.nan() }
  samples.retain(sample => is_logged or sample.is_readable())
  stuck_in(samples, to: new_year) == :level_gauge
    or stuck_in(samples, from: new_year) == :level_gauge
}

test "however a pouring is split, the gauge is stuck just if it never shows it" {
  (start, is_logged) = (new_year + 60 * each(420, 0, -1, -3, -8), each(true, false))
  for first in 50..70 {
    for count in [0, 2, 3, 10] {
      expect is_gauge_doubted(lagging_pouring(start, none), first, first + count, is_logged)
      for delay in [0, 3] {
        expect not is_gauge_doubted(lagging_pouring(start, delay), first, first + count, is_logged)
      }
    }
  }
}

test "however long the samples are unreadable, a gauge that shows the pouring isn't stuck" {
  samples = lagging_pouring(new_year + 7 * 3600, 0)
  for first in 1..70 {
    for end in max(first, 55)..120 by 3 { expect not is_gauge_doubted(samples, first, end, true) }
  }
}

test "a gauge that shows one pouring and misses a later one is stuck, whatever lies between" {
  shown = lagging_pouring(new_year + 7 * 3600, 0)
  missed = lagging_pouring(new_year + 9 * 3600, none)
    .map(sample => Sample { ..sample, tank: sample.tank + 15.0, liters: 200.0 })
  expect is_gauge_doubted(shown + missed, each(70, 100), each(100, 140, 175), each(true, false))
}

// ---- Whole logs ----

test "a stuck level gauge isn't taken for a fault" {
  liters = each(60.0, 300.0, 900.0)
  samples = Village { step_seconds: each(60, 600) }.samples()
  expect verdicts(with_reading(samples, :liters, liters, 0h, 24h)) == [:undetermined(:stuck_gauge)]
}

test "a can that's too small for the gauge doesn't put it in doubt" {
  var samples = Village {}.samples()
  for edit sample in samples[100..] { sample.tank += 0.7 }
  report = report_on(samples)
  expect report.stretches[1].activity == :pouring and report.stretches[1].first < 100
  expect report.days[0].verdict == :healthy
}

// The gauge used to get a part blamed in each of these villages, which have a trickle of warm milk.
test "a level gauge that sticks at any hour, briefly or for good, gets nothing blamed" {
  samples = Village { ..varied_village(each(0, 2, 33)), days: 2 }.samples()
  (from, length) = (1h * each(24..48), each(1h, 4h, 24h))
  found = verdicts(with_held(samples, :liters, from, from + length - 1s))
  expect found.all(verdict => verdict is :healthy | :undetermined(_))
}

test "a level gauge that sticks twice in a day isn't taken for a leak" {
  var samples = Village { ..varied_village(2), days: 1 }.samples()
  for from in [8h, 13h] { samples = with_held(samples, :liters, from, from + 4h - 1s) }
  expect verdicts(samples) == [:undetermined(:stuck_gauge)]
}

test "in many villages, a level gauge that drops or soars for the evening gets nothing blamed" {
  samples = Village { ..varied_village(each(0..40)), days: 2 }.samples()
  found = verdicts(with_reading(samples, :liters, each(60.0, 900.0), 42h, 48h))
  expect found.all(verdict => verdict is :healthy | :undetermined(_))
}

test "a level gauge that's steady, or only rounds, isn't stuck" {
  step = each(0.1, 1.0, 2.0, 5.0)
  samples = Village { leak: 6.0 }.samples()
    .map(sample => Sample { ..sample, liters: (sample.liters / step).round() * step })
  expect verdicts(samples) == [:leaking]
}

test "a gauge has noticed a pouring if it moves by more than half the caller's tolerance" {
  (liters, is_stuck) =
    each((104.0, true), (105.0, true), (105.1, false), (95.0, true), (94.9, false))
  var samples = flickering_log(15, 8)
  for edit sample in samples[6 * 4..] { (sample.tank, sample.liters) = (sample.tank + 9.0, liters) }
  found = verdicts(samples, Settings { ..usual, level_tolerance: 10.0 })
  expect (found == [:undetermined(:stuck_gauge)]) == is_stuck
}

// A log until 09:00, whose level doubles at 06:00 and is missing from 06:16 through `last_missing`,
// which is in minutes since midnight. The tank then rises 15 degrees in 5 minutes.
fn split_pouring(last_missing: Int) -> List<Sample> {
  List.filled_by(9 * 60 + 1, minute => {
    level = if minute < 6 * 60 { 100.0 } else { 200.0 }
    Sample {
      time: new_year + 60 * minute,
      tank: 4.0 + 0.01 * F64(minute % 2) + 3.0 * F64((minute - last_missing).clamp(0, 5)),
      air: 30.0 + 0.01 * F64(minute),
      liters: if 6 * 60 + 16 <= minute <= last_missing { missing } else { level },
      watts: if minute <= 90 { 700.0 } else { 0.0 },
    }
  })
}

test "stretches of pouring are one pouring if they're 30 minutes apart, and two if they're 31" {
  expect verdicts(split_pouring(6 * 60 + 44)) == [:undetermined(:implausible)]
  expect verdicts(split_pouring(6 * 60 + 45)) == [:undetermined(:stuck_gauge)]
}

test "a tank reading that's filled in from a later pouring doesn't put the gauge in doubt" {
  var samples = flickering_log(15, 9)
  for edit sample in samples[8 * 4..] {
    (sample.time, sample.tank, sample.liters) = (sample.time + 900, sample.tank + 20.0, 300.0)
  }

  samples[8 * 4 - 1].tank = missing
  expect verdicts(samples) == [:undetermined(:implausible)]

  expect verdicts(with_reading(samples, :liters, 100.0, 0h, 24h)) == [:undetermined(:stuck_gauge)]
}
