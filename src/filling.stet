// Fills in each lone bad reading, so that a sensor's hiccup doesn't cut its stretch in two.

import ./readings { Column, Sample, is_good_amount, is_good_celsius, is_in_order }

// Whether the sample at `at` has a lone bad reading, by README.md's rule.
pub spec fn is_lone(logged: [Sample], at: Int) -> Bool {
  0 < at < logged.size - 1
    and not logged[at - 1].is_damaged()
    and not logged[at + 1].is_damaged()
    and Int(is_bad(logged[at], :tank))
        + Int(is_bad(logged[at], :air))
        + Int(is_bad(logged[at], :liters))
        + Int(is_bad(logged[at], :watts))
      == 1
}

spec fn is_bad(sample: Sample, column: Column) -> Bool {
  value = reading(sample, column)
  value.is_nan() or match column {
    :tank | :air => value < -40.0 or value > 80.0
    :liters | :watts => value < -50.0 or value > 1_000_000.0
  }
}

spec fn reading(sample: Sample, column: Column) -> F64 {
  match column {
    :tank => sample.tank
    :air => sample.air
    :liters => sample.liters
    :watts => sample.watts
  }
}

// Whether this is the logged sample at `at`, with its lone bad reading filled in if it has one.
pub spec fn is_right(sample: Sample, logged: [Sample], at: Int) -> Bool {
  if not 0 <= at < logged.size { return false }
  if not is_lone(logged, at) { return identical(sample, logged[at]) }

  is_filled(sample, logged[at - 1], logged[at], logged[at + 1])
}

// Whether the sample is readable, with its good readings as logged, and its bad one marked and on
// the line between its neighbors'.
spec fn is_filled(sample: Sample, before: Sample, logged: Sample, after: Sample) -> Bool {
  if not before.time < logged.time < after.time { return false }

  share = F64(logged.time - before.time) / F64(after.time - before.time)
  sample.time == logged.time and not sample.is_damaged() and every column: Column {
    (from, value, to) = (reading(before, column), reading(sample, column), reading(after, column))
    if is_bad(logged, column) {
      sample.filled_in == column
        and value == from + (to - from) * share
        and (from != to or value == from)
    } else {
      identical(value, reading(logged, column))
    }
  }
}

pub fn fill_in(edit samples: [Sample]) {
  proved require is_in_order(samples)

  claim is_in_order(samples)
  claim every at, sample in samples { is_right(sample, old samples, at) }

  // This can work in place, since a sample that's filled in has no neighbor with a bad reading.
  for at in 1..samples.size - 1 {
    invariant every i, sample in samples {
      if i < at { is_right(sample, old samples, i) } else { identical(sample, (old samples)[i]) }
    }

    if bad_readings(samples[at]) == 1
        and samples[at - 1].is_readable()
        and samples[at + 1].is_readable() {
      samples[at] = filled(samples[at - 1], samples[at], samples[at + 1])
    }
  }
}

fn bad_readings(sample: Sample) -> Int {
  [sample.tank, sample.air].count(celsius => not is_good_celsius(celsius))
    + [sample.liters, sample.watts].count(amount => not is_good_amount(amount))
}

// Replaces the sample's one bad reading.
fn filled(before: Sample, sample: Sample, after: Sample) -> Sample {
  proved require before.time < sample.time < after.time
  proved require not before.is_damaged() and not after.is_damaged() and bad_readings(sample) == 1

  claim is_filled(result, before, sample, after)

  share = F64(sample.time - before.time) / F64(after.time - before.time)
  if not is_good_celsius(sample.tank) {
    Sample { ..sample, tank: between(before.tank, after.tank, share), filled_in: :tank }
  } else if not is_good_celsius(sample.air) {
    Sample { ..sample, air: between(before.air, after.air, share), filled_in: :air }
  } else if not is_good_amount(sample.liters) {
    Sample { ..sample, liters: between(before.liters, after.liters, share), filled_in: :liters }
  } else {
    Sample { ..sample, watts: between(before.watts, after.watts, share), filled_in: :watts }
  }
}

// Unlike a weighted mean, this is exact between equal readings, so a stuck sensor still looks
// stuck.
fn between(from: F64, to: F64, share: F64) -> F64 {
  proved require -50.0 <= from <= 1e6 and -50.0 <= to <= 1e6 and 1e-12 <= share <= 1.0 - 1e-12

  claim result == from + (to - from) * share
  claim if from == to { result == from }

  // Rounding never takes it past the limits of a good reading.
  claim is_good_amount(result) by { cases to - from >= 0.0 }
  claim if is_good_celsius(from) and is_good_celsius(to) { is_good_celsius(result) } by {
    cases to - from >= 0.0
  }

  from + (to - from) * share
}

// No good reading is replaced, and a log with no lone bad reading is left just as it was.
pub proof fn nothing_else_changes(samples: [Sample], logged: [Sample]) {
  require samples.size == logged.size
  require every at, sample in samples { is_right(sample, logged, at) }

  claim every at, sample in samples {
    every column: Column {
      is_bad(logged[at], column) or identical(reading(sample, column), reading(logged[at], column))
    }
  }

  claim if every at in 0..logged.size { not is_lone(logged, at) } { identical(samples, logged) }
}
