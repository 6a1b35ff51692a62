// Fills in each lone bad reading, so that a sensor's hiccup doesn't cut its stretch in two.

import ./readings { Sample, is_good_amount, is_good_celsius }

pub fn fill_in(edit samples: [Sample]) {
  // This can work in place, since a sample that's filled in has no neighbor with a bad reading.
  for at in 1..samples.size - 1 {
    if bad_readings(samples[at]) == 1
        and samples[at - 1].is_readable()
        and samples[at + 1].is_readable() {
      samples[at] = filled(samples[at - 1], samples[at], samples[at + 1])
    }
  }
}

fn bad_readings(sample: Sample) -> Int {
  [sample.tank, sample.air].count(celsius => not is_good_celsius(celsius))
    + [sample.liters, sample.watts].count(amount => not is_good_amount(amount))
}

// Replaces the sample's one bad reading.
fn filled(before: Sample, sample: Sample, after: Sample) -> Sample {
  share = F64(sample.time - before.time) / F64(after.time - before.time)
  if not is_good_celsius(sample.tank) {
    Sample { ..sample, tank: between(before.tank, after.tank, share), filled_in: :tank }
  } else if not is_good_celsius(sample.air) {
    Sample { ..sample, air: between(before.air, after.air, share), filled_in: :air }
  } else if not is_good_amount(sample.liters) {
    Sample { ..sample, liters: between(before.liters, after.liters, share), filled_in: :liters }
  } else {
    Sample { ..sample, watts: between(before.watts, after.watts, share), filled_in: :watts }
  }
}

// Unlike a weighted mean, this is exact between equal readings, so a stuck sensor still looks
// stuck.
fn between(from: F64, to: F64, share: F64) -> F64 { from + (to - from) * share }
