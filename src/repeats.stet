// Finds the lines of a log that may only repeat earlier readings. Some loggers write more often
// than they read their sensors, and such a line says nothing about its own time.

import ./readings { Column, Sample }

// Whether each sample of `part` is one of the stretch's.
pub spec fn is_drawn_from(part: [Sample], stretch: [Sample]) -> Bool {
  every sample in part {
    any own in stretch { identical(sample, own) }
  }
}

// The samples of a stretch for which the sensors were plainly read again.
pub fn without_repeats(stretch: [Sample]) -> List<Sample> {
  claim is_drawn_from(result, stretch)

  var fresh = List<Sample>(), latest: Sample? = none
  for i, sample in stretch {
    is_repeated = stretch.get(i + 1) is some(next) and reads_alike(sample, next)

    // The next line has the same readings, and the one that's missing here too.
    if is_repeated and sample.filled_in is not none { continue }

    // The first line's readings may have been taken before the stretch began.
    is_repeat = if latest is some(earlier) { reads_alike(earlier, sample) } else { is_repeated }
    if not is_repeat { fresh.push(sample) }
    latest = sample
  }

  fresh
}

// Whether the readings that were logged for both samples are the same.
fn reads_alike(a: Sample, b: Sample) -> Bool {
  (a.tank == b.tank or is_filled_in(:tank, a, b))
    and (a.air == b.air or is_filled_in(:air, a, b))
    and (a.liters == b.liters or is_filled_in(:liters, a, b))
    and (a.watts == b.watts or is_filled_in(:watts, a, b))
}

fn is_filled_in(column: Column, a: Sample, b: Sample) -> Bool {
  a.filled_in == column or b.filled_in == column
}
