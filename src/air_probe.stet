// Decides whether the air probe is stuck. Weather can really stand still for a while, so this goes
// by the rules that README.md gives.

import ./readings { Sample, is_gap, is_in_order }
import ./settings { Settings }

// Whether one day's readable samples have one air reading throughout, keep within 0.25 degrees for
// 6 hours, or keep one reading for an hour beside a leap.
pub spec fn is_stuck_by_rule(readable: [Sample], settings: Settings) -> Bool {
  (not readable.is_empty() and every sample in readable { sample.air == readable[0].air })
    or (any last in 0..readable.size {
      any first in 0..last { is_long_lull(readable, first, last, settings) }
    })
    or (any last in 0..readable.size {
      any first in 0..last { is_hour_by_leap(readable, first, last, settings) }
    })
}

spec fn is_long_lull(readable: [Sample], first: Int, last: Int, settings: Settings) -> Bool {
  0 <= first < last < readable.size
    and seconds_until(readable, last, settings) - seconds_until(readable, first, settings)
      >= 6 * 3600
    and every i in first..=last {
      every j in first..=last { readable[i].air - readable[j].air <= 0.250_000_001 }
    }
}

spec fn is_hour_by_leap(readable: [Sample], first: Int, last: Int, settings: Settings) -> Bool {
  0 <= first < last < readable.size
    and (first == 0 or readable[first].air != readable[first - 1].air)
    and (every i in first + 1..=last { readable[i].air == readable[i - 1].air })
    and (last == readable.size - 1 or readable[last + 1].air != readable[last].air)
    and seconds_until(readable, last, settings) - seconds_until(readable, first, settings) >= 3600
    and ((any from in 0..first { shows_leap(readable, from, first, settings) })
      or (any to in last + 1..readable.size { shows_leap(readable, last, to, settings) }))
}

// Whether the air leaps between two samples that have no logged air reading between them. Those are
// neighbors, or are on each side of one that was filled in.
spec fn shows_leap(readable: [Sample], from: Int, to: Int, settings: Settings) -> Bool {
  if not 0 <= from < to < readable.size { return false }

  are_next = to == from + 1 or (to == from + 2 and readable[from + 1].filled_in == :air)
  gaps = gap_before(readable, to, settings)
    + if to == from + 1 { 0 } else { gap_before(readable, from + 1, settings) }
  are_next and (readable[to].air - readable[from].air).abs() > 5.0 + 3.0 * F64(gaps) / 3600.0
}

// The length of the step that ends at `at`, if it's a gap, or else 0.
spec fn gap_before(readable: [Sample], at: Int, settings: Settings) -> Int {
  if not 0 < at < readable.size { return 0 }

  step = readable[at].time - readable[at - 1].time
  if step > settings.max_step_seconds { step } else { 0 }
}

// The seconds from the first sample to the one at `last`, apart from gaps.
spec fn seconds_until(readable: [Sample], last: Int, settings: Settings) -> Int {
  if not 0 < last < readable.size { return 0 }

  step = readable[last].time - readable[last - 1].time
  seconds_until(readable, last - 1, settings) + step - gap_before(readable, last, settings)
}

pub fn is_stuck(readable: [Sample], settings: Settings) -> Bool {
  proved require is_in_order(readable) and every sample in readable { not sample.is_damaged() }

  claim result == is_stuck_by_rule(readable, settings)

  // No day's weather gives the very same reading throughout.
  earliest = readable.first() else return false
  if readable.all(sample => sample.air == earliest.air) { return true }

  clock = clock_without_gaps(readable, settings)
  has_long_lull(readable, clock, settings) or has_hour_by_leap(readable, clock, settings)
}

spec fn is_clock(clock: [Int], readable: [Sample], settings: Settings) -> Bool {
  clock.size == readable.size and every at, seconds in clock {
    seconds == seconds_until(readable, at, settings) and 0 <= seconds <= readable[at].time
  }
}

// The seconds from the first sample to each. Gaps don't count, since two readings that are hours
// apart can agree by chance.
fn clock_without_gaps(readable: [Sample], settings: Settings) -> List<Int> {
  proved require is_in_order(readable)

  claim is_clock(result, readable, settings)
  claim every j in 0..result.size {
    every i in 0..j { result[i] <= result[j] }
  }

  var clock = List<Int>()
  for at, sample in readable {
    if at == 0 {
      clock.push(0)
    } else {
      before = readable[at - 1]
      step = if is_gap(before, sample, settings) { 0 } else { sample.time - before.time }
      clock.push(clock[at - 1] + step)
    }
  }

  clock
}

// A probe that rounds to whole degrees can really read the same for 4 or 5 hours around dawn.
const max_lull_seconds = 6 * 3600

// A dead probe may flicker by this much. It's a hair over 0.25, since in floating point so is
// 16.1 - 15.85.
const max_flicker = 0.250_000_001

fn has_long_lull(readable: [Sample], clock: [Int], settings: Settings) -> Bool {
  proved require is_clock(clock, readable, settings)
  proved require every j in 0..clock.size {
    every i in 0..j { clock[i] <= clock[j] }
  }

  proved require every sample in readable { not sample.is_damaged() }

  claim result == any last in 0..readable.size {
    any first in 0..last { is_long_lull(readable, first, last, settings) }
  }

  since_fall = starts_without(:fall, readable)
  since_rise = starts_without(:rise, readable)
  for last in 0..readable.size {
    invariant every j in 0..last {
      every i in 0..j { not is_long_lull(readable, i, j, settings) }
    }

    first = max(since_fall[last], since_rise[last])
    if clock[last] - clock[first] >= max_lull_seconds {
      prove is_long_lull(readable, first, last, settings)
      return true
    }
  }

  false
}

type Move = fall | rise

// How far the air made that move, from one sample to another.
fn Move.degrees(self, from: Sample, to: Sample) -> F64 {
  if self == :fall { from.air - to.air } else { to.air - from.air }
}

// Whether the air never makes that move by more than a flicker, from `first` through `last`.
spec fn is_without(move: Move, readable: [Sample], first: Int, last: Int) -> Bool {
  0 <= first and last < readable.size and every j in first..=last {
    every i in first..j { move.degrees(readable[i], readable[j]) <= max_flicker }
  }
}

// Returns, for each sample, the earliest one since which the air hasn't made that move by more than
// a flicker.
//
// A new sample has fallen furthest from the warmest one since the start. If that's too far, the
// start moves past that one, and the warmest of the rest is needed. Searching for it each time
// would go over hours of samples again and again in a slow drift. So this keeps the *peaks*, which
// are the samples that could yet be the warmest, and adds and drops each one only once.
fn starts_without(move: Move, readable: [Sample]) -> List<Size> {
  proved require every sample in readable { not sample.is_damaged() }

  claim result.size == readable.size
  claim every last, first in result {
    first <= last
      and is_without(move, readable, first, last)
      and (first == 0 or not is_without(move, readable, first - 1, last))
  }

  // For a fall, `peaks[oldest]` is the warmest sample since `first`, and each later peak is the
  // warmest since the one before. For a rise, they're the coldest.
  var starts = List<Size>(), peaks = List<Size>(), oldest = 0, first = 0
  for last, sample in readable {
    invariant starts.size == last and 0 <= first <= last and 0 <= oldest <= peaks.size
    invariant every j, start in starts {
      start <= j
        and is_without(move, readable, start, j)
        and (start == 0 or not is_without(move, readable, start - 1, j))
    }

    invariant is_without(move, readable, first, last - 1)
    invariant first == 0 or not is_without(move, readable, first - 1, last - 1)
    invariant are_peaks(peaks, oldest, move, readable, first, last)
    invariant if oldest < peaks.size { peaks[peaks.size - 1] == last - 1 } else { first == last }

    while oldest < peaks.size and move.degrees(readable[peaks[oldest]], sample) > max_flicker {
      invariant 0 <= first <= last and 0 <= oldest <= peaks.size
      invariant is_without(move, readable, first, last - 1)
      invariant first == 0 or not is_without(move, readable, first - 1, last)
      invariant are_peaks(peaks, oldest, move, readable, first, last)
      invariant if oldest < peaks.size { peaks[peaks.size - 1] == last - 1 } else { first == last }

      first = peaks[oldest] + 1
      oldest += 1
    }

    prove is_without(move, readable, first, last)
    while oldest < peaks.size and move.outdoes(sample, readable[peaks[peaks.size - 1]]) {
      decreases peaks.size
      invariant oldest <= peaks.size
      invariant are_peaks(peaks, oldest, move, readable, first, last)
      invariant every i in after_peak(peaks, oldest, peaks.size, first)..last {
        move.outdoes(sample, readable[i])
      }

      _ = peaks.pop()
    }

    peaks.push(last)
    starts.push(first)
  }

  starts
}

// Whether the air would make that move at least as far from `one` as from `other`.
fn Move.outdoes(self, one: Sample, other: Sample) -> Bool {
  if self == :fall { one.air >= other.air } else { one.air <= other.air }
}

spec fn after_peak(peaks: [Size], oldest: Int, at: Int, first: Int) -> Int {
  if 0 <= oldest < at <= peaks.size { peaks[at - 1] + 1 } else { first }
}

spec fn are_peaks(
  peaks: [Size],
  oldest: Int,
  move: Move,
  readable: [Sample],
  first: Int,
  end: Int,
) -> Bool {
  0 <= oldest
    and 0 <= first
    and end <= readable.size
    and (every q in oldest..peaks.size {
      first <= peaks[q] < end and every p in oldest..q { peaks[p] < peaks[q] }
    })
    and every p in oldest..peaks.size {
      every i in after_peak(peaks, oldest, p, first)..end {
        move.outdoes(readable[peaks[p]], readable[i])
      }
    }
}

// A probe that leaps to its reading, or from it, may have been far out, and does harm much sooner.
const leap_degrees = 5.0
const max_still_seconds_by_leap = 3600

// The air may warm this fast on a clear morning, so a leap across a gap has to be larger.
const max_degrees_per_hour = 3.0

fn has_hour_by_leap(readable: [Sample], clock: [Int], settings: Settings) -> Bool {
  proved require is_in_order(readable) and is_clock(clock, readable, settings)
  proved require every sample in readable { not sample.is_damaged() }

  claim result == any last in 0..readable.size {
    any first in 0..last { is_hour_by_leap(readable, first, last, settings) }
  }

  var first = 0
  for last in 0..readable.size {
    invariant 0 <= first <= last
    invariant first == 0 or first == readable.size or readable[first].air != readable[first - 1].air
    invariant every i in first + 1..min(last + 1, readable.size) {
      readable[i].air == readable[i - 1].air
    }

    invariant every j in 0..last {
      every i in 0..j { not is_hour_by_leap(readable, i, j, settings) }
    }

    if last + 1 < readable.size and readable[last + 1].air == readable[last].air { continue }

    // A reading that was filled in splits a leap in two, and each part may be too small to show.
    leaps = [(first - 2, first), (first - 1, first), (last, last + 1), (last, last + 2)]
    if clock[last] - clock[first] >= max_still_seconds_by_leap
        and leaps.any(((from, to)) => is_leap(readable, clock, from, to, settings)) {
      prove is_hour_by_leap(readable, first, last, settings)
      return true
    }

    first = last + 1
  }

  false
}

fn is_leap(readable: [Sample], clock: [Int], from: Int, to: Int, settings: Settings) -> Bool {
  proved require is_in_order(readable) and is_clock(clock, readable, settings)
  proved require -2 <= from < to <= from + 2

  claim result == shows_leap(readable, from, to, settings)

  if from < 0 or to >= readable.size { return false }
  if to == from + 2 and readable[from + 1].filled_in != :air { return false }

  gap_seconds = readable[to].time - readable[from].time - (clock[to] - clock[from])
  weather = max_degrees_per_hour * F64(gap_seconds) / 3600.0
  (readable[to].air - readable[from].air).abs() > leap_degrees + weather
}
