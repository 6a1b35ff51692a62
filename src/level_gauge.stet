// Decides whether the level gauge is stuck. Milk can really stay level for hours, so this goes by
// the rules that README.md gives. Unlike the other sensors' rules, they have no spec function, and
// are only tested.

import ./calendar { seconds_per_day }
import ./model
import ./readings { Sample, Time, is_in_order }
import ./settings { Settings }
import ./stretches { Stretch, count_before, quiet_parts, tile }

// Takes all the log's stretches, and one day's own.
pub fn is_stuck(samples: [Sample], all: [Stretch], own: [Stretch], settings: Settings) -> Bool {
  proved require is_in_order(samples) and tile(all, 0, samples.size)
  proved require every stretch in own { stretch.first < stretch.end <= samples.size }

  if own.is_empty() { return false }
  has_missed_pouring(samples, all, own, settings) or has_stopped(samples, own)
}

// Whether one day's stretches hold a large pouring that the gauge didn't notice.
fn has_missed_pouring(
  samples: [Sample],
  all: [Stretch],
  own: [Stretch],
  settings: Settings,
) -> Bool {
  proved require is_in_order(samples) and tile(all, 0, samples.size)
  proved require every stretch in own { stretch.first < stretch.end <= samples.size }
  proved require not own.is_empty()

  (day_first, day_end) = (own[0].first, own[own.size - 1].end)
  nearby = stretches_around(samples[day_first].time, samples, all)
  for pouring in whole_pourings(samples, nearby, settings) {
    (first, end) = (max(pouring.first, day_first), min(pouring.end, day_end))
    if first < end
        and is_large(part_with_baseline(pouring, first, end, samples), settings)
        and is_unnoticed(whole_with_baseline(pouring, samples), settings) {
      return true
    }
  }

  false
}

// The stretches that begin from a day before a day's first sample until two days after it. The
// gauge may have shown a pouring on the other side of either midnight.
fn stretches_around(time: Time, samples: [Sample], all: [Stretch]) -> [Stretch] {
  proved require is_in_order(samples) and tile(all, 0, samples.size)

  first = count_before(time - seconds_per_day, samples, all)
  end = count_before(time + 2 * seconds_per_day, samples, all)
  all[first..end]
}

// Joins the stretches of each pouring that unreadable samples, a gap or a midnight have split. Each
// may go on for `settle_seconds` unseen, so those that are further apart than twice that stay
// apart.
fn whole_pourings(samples: [Sample], stretches: [Stretch], settings: Settings) -> List<Stretch> {
  proved require every i in 1..stretches.size { stretches[i - 1].end == stretches[i].first }
  proved require every stretch in stretches { stretch.first < stretch.end <= samples.size }

  claim every pouring in result { pouring.first < pouring.end <= samples.size }

  var pourings = List<Stretch>(), follows_pouring = false
  for at, stretch in stretches {
    invariant every pouring in pourings {
      at > 0 and pouring.first < pouring.end <= stretches[at - 1].end
    }

    if stretch.activity == :unreadable { continue }
    if stretch.activity == :pouring {
      if follows_pouring
          and edit pourings.last() is some(last)
          and (samples[stretch.first].time - samples[last.end - 1].time).ceil_div(2)
            <= settings.settle_seconds {
        last.end = stretch.end
      } else {
        pourings.push(stretch)
      }
    }

    follows_pouring = stretch.activity == :pouring
  }

  pourings
}

// The pouring's readable samples, after the one that their levels are compared with. That's the
// last readable one before it, however old, since the pouring may show only against that.
fn whole_with_baseline(pouring: Stretch, samples: [Sample]) -> List<Sample> {
  proved require pouring.first < pouring.end <= samples.size

  baseline = last_readable(samples, 0, pouring.first)
  samples[baseline..pouring.end].filter(sample => sample.is_readable())
}

// The readable samples in the pouring's part `first..end`, after the one that their tank readings
// are compared with. That's never older than the sample just before the pouring, since the tank's
// probe may have been catching up with another pouring then.
fn part_with_baseline(pouring: Stretch, first: Int, end: Int, samples: [Sample]) -> List<Sample> {
  proved require pouring.first <= first < end <= samples.size

  baseline = last_readable(samples, max(pouring.first - 1, 0), first)
  samples[baseline..end].filter(sample => sample.is_readable())
}

// The index of the last readable sample in `from..to`, or `to` if there's none.
fn last_readable(samples: [Sample], from: Int, to: Int) -> Int {
  proved require 0 <= from <= to <= samples.size

  claim from <= result <= to

  at = samples[from..to].find_last_where(sample => sample.is_readable()) else return to
  from + at
}

fn is_unnoticed(pouring: [Sample], settings: Settings) -> Bool {
  start = pouring.first() else return false
  pouring.all(sample => (sample.liters - start.liters).abs() <= settings.level_tolerance / 2.0)
}

fn is_large(pouring: [Sample], settings: Settings) -> Bool {
  start = pouring.first() else return false

  // A working gauge can miss its tolerance in milk, so it takes twice that to doubt it.
  excusable_heat = model.heat_of_pouring(2.0 * settings.level_tolerance, start.tank)
  excusable_rise = excusable_heat / model.heat_capacity(start.liters, settings)

  // A reading that was filled in may show part of a pouring that came after it, beyond a gap or a
  // midnight, which the gauge couldn't have noticed yet.
  pouring.any(sample => {
    sample.filled_in != :tank
      and sample.tank - start.tank > excusable_rise + settings.temperature_tolerance
  })
}

// A lively gauge doesn't keep one reading by chance for both this many steps and this long.
const min_still_steps = 6
const min_still_seconds = 30 * 60

// A gauge is lively if its reading changes at least this many times, and in this much of its steps.
// One that only flips between two readings changes in about half of them.
const min_lively_changes = 12
const min_lively_percent = 80.0

// Whether a lively gauge stood still in the quiet stretches, when it would hide a trickle of warm
// milk. A gauge that's steady by nature reads the same for hours, so this can't check one of those.
fn has_stopped(samples: [Sample], stretches: [Stretch]) -> Bool {
  proved require every stretch in stretches { stretch.first < stretch.end <= samples.size }

  var quiet = List<Sample>()
  for part in quiet_parts(samples, stretches) { quiet.extend(part) }

  // It may stick more than once, so its liveliness is judged without any of the standstills. Each
  // of the other runs has one change.
  runs = quiet.chunks_by(sample => sample.liters)
  changes = runs.count(run => not is_standstill(run))
  steps = runs.sum(run => if is_standstill(run) { 0.0 } else { F64(run.size) })
  is_lively = changes >= min_lively_changes and 100.0 * F64(changes) >= min_lively_percent * steps
  is_lively and runs.any(run => is_standstill(run))
}

// Whether these samples, which have one level reading, are too many for a lively gauge.
fn is_standstill(run: [Sample]) -> Bool {
  run.size > min_still_steps and run[run.size - 1].time - run[0].time >= min_still_seconds
}
