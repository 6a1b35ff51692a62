// Looks for a sensor that's stuck at a believable value. A tank reading that stands still shows no
// cooling, the leak scales with the air's temperature, the cooling strength with the power, and
// both with the amount of milk, so any of the four could make up a fault.

import ./air_probe
import ./calendar { seconds_per_day }
import ./model
import ./power_meter
import ./readings { Sample, is_in_order }
import ./settings { Settings }
import ./stretches { Stretch, tile }
import ./tank_probe

pub type Sensor = tank_probe | level_gauge | air_probe | power_meter

// Returns a sensor that was stuck during one day, given all the log's stretches, and that day's own
// stretches and readable samples.
pub fn find_stuck(
  samples: [Sample],
  all: [Stretch],
  own: [Stretch],
  readable: [Sample],
  settings: Settings,
) -> Sensor? {
  proved require tile(all, 0, samples.size)
  proved require every stretch in own { stretch.first < stretch.end <= samples.size }
  proved require is_in_order(readable) and every sample in readable { not sample.is_damaged() }

  claim (result == :tank_probe) == tank_probe.has_stuck_run(readable, settings)
  claim if air_probe.is_stuck_by_rule(readable, settings) {
    result is some(:tank_probe | :level_gauge | :air_probe)
  } else {
    result != :air_probe
  }

  claim if power_meter.is_stuck_by_rule(readable, settings) {
    result is not none
  } else {
    result != :power_meter
  }

  if tank_probe.is_stuck(readable, settings) { return :tank_probe }
  if has_gauge_missed_pouring(samples, all, own, settings) or has_gauge_stopped(samples, own) {
    return :level_gauge
  }

  if air_probe.is_stuck(readable, settings) { return :air_probe }
  if power_meter.is_stuck(readable, settings) { :power_meter } else { none }
}

// A gauge is lively if its reading changes in this part of its steps, and at least this many times.
// One that only flips between two readings changes in about half of them.
const min_lively_share = 0.8
const min_lively_changes = 12

// A lively gauge doesn't keep one reading by chance for both this many steps and this long.
const max_still_level_steps = 6
const max_still_level_seconds = 30 * 60

// Whether a lively gauge stood still in the quiet stretches, when it would hide a trickle of warm
// milk. A gauge that's steady by nature reads the same for hours, so this can't check one of those.
fn has_gauge_stopped(samples: [Sample], stretches: [Stretch]) -> Bool {
  proved require every stretch in stretches { stretch.first < stretch.end <= samples.size }

  quiet = stretches
    .filter(stretch => stretch.activity == :quiet)
    .flat_map(stretch => copy samples[stretch.first..stretch.end])

  // It may stick more than once, so its liveliness is judged without any of the standstills. Each
  // of the other runs has one change.
  runs = quiet.chunks_by(sample => sample.liters)
  changes = runs.count(run => not is_standstill(run))
  other_steps = runs.sum(run => if is_standstill(run) { 0.0 } else { F64(run.size) })
  is_lively = changes >= min_lively_changes and F64(changes) >= min_lively_share * other_steps
  is_lively and runs.any(run => is_standstill(run))
}

// Whether these samples, which have one level reading, are too many for a lively gauge.
fn is_standstill(run: [Sample]) -> Bool {
  run.size > max_still_level_steps
    and run[run.size - 1].time - run[0].time >= max_still_level_seconds
}

// Whether one day's stretches hold a large pouring that the gauge didn't notice.
fn has_gauge_missed_pouring(
  samples: [Sample],
  all: [Stretch],
  own: [Stretch],
  settings: Settings,
) -> Bool {
  proved require tile(all, 0, samples.size)
  proved require every stretch in own { stretch.first < stretch.end <= samples.size }

  if own.is_empty() { return false }

  // The gauge may have shown the pouring on the other side of a midnight.
  (day_first, day_end) = (own[0].first, own[own.size - 1].end)
  now = samples[day_first].time
  later = all[all.partition_point(stretch => samples[stretch.first].time < now - seconds_per_day)..]
  around = later[
    ..later.partition_point(stretch => samples[stretch.first].time < now + 2 * seconds_per_day)
  ]
  for pouring in whole_pourings(samples, around, settings) {
    (first, end) = (max(pouring.first, day_first), min(pouring.end, day_end))
    if first >= end { continue }

    // A pouring may show only against a sample before it. The level is compared with the last
    // readable one, however old. The tank isn't, since it may have been catching up with another.
    whole = samples[last_readable(samples, 0, pouring.first)..pouring.end]
    today = samples[last_readable(samples, max(pouring.first - 1, 0), first)..end]
    if is_large(readable_of(today), settings) and is_unnoticed(readable_of(whole), settings) {
      return true
    }
  }

  false
}

// The index of the last readable sample in `from..to`, or `to` if there's none.
fn last_readable(samples: [Sample], from: Int, to: Int) -> Int {
  proved require 0 <= from <= to <= samples.size

  claim from <= result <= to

  at = samples[from..to].find_last_where(sample => sample.is_readable()) else return to
  from + at
}

fn readable_of(samples: [Sample]) -> List<Sample> { samples.filter(sample => sample.is_readable()) }

// Joins the stretches of each pouring that unreadable samples, a gap or a midnight have split. Each
// may go on for `settle_seconds` unseen, so those that are further apart than twice that stay
// apart.
fn whole_pourings(samples: [Sample], stretches: [Stretch], settings: Settings) -> List<Stretch> {
  proved require every i in 1..stretches.size { stretches[i - 1].end == stretches[i].first }
  proved require every stretch in stretches { stretch.first < stretch.end <= samples.size }

  claim every pouring in result { pouring.first < pouring.end <= samples.size }

  var pourings = List<Stretch>(), follows_pouring = false
  for at, stretch in stretches {
    invariant every pouring in pourings {
      at > 0 and pouring.first < pouring.end <= stretches[at - 1].end
    }

    if stretch.activity == :unreadable { continue }
    if stretch.activity == :pouring {
      if follows_pouring
          and edit pourings.last() is some(last)
          and (samples[stretch.first].time - samples[last.end - 1].time).ceil_div(2)
            <= settings.settle_seconds {
        last.end = stretch.end
      } else {
        pourings.push(stretch)
      }
    }

    follows_pouring = stretch.activity == :pouring
  }

  pourings
}

fn is_unnoticed(pouring: [Sample], settings: Settings) -> Bool {
  start = pouring.first() else return false
  pouring.all(sample => (sample.liters - start.liters).abs() <= settings.level_tolerance / 2.0)
}

fn is_large(pouring: [Sample], settings: Settings) -> Bool {
  start = pouring.first() else return false

  // A working gauge can miss its tolerance in milk, so it takes twice that to doubt it.
  excusable_heat = model.heat_of_pouring(2.0 * settings.level_tolerance, start.tank)
  excusable_rise = excusable_heat / model.heat_capacity(start.liters, settings)

  // A reading that was filled in may show part of a pouring that came after it, beyond a gap or a
  // midnight, which the gauge couldn't have noticed yet.
  pouring.any(sample => {
    sample.filled_in != :tank
      and sample.tank - start.tank > excusable_rise + settings.temperature_tolerance
  })
}
