// Chooses the samples that are fitted, and cuts them into spells. A *spell* is a part of a quiet
// stretch in which the compressor stays on, or stays off. Repeated lines, spikes in power and the
// probe's lag are left out.

import ./fit { is_fittable }
import ./model
import ./points { Point, points_of, probe_resolution }
import ./readings { Sample, is_gap }
import ./repeats { is_drawn_from, without_repeats }
import ./settings { Settings }

pub data Selection {
  // Each has at least two points.
  spells: List<List<Point>>,
  // The step that the tank's probe rounds to.
  resolution: F64,
  // Whether any repeated lines were left out.
  has_repeats: Bool,
  // The time for which the compressor was on, going by the lines that were kept.
  on_seconds: F64,
}

pub fn select(quiet: [[Sample]], settings: Settings) -> Selection {
  proved require every part in quiet { is_fittable(part, settings) }

  resolution = probe_resolution(quiet)
  var spells = List<List<Point>>(), has_repeats = false, on_seconds = 0.0
  for stretch in quiet {
    fresh = without_repeats(stretch)
    if fresh.size < stretch.size { has_repeats = true }
    for part in between_spikes(fresh, settings) {
      for spell in spells_of(part, settings) {
        on_seconds += running_seconds(spell, settings)
        fitted = without_lag(spell, settings)
        if fitted.size >= 2 {
          spells.push(points_of(fitted, proof_only(stretch), resolution, settings))
        }
      }
    }
  }

  Selection { spells, resolution, has_repeats, on_seconds }
}

// A power reading of more than this many times its neighbors' is a glitch or a motor's starting
// surge. It didn't last, and one such sample can outweigh the rest of the day.
const spike_ratio = 2.0

fn between_spikes(quiet: [Sample], settings: Settings) -> List<[Sample]> {
  claim every part in result { is_drawn_from(part, quiet) }

  var parts = List<[Sample]>(), first = 0
  for i, sample in quiet {
    // A power reading that was filled in from a spike is part of it.
    is_from_spike = sample.filled_in == :watts
      and (is_spike(quiet, i - 1, settings) or is_spike(quiet, i + 1, settings))
    if is_from_spike or is_spike(quiet, i, settings) {
      parts.push(quiet[first..i])
      first = i + 1
    }
  }

  parts.push(quiet[first..])
  parts
}

fn is_spike(quiet: [Sample], at: Int, settings: Settings) -> Bool {
  sample = quiet.get(at) else return false
  neighbors = max(logged_watts(quiet, at - 1, at - 2), logged_watts(quiet, at + 1, at + 2))
  model.is_running(sample, settings) and sample.watts > spike_ratio * neighbors
}

// The power at `near`, or at `far` if that was filled in. There's none outside the stretch.
fn logged_watts(quiet: [Sample], near: Int, far: Int) -> F64 {
  neighbor = quiet.get(near) else return 0.0
  if neighbor.filled_in == :watts { quiet.get(far)?.watts else 0.0 } else { neighbor.watts }
}

fn spells_of(quiet: [Sample], settings: Settings) -> List<[Sample]> {
  claim every spell in result { is_drawn_from(spell, quiet) }

  var spells = List<[Sample]>(), first = 0, warmest = -F64.infinity()
  for i, sample in quiet {
    is_on = model.is_running(sample, settings)

    // A short run can fall wholly between two samples, and show only as a drop in temperature.
    has_missed_run = not is_on and warmest - sample.tank > settings.temperature_tolerance

    // Without its repeated lines, a run can have a gap. A rest is kept whole, since coarse sensors
    // can really read the same for that long while it lasts.
    has_gap = is_on and i > 0 and is_gap(quiet[i - 1], sample, settings)
    if is_on != model.is_running(quiet[first], settings) or has_missed_run or has_gap {
      spells.push(quiet[first..i])
      (first, warmest) = (i, sample.tank)
    }

    warmest = max(warmest, sample.tank)
  }

  spells.push(quiet[first..])
  spells
}

fn running_seconds(spell: [Sample], settings: Settings) -> F64 {
  if spell.is_empty() or not model.is_running(spell[0], settings) { return 0.0 }
  F64(spell[spell.size - 1].time - spell[0].time)
}

// Leaves out the start of a spell, when the probe is still following the spell before.
fn without_lag(spell: [Sample], settings: Settings) -> [Sample] {
  claim is_drawn_from(result, spell)

  start = spell.first() else return spell
  spell[spell.partition_point(sample => sample.time - start.time < settings.lag_seconds)..]
}
