// Decides whether a day shows a fault. A visit takes a day, so any doubt leaves it undetermined.

import ./fit { Estimate, Measurement }
import ./quiet_times { QuietTimes }
import ./sensors { Sensor }
import ./settings { Settings }

// Why a day is undetermined. If several apply, it's the first, except that a stuck tank probe
// yields only to too little time, and a stuck power meter only to that and the other stuck sensors.
// A new case goes last, so that C's numbers for the others hold.
pub type Doubt =
  | too_little_on_time
  | too_little_off_time
  // The tank warmed as it does in a large pouring, and the level didn't move. Or a level reading
  // that's otherwise lively stood still for 30 minutes.
  | stuck_gauge
  // The air's temperature read exactly the same all day, or stood still for longer than weather
  // does.
  | stuck_air_probe
  // The readings don't follow the model, or can't tell a leak from cooling.
  | poor_fit
  // No chiller behaves like this, so suspect a sensor or the settings.
  | implausible
  // A measurement's range reaches both sides of its limit, and there's no clear fault.
  | too_close_to_call
  // The tank read exactly the same for 3 hours, in which the compressor worked for 30 minutes.
  | stuck_tank_probe
  // A power reading that's otherwise lively stood still for 30 minutes with the compressor on.
  | stuck_power_meter

pub type Verdict = undetermined(Doubt) | healthy | leaking | weak_cooling | leaking_and_weak

pub fn Verdict.blames_insulation(self) -> Bool { self is :leaking | :leaking_and_weak }
pub fn Verdict.blames_refrigeration(self) -> Bool { self is :weak_cooling | :leaking_and_weak }

pub fn lack_of_time(times: QuietTimes, settings: Settings) -> Doubt? {
  if times.on_seconds < settings.min_on_seconds { return :too_little_on_time }
  if times.off_seconds < settings.min_off_seconds { :too_little_off_time } else { none }
}

// Whether a verdict says no more than the estimate shows, wherever in its ranges the truth lies.
pub spec fn Verdict.is_backed_by(self, estimate: Estimate?, settings: Settings) -> Bool {
  Estimate { leak, cooling, .. } = estimate else return self is :undetermined(_)

  max_leak = settings.healthy_leak * settings.max_leak_ratio
  min_cooling = settings.healthy_cooling * settings.min_cooling_ratio
  (not @blames_insulation() or leak.low > max_leak)
    and (not @blames_refrigeration() or cooling.high < min_cooling)
    and (self != :healthy or (leak.high <= max_leak and cooling.low >= min_cooling))
}

// Whether a verdict says all that the estimate shows, on a day with enough time and no stuck
// sensor.
pub spec fn Verdict.is_called_for(self, estimate: Estimate?, settings: Settings) -> Bool {
  Estimate { leak, cooling, misfit } = estimate else return self == :undetermined(:poor_fit)
  if not misfit <= settings.temperature_tolerance { return self == :undetermined(:poor_fit) }
  if leak.value < settings.healthy_leak / 3.0 or cooling.value > settings.healthy_cooling * 3.0 {
    return self == :undetermined(:implausible)
  }

  max_leak = settings.healthy_leak * settings.max_leak_ratio
  min_cooling = settings.healthy_cooling * settings.min_cooling_ratio
  is_leaking = leak.low > max_leak
  is_weak = cooling.high < min_cooling
  is_sound = leak.high <= max_leak and cooling.low >= min_cooling
  match self {
    :leaking_and_weak => is_leaking and is_weak
    :leaking => is_leaking and not is_weak
    :weak_cooling => is_weak and not is_leaking
    :healthy => is_sound and not is_leaking and not is_weak
    :undetermined(doubt) => doubt == :too_close_to_call and not (is_leaking or is_weak or is_sound)
  }
}

pub fn judge(
  times: QuietTimes,
  stuck: Sensor?,
  estimate: Estimate?,
  settings: Settings,
) -> Verdict {
  claim (result is :undetermined(:too_little_on_time | :too_little_off_time))
    == (times.on_seconds < settings.min_on_seconds or times.off_seconds < settings.min_off_seconds)
  claim (result == :undetermined(:too_little_on_time))
    == (times.on_seconds < settings.min_on_seconds)
  claim result.is_backed_by(estimate, settings)
  claim if times.on_seconds >= settings.min_on_seconds
      and times.off_seconds >= settings.min_off_seconds {
    match stuck {
      some(:tank_probe) => result == :undetermined(:stuck_tank_probe)
      some(:level_gauge) => result == :undetermined(:stuck_gauge)
      some(:air_probe) => result == :undetermined(:stuck_air_probe)
      some(:power_meter) => result == :undetermined(:stuck_power_meter)
      none => result.is_called_for(estimate, settings)
    }
  }

  if lack_of_time(times, settings) is some(doubt) { return :undetermined(doubt) }
  match stuck {
    some(:tank_probe) => return :undetermined(:stuck_tank_probe)
    some(:level_gauge) => return :undetermined(:stuck_gauge)
    some(:air_probe) => return :undetermined(:stuck_air_probe)
    some(:power_meter) => return :undetermined(:stuck_power_meter)
    none => {}
  }

  found = estimate else return :undetermined(:poor_fit)
  if not found.misfit <= settings.temperature_tolerance { return :undetermined(:poor_fit) }
  if is_implausible(found, settings) { return :undetermined(:implausible) }

  combine(insulation(found, settings), refrigeration(found, settings))
}

// No chiller does this many times better than a healthy one.
const implausible_ratio = 3.0

// A probe that's stuck shows no leak and no cooling, and that mustn't pass for a weak compressor.
// This goes by the values, since a faulty sensor can widen the ranges past these limits.
fn is_implausible(estimate: Estimate, settings: Settings) -> Bool {
  estimate.leak.value < settings.healthy_leak / implausible_ratio
    or estimate.cooling.value > settings.healthy_cooling * implausible_ratio
}

pub type Condition = sound | faulty | unclear

pub fn insulation(estimate: Estimate, settings: Settings) -> Condition {
  (leak, limit) = (estimate.leak, settings.healthy_leak * settings.max_leak_ratio)
  if leak.low > limit { :faulty } else if leak.high <= limit { :sound } else { :unclear }
}

pub fn refrigeration(estimate: Estimate, settings: Settings) -> Condition {
  (cooling, limit) = (estimate.cooling, settings.healthy_cooling * settings.min_cooling_ratio)
  if cooling.high < limit { :faulty } else if cooling.low >= limit { :sound } else { :unclear }
}

table combine(walls: Condition, compressor: Condition) -> Verdict {
  :faulty | :faulty => :leaking_and_weak
  :faulty | _       => :leaking
  _       | :faulty => :weak_cooling
  :sound  | :sound  => :healthy
  _       | _       => :undetermined(:too_close_to_call)
}

// However the limits are set, a part isn't blamed if the healthy figure is within its range.
pub proof fn healthy_figures_are_never_blamed(
  times: QuietTimes,
  stuck: Sensor?,
  estimate: Estimate,
  settings: Settings,
) {
  spec verdict = judge(times, stuck, estimate, settings)

  claim if estimate.leak.low <= settings.healthy_leak { not verdict.blames_insulation() }
  claim if estimate.cooling.high >= settings.healthy_cooling { not verdict.blames_refrigeration() }

  prove settings.healthy_leak * settings.max_leak_ratio >= settings.healthy_leak by bits
  prove settings.healthy_cooling * settings.min_cooling_ratio <= settings.healthy_cooling by bits
}

// Knowing less never gets a part blamed, or a day called healthy.
pub proof fn wider_ranges_never_say_more(
  times: QuietTimes,
  stuck: Sensor?,
  narrow: Estimate,
  wide: Estimate,
  settings: Settings,
) {
  require widens(wide.leak, narrow.leak) and widens(wide.cooling, narrow.cooling)
  require wide.misfit == narrow.misfit

  spec before = judge(times, stuck, narrow, settings)
  spec after = judge(times, stuck, wide, settings)

  claim if after.blames_insulation() { before.blames_insulation() }
  claim if after.blames_refrigeration() { before.blames_refrigeration() }
  claim if after == :healthy { before == :healthy }
}

spec fn widens(wide: Measurement, narrow: Measurement) -> Bool {
  wide.value == narrow.value and wide.low <= narrow.low <= narrow.high <= wide.high
}
