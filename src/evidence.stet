// Decides what one day says about each kind of finding.

import ./days { Day }
import ./settings { Settings }
import ./verdict { Doubt }

// Findings that open on the same day are listed in this order.
pub type FindingKind =
  | leaking
  | weak_cooling
  // This blames no part, since too much milk or too little sun also does it.
  | milk_left_warm
  | stuck_tank_probe
  | stuck_level_gauge
  | stuck_air_probe
  | stuck_power_meter
  // The days are undetermined, for whatever reasons.
  | no_verdict

pub type Evidence = day_for | day_against | silent

// README.md's rule for what a day says. Claims use this and not `of`, so that a slip in the code
// can't change them too.
pub spec fn by_rule(day: Day, kind: FindingKind, settings: Settings) -> Evidence {
  if is_for(day, kind, settings) { return :day_for }
  if is_against(day, kind, settings) { :day_against } else { :silent }
}

spec fn is_for(day: Day, kind: FindingKind, settings: Settings) -> Bool {
  match kind {
    :leaking => day.verdict is :leaking | :leaking_and_weak
    :weak_cooling => day.verdict is :weak_cooling | :leaking_and_weak
    :milk_left_warm => shows_milk(day, settings) and day.warm_seconds >= settings.long_warm_seconds
    :stuck_tank_probe => day.verdict == :undetermined(:stuck_tank_probe)
    :stuck_level_gauge => day.verdict == :undetermined(:stuck_gauge)
    :stuck_air_probe => day.verdict == :undetermined(:stuck_air_probe)
    :stuck_power_meter => day.verdict == :undetermined(:stuck_power_meter)
    :no_verdict => day.verdict is :undetermined(_)
  }
}

// Whether a day that isn't for the kind is against it.
spec fn is_against(day: Day, kind: FindingKind, settings: Settings) -> Bool {
  max_leak = settings.healthy_leak * settings.max_leak_ratio
  min_cooling = settings.healthy_cooling * settings.min_cooling_ratio
  judged = day.verdict is :healthy | :leaking | :weak_cooling | :leaking_and_weak
    or day.verdict == :undetermined(:too_close_to_call)
  match kind {
    :leaking => judged
      and day.estimate is some(found)
      and not found.leak.low > max_leak
      and found.leak.high <= max_leak
    :weak_cooling => judged
      and day.estimate is some(found)
      and not found.cooling.high < min_cooling
      and found.cooling.low >= min_cooling
    :milk_left_warm => shows_milk(day, settings)
    :stuck_tank_probe | :stuck_level_gauge | :stuck_air_probe | :stuck_power_meter => judged
    :no_verdict => true
  }
}

spec fn shows_milk(day: Day, settings: Settings) -> Bool {
  not day.is_tank_probe_stuck and day.quiet_seconds >= settings.long_warm_seconds
}

pub fn of(day: Day, kind: FindingKind, settings: Settings) -> Evidence {
  claim result == by_rule(day, kind, settings)

  match kind {
    :leaking => weigh(day.verdict.blames_insulation(), shows_sound_insulation(day, settings))
    :weak_cooling =>
      weigh(day.verdict.blames_refrigeration(), shows_sound_refrigeration(day, settings))
    :milk_left_warm => of_warm_milk(day, settings)
    :stuck_tank_probe => of_stuck_sensor(day, :stuck_tank_probe)
    :stuck_level_gauge => of_stuck_sensor(day, :stuck_gauge)
    :stuck_air_probe => of_stuck_sensor(day, :stuck_air_probe)
    :stuck_power_meter => of_stuck_sensor(day, :stuck_power_meter)
    :no_verdict => if day.verdict is :undetermined(_) { :day_for } else { :day_against }
  }
}

fn weigh(is_for: Bool, is_against: Bool) -> Evidence {
  if is_for { :day_for } else if is_against { :day_against } else { :silent }
}

// Other days may have an estimate too, but it can't be trusted.
fn is_judged(day: Day) -> Bool {
  day.verdict is not :undetermined(_) or day.verdict == :undetermined(:too_close_to_call)
}

fn shows_sound_insulation(day: Day, settings: Settings) -> Bool {
  is_judged(day) and day.estimate is some(found) and verdict.insulation(found, settings) == :sound
}

fn shows_sound_refrigeration(day: Day, settings: Settings) -> Bool {
  is_judged(day)
    and day.estimate is some(found)
    and verdict.refrigeration(found, settings) == :sound
}

fn of_warm_milk(day: Day, settings: Settings) -> Evidence {
  if day.is_tank_probe_stuck or day.quiet_seconds < settings.long_warm_seconds { return :silent }
  if day.warm_seconds >= settings.long_warm_seconds { :day_for } else { :day_against }
}

fn of_stuck_sensor(day: Day, reason: Doubt) -> Evidence {
  weigh(day.verdict == :undetermined(reason), is_judged(day))
}
