// Decides what one day says about each kind of finding.

import ./days { Day }
import ./settings { Settings }
import ./verdict { Doubt }

// Findings that open on the same day are listed in this order.
pub type FindingKind =
  | leaking
  | weak_cooling
  // This blames no part, since too much milk or too little sun also does it.
  | milk_left_warm
  | stuck_tank_probe
  | stuck_level_gauge
  | stuck_air_probe
  | stuck_power_meter
  // The days are undetermined, for whatever reasons.
  | no_verdict

pub type Evidence = day_for | day_against | silent

pub fn of(day: Day, kind: FindingKind, settings: Settings) -> Evidence {
  match kind {
    :leaking => weigh(day.verdict.blames_insulation(), shows_sound_insulation(day, settings))
    :weak_cooling =>
      weigh(day.verdict.blames_refrigeration(), shows_sound_refrigeration(day, settings))
    :milk_left_warm => of_warm_milk(day, settings)
    :stuck_tank_probe => of_stuck_sensor(day, :stuck_tank_probe)
    :stuck_level_gauge => of_stuck_sensor(day, :stuck_gauge)
    :stuck_air_probe => of_stuck_sensor(day, :stuck_air_probe)
    :stuck_power_meter => of_stuck_sensor(day, :stuck_power_meter)
    :no_verdict => if day.verdict is :undetermined(_) { :day_for } else { :day_against }
  }
}

fn weigh(is_for: Bool, is_against: Bool) -> Evidence {
  if is_for { :day_for } else if is_against { :day_against } else { :silent }
}

// Other days may have an estimate too, but it can't be trusted.
fn is_judged(day: Day) -> Bool {
  day.verdict is not :undetermined(_) or day.verdict == :undetermined(:too_close_to_call)
}

fn shows_sound_insulation(day: Day, settings: Settings) -> Bool {
  is_judged(day) and day.estimate is some(found) and verdict.insulation(found, settings) == :sound
}

fn shows_sound_refrigeration(day: Day, settings: Settings) -> Bool {
  is_judged(day)
    and day.estimate is some(found)
    and verdict.refrigeration(found, settings) == :sound
}

fn of_warm_milk(day: Day, settings: Settings) -> Evidence {
  if day.is_tank_probe_stuck or day.quiet_seconds < settings.long_warm_seconds { return :silent }
  if day.warm_seconds >= settings.long_warm_seconds { :day_for } else { :day_against }
}

fn of_stuck_sensor(day: Day, reason: Doubt) -> Evidence {
  weigh(day.verdict == :undetermined(reason), is_judged(day))
}
