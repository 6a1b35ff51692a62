import ./fit { Estimate, Measurement }
import ./verdict { Verdict }

// The limits are a leak of 6 and a cooling strength of 1.5.
const usual = Settings { healthy_leak: 4.0, healthy_cooling: 2.0, min_cooling_ratio: 0.75 }

// A day of cold milk, whose ranges reach 0.5 either side of its leak and 0.25 of its cooling.
fn day_with(verdict: Verdict, leak: F64 = 4.0, cooling: F64 = 2.0) -> Day {
  Day {
    start: 0,
    first_stretch: 0,
    end_stretch: 0,
    on_seconds: 6 * 3600,
    off_seconds: 6 * 3600,
    estimate: Estimate {
      leak: Measurement { value: leak, low: leak - 0.5, high: leak + 0.5 },
      cooling: Measurement { value: cooling, low: cooling - 0.25, high: cooling + 0.25 },
      misfit: 0.05,
    },
    verdict,
    quiet_seconds: 12 * 3600,
    warm_seconds: 0,
    is_tank_probe_stuck: verdict == :undetermined(:stuck_tank_probe),
  }
}

// A sign for each kind in order, which is + for a day for, - for one against and . for silence.
fn signs(verdict: Verdict, leak: F64, cooling: F64) -> Text {
  FindingKind.all
    .map(kind => match of(day_with(verdict, leak, cooling), kind, usual) {
      :day_for => "+"
      :day_against => "-"
      :silent => "."
    })
    .join("")
}

test signs {
  :healthy, 4.0, 2.0                            => "--------"
  :leaking, 7.0, 2.0                            => "+-------"
  :leaking, 7.0, 1.5                            => "+.------"
  :weak_cooling, 4.0, 1.0                       => "-+------"
  :weak_cooling, 6.0, 1.0                       => ".+------"
  :leaking_and_weak, 7.0, 1.0                   => "++------"
  :undetermined(:too_close_to_call), 5.5, 1.74  => "-.-----+"
  :undetermined(:too_close_to_call), 5.51, 1.75 => ".------+"
  :undetermined(:too_little_on_time), 4.0, 2.0  => "..-....+"
  :undetermined(:too_little_off_time), 4.0, 2.0 => "..-....+"
  :undetermined(:poor_fit), 4.0, 2.0            => "..-....+"
  :undetermined(:poor_fit), 7.0, 1.0            => "..-....+"
  :undetermined(:implausible), 1.0, 9.0         => "..-....+"
  :undetermined(:stuck_tank_probe), 4.0, 2.0    => "...+...+"
  :undetermined(:stuck_gauge), 4.0, 2.0         => "..-.+..+"
  :undetermined(:stuck_air_probe), 4.0, 2.0     => "..-..+.+"
  :undetermined(:stuck_power_meter), 4.0, 2.0   => "..-...++"
}

test "warm milk is judged on 8 quiet hours, whatever the verdict, unless the probe is stuck" {
  (quiet_seconds, warm_seconds, expected) = each(
    (28_800, 28_800, Evidence.day_for),
    (28_800, 28_799, Evidence.day_against),
    (28_799, 28_799, Evidence.silent),
    (28_799, 0, Evidence.silent),
  )
  verdict: Verdict = each(:healthy, :leaking, :undetermined(:too_little_on_time))
  day = Day { ..day_with(verdict), quiet_seconds, warm_seconds }
  expect of(day, :milk_left_warm, usual) == expected
  expect of(Day { ..day, is_tank_probe_stuck: true }, :milk_left_warm, usual) == :silent
}

test "the caller says how long is too long for warm milk" {
  day = Day { ..day_with(:healthy), quiet_seconds: 7200, warm_seconds: 3600 }
  (long_warm_seconds, expected) =
    each((3600, Evidence.day_for), (7200, Evidence.day_against), (7201, Evidence.silent))
  expect of(day, :milk_left_warm, Settings { ..usual, long_warm_seconds }) == expected
}
