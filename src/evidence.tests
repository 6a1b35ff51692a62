import ./fixtures { day_with, round_limits }
import ./verdict { Verdict }

// A sign for each kind in order, which is + for a day for, - for one against and . for silence.
fn signs(verdict: Verdict, leak: F64, cooling: F64) -> Text {
  FindingKind.all
    .map(kind => match of(day_with(verdict, leak, cooling), kind, round_limits) {
      :day_for => "+"
      :day_against => "-"
      :silent => "."
    })
    .join("")
}

test signs {
  :healthy, 4.0, 2.0                            => "--------"
  :leaking, 7.0, 2.0                            => "+-------"
  :leaking, 7.0, 1.5                            => "+.------"
  :weak_cooling, 4.0, 1.0                       => "-+------"
  :weak_cooling, 6.0, 1.0                       => ".+------"
  :leaking_and_weak, 7.0, 1.0                   => "++------"
  :undetermined(:too_close_to_call), 5.5, 1.74  => "-.-----+"
  :undetermined(:too_close_to_call), 5.51, 1.75 => ".------+"
  :undetermined(:too_little_on_time), 4.0, 2.0  => "..-....+"
  :undetermined(:too_little_off_time), 4.0, 2.0 => "..-....+"
  :undetermined(:poor_fit), 4.0, 2.0            => "..-....+"
  :undetermined(:poor_fit), 7.0, 1.0            => "..-....+"
  :undetermined(:implausible), 1.0, 9.0         => "..-....+"
  :undetermined(:stuck_tank_probe), 4.0, 2.0    => "...+...+"
  :undetermined(:stuck_gauge), 4.0, 2.0         => "..-.+..+"
  :undetermined(:stuck_air_probe), 4.0, 2.0     => "..-..+.+"
  :undetermined(:stuck_power_meter), 4.0, 2.0   => "..-...++"
}

test "warm milk is judged on 8 quiet hours, whatever the verdict, unless the probe is stuck" {
  (quiet_seconds, warm_seconds, expected) = each(
    (28_800, 28_800, Evidence.day_for),
    (28_800, 28_799, Evidence.day_against),
    (28_799, 28_799, Evidence.silent),
    (28_799, 0, Evidence.silent),
  )
  verdict: Verdict = each(:healthy, :leaking, :undetermined(:too_little_on_time))
  day = Day { ..day_with(verdict), quiet_seconds, warm_seconds }
  expect of(day, :milk_left_warm, round_limits) == expected
  expect of(Day { ..day, is_tank_probe_stuck: true }, :milk_left_warm, round_limits) == :silent
}

test "the caller says how long is too long for warm milk" {
  day = Day { ..day_with(:healthy), quiet_seconds: 7200, warm_seconds: 3600 }
  (long_warm_seconds, expected) =
    each((3600, Evidence.day_for), (7200, Evidence.day_against), (7201, Evidence.silent))
  expect of(day, :milk_left_warm, Settings { ..round_limits, long_warm_seconds }) == expected
}
