// Fits a small heat-flow model to a milk chiller's log, to tell warm milk from leaking insulation
// and weakening refrigeration.

// A panic would end the caller's whole batch.
must not panic

import ./src/days { Day }
import ./src/evidence { FindingKind }
import ./src/filling
import ./src/findings { Finding }
import ./src/harms
import ./src/movements { is_undisturbed }
import ./src/prediction
import ./src/readings { BadLog, Readings }
import ./src/settings { Positive, Settings }
import ./src/stretches { Stretch }

pub data Report {
  // In the log's order. Each sample is in exactly one.
  stretches: List<Stretch>,
  // Every local day from the first sample's to the last's, including any that has no samples.
  days: List<Day>,
  // The model's tank temperature at each sample of a fitted stretch, which is a quiet one in a day
  // that has an estimate. It's NaN at the other samples.
  predicted_celsius: List<F64>,
  // What has lasted from day to day, in order of the day it opened and then of its kind.
  findings: List<Finding>,
}

// Returns settings that suit a village chiller of a few hundred liters, to use or to adjust.
export fn default_settings(healthy_leak: Positive, healthy_cooling: Positive) -> Settings {
  Settings { healthy_leak, healthy_cooling }
}

export fn diagnose(log: Readings, chiller: Settings) -> Report fails BadLog {
  claim terminates
  claim succeeds == log.is_well_formed()
  claim if fails problem { log.has(problem) }
  claim if succeeds { result.predicted_celsius.size == log.times.size }

  // The claims below are about `log.samples()`. Those are as logged, except that each lone bad
  // reading is filled in.
  claim if succeeds {
    every at, sample in log.samples() { filling.is_right(sample, log.as_logged(), at) }
  }

  // Each sample is in exactly one stretch.
  claim if succeeds {
    every i in 0..log.times.size {
      result.stretches.count(stretch => stretch.first <= i < stretch.end) == 1
    }
  }

  // No stretch crosses a gap, and no quiet one crosses a pouring, an emptying or a bad reading.
  claim if succeeds {
    every stretch in result.stretches { stretch.is_sound(log.samples(), chiller) }
  }

  // Each stretch is called what the sensors show. So a sample is quiet exactly when it's readable,
  // has enough milk, and is more than `settle_seconds` from every pouring and emptying.
  claim if succeeds {
    every stretch in result.stretches { stretch.is_named_rightly(log.samples(), chiller) }
  }

  // Whatever counts as a movement, no quiet sample is near a plain step in the level or the
  // temperature, and a log in which the milk is left alone is quiet throughout.
  claim if succeeds {
    every stretch in result.stretches { stretch.keeps_clear_of_steps(log.samples(), chiller) }
  }

  claim if succeeds and is_undisturbed(log.samples(), 0, log.times.size, chiller) {
    every stretch in result.stretches { stretch.activity == :quiet }
  }

  // Stretches aren't cut for nothing, which would lose the day its time on and off.
  claim if succeeds {
    stretches.are_longest(result.stretches, log.samples(), chiller)
  }

  // No day is left out, and each has just the stretches that begin in it.
  claim if succeeds { days.cover(result.days, log.samples(), chiller) }
  claim if succeeds {
    every day in result.days { day.has_own_stretches(log.samples(), result.stretches) }
  }

  // Each day's quiet, on, off and warm times are those of its own quiet stretches.
  claim if succeeds {
    every day in result.days { day.has_own_times(log.samples(), result.stretches, chiller) }
  }

  // The fit is given each day's quiet stretches, and nothing else.
  claim if succeeds {
    every day in result.days {
      day.is_fitted_to_quiet(log.samples(), result.stretches, chiller)
    }
  }

  // There are no predictions outside the fitted stretches, and each of those has its own day's.
  claim if succeeds {
    every at, celsius in result.predicted_celsius {
      celsius.is_nan() or prediction.is_fitted(at, result.stretches, result.days)
    }
  }

  claim if succeeds {
    every day in result.days {
      prediction.covers(result.predicted_celsius, day, log.samples(), result.stretches, chiller)
    }
  }

  // A part is blamed only if its whole range is past its limit, and a day is healthy only if both
  // ranges are within theirs.
  claim if succeeds {
    every day in result.days { day.verdict.is_backed_by(day.estimate, chiller) }
  }

  // With enough time, working sensors and a good fit, a clear fault is named and a clearly sound
  // day is healthy. Neither is ever left too close to call.
  claim if succeeds {
    every day in result.days { day.is_decided(chiller) }
  }

  // A day without enough time on and off is undetermined, and so is never blamed on a fault. No
  // other day is given that reason.
  claim if succeeds {
    every day in result.days {
      if day.on_seconds < chiller.min_on_seconds or day.off_seconds < chiller.min_off_seconds {
        day.verdict is :undetermined(:too_little_on_time | :too_little_off_time)
          and day.estimate is none
      } else {
        day.verdict is not :undetermined(:too_little_on_time | :too_little_off_time)
      }
    }
  }

  // A day whose tank probe is stuck is neither blamed nor called healthy, and no other day is given
  // that reason.
  claim if succeeds {
    every day in result.days {
      if day.has_stuck_tank_probe(log.samples(), chiller) {
        day.verdict is :undetermined(:too_little_on_time | :too_little_off_time | :stuck_tank_probe)
      } else {
        day.verdict != :undetermined(:stuck_tank_probe)
      }
    }
  }

  // The same goes for a stuck air probe, which yields only to too little time, a stuck tank probe
  // and a stuck level gauge.
  claim if succeeds {
    every day in result.days {
      if day.has_stuck_air_probe(log.samples(), chiller) {
        day.verdict is :undetermined(:too_little_on_time | :too_little_off_time)
          or day.verdict is :undetermined(:stuck_tank_probe | :stuck_gauge | :stuck_air_probe)
      } else {
        day.verdict != :undetermined(:stuck_air_probe)
      }
    }
  }

  // And for a stuck power meter, which yields only to too little time and the other stuck
  // sensors.
  claim if succeeds {
    every day in result.days {
      if day.has_stuck_power_meter(log.samples(), chiller) {
        day.verdict is :undetermined(:too_little_on_time | :too_little_off_time)
          or day.verdict is :undetermined(:stuck_tank_probe | :stuck_gauge | :stuck_air_probe)
          or day.verdict == :undetermined(:stuck_power_meter)
      } else {
        day.verdict != :undetermined(:stuck_power_meter)
      }
    }
  }

  // Each day says whether its tank probe is stuck, whatever its verdict.
  claim if succeeds {
    every day in result.days {
      day.is_tank_probe_stuck == day.has_stuck_tank_probe(log.samples(), chiller)
    }
  }

  // The findings are exactly those that the days call for, in order.
  claim if succeeds {
    every finding in result.findings { finding.is_sound(result.days, chiller) }
  }

  claim if succeeds {
    every kind: FindingKind {
      findings.miss_nothing(result.findings, kind, result.days, chiller)
    }
  }

  claim if succeeds { findings.are_in_order(result.findings) }

  // Nobody is sent to a part that too few days blame, or called off by days that can't be trusted.
  claim if succeeds {
    every finding in result.findings {
      harms.rests_on_blame(finding, result.days, chiller)
        and harms.clears_on_trusted_days(finding, result.days, chiller)
    }
  }

  // No lasting trouble is dropped.
  claim if succeeds {
    every kind: FindingKind {
      harms.keep_lasting_trouble(result.findings, kind, result.days, chiller)
    }
  }

  samples = log.samples()
  all_stretches = stretches.cut(samples, chiller)
  all_days = days.assess_all(samples, all_stretches, chiller)
  predicted_celsius = prediction.predict(samples, all_stretches, all_days, chiller)
  Report {
    stretches: all_stretches,
    days: all_days,
    predicted_celsius,
    findings: findings.list_all(all_days, chiller),
  }
}
