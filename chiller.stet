// Fits a small heat-flow model to a milk chiller's log, to tell warm milk from leaking insulation
// and weakening refrigeration.

// A panic would end the caller's whole batch.
must not panic

import ./src/readings { BadLog, Readings }
import ./src/settings { Positive, Settings }
import ./src/stretches { Stretch }

pub data Report {
  // In the log's order. Each sample is in exactly one.
  stretches: List<Stretch>,
}

// Returns settings that suit a village chiller of a few hundred liters, to use or to adjust.
export fn default_settings(healthy_leak: Positive, healthy_cooling: Positive) -> Settings {
  Settings { healthy_leak, healthy_cooling }
}

export fn diagnose(log: Readings, chiller: Settings) -> Report fails BadLog {
  claim succeeds == log.is_well_formed()

  // Each sample is in exactly one stretch.
  claim if succeeds {
    every i in 0..log.times.size {
      result.stretches.count(stretch => stretch.first <= i < stretch.end) == 1
    }
  }

  // No stretch crosses a gap, and no quiet one crosses a pouring, an emptying or a bad reading.
  claim if succeeds {
    every stretch in result.stretches { stretch.is_sound(log.samples(), chiller) }
  }

  Report { stretches: stretches.cut(log.samples(), chiller) }
}
