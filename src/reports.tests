// Runs a test's samples through the whole library.

import ../chiller { Report, diagnose }
import ./fixtures { usual }
import ./readings { Readings, Sample }
import ./settings { Settings }
import ./verdict { Verdict }

pub fn report_on(samples: [Sample], chiller: Settings = usual) -> Report {
  log = Readings {
    times: samples.map(sample => Int(sample.time)),
    tank_celsius: samples.map(sample => sample.tank),
    air_celsius: samples.map(sample => sample.air),
    milk_liters: samples.map(sample => sample.liters),
    compressor_watts: samples.map(sample => sample.watts),
  }

  diagnose(log, chiller)
}

pub fn verdicts(samples: [Sample], chiller: Settings = usual) -> List<Verdict> {
  report_on(samples, chiller).days.map(day => day.verdict)
}
