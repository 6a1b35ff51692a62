// What a failing sensor or a logger can do to a test's log.

import ./readings { Column, Sample }
import ./village { new_year }

pub const missing = F64.nan()

pub fn overwrite(edit sample: Sample, column: Column, value: F64) {
  match column {
    :tank => sample.tank = value
    :air => sample.air = value
    :liters => sample.liters = value
    :watts => sample.watts = value
  }
}

fn reading_of(sample: Sample, column: Column) -> F64 {
  match column {
    :tank => sample.tank
    :air => sample.air
    :liters => sample.liters
    :watts => sample.watts
  }
}

// Sets one column's readings from one time through another. Both ends are included, and are counted
// from a village's first midnight.
pub fn with_reading(
  take samples: List<Sample>,
  column: Column,
  value: F64,
  from: Duration,
  to: Duration,
) -> List<Sample> {
  for edit sample in samples {
    if from.seconds() <= sample.time - new_year <= to.seconds() {
      overwrite(edit sample, column, value)
    }
  }

  samples
}

// Like `with_reading`, but holds the first reading of that time.
pub fn with_held(
  take samples: List<Sample>,
  column: Column,
  from: Duration,
  to: Duration,
) -> List<Sample> {
  first = samples.partition_point(sample => sample.time - new_year < from.seconds())
  held = reading_of(samples[first], column)
  with_reading(samples, column, held, from, to)
}

// Drops the last of each `period` readings from one column.
pub fn with_drops(take samples: List<Sample>, column: Column, period: Int) -> List<Sample> {
  for i in period - 1..samples.size by period { overwrite(edit samples[i], column, missing) }
  samples
}
