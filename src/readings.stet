// Checks the arrays that the caller supplies, and turns them into samples.

import ./filling
import ./settings { Settings }

// One chiller's log. The arrays have one item for each sample, oldest first. A reading that's
// missing can be NaN. A lone one is filled in from its neighbors, without changing the arrays.
pub data Readings {
  // Seconds since 1970, in UTC.
  times: [Int],
  tank_celsius: [F64],
  air_celsius: [F64],
  milk_liters: [F64],
  compressor_watts: [F64],
}

// Why a log was refused. The number is the index of a sample at fault.
pub type BadLog = unequal_sizes | time_out_of_range(Size) | time_out_of_order(Size)

// The last second of the year 9999. A log that counts milliseconds by mistake is past this.
const last_time = 253_402_300_799

pub type Time = Int where 0 <= it <= last_time

pub type Column = tank | air | liters | watts

pub data Sample {
  time: Time,
  tank: F64,
  air: F64,
  liters: F64,
  watts: F64,
  // The reading that came from the sample's neighbors, and not from its sensor.
  filled_in: Column? = none,
}

pub fn Readings.has_equal_sizes(self) -> Bool {
  [@tank_celsius.size, @air_celsius.size, @milk_liters.size, @compressor_watts.size].all(
    size => size == @times.size
  )
}

// Whether these are readings that the library accepts.
pub spec fn Readings.is_well_formed(self) -> Bool {
  @tank_celsius.size == @times.size
    and @air_celsius.size == @times.size
    and @milk_liters.size == @times.size
    and @compressor_watts.size == @times.size
    and (every time in @times { 0 <= time <= 253_402_300_799 })
    and (every i in 1..@times.size { @times[i - 1] < @times[i] })
}

// Whether the readings really have this problem, at the sample that it names.
pub spec fn Readings.has(self, problem: BadLog) -> Bool {
  match problem {
    :unequal_sizes => not @times.size
      == @tank_celsius.size
      == @air_celsius.size
      == @milk_liters.size
      == @compressor_watts.size
    :time_out_of_range(at) => at < @times.size and not 0 <= @times[at] <= 253_402_300_799
    :time_out_of_order(at) => 0 < at < @times.size and @times[at] <= @times[at - 1]
  }
}

pub spec fn is_in_order(samples: [Sample]) -> Bool {
  every i in 0..samples.size {
    every j in i + 1..samples.size { samples[i].time < samples[j].time }
  }
}

// Whether two samples are too far apart to say what happened between them. Claims spell this out
// for themselves, so that a slip here can't change them too.
pub fn is_gap(before: Sample, after: Sample, settings: Settings) -> Bool {
  after.time - before.time > settings.max_step_seconds
}

// The samples that the library judges, which have their lone bad readings filled in.
pub fn Readings.samples(self) -> List<Sample> fails BadLog {
  claim succeeds == @is_well_formed()
  claim if fails problem { @has(problem) }
  claim if succeeds { result.size == @times.size and is_in_order(result) }
  claim if succeeds {
    every at, sample in result { filling.is_right(sample, @as_logged(), at) }
  }

  var samples = @as_logged()
  filling.fill_in(edit samples)
  samples
}

pub fn Readings.as_logged(self) -> List<Sample> fails BadLog {
  claim succeeds == @is_well_formed()
  claim if fails problem { @has(problem) }
  claim if succeeds { result.size == @times.size and is_in_order(result) }
  claim if succeeds {
    every i, sample in result {
      sample.time == @times[i]
        and identical(sample.tank, @tank_celsius[i])
        and identical(sample.air, @air_celsius[i])
        and identical(sample.liters, @milk_liters[i])
        and identical(sample.watts, @compressor_watts[i])
        and sample.filled_in is none
    }
  }

  if not @has_equal_sizes() { fail :unequal_sizes }

  var samples = List<Sample>()
  samples.reserve(@times.size)
  for i, seconds in @times {
    time = Time.of(seconds) else fail :time_out_of_range(i)
    if i > 0 and time <= @times[i - 1] { fail :time_out_of_order(i) }
    samples.push(Sample {
      time,
      tank: @tank_celsius[i],
      air: @air_celsius[i],
      liters: @milk_liters[i],
      watts: @compressor_watts[i],
    })
  }

  samples
}

// README.md's rule for an unreadable sample. Claims use this and not `is_readable`, so that a slip
// in the code can't change them too.
pub spec fn Sample.is_damaged(self) -> Bool {
  (any reading in [@tank, @air, @liters, @watts] { reading.is_nan() })
    or (any celsius in [@tank, @air] { celsius < -40.0 or celsius > 80.0 })
    or (any amount in [@liters, @watts] { amount < -50.0 or amount > 1_000_000.0 })
}

// Whether working sensors could have given this sample.
pub fn Sample.is_readable(self) -> Bool {
  claim result == not @is_damaged()

  // An unplugged or reset probe never gets through.
  claim if @tank == -127.0 or @tank == 85.0 or @air == -127.0 or @air == 85.0 { not result }

  // A chiller's ordinary readings always do.
  spec is_ordinary = 0.0 <= @tank <= 40.0
    and -5.0 <= @air <= 55.0
    and 0.0 <= @liters <= 10_000.0
    and 0.0 <= @watts <= 20_000.0
  claim if is_ordinary { result }

  is_good_celsius(@tank)
    and is_good_celsius(@air)
    and is_good_amount(@liters)
    and is_good_amount(@watts)
}

// This leaves out -127 and 85, which common probes report when they're unplugged or reset.
pub fn is_good_celsius(reading: F64) -> Bool { -40.0 <= reading <= 80.0 }

// An empty tank's gauge and an idle power meter may read a little below zero.
pub fn is_good_amount(reading: F64) -> Bool { -50.0 <= reading <= 1e6 }
