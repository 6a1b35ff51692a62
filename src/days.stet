// Gives each local day an estimate and a verdict.

import ./air_probe
import ./calendar { day_of, start_of }
import ./fit { Estimate }
import ./power_meter
import ./quiet_times { QuietTimes }
import ./readings { Sample, is_in_order }
import ./sensors
import ./settings { Settings }
import ./stretches { Stretch, count_before, quiet_parts, tile }
import ./tank_probe
import ./verdict { Verdict }

pub data Day {
  // Its local midnight, in seconds since 1970 in UTC.
  start: Int,
  // The day's stretches are the report's from `first_stretch` up to `end_stretch`, which isn't
  // included.
  first_stretch: Size,
  end_stretch: Size,
  // The time in its quiet stretches for which the compressor was on, and off.
  on_seconds: Int,
  off_seconds: Int,
  // There's none if either of those times is too short, or if no fit was possible.
  estimate: Estimate?,
  verdict: Verdict,
  // All the time in its quiet stretches, including the steps in which the compressor switched.
  quiet_seconds: Int,
  // The part of that time between two tank readings that are both above `warm_celsius`.
  warm_seconds: Int,
  // The verdict doesn't show this on a day with too little time on or off.
  is_tank_probe_stuck: Bool,
}

spec fn Day.has(self, sample: Sample) -> Bool { @start <= sample.time < @start + 86_400 }

spec fn Day.readable(self, samples: [Sample]) -> [Sample] {
  samples.filter(sample => @has(sample) and not sample.is_damaged())
}

pub spec fn Day.has_stuck_tank_probe(self, samples: [Sample], settings: Settings) -> Bool {
  tank_probe.is_stuck_by_rule(@readable(samples), settings)
}

pub spec fn Day.has_stuck_air_probe(self, samples: [Sample], settings: Settings) -> Bool {
  air_probe.is_stuck_by_rule(@readable(samples), settings)
}

pub spec fn Day.has_stuck_power_meter(self, samples: [Sample], settings: Settings) -> Bool {
  power_meter.is_stuck_by_rule(@readable(samples), settings)
}

// Whether these are the local days from the first sample's to the last's, in order.
pub spec fn cover(days: [Day], samples: [Sample], settings: Settings) -> Bool {
  if samples.is_empty() { return days.is_empty() }

  not days.is_empty()
    and days[0].has(samples[0])
    and days[days.size - 1].has(samples[samples.size - 1])
    and (days[0].start + settings.utc_offset_seconds) % 86_400 == 0
    and every i in 1..days.size { days[i].start == days[i - 1].start + 86_400 }
}

// Whether the day has just the stretches that begin in it.
pub spec fn Day.has_own_stretches(self, samples: [Sample], stretches: [Stretch]) -> Bool {
  @first_stretch <= @end_stretch <= stretches.size and every i, stretch in stretches {
    stretch.first < samples.size
      and (@first_stretch <= i < @end_stretch) == @has(samples[stretch.first])
  }
}

// Whether the day takes its quiet, on, off and warm times from its own stretches.
pub spec fn Day.has_own_times(
  self,
  samples: [Sample],
  stretches: [Stretch],
  settings: Settings,
) -> Bool {
  if not @first_stretch <= @end_stretch <= stretches.size { return false }

  Day { quiet_seconds, on_seconds, off_seconds, warm_seconds, .. } = self
  times = QuietTimes { quiet_seconds, on_seconds, off_seconds, warm_seconds }
  times.are_those_of(stretches[@first_stretch..@end_stretch], samples, settings)
}

spec fn Day.is_short(self, settings: Settings) -> Bool {
  @on_seconds < settings.min_on_seconds or @off_seconds < settings.min_off_seconds
}

// Whether the day is given too little time as its reason just if it has too little.
spec fn Day.heeds_lack_of_time(self, settings: Settings) -> Bool {
  (@verdict is :undetermined(:too_little_on_time | :too_little_off_time)) == @is_short(settings)
}

// Whether the day is given a stuck probe or meter as its reason only if that's stuck, and then
// always, unless a reason that comes before it is given.
spec fn Day.heeds_stuck_sensors(self, samples: [Sample], settings: Settings) -> Bool {
  is_tank_stuck = @has_stuck_tank_probe(samples, settings)
  is_air_stuck = @has_stuck_air_probe(samples, settings)
  is_meter_stuck = @has_stuck_power_meter(samples, settings)
  @is_tank_probe_stuck == is_tank_stuck and match @verdict {
    :undetermined(:too_little_on_time | :too_little_off_time) => true
    :undetermined(:stuck_tank_probe) => is_tank_stuck
    :undetermined(:stuck_gauge) => not is_tank_stuck
    :undetermined(:stuck_air_probe) => is_air_stuck and not is_tank_stuck
    :undetermined(:stuck_power_meter) => is_meter_stuck and not (is_tank_stuck or is_air_stuck)
    else => not (is_tank_stuck or is_air_stuck or is_meter_stuck)
  }
}

// Whether the day's verdict is the one that its estimate calls for, unless it's one of the doubts
// that come before the estimate.
pub spec fn Day.is_decided(self, settings: Settings) -> Bool {
  match @verdict {
    :undetermined(:too_little_on_time) => @on_seconds < settings.min_on_seconds
    :undetermined(:too_little_off_time) =>
      @on_seconds >= settings.min_on_seconds and @off_seconds < settings.min_off_seconds
    :undetermined(:stuck_tank_probe | :stuck_gauge | :stuck_air_probe | :stuck_power_meter) => true
    else => @verdict.is_called_for(@estimate, settings)
  }
}

// Whether a day with enough time has the estimate that the fit gives for the samples of its own
// quiet stretches, and no others. That holds whatever its verdict.
pub spec fn Day.is_fitted_to_quiet(
  self,
  samples: [Sample],
  stretches: [Stretch],
  settings: Settings,
) -> Bool {
  if not @first_stretch <= @end_stretch <= stretches.size { return false }
  if any stretch in stretches { not stretch.first < stretch.end <= samples.size } { return false }
  if @is_short(settings) { return @estimate is none }

  quiet = stretches[@first_stretch..@end_stretch]
    .filter(stretch => stretch.activity == :quiet)
    .map(stretch => samples[stretch.first..stretch.end])
  (every part in quiet { fit.is_fittable(part, settings) })
    and identical(@estimate, fit.estimate(quiet, settings))
}

pub fn assess_all(samples: [Sample], stretches: [Stretch], settings: Settings) -> List<Day> {
  proved require is_in_order(samples) and tile(stretches, 0, samples.size)
  proved require every stretch in stretches { stretch.is_sound(samples, settings) }

  claim cover(result, samples, settings)
  claim every day in result { day.has_own_stretches(samples, stretches) }
  claim every day in result { day.has_own_times(samples, stretches, settings) }
  claim every day in result { day.is_fitted_to_quiet(samples, stretches, settings) }
  claim every day in result { day.heeds_lack_of_time(settings) }
  claim every day in result { day.heeds_stuck_sensors(samples, settings) }
  claim every day in result { day.verdict.is_backed_by(day.estimate, settings) }
  claim every day in result { day.is_decided(settings) }
  claim every j in 0..result.size {
    every i in 0..j { result[i].end_stretch <= result[j].first_stretch }
  }

  if samples.is_empty() { return [] }

  first_day = day_of(samples[0].time, settings)
  last_day = day_of(samples[samples.size - 1].time, settings)
  var days = List<Day>()
  for number in first_day..last_day + 1 {
    invariant every day in days {
      day.end_stretch == 0
        or (day.end_stretch <= stretches.size
          and samples[stretches[day.end_stretch - 1].first].time
            < number * 86_400 - settings.utc_offset_seconds)
    }

    days.push(assess(number, samples, stretches, settings))
  }

  days
}

fn assess(
  number: calendar.DayNumber,
  samples: [Sample],
  stretches: [Stretch],
  settings: Settings,
) -> Day {
  proved require is_in_order(samples) and tile(stretches, 0, samples.size)
  proved require every stretch in stretches { stretch.is_sound(samples, settings) }

  claim result.start == number * 86_400 - settings.utc_offset_seconds
  claim result.has_own_stretches(samples, stretches)
  claim result.has_own_times(samples, stretches, settings)
  claim result.is_fitted_to_quiet(samples, stretches, settings)
  claim result.heeds_lack_of_time(settings)
  claim result.heeds_stuck_sensors(samples, settings)
  claim result.verdict.is_backed_by(result.estimate, settings)
  claim result.is_decided(settings)
  claim every i, stretch in stretches {
    (i < result.first_stretch) == (samples[stretch.first].time < result.start)
      and (i < result.end_stretch) == (samples[stretch.first].time < result.start + 86_400)
  }

  start = start_of(number, settings)
  end = start + calendar.seconds_per_day
  first_stretch = count_before(start, samples, stretches)
  end_stretch = count_before(end, samples, stretches)
  prove first_stretch <= end_stretch by {
    prove if end_stretch < stretches.size { samples[stretches[end_stretch].first].time >= end }
  }

  own = stretches[first_stretch..end_stretch]

  proof quiet_parts_are_fittable(samples, own, settings)
  times = quiet_times.measure(samples, own, settings)
  has_enough_time = verdict.lack_of_time(times, settings) is none
  estimate = if has_enough_time { fit.estimate(quiet_parts(samples, own), settings) } else { none }
  readable = readable_between(start, end, samples)
  stuck = sensors.find_stuck(samples, stretches, own, readable, settings)
  Day {
    start,
    first_stretch,
    end_stretch,
    on_seconds: times.on_seconds,
    off_seconds: times.off_seconds,
    estimate,
    verdict: verdict.judge(times, stuck, estimate, settings),
    quiet_seconds: times.quiet_seconds,
    warm_seconds: times.warm_seconds,
    is_tank_probe_stuck: stuck == :tank_probe,
  }
}

proof fn quiet_parts_are_fittable(samples: [Sample], stretches: [Stretch], settings: Settings) {
  require every stretch in stretches { stretch.is_sound(samples, settings) }

  claim every stretch in stretches {
    stretch.activity != :quiet or fit.is_fittable(samples[stretch.first..stretch.end], settings)
  }
}

// The readable samples from the time `start` up to `end`, which isn't included.
fn readable_between(start: Int, end: Int, samples: [Sample]) -> List<Sample> {
  proved require is_in_order(samples) and start <= end

  claim is_in_order(result)
  claim identical(
    result,
    samples.filter(sample => start <= sample.time < end and not sample.is_damaged()),
  )

  from = samples.partition_point(sample => sample.time < start)
  to = samples.partition_point(sample => sample.time < end)
  samples[from..to].filter(sample => sample.is_readable())
}
