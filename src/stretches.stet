// Cuts a log into stretches.

import ./activity { Activity }
import ./calendar { day_of }
import ./movements { describes, is_step, is_undisturbed }
import ./readings { Sample, is_gap, is_in_order }
import ./settings { Settings }

// The samples from `first` up to `end`, which isn't included. They have the same activity and the
// same day, and no gap between them.
pub data Stretch { first: Size, end: Size, activity: Activity }

// Whether the stretches, none of them empty, follow one another from sample `from` up to `to`.
pub spec fn tile(stretches: [Stretch], from: Int, to: Int) -> Bool {
  if stretches.is_empty() { return from == to }

  stretches[0].first == from
    and stretches[stretches.size - 1].end == to
    and (every stretch in stretches { from <= stretch.first < stretch.end <= to })
    and (every i in 1..stretches.size { stretches[i - 1].end == stretches[i].first })
}

// Whether the stretch crosses no gap and no midnight.
pub spec fn Stretch.is_unbroken(self, samples: [Sample], settings: Settings) -> Bool {
  @first < @end <= samples.size and every i in @first + 1..@end {
    samples[i].time - samples[i - 1].time <= settings.max_step_seconds
      and day_of(samples[i].time, settings) == day_of(samples[@first].time, settings)
  }
}

// Whether the stretch is unbroken, and is only called quiet if the sensors agree.
pub spec fn Stretch.is_sound(self, samples: [Sample], settings: Settings) -> Bool {
  @is_unbroken(samples, settings)
    and (@activity != :quiet or is_undisturbed(samples, @first, @end, settings))
}

// Whether each of its samples has the stretch's activity.
pub spec fn Stretch.is_named_rightly(self, samples: [Sample], settings: Settings) -> Bool {
  every i in @first..@end { describes(@activity, samples, i, settings) }
}

// Whether the stretch, if it's quiet, is more than `settle_seconds` from every step.
pub spec fn Stretch.keeps_clear_of_steps(self, samples: [Sample], settings: Settings) -> Bool {
  @activity != :quiet
    or @end <= samples.size and every at in @first..@end {
      every i in 1..samples.size {
        if is_step(samples[i - 1], samples[i], settings) {
          (samples[i].time - samples[at].time).abs() > settings.settle_seconds
        }
      }
    }
}

// Whether each stretch ends only where the activity changes, at a gap or at midnight.
pub spec fn are_longest(stretches: [Stretch], samples: [Sample], settings: Settings) -> Bool {
  every i in 1..stretches.size {
    stretches[i - 1].activity != stretches[i].activity
      or follows_break(stretches[i].first, samples, settings)
  }
}

spec fn follows_break(at: Int, samples: [Sample], settings: Settings) -> Bool {
  0 < at < samples.size
    and (samples[at].time - samples[at - 1].time > settings.max_step_seconds
      or day_of(samples[at].time, settings) != day_of(samples[at - 1].time, settings))
}

pub fn cut(samples: [Sample], settings: Settings) -> List<Stretch> {
  proved require is_in_order(samples)

  claim tile(result, 0, samples.size)
  claim every i in 0..samples.size {
    result.count(stretch => stretch.first <= i < stretch.end) == 1
  }

  claim every stretch in result { stretch.is_sound(samples, settings) }
  claim every stretch in result { stretch.is_named_rightly(samples, settings) }
  claim every stretch in result { stretch.keeps_clear_of_steps(samples, settings) }
  claim if is_undisturbed(samples, 0, samples.size, settings) {
    every stretch in result { stretch.activity == :quiet }
  }

  claim are_longest(result, samples, settings)

  proof movements.steps_are_movements(samples, settings)
  proof movements.undisturbed_log_has_no_movement(samples, settings)
  activities = activity.classify(samples, settings)
  var stretches = List<Stretch>(), first = 0
  while first < samples.size {
    invariant every i in 0..samples.size {
      stretches.count(stretch => stretch.first <= i < stretch.end) == if i < first { 1 } else { 0 }
    }

    invariant if stretches.last() is some(last) and first < samples.size {
      last.activity != activities[first] or follows_break(first, samples, settings)
    }

    stretch = stretch_from(first, samples, activities, settings)
    prove if stretch.activity == :quiet {
      is_undisturbed(samples, first, stretch.end, settings)
    } by {
      movements.no_movement_is_undisturbed(samples, first, stretch.end, settings)
    }

    stretches.push(stretch)
    first = stretch.end
  }

  stretches
}

// The samples of each quiet one among `stretches`.
pub fn quiet_parts(samples: [Sample], stretches: [Stretch]) -> List<[Sample]> {
  proved require every stretch in stretches { stretch.first < stretch.end <= samples.size }

  stretches
    .filter(stretch => stretch.activity == :quiet)
    .map(stretch => samples[stretch.first..stretch.end])
}

// How many of the stretches begin before `time`.
pub fn count_before(time: Int, samples: [Sample], stretches: [Stretch]) -> Size {
  proved require is_in_order(samples) and tile(stretches, 0, samples.size)

  claim result <= stretches.size
  claim every i, stretch in stretches { (i < result) == (samples[stretch.first].time < time) }

  stretches.partition_point(stretch => samples[stretch.first].time < time)
}

// Returns the longest stretch that begins at `first`.
fn stretch_from(
  first: Size,
  samples: [Sample],
  activities: [Activity],
  settings: Settings,
) -> Stretch {
  proved require first < samples.size == activities.size

  claim result.first == first and result.is_unbroken(samples, settings)
  claim every i in first..result.end { activities[i] == result.activity }
  claim result.end == samples.size
    or activities[result.end] != result.activity
    or follows_break(result.end, samples, settings)

  var end = first + 1
  while end < samples.size
      and activities[end] == activities[first]
      and not is_break(samples[end - 1], samples[end], settings) {
    end += 1
  }

  Stretch { first, end, activity: activities[first] }
}

fn is_break(before: Sample, after: Sample, settings: Settings) -> Bool {
  is_gap(before, after, settings) or day_of(after.time, settings) != day_of(before.time, settings)
}
