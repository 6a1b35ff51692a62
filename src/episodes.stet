// Follows what the days say about one kind of finding, to see when it opens and when it clears.

import ./evidence { Evidence }
import ./settings { DayCount }

// The days of one finding, by their indexes.
pub data Episode { since: Size, opened: Size, last_seen: Size, cleared: Size? }

// How many of the days `from..to` say this.
pub spec fn count_of(said: Evidence, days: [Evidence], from: Int, to: Int) -> Int {
  if 0 <= from <= to <= days.size { days[from..to].count(day => day == said) } else { 0 }
}

// Whether the days `from..to` begin with a day for, and have no day against, nor 7 silent days in a
// row.
spec fn is_run(days: [Evidence], from: Int, to: Int) -> Bool {
  0 <= from < to <= days.size
    and days[from] == :day_for
    and (every i in from..to { days[i] != :day_against })
    and every end in from + 7..=to { not ends_silent_week(days, end) }
}

spec fn ends_silent_week(days: [Evidence], end: Int) -> Bool {
  7 <= end <= days.size and every i in end - 7..end { days[i] == :silent }
}

// Whether the days from `first` through `last` are enough to open a finding.
pub spec fn confirm(days: [Evidence], first: Int, last: Int, to_open: Int) -> Bool {
  is_run(days, first, last + 1)
    and days[last] == :day_for
    and count_of(:day_for, days, first, last + 1) >= to_open
}

// Whether the days from `first` through `last` are enough to clear one.
spec fn refute(days: [Evidence], first: Int, last: Int, to_clear: Int) -> Bool {
  0 <= first <= last < days.size
    and (every i in first..=last { days[i] != :day_for })
    and count_of(:day_against, days, first, last + 1) >= to_clear
}

// Whether the episode opened on just enough days for.
pub spec fn Episode.opens_rightly(self, days: [Evidence], to_open: Int) -> Bool {
  confirm(days, @since, @opened, to_open)
    and count_of(:day_for, days, @since, @opened + 1) == to_open
}

// Whether the episode lasted until there were enough days against, and no longer.
pub spec fn Episode.clears_rightly(self, days: [Evidence], to_clear: Int) -> Bool {
  lasts(days, @opened, @last_seen, @cleared, to_clear)
}

spec fn lasts(
  days: [Evidence],
  opened: Int,
  last_seen: Int,
  cleared: Size?,
  to_clear: Int,
) -> Bool {
  end = cleared else days.size
  0 <= opened <= last_seen < end <= days.size
    and days[last_seen] == :day_for
    and (every i in last_seen + 1..end { days[i] != :day_for })
    and (every last in opened..end {
      every first in opened..=last { not refute(days, first, last, to_clear) }
    })
    and (cleared is none
      or refute(days, last_seen + 1, end, to_clear) and days[end] == :day_against)
}

// This many silent days in a row put the count back to zero, if the finding hasn't opened yet.
const days_to_forget = 7

pub fn find(days: [Evidence], to_open: DayCount, to_clear: DayCount) -> List<Episode> {
  claim every episode in result { episode.opens_rightly(days, to_open) }
  claim every episode in result { episode.clears_rightly(days, to_clear) }

  // No day counts toward two.
  claim every j in 0..result.size {
    every i in 0..j {
      result[i].cleared is some(cleared) and cleared < result[j].since
    }
  }

  // None is missed, or opened late.
  claim every last in 0..days.size {
    every first in 0..=last {
      if confirm(days, first, last, to_open) {
        any episode in result { episode.opened <= last <= episode.last_seen }
      }
    }
  }

  var episodes = List<Episode>(), from: Size = 0
  while find_opening(days, from, to_open) is some((since, opened)) {
    decreases days.size - from
    invariant from == 0 or (from < days.size and days[from] == :day_against)
    invariant every episode in episodes { episode.cleared is some(day) and day <= from }

    invariant every last in 0..from {
      every first in 0..=last {
        if confirm(days, first, last, to_open) {
          any episode in episodes { episode.opened <= last <= episode.last_seen }
        }
      }
    }

    (last_seen, cleared) = find_clearing(days, opened, to_clear)
    episodes.push(Episode { since, opened, last_seen, cleared })
    from = cleared else break
  }

  episodes
}

// Counts from zero at the day `from`. Returns the first day that counted toward the next finding,
// and the day that opens it.
fn find_opening(days: [Evidence], from: Size, to_open: DayCount) -> (Size, Size)? {
  proved require from <= days.size

  claim if result is some((first, last)) {
    from <= first
      and confirm(days, first, last, to_open)
      and count_of(:day_for, days, first, last + 1) == to_open
  }

  claim every last in from..if result is some((_, opened)) { opened } else { days.size } {
    every first in from..=last { not confirm(days, first, last, to_open) }
  }

  var since = from, count = 0, silent_days = 0
  for at in from..days.size {
    invariant 0 <= count < to_open and from <= since <= at and 0 <= silent_days <= at - from
    invariant every i in at - silent_days..at { days[i] == :silent }
    invariant at - silent_days == from or days[at - silent_days - 1] != :silent
    invariant if count > 0 { silent_days < 7 and is_run(days, since, at) }
    invariant if count > 0 { count == count_of(:day_for, days, since, at) }

    // No run that reaches this day began before the one that's being counted.
    invariant every first in from..at {
      if is_run(days, first, at) { count > 0 and since <= first }
    }

    match days[at] {
      :day_for => {
        if count == 0 { since = at }
        (count, silent_days) = (count + 1, 0)
        if count == to_open { return (since, at) }
      }
      :day_against => (count, silent_days) = (0, 0)
      :silent => {
        silent_days += 1
        if silent_days == days_to_forget { count = 0 }
      }
    }
  }

  none
}

// Returns an open finding's last day for, and the day that clears it, if one does.
fn find_clearing(days: [Evidence], opened: Size, to_clear: DayCount) -> (Size, Size?) {
  proved require opened < days.size and days[opened] == :day_for

  claim lasts(days, opened, result.0, result.1, to_clear)

  var last_seen = opened, count = 0
  for at in opened + 1..days.size {
    invariant opened <= last_seen < at and days[last_seen] == :day_for
    invariant count == count_of(:day_against, days, last_seen + 1, at) and count < to_clear

    match days[at] {
      :day_for => (last_seen, count) = (at, 0)
      :day_against => {
        count += 1
        if count == to_clear { return (last_seen, at) }
      }
      :silent => {}
    }
  }

  (last_seen, none)
}
