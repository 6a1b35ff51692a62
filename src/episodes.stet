// Follows what the days say about one kind of finding, to see when it opens and when it clears.

import ./evidence { Evidence }
import ./settings { DayCount }

// The days of one finding, by their indexes.
pub data Episode { since: Size, opened: Size, last_seen: Size, cleared: Size? }

// This many silent days in a row put the count back to zero, if the finding hasn't opened yet.
const days_to_forget = 7

pub fn find(days: [Evidence], to_open: DayCount, to_clear: DayCount) -> List<Episode> {
  var episodes = List<Episode>(), from: Size = 0
  while find_opening(days, from, to_open) is some((since, opened)) {
    (last_seen, cleared) = find_clearing(days, opened, to_clear)
    episodes.push(Episode { since, opened, last_seen, cleared })
    from = cleared else break
  }

  episodes
}

// Counts from zero at the day `from`. Returns the first day that counted toward the next finding,
// and the day that opens it.
fn find_opening(days: [Evidence], from: Size, to_open: DayCount) -> (Size, Size)? {
  var since = from, count = 0, silent_days = 0
  for at in from..days.size {
    match days[at] {
      :day_for => {
        if count == 0 { since = at }
        (count, silent_days) = (count + 1, 0)
        if count == to_open { return (since, at) }
      }
      :day_against => (count, silent_days) = (0, 0)
      :silent => {
        silent_days += 1
        if silent_days == days_to_forget { count = 0 }
      }
    }
  }

  none
}

// Returns an open finding's last day for, and the day that clears it, if one does.
fn find_clearing(days: [Evidence], opened: Size, to_clear: DayCount) -> (Size, Size?) {
  var last_seen = opened, count = 0
  for at in opened + 1..days.size {
    match days[at] {
      :day_for => (last_seen, count) = (at, 0)
      :day_against => {
        count += 1
        if count == to_clear { return (last_seen, at) }
      }
      :silent => {}
    }
  }

  (last_seen, none)
}
