// Each sign is a day, which is + if it's for, - if it's against and . if it's silent. Each episode
// is given as its first day, the day it opened, its last day for and the day it cleared.
fn episodes_in(signs: Str, to_open: DayCount, to_clear: DayCount) -> Text {
  days: List<Evidence> = signs.bytes.map(sign => match sign {
    '+' => Evidence.day_for
    '-' => Evidence.day_against
    else => Evidence.silent
  })

  find(days, to_open, to_clear)
    .map(found => {
      cleared = if found.cleared is some(day) { "{day}" } else { "open" }
      "{found.since} {found.opened} {found.last_seen} {cleared}"
    })
    .join(", ")
}

test episodes_in {
  "", 1, 1                       => ""
  "++", 3, 2                     => ""
  "+++", 3, 2                    => "0 2 2 open"
  "++-++", 3, 2                  => ""
  "++-.+++", 3, 2                => "4 6 6 open"
  "++......+", 3, 2              => "0 8 8 open"
  "++.......+", 3, 2             => ""
  "+......+......+", 3, 2        => "0 14 14 open"
  "++........+.++", 3, 2         => "10 13 13 open"
  "+++-+-+-", 3, 2               => "0 2 6 open"
  "+++..........", 3, 2          => "0 2 2 open"
  "+++........+-........-", 3, 2 => "0 2 11 21"
  "+++--++", 3, 2                => "0 2 2 4"
  "+++--+++-", 3, 2              => "0 2 2 4, 5 7 7 open"
  "+-+.-", 1, 1                  => "0 0 0 1, 2 2 2 4"
  "+--", 1, Int.max_value()      => "0 0 0 open"
  "+++", Int.max_value(), 1      => ""
}

// The rule as it's worded, a day at a time.
fn slow_episodes(days: [Evidence], to_open: Int, to_clear: Int) -> List<Episode> {
  var episodes = List<Episode>(), counted = List<Size>()
  for today, said in days {
    if episodes.last() is some(open) and open.cleared is none {
      edit episode = episodes[episodes.size - 1]
      if said == :day_for { episode.last_seen = today }
      if days[episode.last_seen..today + 1].count(day => day == :day_against) == to_clear {
        episode.cleared = today
      }

      continue
    }

    is_silent_week = today >= 6 and days[today - 6..today + 1].all(day => day == :silent)
    if said == :day_against or is_silent_week { counted.clear() }
    if said == :day_for { counted.push(today) }
    if counted.size == to_open {
      episodes.push(Episode { since: counted[0], opened: today, last_seen: today, cleared: none })
      counted.clear()
    }
  }

  episodes
}

type Few = Int where 1 <= it <= 4
type RunLength = Int where 1 <= it <= 8

test "episodes are those of the rule as it's worded" (
  runs: [(Evidence, RunLength)],
  to_open: Few,
  to_clear: Few,
) {
  days = runs.flat_map(((said, length)) => List.filled(length, said))
  expect find(days, to_open, to_clear) == slow_episodes(days, to_open, to_clear)
}

test "so are those of every nine days" {
  (to_open, to_clear) = (each(1, 2, 3), each(1, 2))
  for number in 0..3.pow(9) {
    days = List.filled_by(9, day => Evidence.all[number / 3.pow(day) % 3])
    expect find(days, to_open, to_clear) == slow_episodes(days, to_open, to_clear)
  }
}
