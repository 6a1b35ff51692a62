// Lists what has lasted from day to day, since when, and whether it's over.

import ./days { Day }
import ./episodes { Episode }
import ./evidence { Evidence, FindingKind }
import ./settings { Settings }

// Each of its days is given as an index into the report's `days`.
pub data Finding {
  kind: FindingKind,
  // The first day for that counted toward it.
  since: Size,
  // The day on which there were enough days for.
  opened: Size,
  // Its last day for.
  last_seen: Size,
  // There's none if it's still open at the end of the log.
  cleared: Size?,
  // How many days for it has, from `since` through `last_seen`.
  days_for: Size,
  // The median over those days of the leak's value, the cooling strength's value, or the warm time
  // in hours. The kinds after those three have none.
  median: F64?,
}

// What each of the days says about the kind.
pub spec fn record_of(kind: FindingKind, days: [Day], settings: Settings) -> [Evidence] {
  days.map(day => evidence.by_rule(day, kind, settings))
}

pub spec fn days_to_open(kind: FindingKind, settings: Settings) -> Int {
  if kind == :no_verdict { 7 } else { settings.confirm_days }
}

spec fn days_to_clear(kind: FindingKind, settings: Settings) -> Int {
  if kind == :no_verdict { 1 } else { settings.clear_days }
}

// Whether the finding's days, and its count of them, are those that the rule gives.
pub spec fn Finding.is_sound(self, days: [Day], settings: Settings) -> Bool {
  record = record_of(@kind, days, settings)
  episode = Episode { since: @since, opened: @opened, last_seen: @last_seen, cleared: @cleared }
  episode.opens_rightly(record, days_to_open(@kind, settings))
    and episode.clears_rightly(record, days_to_clear(@kind, settings))
    and @days_for == episodes.count_of(:day_for, record, @since, @last_seen + 1)
}

// Whether a finding of the kind is open on each day that has enough days for behind it.
pub spec fn miss_nothing(
  findings: [Finding],
  kind: FindingKind,
  days: [Day],
  settings: Settings,
) -> Bool {
  every last in 0..days.size {
    every first in 0..=last {
      if episodes.confirm(
        record_of(kind, days, settings),
        first,
        last,
        days_to_open(kind, settings),
      ) {
        any finding in findings {
          finding.kind == kind and finding.opened <= last <= finding.last_seen
        }
      }
    }
  }
}

// Whether two findings are of different kinds, or one cleared before the other began.
pub spec fn are_apart(a: Finding, b: Finding) -> Bool {
  a.kind != b.kind
    or (a.cleared is some(day) and day < b.since)
    or (b.cleared is some(day) and day < a.since)
}

// Whether the findings are listed by the day they opened and then by kind, and none overlaps
// another of its kind.
pub spec fn are_in_order(findings: [Finding]) -> Bool {
  every j in 0..findings.size {
    every i in 0..j {
      (findings[i].opened, Int(findings[i].kind)) <= (findings[j].opened, Int(findings[j].kind))
        and are_apart(findings[i], findings[j])
    }
  }
}

// A few undetermined days are usual, and a single verdict shows that days can be judged again.
const no_verdict_days_to_open = 7
const no_verdict_days_to_clear = 1

pub fn list_all(days: [Day], settings: Settings) -> List<Finding> {
  claim every finding in result { finding.is_sound(days, settings) }
  claim every kind: FindingKind { miss_nothing(result, kind, days, settings) }
  claim are_in_order(result)

  var findings = FindingKind.all.flat_map(kind => list_kind(days, kind, settings))
  findings.sort_by(finding => (finding.opened, Int(finding.kind)))
  findings
}

fn list_kind(days: [Day], kind: FindingKind, settings: Settings) -> List<Finding> {
  claim every finding in result { finding.kind == kind and finding.is_sound(days, settings) }
  claim miss_nothing(result, kind, days, settings)
  claim every j in 0..result.size {
    every i in 0..j { are_apart(result[i], result[j]) }
  }

  to_open = if kind == :no_verdict { no_verdict_days_to_open } else { settings.confirm_days }
  to_clear = if kind == :no_verdict { no_verdict_days_to_clear } else { settings.clear_days }
  said = days.map(day => evidence.of(day, kind, settings))
  episodes.find(said, to_open, to_clear).map(episode => describe(episode, kind, days, settings))
}

fn describe(episode: Episode, kind: FindingKind, days: [Day], settings: Settings) -> Finding {
  proved require episode.since <= episode.last_seen < days.size

  claim result.days_for == episodes.count_of(
    :day_for,
    record_of(kind, days, settings),
    episode.since,
    episode.last_seen + 1,
  )

  Episode { since, opened, last_seen, cleared } = episode
  own = days[since..last_seen + 1]
  days_for = own.count(day => evidence.of(day, kind, settings) == :day_for)
  figures = own.filter_map(day => {
    if evidence.of(day, kind, settings) == :day_for { figure(day, kind) } else { none }
  })

  Finding { kind, since, opened, last_seen, cleared, days_for, median: median_of(figures) }
}

// The number that says how bad a day was, if its kind of finding has one.
fn figure(day: Day, kind: FindingKind) -> F64? {
  match kind {
    :leaking => day.estimate.map(estimate => estimate.leak.value)
    :weak_cooling => day.estimate.map(estimate => estimate.cooling.value)
    :milk_left_warm => F64(day.warm_seconds) / 3600.0
    :stuck_tank_probe | :stuck_level_gauge | :stuck_air_probe | :stuck_power_meter => none
    :no_verdict => none
  }
}

fn median_of(take values: List<F64>) -> F64? {
  if values.is_empty() { return none }

  values.sort()
  middle = values.size / 2
  if values.size % 2 == 1 { return values[middle] }

  values[middle - 1] / 2.0 + values[middle] / 2.0
}
