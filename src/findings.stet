// Lists what has lasted from day to day, since when, and whether it's over.

import ./days { Day }
import ./episodes { Episode }
import ./evidence { FindingKind }
import ./settings { Settings }

// Each of its days is given as an index into the report's `days`.
pub data Finding {
  kind: FindingKind,
  // The first day for that counted toward it.
  since: Size,
  // The day on which there were enough days for.
  opened: Size,
  // Its last day for.
  last_seen: Size,
  // There's none if it's still open at the end of the log.
  cleared: Size?,
  // How many days for it has, from `since` through `last_seen`.
  days_for: Size,
  // The median over those days of the leak's value, the cooling strength's value, or the warm time
  // in hours. The kinds after those three have none.
  median: F64?,
}

// A few undetermined days are usual, and a single verdict shows that days can be judged again.
const no_verdict_days_to_open = 7
const no_verdict_days_to_clear = 1

pub fn list_all(days: [Day], settings: Settings) -> List<Finding> {
  var findings = FindingKind.all.flat_map(kind => list_kind(days, kind, settings))
  findings.sort_by(finding => (finding.opened, Int(finding.kind)))
  findings
}

fn list_kind(days: [Day], kind: FindingKind, settings: Settings) -> List<Finding> {
  to_open = if kind == :no_verdict { no_verdict_days_to_open } else { settings.confirm_days }
  to_clear = if kind == :no_verdict { no_verdict_days_to_clear } else { settings.clear_days }
  said = days.map(day => evidence.of(day, kind, settings))
  episodes.find(said, to_open, to_clear).map(episode => describe(episode, kind, days, settings))
}

fn describe(episode: Episode, kind: FindingKind, days: [Day], settings: Settings) -> Finding {
  Episode { since, opened, last_seen, cleared } = episode
  own = days[since..last_seen + 1]
  days_for = own.count(day => evidence.of(day, kind, settings) == :day_for)
  figures = own.filter_map(day => {
    if evidence.of(day, kind, settings) == :day_for { figure(day, kind) } else { none }
  })

  Finding { kind, since, opened, last_seen, cleared, days_for, median: median_of(figures) }
}

// The number that says how bad a day was, if its kind of finding has one.
fn figure(day: Day, kind: FindingKind) -> F64? {
  match kind {
    :leaking => day.estimate.map(estimate => estimate.leak.value)
    :weak_cooling => day.estimate.map(estimate => estimate.cooling.value)
    :milk_left_warm => F64(day.warm_seconds) / 3600.0
    :stuck_tank_probe | :stuck_level_gauge | :stuck_air_probe | :stuck_power_meter => none
    :no_verdict => none
  }
}

fn median_of(take values: List<F64>) -> F64? {
  if values.is_empty() { return none }

  values.sort()
  middle = values.size / 2
  if values.size % 2 == 1 { return values[middle] }

  values[middle - 1] / 2.0 + values[middle] / 2.0
}
