// States what findings must never do to those who act on them, and proves that the rule sees to it.

import ./days { Day }
import ./episodes
import ./evidence { FindingKind }
import ./findings { Finding, days_to_open, record_of }
import ./settings { Settings }

// Whether a finding that names a part opened on enough days that blame that part, the last of which
// is the day it opened.
pub spec fn rests_on_blame(finding: Finding, days: [Day], settings: Settings) -> Bool {
  Finding { kind, since, opened, .. } = finding
  if kind is not :leaking | :weak_cooling { return true }

  since <= opened < days.size
    and blames(days[opened], kind)
    and days[since..opened + 1].count(day => blames(day, kind)) >= settings.confirm_days
}

spec fn blames(day: Day, kind: FindingKind) -> Bool {
  day.verdict == :leaking_and_weak
    or (day.verdict == :leaking and kind == :leaking)
    or (day.verdict == :weak_cooling and kind == :weak_cooling)
}

// Whether a finding that names a part, if it cleared, did so on enough days that can be trusted.
pub spec fn clears_on_trusted_days(finding: Finding, days: [Day], settings: Settings) -> Bool {
  if finding.kind is not :leaking | :weak_cooling { return true }

  cleared = finding.cleared else return true
  finding.last_seen < cleared < days.size
    and is_trusted(days[cleared])
    and days[finding.last_seen + 1..cleared + 1].count(day => is_trusted(day))
      >= settings.clear_days
}

spec fn is_trusted(day: Day) -> Bool {
  :undetermined(doubt) = day.verdict else return true
  doubt is not :too_little_on_time | :too_little_off_time | :poor_fit | :implausible
    and doubt is not :stuck_tank_probe | :stuck_gauge | :stuck_air_probe | :stuck_power_meter
}

pub proof fn parts_are_judged_fairly(finding: Finding, days: [Day], settings: Settings) {
  about rests_on_blame(finding, days, settings)

  require finding.is_sound(days, settings)

  claim rests_on_blame(finding, days, settings)
  claim clears_on_trusted_days(finding, days, settings)

  if finding.kind is :leaking | :weak_cooling {
    // The days that opened it blame the part, and those that cleared it can be trusted.
    only_trusted_days_count(finding.kind, days, finding.since, finding.opened + 1, settings)
    if finding.cleared is some(cleared) {
      only_trusted_days_count(finding.kind, days, finding.last_seen + 1, cleared + 1, settings)
    }
  }
}

proof fn only_trusted_days_count(
  kind: FindingKind,
  days: [Day],
  from: Int,
  to: Int,
  settings: Settings,
) {
  require kind is :leaking | :weak_cooling and 0 <= from <= to <= days.size
  decreases to - from

  spec record = record_of(kind, days, settings)

  claim episodes.count_of(:day_for, record, from, to)
    <= days[from..to].count(day => blames(day, kind))
  claim episodes.count_of(:day_against, record, from, to)
    <= days[from..to].count(day => is_trusted(day))

  if from < to { only_trusted_days_count(kind, days, from, to - 1, settings) }
}

// Whether a finding of the kind is open on each day that ends enough consecutive days for.
pub spec fn keep_lasting_trouble(
  found: [Finding],
  kind: FindingKind,
  days: [Day],
  settings: Settings,
) -> Bool {
  every last in 0..days.size {
    if has_lasted(kind, days, last, settings) {
      any finding in found { finding.kind == kind and is_open_on(last, finding) }
    }
  }
}

spec fn has_lasted(kind: FindingKind, days: [Day], last: Int, settings: Settings) -> Bool {
  first = last + 1 - days_to_open(kind, settings)
  0 <= first
    and last < days.size
    and every i in first..=last { evidence.by_rule(days[i], kind, settings) == :day_for }
}

spec fn is_open_on(day: Int, finding: Finding) -> Bool {
  finding.opened <= day and not (finding.cleared is some(cleared) and cleared <= day)
}

pub proof fn no_trouble_is_dropped(
  found: [Finding],
  kind: FindingKind,
  days: [Day],
  settings: Settings,
) {
  about keep_lasting_trouble(found, kind, days, settings)

  require every finding in found { finding.is_sound(days, settings) }
  require findings.miss_nothing(found, kind, days, settings)

  claim keep_lasting_trouble(found, kind, days, settings)

  spec record = record_of(kind, days, settings)
  spec to_open = days_to_open(kind, settings)
  prove every last in 0..days.size {
    if has_lasted(kind, days, last, settings) {
      any finding in found { finding.kind == kind and is_open_on(last, finding) }
    }
  } by {
    prove every i in last + 1 - to_open..=last { record[i] == :day_for }
  }
}
