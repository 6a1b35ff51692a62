import ./fixtures { day_with, usual }

test "the median is the middle value, or the mean of the middle two" {
  expect median_of([]) is none
  expect median_of([5.0]) == 5.0
  expect median_of([9.0, 1.0, 2.0]) == 2.0
  expect median_of([9.0, 2.0, -1.0, 3.0]) == 2.5
  expect median_of([1.5e308, 1.5e308]) == 1.5e308
}

test "a finding's count and median are of its own days for, before and after it opens" {
  days = [
    day_with(:leaking, 50.0),
    day_with(:healthy),
    day_with(:leaking, 9.0),
    day_with(:undetermined(:poor_fit), 60.0),
    day_with(:leaking, 5.0),
    day_with(:leaking, 20.0),
    day_with(:healthy),
    day_with(:leaking, 6.0),
    day_with(:healthy),
    day_with(:healthy),
    day_with(:leaking, 70.0),
  ]
  expect list_all(days, usual) == [
    Finding {
      kind: :leaking,
      since: 2,
      opened: 5,
      last_seen: 7,
      cleared: 9,
      days_for: 4,
      median: 7.5,
    },
  ]
}

test "findings are listed by the day they opened and then by kind, each with its own median" {
  stuck = day_with(:undetermined(:stuck_air_probe), warm_seconds: 9 * 3600)
  broken = day_with(:leaking_and_weak, 6.0, 1.0)
  found = list_all([stuck, stuck, stuck, broken, broken, broken], usual)
  expect found.map(finding => finding.kind)
    == [:milk_left_warm, :stuck_air_probe, :leaking, :weak_cooling]
  expect found.map(finding => finding.median) == [9.0, none, 6.0, 1.0]
}

test "no verdict takes 7 days to open and 1 to clear, whatever the settings" {
  settings = Settings { ..usual, confirm_days: each(1, 3, 9), clear_days: each(1, 5) }
  week = List.filled(7, day_with(:undetermined(:too_close_to_call)))
  expect list_all(week[1..] + [day_with(:healthy)] + week + [day_with(:healthy)], settings) == [
    Finding {
      kind: :no_verdict,
      since: 7,
      opened: 13,
      last_seen: 13,
      cleared: 14,
      days_for: 7,
      median: none,
    },
  ]
}
