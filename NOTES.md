# Notes

## Open questions
- **What counts as healthy?** SPEC.md gives no figures. The caller passes each chiller's healthy
  leak and cooling strength. By default, a fault is 1.5 times that leak, or 0.7 times that strength.
- **How much time is enough?** By default, 1 hour with the compressor on and 2 hours with it off,
  counting only time in quiet stretches. So a compressor that has failed outright, or is so weak
  that it never rests, gives undetermined days, as SPEC.md asks. The caller should look into a run
  of those.
- **Do any of the chillers store cold as ice?** The model takes it that the compressor cools the
  milk directly. An ice bank would need a reading that the logs don't have.
- **How steady are the real sensors?** The rules below for a stuck gauge and a stuck air probe were
  set by simulation. An air probe that really reads the same for 6 hours, as a coarse one might in
  the monsoon, gives undetermined days. A gauge that never flickers can hide warm milk, which breaks
  rule 4. README.md lists the sensor faults that are known to. Real logs would settle the figures.
- **Should a tank probe that comes free put the level gauge in doubt?** Its jump looks like a
  pouring that the gauge missed. So a probe that comes free at midnight can leave the next day
  undetermined with "stuck level gauge", which names the wrong sensor. So can one garbled tank
  reading. Believing a gauge that still flickers would end that, but would miss a jammed float.
- **Should a stuck power meter be a reason of its own?** Nothing checks for one, and it can get a
  sound compressor blamed. The gauge's rule would suit it, but a compressor that really holds one
  reading at full power would then never get a verdict. Do any?
- **Should the stuck tank probe's rule cover one that flickers by 0.5 C?** Such a probe can get a
  sound compressor blamed. Calling a fit implausible when both ranges reach zero ended that in
  simulation, but with a coarse probe it also hid seven in eight of a dead compressor's verdicts.
- **Is the balance between false alarms and missed days right?** The ranges lean toward sending
  nobody. In simulation, a leak of 7 W/K against a healthy 3 is named on 85% of days, and half the
  cooling on 63%. Narrower ranges would name more, and blame some healthy chillers.

## Rules that must always hold
1. Each sample is in exactly one stretch.
2. No fitted stretch crosses a pouring, an emptying, a gap in the log or an unreadable sample.
3. A day without enough compressor-on and compressor-off time is reported as undetermined, and is
   never blamed on a fault.
4. Nobody is sent to a healthy chiller: warm milk, hot weather and noisy sensors aren't faults.
5. A leak is reported as a leak, and weak refrigeration as weak refrigeration.
6. No log, however damaged, crashes the batch job.
7. A day whose tank probe is stuck, by README.md's rule, is never blamed on a fault, nor called
   healthy. No other day is given that reason.

## Other rules
- Days begin at local midnight, India's by default. A pouring that spans a midnight or a gap is
  reported as two stretches.
- A log whose times repeat or go backward is refused whole, with the sample's index.
- A sample is unreadable if a reading is NaN, a temperature is outside -40 to 80 C, or the level or
  the power is outside -50 to 1,000,000. The rest of the log is still used.
- A pouring is a rise in level of more than `level_tolerance`, however slow, or a rise in
  temperature that ten times the healthy leak couldn't explain, and an emptying is such a fall in
  level. A level is compared with each readable one since milk last moved. A temperature is compared
  with the last readable one, allows `temperature_tolerance`, and only counts with `min_liters` of
  milk. The stretch reaches `settle_seconds` before and after the sample at which the movement
  shows.
- The fit leaves out the first `lag_seconds` of each quiet stretch and after each switch of the
  compressor, and any lone power reading of more than twice its neighbors'. That time still counts
  toward the day's time on and off.
- The tank probe is taken to round to the median step that its reading takes in the day's quiet
  stretches. The ranges allow for that, so a coarse probe is more often too close to call.
- The ranges allow for warm milk that the level gauge's scatter could hide. So with a noisy gauge, a
  fault has to be larger to be named.
- A *spell* is a part of a quiet stretch in which the compressor stays on, or stays off. The day is
  fitted again without each spell that has over a fifth of the weight of its kind, unless it's the
  only one. If such a fit's range leaves out the day's value, the day's range takes it in.
- A day that's undetermined for any reason but time keeps its estimate and predictions, if a fit was
  possible, so that a person can look at them.
- If one part is clearly at fault and the other is too close to call, the verdict names the first.
- A fit is poor if its misfit is above `temperature_tolerance`. It's implausible if the leak's
  value is under a third of the healthy one, or the cooling strength's is over three times the
  healthy one.
- The level gauge counts as stuck on a day when it misses a large pouring. It also does if, in the
  day's quiet stretches, it keeps one reading for 30 minutes and 6 steps, though it changes in four
  fifths of its steps outside such standstills, and at least 12 times. Otherwise nothing can check
  it, and it's believed.
- Whether the gauge *misses a large pouring* is judged on the samples of a pouring's stretch, with
  the one just before it if that's readable, even across a gap or a midnight. Each is compared with
  the first of them. The pouring is missed if no level differs by more than half `level_tolerance`,
  up or down. It's large if some tank reading is higher by more than `temperature_tolerance` plus
  what twice `level_tolerance` in milk at 38 C could bring. By the first sample's readings, that's
  `2 * level_tolerance * 4048 * max(38 - tank, 0) / (tank_heat_capacity + 4048 * liters)` degrees.
- The air probe counts as stuck on a day when it reads exactly the same throughout, or for 6 hours
  in a row. An hour is enough if it leaps more than 5 degrees to that reading or from it. Across a
  gap, a leap takes 3 degrees more for each hour. Gaps don't count toward the hours of one reading
  or start them again, but midnight starts them again.
- The stuck probe's 5 degrees allow a billionth of a degree for rounding, so that readings such as
  3.2 and 8.2 count as 5 apart.
- Predictions start from each stretch's first tank reading, and use none of the later ones.
