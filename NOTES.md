# Notes

## Rules that must always hold
1. Each sample is in exactly one stretch.
2. No fitted stretch crosses a pouring, an emptying, a gap in the log or an unreadable sample.
3. A day without enough compressor-on and compressor-off time is reported as undetermined, and is
   never blamed on a fault.
4. Nobody is sent to a healthy chiller: warm milk, hot weather and noisy sensors aren't faults.
   README.md lists the known limits, such as a gauge that never flickers and so hides warm milk.
5. A leak is reported as a leak, and weak refrigeration as weak refrigeration.
6. No log, however damaged, crashes the batch job.
7. A day whose tank probe is stuck, by README.md's rule, is never blamed on a fault, nor called
   healthy. No other day is given that reason.
8. A day whose power meter is stuck, by README.md's rule, is never blamed on a fault, nor called
   healthy. No other day is given that reason.
9. A part's finding opens only on enough days that blame that part. Days with too little time, a
   stuck sensor, or a poor or implausible fit never open or clear one.
10. No lasting trouble is dropped: enough consecutive days for always leave a finding open, and only
    days against clear it.
11. Only a lone bad reading, by README.md's rule, is filled in. A good reading is never replaced, a
    log with no lone bad reading is judged as it was logged, and the caller's log is never changed.
12. A day whose log plainly shows a bad leak for hours is never called healthy.
13. Repeating a log's readings, without reading the sensors again, doesn't get a sound part blamed.
    README.md lists the known limits of this rule and the one before.
14. A day whose air probe is stuck, by the rules below, is never blamed on a fault, nor called
    healthy. No other day is given that reason.

## Other rules
- The caller passes each chiller's healthy leak and cooling strength. By default, a fault is more
  than 1.5 times that leak, or less than 0.7 times that strength.
- By default, a day needs 1 hour with the compressor on and 2 hours with it off, counting only time
  in quiet stretches.
- Days begin at local midnight, India's by default. A pouring that spans a midnight or a gap is
  reported as two stretches.
- A log whose times repeat or go backward is refused whole, with the sample's index.
- A reading is bad if it's NaN, a temperature outside -40 to 80 C, or a level or a power outside -50
  to 1,000,000. A lone bad reading is filled in, even if a neighbor is across a gap or a midnight.
  Any other makes its sample unreadable. The rest of the log is still used.
- A sample that was filled in counts as readable in every rule, including those for stuck sensors.
  Its reading counts toward the power meter's changes, and the level gauge's.
- A pouring is a rise in level of more than `level_tolerance`, however slow, or a rise in
  temperature that ten times the healthy leak couldn't explain, and an emptying is such a fall in
  level. A level is compared with each readable one since milk last moved. A temperature is compared
  with the last readable one, and if that was filled in, with the one before it too. It allows
  `temperature_tolerance`, and only counts with `min_liters` of milk. The stretch reaches
  `settle_seconds` before and after the sample at which the movement shows.
- The fit leaves out the first `lag_seconds` of each quiet stretch and after each switch of the
  compressor, and any lone power reading of more than twice its neighbors'. Those are its nearest
  logged ones, and a power reading that's filled in from it is left out too. That time still counts
  toward the day's time on and off.
- A line *repeats* the one before if their logged readings are all the same, and the fit leaves it
  out. A quiet stretch's first line is left out too if the next one repeats it. So is a line that
  was filled in, and then the next one takes its place. A run of the compressor isn't fitted across
  remaining lines that are more than `max_step_seconds` apart.
- On a day with such lines, the healthy end of each range is a tenth further from its value. If
  there's less than `min_on_seconds` on without them, the ranges reach the healthy figures.
- The tank probe is taken to round to the median step that its logged reading takes in the day's
  quiet stretches. The ranges allow for that, so a coarse probe is more often too close to call.
- The cooling's range allows for pauses of the compressor between logged power readings, so it's
  wider where many were filled in.
- The ranges allow for warm milk that the level gauge's scatter could hide. So with a noisy gauge, a
  fault has to be larger to be named.
- A *spell* is a part of a quiet stretch in which the compressor stays on, or stays off. The day is
  fitted again without each spell that has over a fifth of the weight of its kind, unless it's the
  only one. If such a fit's range leaves out the day's value, the day's range takes it in.
- Each 2, 4, 6, 8 and 12 hours of a day, from the start of any hour, are also fitted alone. They
  *plainly show a leak* if it's above both the limit and 1.1 times the day's leak, by the value from
  their rests alone, and by the whole range from their rests and runs together. The top of the day's
  range for the leak then reaches the top of theirs, and the top of the cooling's rises by what that
  leak would hide in the day's runs. Those hours never get a part blamed by themselves.
- A day that's undetermined for any reason but time keeps its estimate and predictions, if a fit was
  possible, so that a person can look at them.
- If one part is clearly at fault and the other is too close to call, the verdict names the first.
- A fit is poor if its misfit is above `temperature_tolerance`. It's implausible if the leak's
  value is under a third of the healthy one, or the cooling strength's is over three times the
  healthy one.
- The level gauge counts as stuck on a day when it misses a large pouring. It also does if, in the
  day's quiet stretches, it keeps one reading for 30 minutes and 6 steps, though it changes in four
  fifths of its steps outside such standstills, and at least 12 times. Otherwise nothing can check
  it, and it's believed.
- Whether the gauge *misses a large pouring* is judged on the whole pouring. Its stretches are taken
  together if only unreadable samples, a gap or a midnight split them, and they're at most twice
  `settle_seconds` apart. It's missed if none of its levels differs by more than half
  `level_tolerance`, up or down, from the last readable one before it, or else from its first. So a
  gauge that shows a pouring hasn't missed it.
- Whether it's *large* is judged on the day's part of it, from the pouring's last readable sample
  before that day, or else from the sample just before the pouring if that's readable, even across a
  gap. It's large if some logged tank reading is above the first by more than
  `temperature_tolerance` plus what twice `level_tolerance` in milk at 38 C could bring. By the
  first sample's readings, that's
  `2 * level_tolerance * 4048 * max(38 - tank, 0) / (tank_heat_capacity + 4048 * liters)` degrees.
- The air probe counts as stuck on a day when it reads exactly the same throughout, or when its
  highest and lowest readings in some 6 hours in a row are at most 0.25 degrees apart. An hour of
  one exact reading is enough if it leaps more than 5 degrees to that reading or from it. A leap is
  between neighbors, or over one air reading that was filled in, and takes 3 degrees more for each
  hour of gap in it. Unreadable samples are passed over. Gaps don't count toward those hours or
  start them again. Midnight starts them again, and no leap crosses it.
- The stuck tank probe's 5 degrees and the air probe's 0.25 allow a billionth of a degree for
  rounding, so that readings such as 3.2 and 8.2 count as 5 apart.
- Predictions start from each stretch's first tank reading, and use none of the later ones.
- Findings follow README.md's rules. The batch job rounds a median as it does a day's figures, so
  one that's exactly halfway goes to the even digit, and 8.25 hours is printed as 8.2.
