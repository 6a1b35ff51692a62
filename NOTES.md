# Notes

## Rules that must always hold
README.md lists the known limits of rules 4 and 5.

1. Each sample is in exactly one stretch.
2. No fitted stretch crosses a pouring, an emptying, a gap in the log or an unreadable sample.
3. A day without enough compressor-on and compressor-off time is reported as undetermined, and is
   never blamed on a fault.
4. Nobody is sent to a healthy chiller. Warm milk, hot weather and noisy sensors aren't faults, and
   repeating a log's readings, without reading the sensors again, doesn't get a sound part blamed.
5. A leak is reported as a leak, and weak refrigeration as weak refrigeration. A day whose log
   plainly shows a bad leak for hours is never called healthy.
6. No log, however damaged, crashes the batch job.
7. A day whose tank probe, air probe or power meter is stuck, by README.md's rule for that sensor,
   is never blamed on a fault, nor called healthy. No other day is given that reason.
8. A part's finding opens only on enough days that blame that part. Days with too little time, a
   stuck sensor, or a poor or implausible fit never open or clear one.
9. No lasting trouble is dropped: enough consecutive days for always leave a finding open, and only
   days against clear it.
10. Only a lone bad reading, by README.md's rule, is filled in. A good reading is never replaced, a
    log with no lone bad reading is judged as it was logged, and the caller's log is never changed.

## Other rules
- A pouring is a rise in level of more than `level_tolerance`, however slow, or a rise in
  temperature that ten times the healthy leak couldn't explain, and an emptying is such a fall in
  level. A level is compared with each readable one since milk last moved. A temperature is compared
  with the last readable one, and if that was filled in, with the one before it too. It allows
  `temperature_tolerance`, and only counts with `min_liters` of milk. The stretch reaches
  `settle_seconds` before and after the sample at which the movement shows.
- The fit leaves out the first `lag_seconds` of each quiet stretch and after each switch of the
  compressor, and any lone power reading of more than twice its neighbors'. Those are its nearest
  logged ones, and a power reading that's filled in from it is left out too. That time still counts
  toward the day's time on and off.
- A line *repeats* the one before if their logged readings are all the same, and the fit leaves it
  out. A quiet stretch's first line is left out too if the next one repeats it. So is a line that
  was filled in, and then the next one takes its place. A run of the compressor isn't fitted across
  remaining lines that are more than `max_step_seconds` apart.
- On a day with such lines, the healthy end of each range is a tenth further from its value. If
  there's less than `min_on_seconds` on without them, the ranges reach the healthy figures.
- The tank probe is taken to round to the median step that its logged reading takes in the day's
  quiet stretches. The ranges allow for that, so a coarse probe is more often too close to call.
- The cooling's range allows for pauses of the compressor between logged power readings, so it's
  wider where many were filled in.
- The ranges allow for warm milk that the level gauge's scatter could hide. So with a noisy gauge, a
  fault has to be larger to be named.
- A *spell* is a part of a quiet stretch in which the compressor stays on, or stays off. The day is
  fitted again without each spell that has over a fifth of the weight of its kind, unless it's the
  only one. If such a fit's range leaves out the day's value, the day's range takes it in.
- Each 2, 4, 6, 8 and 12 hours of a day, from the start of any hour, are also fitted alone. They
  *plainly show a leak* if it's above both the limit and 1.1 times the day's leak, by the value from
  their rests alone, and by the whole range from their rests and runs together. The top of the day's
  range for the leak then reaches the top of theirs, and the top of the cooling's rises by what that
  leak would hide in the day's runs. Those hours never get a part blamed by themselves.
- The batch job rounds a finding's median as it does a day's figures, so one that's exactly halfway
  goes to the even digit, and 8.25 hours is printed as 8.2.
