# chiller

This library reads a solar milk chiller's log, and says for each day whether the insulation is
leaking or the refrigeration is weak. It's for a dairy cooperative whose chillers are a day's visit
away, so it takes care not to mistake warm milk, hot weather or a bad sensor for a fault. A day
that's in any doubt is *undetermined*, with the reason. One blamed day isn't worth a visit either,
so the report also lists *findings*, which say what has lasted, since when, and whether it's over.

The library is written in Stet and is called from C. It comes with a small batch job that reads a
log from a CSV file. Read the [limits](#limits) before you send anyone out on its word.

## Run the batch job

You need `stet` and a C compiler. From the top of the project, these commands build the library, the
batch job and a simulator, and then diagnose a made-up week:

    stet release chiller.stet --lib c -o dist/c
    cc -O2 -iquote dist/c hosts/c/batch.c dist/c/chiller_rt.c dist/c/chiller_try.c \
        dist/c/libchiller.a -pthread -o dist/batch
    cc -O2 hosts/c/simulate.c -lm -o dist/simulate
    dist/simulate | dist/batch 3.0 2.2 dist/predictions.csv

The two numbers describe this chiller when it's healthy. It then leaks 3.0 watts for each degree by
which the air is warmer than the tank (W/K), and removes 2.2 watts of heat for each watt that it
draws. The path is optional, and is where the predicted tank temperatures are written. The job
prints a line for each day, with the hours on and off that it could use, the two estimates and the
verdict. The second day is a heat wave, with three times the milk.

    day         on h off h leak W/K cooling  verdict
    2027-01-01   2.7  14.2      3.0     2.2  healthy
    2027-01-02   8.8   8.1      3.0     2.2  healthy
    2027-01-03   6.5  10.4      6.0     2.2  LEAKING
    2027-01-04   0.5  16.5        -       -  undetermined: too little time on
    2027-01-05   4.0  12.9      3.0     2.2  healthy
    2027-01-06   6.0  10.9      3.0     1.3  WEAK COOLING
    2027-01-07   6.5  10.5      6.0     1.3  LEAKING AND WEAK COOLING

To diagnose your own log, give it on standard input. It has to begin with exactly this heading, and
each line after that is one sample:

    time,tank_celsius,air_celsius,milk_liters,compressor_watts
    1798741800,3.99,23.8,100.3,7

The time is in seconds since 1970 in UTC, and has to rise from each line to the next. A missing
reading is empty or `nan`. The heading may end as a sample's line may, such as with a carriage
return before its newline. If the heading, a line or an argument is wrong, the job prints no days
and writes no predictions. It says what's wrong on standard error, and exits with status 1. If it
can't write the predictions, it prints the days first, and then fails in the same way.

Ten years of samples a minute apart take a few seconds and about 470 MB.

## Call it from C

```c
#include "chiller.h"

// Returns how many days show a fault, or -1 if the log is refused.
int count_faulty_days(size_t n, const int64_t *times, const double *tank, const double *air,
                      const double *liters, const double *watts) {
  chiller_Settings settings = chiller_default_settings(3.0, 2.2);
  chiller_Readings log = {
    .times = {times, n}, .tank_celsius = {tank, n}, .air_celsius = {air, n},
    .milk_liters = {liters, n}, .compressor_watts = {watts, n},
  };
  chiller_ReportOrBadLog answer = chiller_diagnose(&log, &settings);
  if (answer.kind != chiller_ReportOrBadLog_ok) return -1;

  int count = 0;
  for (size_t i = 0; i < answer.ok.days.size; i++) {
    int verdict = answer.ok.days.data[i].verdict.kind;
    count += verdict != chiller_Verdict_healthy && verdict != chiller_Verdict_undetermined;
  }
  chiller_drop_Report(&answer.ok);
  return count;
}
```

The report has the `stretches`, the `days`, a `predicted_celsius` for each sample, and the
`findings`. chiller.h describes every field and setting, and src/settings.stet has the defaults. A
log whose times repeat or go backward is refused whole, with the sample's index.

- Take a chiller's two healthy figures from its estimates just after a service. The estimates don't
  depend much on the figures that you pass, so a rough guess will do for that first run.
- Set `running_watts` above what the agitator and the electronics draw, and the two tolerances above
  your sensors' noise and rounding. For a tank probe that rounds to 0.5 C, set
  `temperature_tolerance` to 0.6.
- Read the sensors every minute or two if you can. Writing the same readings more often doesn't
  help.
- A setting that's out of range aborts the process, as does a lack of memory. To get a status
  instead, call `chiller_try_diagnose`, as hosts/c/batch.c does.
- Look into a run of days with too little time on or off. A compressor that never starts gives
  those, as does one that's so weak that it never rests. A week of them is a `no verdict` finding.

## How a day is judged

The library cuts the log into *stretches*, at each pouring, emptying, gap and local midnight. A
*gap* is more than `max_step_seconds` between two samples, which is 15 minutes by default, and the
default midnight is India's. A stretch is *quiet* if its samples are readable, and the tank had
enough milk, which was left alone. This model is fitted to each day's quiet stretches:

    (heat capacity of tank and milk) * (rate of warming)
        = leak * (air - tank) - cooling * (compressor watts, corrected for hot air)

The compressor is taken to cool the milk directly, since none of the chillers stores ice.

The fit gives the leak and the cooling strength a value and a range each. By default, the limit for
the leak is 1.5 times the healthy one, and for the cooling strength it's 0.7 times. A part is blamed
only if its whole range is past its limit, and a day is healthy only if both ranges are within
theirs. If one part is clearly at fault and the other is too close to call, the verdict names the
first. In simulation, a leak of 7 W/K against a healthy 3 is named on 85% of days, and half the
cooling on 63%. Narrower ranges would name more, and blame some healthy chillers.

A day is undetermined for the first of these reasons that applies:

| Reason | What it means |
|-|-|
| `too little time on` | The compressor was on for less than `min_on_seconds` in quiet stretches, by default 1 hour. |
| `too little time off` | It was off for less than `min_off_seconds` in them, by default 2 hours. |
| `stuck tank probe`, `stuck level gauge`, `stuck air probe`, `stuck power meter` | That sensor is stuck, by [its rule](#stuck-sensors). |
| `poor fit` | No fit was possible, or its misfit is above `temperature_tolerance`. |
| `implausible` | The leak's value is under a third of the healthy one, or the cooling strength's is over three times the healthy one. |
| `too close to call` | A range reaches both sides of its limit, and the other part isn't clearly at fault. |

A day with too little time has no estimate. Any other keeps its estimate and predictions if a fit
was possible, so that a person can look at them.

The ranges widen for whatever could have misled the fit, such as noise, a coarse probe, a trickle of
warm milk, or one run or rest of the compressor that disagrees with the others. NOTES.md has those
rules, and says what counts as a pouring. Two cases are easy to notice in a report:

- A lid that's only ajar by day hardly moves the day's estimate, which rests mostly on the night. So
  each few hours are also fitted alone. If they plainly leak more than the limit, the day isn't
  called healthy, and the cooling's range allows for that leak. Such a day is usually too close to
  call, with a range for the leak that reaches far above its value.
- Some loggers write a line each minute, but read their sensors less often. Each line is still a
  sample, so it's in a stretch, counts toward the day's times, and gets a prediction. But the fit
  leaves out a line whose four readings are the same as the line before's. So expect about the
  verdicts that the fresh readings would get alone, with a few more too close to call.

## Bad readings

A reading is *bad* if it's missing, or out of range: -40 to 80 C for a temperature, and -50 to
1,000,000 for the level and the power. It's *lone* if its sample's other three readings are good,
and the samples just before and just after it have four good readings each, as logged.

A lone bad reading from any sensor is filled in, on the straight line between those two neighbors'
readings, by time. So tank readings of 10.2, none and 9.8, at 0, 60 and 240 seconds, give 10.1.
Between equal readings, it's exactly that reading. Its sample is then readable, in every rule below,
and counts toward the day's times, fit and predictions like any other. A gap or a midnight beside it
still ends its stretch.

These stay unreadable, and cut their stretch:

- a sample with two or more bad readings;
- unreadable samples that are next to each other;
- a log's first or last sample, if it has a bad reading.

Your arrays are never changed, and the predictions file shows the tank's reading as it was logged.

Filling in doesn't smooth away what the logged readings show. Tank readings of 4.0, none and 4.6, a
minute apart, are a pouring, though two rises of 0.3 wouldn't be. Air readings of 30, none and 39
are likewise one leap, in the rule for a stuck air probe. A spike in power is left out of the fit
along with a reading that's filled in from it, and the ranges allow for a coarse probe and for
unseen pauses by the logged readings alone.

## Stuck sensors

A log can't always show whether a sensor stood still or the thing that it measures did, so a fixed
rule decides for each sensor. The rules go over one local day at a time, and pass over unreadable
samples. Readings that were filled in and lines that were repeated count like any others, unless a
rule says otherwise. The tank's 5 degrees and the air's 0.25 allow a billionth of a degree for
rounding, so that readings such as 3.2 and 8.2 count as 5 apart.

In C, the four reasons are `chiller_Doubt_stuck_tank_probe`, `chiller_Doubt_stuck_gauge`,
`chiller_Doubt_stuck_air_probe` and `chiller_Doubt_stuck_power_meter`.

### The tank probe

The probe is stuck if a flat run lasts at least 3 hours, from its first sample to its last, and
holds at least 30 minutes of work in all.

- A *flat run* is a series of consecutive samples with exactly the same tank reading. Gaps, pourings
  and emptyings don't end it.
- The time between two neighbors in the run is *work* if it's too short to be a gap, and at both the
  compressor is on and the air is at least 5 degrees warmer than the tank reading.

### The level gauge

The gauge is stuck if it misses a large pouring. It's also stuck if, in the day's quiet stretches,
it keeps one reading for 30 minutes and 6 steps, though it changes in four fifths of its steps
outside such standstills, and at least 12 times. Otherwise nothing can check it, and it's believed.

- Whether the gauge *misses* a pouring is judged on the whole pouring, even across a midnight. Its
  stretches are taken together if only unreadable samples, a gap or a midnight split them, and
  they're at most twice `settle_seconds` apart. It's missed if none of its levels differs by more
  than half `level_tolerance`, up or down, from the last readable one before it, or else from its
  first. So a gauge that shows a pouring hasn't missed it.
- Whether it's *large* is judged on the day's part of it, from the pouring's last readable sample
  before that day, or else from the sample just before the pouring if that's readable, even across a
  gap. It's large if some logged tank reading is above the first by more than
  `temperature_tolerance` plus what twice `level_tolerance` in milk at 38 C could bring. By the
  first sample's readings, that's
  `2 * level_tolerance * 4048 * max(38 - tank, 0) / (tank_heat_capacity + 4048 * liters)` degrees.

### The air probe

The probe is stuck if it reads exactly the same all day, or if its highest and lowest readings in
some 6 hours in a row are at most 0.25 degrees apart. An hour of one exact reading is enough if it
leaps to that reading or from it.

- A *leap* is a change of more than 5 degrees between neighbors, or over one air reading that was
  filled in. It takes 3 degrees more for each hour of gap in it.
- Gaps don't count toward those hours, or start them again. Midnight starts them again, and no leap
  crosses it.

### The power meter

The meter is stuck if the day has a standstill, and the reading changes in at least 6, and at least
four fifths, of the on steps outside all standstills. Every stretch counts, whatever its activity.

- An *on step* is the time between two neighbors, if it's too short to be a gap and the compressor
  is on at both.
- A *standstill* is a whole run of consecutive samples with exactly the same power reading, which
  holds at least 6 on steps that total at least 30 minutes. Gaps don't end a run. The steps into and
  out of a standstill are outside it.

## Findings

With `--findings` as its first argument, the batch job prints the findings in place of the days:

    dist/simulate | dist/batch --findings 3.0 2.2

    finding,since,opened,last_seen,cleared,days,median
    milk left warm,2027-01-02,2027-01-04,2027-01-04,2027-01-06,3,10.9

So the milk was left warm on 3 days, first on 2 January and last on the 4th, typically for 10.9
hours. That became a finding on the 4th, and was over by the 6th. The week's faults are too brief to
be findings.

- An empty `cleared` means that the finding is still open at the end of the log. Look at `last_seen`
  too, since days that can't tell leave it open however many there are.
- `days` is the number of days for it. The `median` over those days is of the leak in W/K, the
  cooling strength, or the warm time in hours. The other kinds have none.
- Findings are listed by the day they opened, and then in the order of the table below. The batch
  job's dates are local. In C, each is an index into the report's `days`.
- **Findings cover only the log that's given.** Nothing is kept between calls, so older trouble
  seems to begin with the log, and a log that's too short has no findings, however bad its days. To
  follow a finding, pass a log that reaches back to its `since`.

A dead compressor never runs, so its days have too little time on, and no part is blamed. It shows
as `milk left warm` after 3 days, joined by `no verdict` after 7. Don't wait for the second, though
it's the only sign if the tank is mostly empty. Too much milk or too little sun also leaves milk
warm, so look at those days' time on: it's long with too much milk, and none in sunny weather points
to the compressor or its supply. A compressor that draws its power and removes no heat shows as
`weak cooling` with a median near 0, if it also rests for long enough.

For each kind of finding, a day is *for*, *against*, or otherwise *silent*. A *judged* day is one
that's healthy, blamed on a fault, or too close to call.

| Kind | A day is for it if | Or else against it if |
|-|-|-|
| `leaking` | the insulation is blamed | it's judged, and the leak's whole range is within its limit |
| `weak cooling` | the refrigeration is blamed | the same, for the cooling strength |
| `milk left warm` | its warm time is at least `long_warm_seconds` | its quiet time is at least that |
| `stuck tank probe`, `stuck level gauge`, `stuck air probe`, `stuck power meter` | that's its reason | it's judged |
| `no verdict` | it's undetermined, even for having no samples | it has any other verdict |

A day's *warm time* is the time between neighbors in its quiet stretches whose tank readings are
both above `warm_celsius`. Its *quiet time* is the same total, whatever the readings. The defaults
are 10 C and 8 hours. A day whose tank probe is stuck by its rule above is silent on warm milk,
whatever its verdict. That rule needs the compressor to work, so under a dead one the probe is
believed.

- A finding opens on the day when its count of days for reaches `confirm_days`, by default 3. Until
  then, a day against, or 7 silent days in a row, puts the count back to zero.
- It clears on the day when `clear_days` days against, by default 2, have come with no day for
  between them. Silent days are passed over. Counting then starts from zero, and a return is a new
  finding.
- `no verdict` always takes 7 days to open and 1 to clear.

## Limits

The library hasn't been tried on a real chiller's log. Every figure here comes from simulated days,
and real rates may differ.

### What can send someone to a healthy chiller

Each of these can get a sound part blamed. The first group can do so day after day, and so can open
a finding.

- **A sensor is out of calibration.** Both estimates scale with the level, so a gauge that reads
  half the milk looks like weak cooling every day, and one that reads too much looks like a leak. A
  meter that shows 1,200 W whenever the compressor draws 700 looks like weak cooling too.
- **The compressor is on a timer that keeps step with the log.** One that ran for 6 minutes in every
  10, and was logged every 10, was called weak on 158 of 200 healthy days. It's rare for a
  thermostat to do the same. That gave a wrong verdict on 13 of 40,000 days, all of which were
  logged 5 to 15 minutes apart, with a thermostat's band of 1 C or less.
- **Warm milk comes in as fast as cold milk is drawn off.** The level doesn't move, so even 2 liters
  an hour looks like a leak.
- **The level gauge is stuck from the start of the day,** and no pouring warms the tank fast enough
  to show it up. With one that read 60 liters, 11 healthy days in 3,000 were blamed. It's far worse
  in a fuller tank. With one stuck at 500 liters, in a tank that held 500 to 700, 231 of 1,000 were,
  and logging more often made it worse.
- **A dead tank probe flickers between two readings 0.5 C apart.** With a `temperature_tolerance` of
  0.6, 23 days in 3,000 were blamed, and with the default, from an eighth to a third of them. It
  looks much like a dead compressor, and finding one of those matters more.
- **A dead air probe flickers** more widely or more briefly than its rule allows, and so is
  believed.
- **The lid is only ajar while the compressor runs,** or keeps it from resting for more than a few
  minutes. That looks just like less cooling, so on `WEAK COOLING`, have the mechanic ask about the
  lid. A leak of 40 W/K for three hours each morning and evening opened a `weak cooling` finding. Of
  3,000 days that leaked 20 W/K from 07:00 to 21:00, 10 were called weak.
- **A power meter or a level gauge sticks, and the logger repeats its lines.** Repeated lines count
  in the rules for those two sensors, so both look steady by nature and are believed. Such a sensor
  can then get a sound part blamed.
- **The logger reads some sensors less often than others.** A line only counts as a repeat if all
  four readings are the same. So a logger that reads the tank each minute and the power every 15 can
  get a sound compressor blamed in cloudy weather.

The rest were rare in simulation.

- **The power meter is steady by nature,** or sticks before it has shown enough changes, and so is
  believed. One that stuck for half an hour to 12 hours, while it showed the compressor on, got 2 of
  1,000 healthy chillers blamed.
- **The tank probe sticks for under 3 hours,** or near or above the air's temperature. One that
  stuck for 2 hours got 2 of 1,000 healthy chillers blamed.
- **A few readings are wrong,** and the rest of the day can't contradict them. Three of 65,535 W got
  2 of 1,000 healthy chillers blamed.
- **Warm milk trickles in steadily.** With up to 8 liters an hour, 2 healthy days in 24,000 were
  blamed. A gauge that rounds to several liters can hide the trickle. With steps of 5 liters and a
  `level_tolerance` of 10, 1 day in 3,000 was blamed, and with the default tolerance, 28 were. A
  gauge that's as steady as that can also stick between pourings without being noticed.
- **The sensors are read rarely, in cloudy weather.** With readings 15 minutes apart on half-cloudy
  days, 4 healthy days in 3,000 were blamed, or 2 if the logger repeated them each minute.

### What can hide a fault

- **A lid that's ajar by day can be missed,** since it takes rests of the compressor, in quiet
  stretches, to show a leak. Of 3,000 days in mixed villages that leaked 20 W/K from 07:00 to 21:00,
  44 were called healthy. It's missed far more often where the compressor never rests in those
  hours. With the tanker at 10:30, and the tank then empty until evening, 23 of 30 days were called
  healthy.
- **A very bad leak can read as a stuck level gauge,** because the tank warms between two readings
  as it would in a pouring. A leak of 40 W/K that's logged every 15 minutes gives a
  `stuck level gauge` finding and no `leaking`, though each day's estimate shows the leak. At 50
  W/K, samples 5 minutes apart can do it too. A logger that repeats its lines has the same effect
  when there's little milk, and since those hours aren't fitted, it can also hide a leak that lasts
  for part of the day.
- **A logger that smooths a coarse probe's readings can get a leak called healthy.** The probe then
  seems finer than it is, so the ranges are too narrow. With steps of 0.5 C, averaged over about 2
  minutes, a full tank in winter air that leaked twice its healthy figure was called healthy on
  about 1 day in 10, even with a `temperature_tolerance` of 0.6. Log the readings unsmoothed.
- **A weak compressor that only runs for 6 or 7 minutes at a time,** as when its overload trips, is
  never named. It shows only as `milk left warm` and `no verdict`.
- **A compressor that switches about as often as it's logged** can get a leak called healthy.

### What can cost a day its verdict

- With 10 or 15 minutes between readings, weak cooling is often too close to call. Sensors that are
  read less often than `max_step_seconds` give no estimate, however often the lines are written.
- A steady trickle of warm milk leaves most days too close to call.
- With a tank probe that rounds to 0.5 C, about half of the days get a verdict, against three in
  four with a fine probe.
- Coarse sensors can repeat a line by chance, and the fit leaves that out too. It mostly costs a few
  days in 100 their verdict. But if no sensor flickers and the tank probe rounds to 0.5 C, weak
  cooling is named about half as often.
- A working power meter or level gauge that drops many readings can be called stuck, since the
  readings that are filled in make it seem livelier than it is. A steady meter only has to drop six
  in a day as the compressor starts or stops. With every other reading missing, that cost the sample
  week 2 verdicts, and a gauge that was logged every 5 minutes was called stuck on about a quarter
  of its days.
- A tank probe that comes free, or gives one garbled reading, can look like a pouring that the gauge
  missed. So on `stuck level gauge`, check both the gauge and the tank probe.
- Air that really keeps within 0.25 degrees for 6 hours, as it might in the monsoon, counts as a
  stuck air probe.

### Predictions and files

- **One spike in power spoils the predictions for the rest of its stretch,** though the fit leaves
  it out. One reading of 65,535 W left them about 10 C too cold for nearly 4 hours, and a starting
  surge of 3,500 W put about 2 hours of them out by more than 0.5 C.
- **The batch job overwrites its log if that's also the predictions' path,** and doesn't warn of it.
- The batch job refuses the whole log if its last line is blank, or is cut short before its last
  comma.

## What's proved

Stet's compiler proves the rules below for every log and every valid setting, when you run
`stet prove`. From the third on, they're about the samples after filling in. Three things are left
out throughout:

- A *pouring* or an *emptying* is one that the readings show, by the rule in NOTES.md. Milk that
  moves too little to show can still be in a fitted stretch.
- A verdict is proved to follow from its estimate's ranges. That the true figure is in its range is
  only tested, so it isn't proved that a sound part is never blamed, or that a fault is found.
- Finding a stuck level gauge is only tested. The proofs would allow a working one to be called
  stuck, or a stuck one to be missed, and its day blamed or called healthy.

These rules are proved:

- A log is refused exactly when its arrays differ in size, or its times don't rise or aren't between
  1970 and 9999. The reason that's given is true, of the sample that it names. Any other log gets a
  report. The call ends, and can't crash unless memory runs out.
- Every lone bad reading is filled in by the rule above, and its sample is then readable. No other
  reading is replaced, so a log with no lone bad reading is judged just as it was logged.
- Each sample is in exactly one stretch. No stretch crosses a gap or a local midnight, and one ends
  only there, where the activity changes, or where the log does.
- Unreadable samples are the ones that are defined above, and pourings and emptyings the ones that
  NOTES.md defines. A sample is quiet exactly when it's readable, has at least `min_liters`, and is
  more than `settle_seconds` from every sample at which a pouring or an emptying shows. One that's
  near both may be called either.
- In a quiet stretch, no two levels differ by more than `level_tolerance`. Nor does the tank warm by
  more than ten times the healthy leak could explain, plus `temperature_tolerance`, from one sample
  to the next or across a tank reading that was filled in. A log that's like that throughout, and is
  readable and has enough milk, is all quiet.
- Every day from the first sample's to the last's is reported. Its time on, time off, quiet time and
  warm time are exactly those of its own quiet stretches. If its time on or off is too short, the
  day is undetermined for that reason and has no estimate, and no other day is given that reason.
- A day with enough time is fitted to its own quiet stretches and no other samples, whatever its
  verdict. So no fitted stretch crosses a pouring, an emptying, a gap or an unreadable sample.
  Whether a fit is possible, and what it comes to, are only tested.
- Predictions are NaN outside the fitted stretches. In each fitted stretch, they start from its
  first tank reading and go on by that day's estimate. How accurate they are is only tested.
- A day whose tank probe, air probe or power meter is stuck by its rule is never blamed on a fault,
  nor called healthy. It's given that reason or one that comes before it, and no other day is given
  that reason. That a stuck level gauge comes before the air probe and the meter is only tested.
- Each day says truly whether its tank probe is stuck, whatever its verdict.
- A part is blamed only if the whole range of its estimate is past the limit, so never while its
  healthy figure is in that range. A day is healthy only if both ranges are wholly within theirs.
  Widening a range, with nothing else changed, never gets a part blamed or a day called healthy.
- A part whose whole range is past its limit is always blamed, and a day with both ranges within
  their limits is always healthy. The exceptions are days with too little time, a stuck sensor, or a
  fit that's missing, poor or implausible.
- The findings are exactly those that the rules above give for the report's days, with the right
  dates and numbers of days. None is missed or listed twice, and they're in order of opening. Their
  medians, and which kind comes before which, are only tested.
- A `leaking` or `weak cooling` finding opens only once `confirm_days` days have blamed that part.
  It clears only after `clear_days` judged days since the part was last blamed. Days with too little
  time, a stuck sensor, or a poor or implausible fit don't count toward that.
- If enough days in a row are *for* a finding, by the table above, it's open on the last of them.
  Only days *against* it can clear it.

The settings' ranges are checked on every call.

## What's only tested

`stet test --scripts` runs the tests. They check these things, but only on the logs that they try:

- The estimates, their ranges and the predicted temperatures agree with the model's exact solution,
  with the real scatter of noisy fits, and with two simulated chillers that share no code with the
  library.
- Within a quiet stretch, the fit leaves out the probe's lag, spikes in power and repeated lines.
  Repeating a log's readings gets no sound part blamed, apart from the limits above.
- Real faults are found and named rightly, and trickles of warm milk, heat waves, clouds and damaged
  samples aren't taken for faults.
- Nor, apart from the limits above, is a tank probe that rounds to 0.5 C, a fine one that only
  flickers, a noisy level gauge, a gauge, air probe or power meter that sticks at any hour, or any
  sensor that's wrong for up to an hour.
- A leak that some hours plainly show isn't called healthy, or weak cooling.
- Readings that were filled in aren't taken for faults, and cost few days their verdict.
- A stuck level gauge is found by its rule, and one that shows a pouring isn't called stuck for it,
  even where the pouring is split.
- A working power meter isn't called stuck, even if it rounds to 100 W.
- A lasting fault mostly becomes a finding, and a dead compressor shows as described.
- The C programs in hosts/c work as described, and a C caller's arrays are left unchanged.
  test/hosts.sh builds and runs them.
