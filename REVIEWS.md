# Reviews

Since these were written, the first review's bugs 1 to 3 and the second's bugs 1 and 4 have been
mended. The second command of the first bug is now one of README.md's limits.

## 8 January 2027, after lone bad readings were filled in

I tried the released library from C, with a separate simulator: 40,000 days of mixed chillers,
weather and logging, each with and without lone bad readings. I also tried faults that last part of
a day, failing sensors, one glitch at each minute of three sample days, logs that are cut short or
doubled, times in 1970 and 9999, wild healthy figures, and ten years of samples (2 s). Nothing
crashed or was slow.

The commands use `dist/simulate` and `dist/batch`, built as README.md says. `alike` prints a week in
which every day is the sample week's healthy first day, after an optional line of C:

    alike() {
      sed "s|Day day = week.*|Day day = week[0]; int h = minute % 1440 / 60; $1|" \
        hosts/c/simulate.c | cc -x c - -lm -o dist/alike && dist/alike
    }

### Bugs, worst first

1. **A bad leak in working hours is called healthy, or weak cooling.** A lid that's left ajar by day
   and shut at night would do this.

       alike 'if (h >= 7) if (h < 21) day.leak = 20;' | dist/batch 3.0 2.2
       alike 'if (h % 10 >= 7) day.leak = 40;' | dist/batch --findings 3.0 2.2

   - Right: `LEAKING`, or undetermined, by rule 5 in NOTES.md. README.md also says that the ranges
     widen where one run or rest disagrees with the others. The first log shows its leak plainly:
     its samples from 07:00 to 21:00 alone give `20.0  2.2  LEAKING`, or within 0.1, every day.
   - Seen: the first gives `3.3  1.7  healthy` on all 7 days, though it leaks nearly seven times the
     healthy figure for 14 hours of each. The second leaks from 07:00 to 10:00 and 17:00 to 20:00.
     It gives `weak cooling,2027-01-01,2027-01-03,2027-01-07,,7,1.4`, for a sound compressor.

2. **One missing reading hides a stuck air probe, and a leaking day is called healthy.** On 3
   January, the air leaps from 30.1 to 39 at 19:30, and stays there past midnight. The first reading
   of 39 is missing.

       dist/simulate | awk -F, -v OFS=, '$1 >= 1798984800 && $1 < 1799001000 { $3 = 39 }
         $1 == 1798984800 { $3 = "" } 1' | dist/batch 3.0 2.2

   - Right: `undetermined: stuck air probe`. The logged readings leap 8.9 degrees to a reading that
     lasts over 4 hours, and README.md says "Filling in doesn't smooth away what the logged readings
     show". That's the answer if the reading isn't missing, or if its sample lacks the power too.
   - Seen: `2027-01-03   6.5  10.4      3.8     2.1  healthy`. The true leak is 6.0.

3. **A dead air probe that flickers in its last digit sends someone to a healthy chiller.** It reads
   15.0 and 15.1 in turn, all week.

       alike | awk -F, -v OFS=, 'NR > 1 { $3 = 15 + NR % 2 / 10 } 1' | dist/batch --findings 3.0 2.2

   - Right: no part is blamed, by rule 4. README.md's known limits have a flickering tank probe, but
     not this. With a steady 15.0, the findings are `stuck air probe` and `no verdict`.
   - Seen: all 7 days are `LEAKING`, and it gives `leaking,2027-01-01,2027-01-03,2027-01-07,,7,6.4`.

4. **One spike in power ruins hours of predictions, though the fit leaves it out as a glitch.**

       dist/simulate | awk -F, -v OFS=, '$1 == 1798777800 { $5 = 65535 } 1' |
         dist/batch 3.0 2.2 dist/predictions.csv

   - Right: predictions near the readings, as in `1798777860,3,quiet,3.20,3.28`. That's the line
     with no spike, and also with a spike of 2,000,000 W, which is filled in.
   - Seen: `1798777860,3,quiet,3.20,-7.44`. The predictions stay about 10 C too cold for the rest of
     the stretch, nearly 4 hours, on a day that's `healthy`. A starting surge of 3,500 W puts 129 of
     them out by more than 0.5 C.

### For the owner to decide

README.md or NOTES.md names these gaps, and each can hurt:

- A level gauge that reads half the milk, or a power meter that holds 1,200 W whenever the
  compressor draws 700, opens a `weak cooling` finding on a healthy chiller in 3 days.
- A dead tank probe that flickers at random between 4.0 and 4.5 got 125 of 1,000 healthy days
  blamed, and a gauge with steps of 5 liters under a trickle, 2 of 1,000. The gaps for three wild
  power readings, a briefly stuck tank probe and a gauge stuck at 60 liters got none blamed.
- With a steady meter and every other power reading missing, 2 of the sample week's days become
  `stuck power meter`, and one of them loses its `WEAK COOLING`. This is NOTES.md's open question.

They don't name these:

- That question applies to the level gauge too. With samples 5 minutes apart and every other level
  missing, a working gauge was called stuck on 7 of 30 days, against 0 or 1 with none missing.
- Warm milk that comes in as fast as cold milk is drawn off, at 2 liters an hour, opens a `leaking`
  finding on a healthy chiller. The log may have no way to show the difference.
- A compressor that switches about as often as it's logged can get a sound part blamed, or a leak
  called healthy. That took 13 of the 40,000 days, all logged 5 to 15 minutes apart, with a
  thermostat's band of 1 C or less.
- A blank last line, or one that's cut short before its last comma, makes the batch job refuse the
  whole log. And if the predictions' path is the log's own, the log is overwritten without a word.

## 8 January 2027, a second look

I looked where the review above didn't, from C, with a simulator of my own: over 320,000 days of
small and large tanks, winter air, washing, compressors whose speed follows the sun, samples from 1
second to 30 minutes apart, and loggers that average or repeat their readings. I also tried 30,000
sets of extreme settings, 8 threads at once with refused calls among them, reports that are freed on
another thread, and a year of samples a second apart (25 s and 3 GB, with the simulator). Nothing
crashed, leaked memory or was slow.

The commands use `alike` from above. These bugs are in addition to its four.

### Bugs, worst first

1. **A logger that repeats its last readings sends someone to a healthy chiller.** It reads its
   sensors every 15 minutes, and writes a line each minute. The weather is cloudy.

       alike 'static int sun; if (minute % 5 == 0) sun = noise(1) > 0.3; day.hours_of_power *= sun;' |
         awk -F, 'NR % 15 == 2 { r = substr($0, 11) } NR > 1 { $0 = $1 r } 1' |
         dist/batch --findings 3.0 2.2

   - Right: no part is blamed, by rule 4 in NOTES.md. The repeated lines add nothing, and without
     them (`awk 'NR == 1 || NR % 15 == 2'`) no day is blamed. README.md advises logging every minute
     or two, and its known limits don't have this.
   - Seen: `weak cooling,2027-01-03,2027-01-06,2027-01-06,,3,0.9`. The true strength is 2.2. Over 52
     weeks, 234 of the 364 days are `WEAK COOLING`, against none without the repeats. With readings
     every 10 minutes, 74 are.

2. **A very bad leak is reported as a stuck level gauge.** It leaks 40 W/K, as with the lid off, and
   is logged every 15 minutes. Every sensor works.

       alike 'day.leak = 40;' | awk 'NR == 1 || NR % 15 == 0' | dist/batch --findings 3.0 2.2

   - Right: a `leaking` finding, by rule 5, as the same week gives when it's logged each minute.
     At least, no finding against the gauge, which shows every pouring and emptying.
   - Seen: `stuck level gauge,2027-01-01,2027-01-03,2027-01-07,,7,`, with `milk left warm` and
     `no verdict`, and no `leaking`. Each day's own estimate is from 39.0 to 40.8 W/K. At 50 W/K,
     samples 5 minutes apart do it too. This may follow NOTES.md's wording for a pouring and a
     missed one, but then those rules break rule 5, and README.md doesn't warn of it.

3. **A leak is called healthy if the logger smooths a coarse probe's readings.** The probe rounds to
   0.5 C, and the logger keeps a running average of about 2 minutes. The tank holds 500 to 700
   liters, in winter air of 6 to 18 C, and leaks twice its healthy figure.

       alike 'day.leak = 6; day.mean_air = 12; if (!minute) liters = 600; if (h == 14) liters = 560;' |
         awk -F, -v OFS=, 'NR > 1 { p += (int($2 * 2 + 0.5) / 2 - p) * (NR > 2 ? 0.4 : 1)
           $2 = sprintf("%.2f", p) } 1' | dist/batch 3.0 2.2

   - Right: `LEAKING`, as with a fine probe, or undetermined, as with the same coarse readings
     unsmoothed. That's rule 5, and chiller.h says that the true value is very likely in the range.
   - Seen: 1 to 3 January are `healthy`, with leaks of 2.4, 2.8 and 2.7. README.md's
     `temperature_tolerance` of 0.6 doesn't help. With that, 83 of 1,000 such days in my simulator
     were healthy, and 264 had a range without the true leak. Unsmoothed, none was or had.

4. **Two unreadable samples in a pouring get a working gauge called stuck, and hide a leak.** 100
   liters go in at 07:00, and the tank's probe lags by 2 minutes. The level is missing at 07:01 and
   07:02, as when milk splashes. Missing air readings do the same.

       alike 'day.leak = 6; day.liters_per_can = minute % 60 ? 0 : 100;' |
         awk -F, -v OFS=, 'NR > 1 { $2 = p += ($2 - p) * (NR > 2 ? 0.4 : 1) }
           ($1 + 19800) % 86400 == 25260 || ($1 + 19800) % 86400 == 25320 { $4 = "" } 1' |
         dist/batch --findings 3.0 2.2

   - Right: `leaking,2027-01-01,2027-01-03,2027-01-07,,7,6.0`, as with nothing missing. The gauge
     missed no pouring: it reads about 100 at 07:00 and 200 at 07:03. The quiet stretches and the
     estimates are the same either way.
   - Seen: `stuck level gauge,2027-01-01,2027-01-03,2027-01-07,,7,` and `no verdict`, and no
     `leaking`. As in bug 2, NOTES.md's wording for a missed pouring allows this, so it would have
     to change too.

### For the owner to decide

- README.md names a gauge that's stuck from the start of the day, with 11 days in 3,000 blamed. It's
  far worse in a fuller tank. With one stuck at 500 liters, in a tank that held 500 to about 700,
  231 of 1,000 healthy days were `WEAK COOLING`, and that opened a finding. Logging more often made
  it worse: 359 with samples 10 seconds apart, and none of 200 with them 5 minutes apart.
- The review above found it rare that a compressor which switches in step with the log is blamed.
  On a timer it's usual. One that ran for 6 minutes in every 10, and was logged every 10, was
  `WEAK COOLING` on 158 of 200 healthy days.
- A weak compressor that only runs for 6 or 7 minutes at a time, as when its overload trips, is
  never named, even at half strength and logged each minute. It shows only as `milk left warm` and
  `no verdict`. README.md doesn't say so.
