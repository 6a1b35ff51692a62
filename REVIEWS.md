# Reviews

## 8 January 2027, after lone bad readings were filled in

I tried the released library from C, with a separate simulator: 40,000 days of mixed chillers,
weather and logging, each with and without lone bad readings. I also tried faults that last part of
a day, failing sensors, one glitch at each minute of three sample days, logs that are cut short or
doubled, times in 1970 and 9999, wild healthy figures, and ten years of samples (2 s). Nothing
crashed or was slow.

The commands use `dist/simulate` and `dist/batch`, built as README.md says. `alike` prints a week in
which every day is the sample week's healthy first day, after an optional line of C:

    alike() {
      sed "s|Day day = week.*|Day day = week[0]; int h = minute % 1440 / 60; $1|" \
        hosts/c/simulate.c | cc -x c - -lm -o dist/alike && dist/alike
    }

### Bugs, worst first

1. **A bad leak in working hours is called healthy, or weak cooling.** A lid that's left ajar by day
   and shut at night would do this.

       alike 'if (h >= 7) if (h < 21) day.leak = 20;' | dist/batch 3.0 2.2
       alike 'if (h % 10 >= 7) day.leak = 40;' | dist/batch --findings 3.0 2.2

   - Right: `LEAKING`, or undetermined, by rule 5 in NOTES.md. README.md also says that the ranges
     widen where one run or rest disagrees with the others. The first log shows its leak plainly:
     its samples from 07:00 to 21:00 alone give `20.0  2.2  LEAKING`, or within 0.1, every day.
   - Seen: the first gives `3.3  1.7  healthy` on all 7 days, though it leaks nearly seven times the
     healthy figure for 14 hours of each. The second leaks from 07:00 to 10:00 and 17:00 to 20:00.
     It gives `weak cooling,2027-01-01,2027-01-03,2027-01-07,,7,1.4`, for a sound compressor.

2. **One missing reading hides a stuck air probe, and a leaking day is called healthy.** On 3
   January, the air leaps from 30.1 to 39 at 19:30, and stays there past midnight. The first reading
   of 39 is missing.

       dist/simulate | awk -F, -v OFS=, '$1 >= 1798984800 && $1 < 1799001000 { $3 = 39 }
         $1 == 1798984800 { $3 = "" } 1' | dist/batch 3.0 2.2

   - Right: `undetermined: stuck air probe`. The logged readings leap 8.9 degrees to a reading that
     lasts over 4 hours, and README.md says "Filling in doesn't smooth away what the logged readings
     show". That's the answer if the reading isn't missing, or if its sample lacks the power too.
   - Seen: `2027-01-03   6.5  10.4      3.8     2.1  healthy`. The true leak is 6.0.

3. **A dead air probe that flickers in its last digit sends someone to a healthy chiller.** It reads
   15.0 and 15.1 in turn, all week.

       alike | awk -F, -v OFS=, 'NR > 1 { $3 = 15 + NR % 2 / 10 } 1' | dist/batch --findings 3.0 2.2

   - Right: no part is blamed, by rule 4. README.md's known limits have a flickering tank probe, but
     not this. With a steady 15.0, the findings are `stuck air probe` and `no verdict`.
   - Seen: all 7 days are `LEAKING`, and it gives `leaking,2027-01-01,2027-01-03,2027-01-07,,7,6.4`.

4. **One spike in power ruins hours of predictions, though the fit leaves it out as a glitch.**

       dist/simulate | awk -F, -v OFS=, '$1 == 1798777800 { $5 = 65535 } 1' |
         dist/batch 3.0 2.2 dist/predictions.csv

   - Right: predictions near the readings, as in `1798777860,3,quiet,3.20,3.28`. That's the line
     with no spike, and also with a spike of 2,000,000 W, which is filled in.
   - Seen: `1798777860,3,quiet,3.20,-7.44`. The predictions stay about 10 C too cold for the rest of
     the stretch, nearly 4 hours, on a day that's `healthy`. A starting surge of 3,500 W puts 129 of
     them out by more than 0.5 C.

### For the owner to decide

README.md or NOTES.md names these gaps, and each can hurt:

- A level gauge that reads half the milk, or a power meter that holds 1,200 W whenever the
  compressor draws 700, opens a `weak cooling` finding on a healthy chiller in 3 days.
- A dead tank probe that flickers at random between 4.0 and 4.5 got 125 of 1,000 healthy days
  blamed, and a gauge with steps of 5 liters under a trickle, 2 of 1,000. The gaps for three wild
  power readings, a briefly stuck tank probe and a gauge stuck at 60 liters got none blamed.
- With a steady meter and every other power reading missing, 2 of the sample week's days become
  `stuck power meter`, and one of them loses its `WEAK COOLING`. This is NOTES.md's open question.

They don't name these:

- That question applies to the level gauge too. With samples 5 minutes apart and every other level
  missing, a working gauge was called stuck on 7 of 30 days, against 0 or 1 with none missing.
- Warm milk that comes in as fast as cold milk is drawn off, at 2 liters an hour, opens a `leaking`
  finding on a healthy chiller. The log may have no way to show the difference.
- A compressor that switches about as often as it's logged can get a sound part blamed, or a leak
  called healthy. That took 13 of the 40,000 days, all logged 5 to 15 minutes apart, with a
  thermostat's band of 1 C or less.
- A blank last line, or one that's cut short before its last comma, makes the batch job refuse the
  whole log. And if the predictions' path is the log's own, the log is overwritten without a word.
