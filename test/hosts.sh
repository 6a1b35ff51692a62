#!/bin/sh
set -e
# Builds the library for C, and runs the C programs in hosts/c against it. The helpers come
# first, and then the checks. Each section of those starts in an empty folder, and needs no other.

work=$(mktemp -d)
trap 'rm -rf "$work"' EXIT

stet build --lib c chiller.stet -o "$work/lib"
compile() {
  cc -O2 -Wall -Wextra -Werror -iquote "$work/lib" "hosts/c/$1.c" \
    "$work/lib/chiller_rt.c" "$work/lib/chiller_try.c" "$work/lib/libchiller.a" -pthread -lm -o "$work/$1"
}

compile test_calls
compile batch
cc -O2 -Wall -Wextra -Werror hosts/c/simulate.c -lm -o "$work/simulate"
# `plain_weeks` builds its own versions of this.
cp hosts/c/simulate.c "$work"

simulate() { "$work/simulate" "$@"; }
batch() { "$work/batch" "$@"; }

section() {
  echo "$1"
  cd "$(mktemp -d "$work/section.XXXXXX")"
}

# ---- Making logs ----

# Local midnight on 1 January 2027, when the sample week begins.
new_year=1798741800

heading=time,tank_celsius,air_celsius,milk_liters,compressor_watts

# Prints these days of the sample week, one after another from 1 January. Day 0 has no samples.
days() {
  simulate | awk -F, -v OFS=, -v new_year="$new_year" -v days="$*" '
    NR == 1 { print; next }
    { day = int(($1 - new_year) / 86400) + 1; lines[day, ++size[day]] = $0 }
    END {
      count = split(days, wanted, " ")
      for (at = 1; at <= count; at++) for (i = 1; i <= size[wanted[at]]; i++) {
        $0 = lines[wanted[at], i]
        $1 = sprintf("%.0f", $1 + 86400 * (at - wanted[at]))
        print
      }
    }'
}

# Prints weeks in which every day is like the sample week's healthy first day, after a line of C.
#     plain_weeks COUNT [C]
plain_weeks() {
  sed "s|Day day = week.*|Day day = week[0]; int h = minute % 1440 / 60; $2|" "$work/simulate.c" |
    cc -x c - -lm -o plain
  ./plain "$1"
}

# Overwrites one column of a log from one time through another, on one day of January or on a range
# such as 4-6. The column is tank, air, level or power. The reading is a number, '' for a missing
# one, or `held` for the one at the first time. If there's another, it goes at the odd minutes.
#     overwrite COLUMN DAYS FROM TO READING [OTHER_READING]
overwrite() {
  awk -F, -v OFS=, -v new_year="$new_year" -v name="$1" -v days="$2" -v from="$3" -v to="$4" \
      -v even="$5" -v odd="${6-$5}" '
    function minute_of(clock) {
      split(clock, part, ":")
      return 60 * part[1] + part[2]
    }
    BEGIN {
      split("time tank air level power", names, " ")
      for (i = 2; i <= 5; i++) if (names[i] == name) column = i
      if (!column) exit 1
      ends = split(days, day_range, "-")
      first = minute_of(from)
      last = minute_of(to)
    }
    NR > 1 {
      day = int(($1 - new_year) / 86400) + 1
      minute = ($1 - new_year) % 86400 / 60
      if (day_range[1] <= day && day <= day_range[ends] && first <= minute && minute <= last) {
        if (minute == first) held = $column
        $column = even == "held" ? held : minute % 2 ? odd : even
      }
    }
    { print }'
}

# Makes a log's logger read its sensors for only the first of every few lines, and repeat that.
#     repeat_lines PERIOD
repeat_lines() {
  awk -F, -v period="$1" 'NR % period == 2 { held = substr($0, 11) } NR > 1 { $0 = $1 held } { print }'
}

# Drops the air's reading at 00:05, and every ten minutes after that.
drop_air() {
  awk -F, -v OFS=, -v new_year="$new_year" 'NR > 1 && ($1 - new_year) % 600 == 300 { $3 = "" } { print }'
}

# ---- Checking answers ----

# What the batch job prints for the sample week. The estimates are simulate.c's own figures.
week_table() {
  cat <<'END'
day         on h off h leak W/K cooling  verdict
2027-01-01   2.7  14.2      3.0     2.2  healthy
2027-01-02   8.8   8.1      3.0     2.2  healthy
2027-01-03   6.5  10.4      6.0     2.2  LEAKING
2027-01-04   0.5  16.5        -       -  undetermined: too little time on
2027-01-05   4.0  12.9      3.0     2.2  healthy
2027-01-06   6.0  10.9      3.0     1.3  WEAK COOLING
2027-01-07   6.5  10.5      6.0     1.3  LEAKING AND WEAK COOLING
END
}

week_finding='milk left warm,2027-01-02,2027-01-04,2027-01-04,2027-01-06,3,10.9'

# Cuts a table of days down to its verdicts.
verdicts() { tail -n +2 | cut -c42-; }

# Expects a log to print the week's table, except for these lines.
expect_changes() {
  batch 3.0 2.2 > found_days.txt
  printf '%s\n' "$@" > changes.txt
  week_table | awk 'NR == FNR { new[$1] = $0; next } { print ($1 in new) ? new[$1] : $0 }' changes.txt - |
    diff - found_days.txt
}

# Expects a log to have this verdict on one day of January.
#     expect_day DAY VERDICT
expect_day() {
  batch 3.0 2.2 | grep "^2027-01-0$1" | cut -c42- > found_verdicts.txt
  echo "$2" | diff - found_verdicts.txt
}

# Expects a log to have this many days, and all of their verdicts to match a pattern.
#     expect_verdicts COUNT PATTERN
expect_verdicts() {
  batch 3.0 2.2 | verdicts > found_verdicts.txt
  grep -Evx "$2" found_verdicts.txt | diff /dev/null -
  test "$(wc -l < found_verdicts.txt)" -eq "$1"
}

# Expects a log to have the sample week's verdicts, this many times over.
expect_weekly_verdicts() {
  batch 3.0 2.2 | verdicts > found_verdicts.txt
  once=$(week_table | verdicts)
  for _ in $(seq "$1"); do echo "$once"; done | diff - found_verdicts.txt
}

# Expects a log to have exactly these findings.
expect_findings() {
  batch --findings 3.0 2.2 > found_findings.txt
  printf '%s\n' finding,since,opened,last_seen,cleared,days,median "$@" | diff - found_findings.txt
}

# Expects the batch job to print nothing with these arguments, and to fail with a message.
#     expect_failure MESSAGE ARGUMENT...
expect_failure() {
  message=$1 status=0
  shift
  batch "$@" > printed.txt 2> error.txt || status=$?
  diff /dev/null printed.txt
  test "$status" = 1
  echo "batch: $message" | diff - error.txt
}

# Expects a log, which is given as a format for printf, to be refused, with no predictions written.
#     expect_refusal LOG MESSAGE
expect_refusal() {
  for option in '' --findings; do
    printf "$1" | expect_failure "$2" $option 3.0 2.2 unwritten.csv
    test ! -e unwritten.csv
  done
}


section 'The sample week'

simulate | "$work/test_calls"
simulate | batch 3.0 2.2 predictions.csv > days.txt
week_table | diff - days.txt

# Each sample has one line, and the predictions are within 0.3 C of the readings.
simulate | cut -d, -f1 > times.txt
cut -d, -f1 predictions.csv | diff times.txt -
awk -F, 'NR > 1 && $5 != "nan" { fitted++; if (($4 - $5) ^ 2 > 0.09) strayed++ }
  END { exit !(fitted > 6000 && strayed == 0) }' predictions.csv

# The option makes no difference to the predictions.
simulate | batch --findings 3.0 2.2 with_option.csv > /dev/null
diff predictions.csv with_option.csv

# A compressor that draws its power and removes no heat is blamed, if the probe works.
simulate 1 0 |
  expect_changes '2027-01-01   9.0   8.0      3.0     0.0  WEAK COOLING' \
                 '2027-01-02   9.0   8.0      3.1     2.2  healthy'


section 'Bad arguments'

simulate | expect_failure 'usage: batch [--findings] HEALTHY_LEAK HEALTHY_COOLING [PREDICTIONS.csv] < LOG.csv' 3.0
simulate | expect_failure "\`0\` isn't a number above zero" 0 2.2
simulate | expect_failure "\`x\` isn't a number above zero" 3.0 x

# The days are printed even if the predictions can't be written.
status=0
simulate | batch 3.0 2.2 nowhere/p.csv > printed.txt 2> error.txt || status=$?
week_table | diff - printed.txt
test "$status" = 1
head -n 1 error.txt | grep -q "^batch: can't write nowhere/p\.csv: "


section 'Headings and lines'

# The heading may end in any way that a sample may.
for ending in '\r' '\r\r'; do
  simulate | awk -v ending="$ending" '{ print $0 ending }' | expect_changes
done
for ending in '' '\r' '\n'; do
  printf "$heading$ending" | batch 3.0 2.2 > no_days.txt
  week_table | head -n 1 | diff - no_days.txt
done

expect_refusal "$heading\n0,4,30,100\n" "line 2 isn't a time and four readings"
expect_refusal "$heading\n0,4,30,100,7\000\000,4,30,100,700\n" "line 2 isn't a time and four readings"
expect_refusal "$heading\n9,4,30,100,0\n9,4,30,100,0\n" "line 3: the time isn't after the one before"
expect_refusal "$heading\n${new_year}000,4,30,100,0\n" "line 2: the time isn't between 1970 and 9999"

# A blank last line is refused too.
expect_refusal "$(simulate)\n\n" "line 9662 isn't a time and four readings"

# A level in percent isn't taken for liters.
wrong_heading="the log has to begin with the heading \`$heading\`"
in_percent=$(simulate | awk -F, -v OFS=, '{ $4 = NR == 1 ? "milk_percent" : $4 / 2.5; print }')
expect_refusal "$in_percent\n" "$wrong_heading"

# Nor is any other heading accepted, or a log without one.
expect_refusal '' "$wrong_heading"
for line in time,tank_celsius,air_celsius,milk_percent,compressor_watts \
            time,air_celsius,tank_celsius,milk_liters,compressor_watts \
            "$heading,volts" "$heading " "$heading\r,volts" "\n$heading" time, 0,4,30,100,0; do
  expect_refusal "$line\n60,4,30,100,0\n" "$wrong_heading"
done

# That goes for one with any character dropped or changed, and one that's cut short.
for at in $(seq 0 $((${#heading} - 1))); do
  for edit in './\1' './\1X' '.*/\1'; do
    line=$(echo "$heading" | sed "s/^\(.\{$at\}\)$edit/")
    expect_refusal "$line\n0,4,30,100,0\n" "$wrong_heading"
  done
done

# A line is refused wherever a stray byte falls in it.
for byte in '\\000' '\\032' '\\377'; do
  for at in $(seq 0 14); do
    line=$(echo 0,4,30,100,700 | sed "s/^.\{$at\}/&$byte/")
    expect_refusal "$heading\n$line\n" "line 2 isn't a time and four readings"
  done
  for at in $(seq 0 ${#heading}); do
    line=$(echo "$heading" | sed "s/^.\{$at\}/&$byte/")
    expect_refusal "$line\n0,4,30,100,0\n" "$wrong_heading"
  done
done


section 'Bad readings'

simulate | batch 3.0 2.2 undamaged_predictions.csv > /dev/null
cut -d, -f1-3 undamaged_predictions.csv > stretches.txt

# Expects a log to have the week's 56 stretches, days and finding, and writes its predictions.
#     expect_whole_week PREDICTIONS
expect_whole_week() {
  cat > damaged.csv
  expect_changes < damaged.csv
  expect_findings "$week_finding" < damaged.csv
  batch 3.0 2.2 "$1" < damaged.csv > /dev/null
  test "$(tail -n 1 "$1" | cut -d, -f2)" = 55
  cut -d, -f1-3 "$1" | diff stretches.txt -
}
simulate | drop_air | expect_whole_week filled_air.csv

# The predictions file shows a tank reading that was filled in as it was logged.
simulate | overwrite tank 1 10:00 10:00 85 | expect_whole_week filled_tank.csv
grep -qx 1798777800,3,quiet,85.00,3.28 filled_tank.csv

# A sample that can't be filled in has a line too.
printf "$heading\r\n0,,30,100,0\r\n" | batch 3.0 2.2 unreadable.csv > /dev/null
test "$(tail -n 1 unreadable.csv)" = "0,0,unreadable,nan,nan"


section 'A stuck tank probe'

simulate | overwrite tank 1 08:00 23:59 11.87 |
  expect_changes '2027-01-01   2.7  14.2      0.8     0.0  undetermined: stuck tank probe'
simulate | overwrite tank 1 08:00 23:59 11.87 | overwrite air 1 08:00 23:59 held |
  overwrite level 1 08:00 23:59 held | overwrite power 1 08:00 23:59 held |
  expect_changes '2027-01-01  15.7   5.5      3.0     2.2  undetermined: stuck tank probe' \
                 '2027-01-02   8.8   7.8      3.0     2.2  healthy'
simulate | overwrite tank 1 08:00 11:00 11.87 |
  expect_changes '2027-01-01   2.7  14.2      2.9     2.0  undetermined: stuck tank probe'
simulate | overwrite tank 1 08:00 10:59 11.87 |
  expect_changes '2027-01-01   2.7  14.2      2.9     2.0  undetermined: poor fit'
simulate | overwrite tank 1 00:00 05:00 3.99 |
  expect_changes '2027-01-01   2.7  13.7      2.8     2.2  healthy'

# The probe comes free at midnight, and its jump looks like a pouring that the gauge missed.
simulate | overwrite tank 4 05:00 23:59 9.83 |
  expect_changes '2027-01-04   0.5  16.2        -       -  undetermined: too little time on' \
                 '2027-01-05   4.0  12.6      3.0     2.2  undetermined: stuck level gauge'


section 'A stuck level gauge'

# A leaking tank gets its milk all at once, and its probe lags.
plain_weeks 1 'day.leak = 6; day.liters_per_can = minute % 60 ? 0 : 100;' |
  awk -F, -v OFS=, 'NR > 1 { $2 = probe += ($2 - probe) * (NR > 2 ? 0.4 : 1) } { print }' > lagging.csv

for column in level air; do
  overwrite $column 1-7 07:01 07:02 '' < lagging.csv | expect_verdicts 7 LEAKING
  overwrite $column 1-7 07:01 07:02 '' < lagging.csv | expect_findings 'leaking,2027-01-01,2027-01-03,2027-01-07,,7,6.0'
done
overwrite level 1-7 00:00 23:59 100 < lagging.csv |
  overwrite level 1-7 07:01 07:02 '' | overwrite level 1-7 17:01 17:02 '' |
  expect_verdicts 7 'undetermined: stuck level gauge'


section 'A stuck air probe'

# A dead air probe flickers between two readings.
plain_weeks 1 | awk -F, -v OFS=, 'NR > 1 { $3 = 15 + NR % 2 / 10 } { print }' > flickering.csv
expect_verdicts 7 'undetermined: stuck air probe' < flickering.csv
expect_findings 'stuck air probe,2027-01-01,2027-01-03,2027-01-07,,7,' \
                'no verdict,2027-01-01,2027-01-07,2027-01-07,,7,' < flickering.csv

simulate | overwrite air 1 09:00 15:00 30.0 30.25 | expect_day 1 'undetermined: stuck air probe'
simulate | overwrite air 1 09:00 14:59 30.0 30.25 | expect_day 1 healthy
simulate | overwrite air 1 09:00 15:00 30.0 30.3 | expect_day 1 healthy

# Midnight starts the 6 hours again.
simulate | overwrite air 1 18:00 23:59 30.0 30.25 | overwrite air 2 00:00 05:00 30.0 30.25 > overnight.csv
expect_day 1 healthy < overnight.csv
expect_day 2 healthy < overnight.csv
overwrite air 1 17:59 17:59 30.25 < overnight.csv | expect_day 1 'undetermined: stuck air probe'
overwrite air 1 17:59 17:59 30.25 < overnight.csv | expect_day 2 healthy

# The reading in the middle of a leap is missing.
simulate | overwrite air 3 19:29 19:29 30.1 | overwrite air 3 19:30 19:30 '' | overwrite air 3 19:31 23:59 39 |
  expect_day 3 'undetermined: stuck air probe'
simulate | overwrite air 3 00:00 01:30 30 | overwrite air 3 01:31 01:31 '' | overwrite air 3 01:32 01:32 21.9 |
  expect_day 3 'undetermined: stuck air probe'


section 'A stuck power meter'

simulate | overwrite power 1 08:30 09:00 held |
  expect_changes '2027-01-01   2.7  14.2      3.0     2.2  undetermined: stuck power meter'
simulate | overwrite power 1 08:30 08:59 held | expect_changes
simulate | overwrite power 1 09:15 12:00 held |
  expect_changes '2027-01-01   5.5  11.5      3.5     0.7  undetermined: stuck power meter'
simulate | overwrite power 1 20:00 23:59 held | expect_changes

# A meter that's steady by nature is believed.
simulate | awk -F, -v OFS=, 'NR > 1 && $5 >= 50 { $5 = 708 } { print }' | expect_changes

# A stuck meter looks steady, and is believed, if the logger repeats each reading on four more lines.
simulate | overwrite power 1 08:30 09:30 held | expect_day 1 'undetermined: stuck power meter'
simulate | overwrite power 1 08:30 09:30 held | repeat_lines 5 | expect_day 1 healthy


section 'A leak for part of the day'

# The lid is ajar in working hours.
plain_weeks 1 'if (h >= 7) if (h < 21) day.leak = 20;' | expect_verdicts 7 'LEAKING|undetermined: .*'


section 'Repeated lines'

# In a cloudy year, the logger only reads its sensors for every tenth or fifteenth line.
plain_weeks 52 'static int sun; if (minute % 5 == 0) sun = noise(1) > 0.3; day.hours_of_power *= sun;' > cloudy.csv
for period in 10 15; do
  repeat_lines "$period" < cloudy.csv > repeated.csv
  expect_verdicts 364 'healthy|undetermined: .*' < repeated.csv
  batch --findings 3.0 2.2 < repeated.csv > findings.txt
  grep -E '^(leaking|weak cooling),' findings.txt | diff /dev/null -
done

# Coarse sensors repeat some lines by chance, which changes no verdict or finding.
simulate | awk -F, -v OFS=, 'NR > 1 {
  $2 = sprintf("%.1f", $2); $3 = sprintf("%.0f", $3); $4 = sprintf("%.0f", $4); $5 = 100 * sprintf("%.0f", $5 / 100)
} { print }' > rounded.csv
test "$(cut -d, -f2- rounded.csv | uniq -d | wc -l)" -gt 100
expect_weekly_verdicts 1 < rounded.csv
expect_findings "$week_finding" < rounded.csv


section 'Findings'

# The week's faults are too brief to be findings.
simulate | expect_findings "$week_finding"

# One healthy day doesn't clear a finding.
days 6 6 0 7 1 6 1 1 | expect_findings 'weak cooling,2027-01-01,2027-01-04,2027-01-06,2027-01-08,4,1.3'

# Six silent days are passed over, and seven start the count again.
days 7 7 0 0 0 0 0 0 7 |
  expect_findings 'leaking,2027-01-01,2027-01-09,2027-01-09,,3,6.0' \
                  'weak cooling,2027-01-01,2027-01-09,2027-01-09,,3,1.3'
days 7 7 0 0 0 0 0 0 0 7 | expect_findings 'no verdict,2027-01-03,2027-01-09,2027-01-09,2027-01-10,7,'

# Days of weak cooling show that the insulation is sound.
days 7 7 7 6 6 7 |
  expect_findings 'leaking,2027-01-01,2027-01-03,2027-01-03,2027-01-05,3,6.0' \
                  'weak cooling,2027-01-01,2027-01-03,2027-01-06,,6,1.3'

# The compressor hardly runs, and no part is blamed.
days 4 4 4 4 4 4 4 |
  expect_findings 'milk left warm,2027-01-01,2027-01-03,2027-01-07,,7,11.8' \
                  'no verdict,2027-01-01,2027-01-07,2027-01-07,,7,'

# With a stuck meter, estimates that look healthy clear nothing.
days 6 6 6 1 1 1 | overwrite power 4-6 08:30 09:00 held |
  expect_findings 'weak cooling,2027-01-01,2027-01-03,2027-01-03,,3,1.3' \
                  'stuck power meter,2027-01-04,2027-01-06,2027-01-06,,3,'

# A probe that's stuck at a warm reading isn't warm milk. The other sensors have findings too.
days 1 1 1 | overwrite tank 1-3 08:00 23:59 held | expect_findings 'stuck tank probe,2027-01-01,2027-01-03,2027-01-03,,3,'
days 1 1 1 | overwrite air 1-3 08:00 23:59 held | expect_findings 'stuck air probe,2027-01-01,2027-01-03,2027-01-03,,3,'
days 1 1 1 | overwrite level 1-3 10:00 12:00 held | expect_findings 'stuck level gauge,2027-01-01,2027-01-03,2027-01-03,,3,'

echo "$heading" | expect_findings


section 'The largest logs'

# Ten years of samples a minute apart get the same verdicts every week.
simulate 520 | expect_weekly_verdicts 520
simulate 520 | drop_air | expect_weekly_verdicts 520

# This is the most days that a log can span.
printf "$heading\n0,4,30,100,0\n253402300799,4,30,100,0\n" | batch 3.0 2.2 > days.txt
test "$(grep -c undetermined days.txt)" = 2932898
printf "$heading\n0,4,30,100,0\n253402300799,4,30,100,0\n" |
  expect_findings 'no verdict,1970-01-01,1970-01-07,10000-01-01,,2932898,'
