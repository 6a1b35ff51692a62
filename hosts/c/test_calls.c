// Tests what crosses between C and the library: reports, refusals, and who frees what.
//
//     simulate | test_calls
#include <inttypes.h>
#include <math.h>
#include <stdio.h>
#include <stdlib.h>
#include <string.h>
#include "chiller.h"

#define EXPECT(condition) \
  do { \
    if (!(condition)) { \
      fprintf(stderr, "%s:%d: failed: %s\n", __FILE__, __LINE__, #condition); \
      exit(1); \
    } \
  } while (0)

// A caller may have stored these numbers.
_Static_assert(chiller_Doubt_too_little_on_time == 0 && chiller_Doubt_too_little_off_time == 1 &&
               chiller_Doubt_stuck_gauge == 2 && chiller_Doubt_stuck_air_probe == 3 &&
               chiller_Doubt_poor_fit == 4 && chiller_Doubt_implausible == 5 &&
               chiller_Doubt_too_close_to_call == 6 && chiller_Doubt_stuck_tank_probe == 7 &&
               chiller_Doubt_stuck_power_meter == 8, "each reason keeps its number");

enum { COUNT = 5 };

static const int64_t times[COUNT] = {0, 60, 120, 180, 5000};
static const double tank[COUNT] = {4, NAN, 4, 4, 12};
static const double air[COUNT] = {30, NAN, 30, 30, 30};
static const double liters[COUNT] = {100, 100, 100, 100, 150};
static const double watts[COUNT] = {0};
static const chiller_Readings short_log = {
  .times = {times, COUNT},
  .tank_celsius = {tank, COUNT},
  .air_celsius = {air, COUNT},
  .milk_liters = {liters, COUNT},
  .compressor_watts = {watts, COUNT},
};

static chiller_Settings usual_settings(void) { return chiller_default_settings(3.0, 2.2); }

static bool is_stretch(chiller_Stretch stretch, int64_t first, int64_t end, chiller_Activity activity) {
  return stretch.first == first && stretch.end == end && stretch.activity == activity;
}

static void test_report(void) {
  chiller_Settings settings = usual_settings();
  chiller_ReportOrBadLog answer = chiller_diagnose(&short_log, &settings);
  EXPECT(answer.kind == chiller_ReportOrBadLog_ok);

  chiller_StretchList stretches = answer.ok.stretches;
  EXPECT(stretches.size == 4);
  EXPECT(is_stretch(stretches.data[0], 0, 1, chiller_Activity_quiet));
  EXPECT(is_stretch(stretches.data[1], 1, 2, chiller_Activity_unreadable));
  EXPECT(is_stretch(stretches.data[2], 2, 4, chiller_Activity_quiet));
  EXPECT(is_stretch(stretches.data[3], 4, 5, chiller_Activity_pouring));

  EXPECT(answer.ok.days.size == 1);
  chiller_Day day = answer.ok.days.data[0];
  EXPECT(day.start == -19800 && day.first_stretch == 0 && day.end_stretch == 4);
  EXPECT(day.on_seconds == 0 && day.off_seconds == 60 && !day.estimate.is_some);
  EXPECT(day.quiet_seconds == 60 && day.warm_seconds == 0);
  EXPECT(day.verdict.kind == chiller_Verdict_undetermined);
  EXPECT(day.verdict.undetermined == chiller_Doubt_too_little_on_time);

  EXPECT(answer.ok.predicted_celsius.size == COUNT && isnan(answer.ok.predicted_celsius.data[0]));
  chiller_drop_Report(&answer.ok);
}

static void test_empty_log(void) {
  chiller_Settings settings = usual_settings();
  chiller_ReportOrBadLog answer = chiller_diagnose(&(chiller_Readings){0}, &settings);
  EXPECT(answer.kind == chiller_ReportOrBadLog_ok && answer.ok.stretches.size == 0);
  EXPECT(answer.ok.days.size == 0 && answer.ok.findings.size == 0);
  chiller_drop_Report(&answer.ok);
}

static void test_bad_logs(void) {
  chiller_Settings settings = usual_settings();
  chiller_Readings log = short_log;
  log.air_celsius.size = COUNT - 1;
  chiller_ReportOrBadLog answer = chiller_diagnose(&log, &settings);
  EXPECT(answer.kind == chiller_ReportOrBadLog_failed);
  EXPECT(answer.failed.kind == chiller_BadLog_unequal_sizes);

  log = short_log;
  log.times.data = (int64_t[COUNT]){0, 60, 120, 119, 180};
  answer = chiller_diagnose(&log, &settings);
  EXPECT(answer.kind == chiller_ReportOrBadLog_failed);
  EXPECT(answer.failed.kind == chiller_BadLog_time_out_of_order);
  EXPECT(answer.failed.time_out_of_order == 3);
}

#define EXPECT_OUT_OF_RANGE(setting, value, range) \
  do { \
    chiller_Settings settings = usual_settings(); \
    settings.setting = value; \
    chiller_ReportOrBadLog answer; \
    EXPECT(chiller_try_diagnose(NULL, &short_log, &settings, &answer) != chiller_RETURNED); \
    EXPECT(strstr(chiller_stopped(), range)); \
  } while (0)

static void test_bad_settings(void) {
  EXPECT_OUT_OF_RANGE(level_tolerance, NAN, "Positive");
  EXPECT_OUT_OF_RANGE(warm_celsius, NAN, "Celsius");
  EXPECT_OUT_OF_RANGE(warm_celsius, INFINITY, "Celsius");
  EXPECT_OUT_OF_RANGE(warm_celsius, -INFINITY, "Celsius");
  EXPECT_OUT_OF_RANGE(long_warm_seconds, 0, "Seconds");
  EXPECT_OUT_OF_RANGE(confirm_days, 0, "DayCount");
  EXPECT_OUT_OF_RANGE(clear_days, 0, "DayCount");
}

// Local midnight in India, on 1 January 2027.
static const int64_t NEW_YEAR = 1798741800;

enum { DAY = 86400, MAX_SAMPLES = 8 * 1440 };

typedef struct { int64_t time; double tank, air, liters, watts; } Sample;
typedef struct { Sample samples[MAX_SAMPLES]; size_t size; } Log;

static Log week;

static void read_week(void) {
  EXPECT(scanf("%*s") == 0);
  Sample s;
  while (scanf("%" SCNd64 ",%lf,%lf,%lf,%lf", &s.time, &s.tank, &s.air, &s.liters, &s.watts) == 5) {
    EXPECT(week.size < MAX_SAMPLES);
    week.samples[week.size++] = s;
  }
}

// Each digit is a day of the sample week, or 0 for a day with no samples. The log lasts until the
// next call.
static Log *log_of(const char *days) {
  static Log log;
  log.size = 0;
  for (int at = 0; days[at]; at++) {
    for (size_t i = 0; i < week.size; i++) {
      Sample sample = week.samples[i];
      int day = (sample.time - NEW_YEAR) / DAY;
      if (day != days[at] - '1') continue;
      sample.time += DAY * (at - day);
      EXPECT(log.size < MAX_SAMPLES);
      log.samples[log.size++] = sample;
    }
  }
  return &log;
}

static chiller_Report report_on(const Log *log, chiller_Settings settings) {
  static int64_t times[MAX_SAMPLES];
  static double tank[MAX_SAMPLES], air[MAX_SAMPLES], liters[MAX_SAMPLES], watts[MAX_SAMPLES];
  size_t n = log->size;
  for (size_t i = 0; i < n; i++) {
    Sample s = log->samples[i];
    times[i] = s.time, tank[i] = s.tank, air[i] = s.air, liters[i] = s.liters, watts[i] = s.watts;
  }
  chiller_Readings readings = {{times, n}, {tank, n}, {air, n}, {liters, n}, {watts, n}};
  chiller_ReportOrBadLog answer = chiller_diagnose(&readings, &settings);
  EXPECT(answer.kind == chiller_ReportOrBadLog_ok);

  // The caller's log is never changed.
  for (size_t i = 0; i < n; i++) {
    Sample kept = {times[i], tank[i], air[i], liters[i], watts[i]};
    EXPECT(memcmp(&kept, &log->samples[i], sizeof kept) == 0);
  }
  return answer.ok;
}

static void test_warm_times(void) {
  const int64_t expected[7] = {3300, 39180, 31200, 42300, 26820, 11100, 20460};
  chiller_Report report = report_on(&week, usual_settings());
  EXPECT(report.days.size == 7);
  for (int i = 0; i < 7; i++) EXPECT(report.days.data[i].warm_seconds == expected[i]);
  chiller_drop_Report(&report);
}

// Whether the finding opened on its first day for, and cleared on the day after its last.
static bool is_prompt(chiller_Finding finding, chiller_FindingKind kind, int64_t first, int64_t last,
                      int64_t days_for, double median) {
  return finding.kind == kind && finding.since == first && finding.opened == first && finding.last_seen == last &&
         finding.cleared.is_some && finding.cleared.value == last + 1 && finding.days_for == days_for &&
         finding.median.is_some && fabs(finding.median.value - median) < 0.05;
}

static void test_one_day_to_open_and_clear(void) {
  chiller_Settings settings = usual_settings();
  settings.confirm_days = settings.clear_days = 1;
  chiller_Report report = report_on(log_of("66071611"), settings);
  EXPECT(report.findings.size == 3);
  EXPECT(is_prompt(report.findings.data[0], chiller_FindingKind_weak_cooling, 0, 3, 3, 1.3));
  EXPECT(is_prompt(report.findings.data[1], chiller_FindingKind_leaking, 3, 3, 1, 6.0));
  EXPECT(is_prompt(report.findings.data[2], chiller_FindingKind_weak_cooling, 5, 5, 1, 1.3));
  chiller_drop_Report(&report);
}

// The probe reads warm from 08:00 each day, but it's stuck, though no verdict says so.
static void test_stuck_probe_with_too_little_time(void) {
  Log *log = log_of("111");
  for (size_t i = 0; i < log->size; i++) {
    if ((log->samples[i].time - NEW_YEAR) % DAY >= 8 * 3600) log->samples[i].tank = 11.87;
  }
  chiller_Settings settings = usual_settings();
  settings.min_on_seconds = 36000;
  chiller_Report report = report_on(log, settings);
  EXPECT(report.days.size == 3 && report.findings.size == 0);
  for (int i = 0; i < 3; i++) {
    chiller_Day day = report.days.data[i];
    EXPECT(day.warm_seconds == 40500 && day.verdict.kind == chiller_Verdict_undetermined);
    EXPECT(day.verdict.undetermined == chiller_Doubt_too_little_on_time);
  }
  chiller_drop_Report(&report);
}

// The tank reads 85 at 10:00 on the first day, and each other sensor drops a reading on the second.
static void test_lone_bad_readings(void) {
  Log *log = log_of("1234567");
  for (size_t i = 0; i < log->size; i++) {
    Sample *sample = &log->samples[i];
    if (sample->time == NEW_YEAR + 10 * 3600) sample->tank = 85;
    if (sample->time == NEW_YEAR + DAY + 10 * 3600) sample->air = NAN;
    if (sample->time == NEW_YEAR + DAY + 11 * 3600) sample->liters = NAN;
    if (sample->time == NEW_YEAR + DAY + 12 * 3600) sample->watts = NAN;
  }
  chiller_Report report = report_on(log, usual_settings());
  EXPECT(report.stretches.size == 56);
  chiller_Day day = report.days.data[0];
  EXPECT(day.verdict.kind == chiller_Verdict_healthy && day.on_seconds == 9720 && day.off_seconds == 51180);
  chiller_drop_Report(&report);
}

int main(void) {
  test_report();
  test_empty_log();
  test_bad_logs();
  test_bad_settings();

  read_week();
  test_warm_times();
  test_one_day_to_open_and_clear();
  test_stuck_probe_with_too_little_time();
  test_lone_bad_readings();
}
