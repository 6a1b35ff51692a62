// Tests what crosses between C and the library: reports, refusals, and who frees what.
#include <math.h>
#include <stdio.h>
#include <stdlib.h>
#include <string.h>
#include "chiller.h"

#define EXPECT(condition) \
  do { \
    if (!(condition)) { \
      fprintf(stderr, "%s:%d: failed: %s\n", __FILE__, __LINE__, #condition); \
      exit(1); \
    } \
  } while (0)

// A caller may have stored these numbers.
_Static_assert(chiller_Doubt_too_little_on_time == 0 && chiller_Doubt_too_little_off_time == 1 &&
               chiller_Doubt_stuck_gauge == 2 && chiller_Doubt_stuck_air_probe == 3 &&
               chiller_Doubt_poor_fit == 4 && chiller_Doubt_implausible == 5 &&
               chiller_Doubt_too_close_to_call == 6 && chiller_Doubt_stuck_tank_probe == 7 &&
               chiller_Doubt_stuck_power_meter == 8, "each reason keeps its number");

enum { COUNT = 5 };

static const int64_t times[COUNT] = {0, 60, 120, 180, 5000};
static const double tank[COUNT] = {4, NAN, 4, 4, 12};
static const double air[COUNT] = {30, 30, 30, 30, 30};
static const double liters[COUNT] = {100, 100, 100, 100, 150};
static const double watts[COUNT] = {0};
static const chiller_Readings short_log = {
  .times = {times, COUNT},
  .tank_celsius = {tank, COUNT},
  .air_celsius = {air, COUNT},
  .milk_liters = {liters, COUNT},
  .compressor_watts = {watts, COUNT},
};

static chiller_Settings usual_settings(void) { return chiller_default_settings(3.0, 2.2); }

static bool is_stretch(chiller_Stretch stretch, int64_t first, int64_t end, chiller_Activity activity) {
  return stretch.first == first && stretch.end == end && stretch.activity == activity;
}

static void test_report(void) {
  chiller_Settings settings = usual_settings();
  chiller_ReportOrBadLog answer = chiller_diagnose(&short_log, &settings);
  EXPECT(answer.kind == chiller_ReportOrBadLog_ok);

  chiller_StretchList stretches = answer.ok.stretches;
  EXPECT(stretches.size == 4);
  EXPECT(is_stretch(stretches.data[0], 0, 1, chiller_Activity_quiet));
  EXPECT(is_stretch(stretches.data[1], 1, 2, chiller_Activity_unreadable));
  EXPECT(is_stretch(stretches.data[2], 2, 4, chiller_Activity_quiet));
  EXPECT(is_stretch(stretches.data[3], 4, 5, chiller_Activity_pouring));

  EXPECT(answer.ok.days.size == 1);
  chiller_Day day = answer.ok.days.data[0];
  EXPECT(day.start == -19800 && day.first_stretch == 0 && day.end_stretch == 4);
  EXPECT(day.on_seconds == 0 && day.off_seconds == 60 && !day.estimate.is_some);
  EXPECT(day.quiet_seconds == 60 && day.warm_seconds == 0);
  EXPECT(day.verdict.kind == chiller_Verdict_undetermined);
  EXPECT(day.verdict.undetermined == chiller_Doubt_too_little_on_time);

  EXPECT(answer.ok.predicted_celsius.size == COUNT && isnan(answer.ok.predicted_celsius.data[0]));
  chiller_drop_Report(&answer.ok);
}

static void test_empty_log(void) {
  chiller_Settings settings = usual_settings();
  chiller_ReportOrBadLog answer = chiller_diagnose(&(chiller_Readings){0}, &settings);
  EXPECT(answer.kind == chiller_ReportOrBadLog_ok && answer.ok.stretches.size == 0);
  EXPECT(answer.ok.days.size == 0 && answer.ok.findings.size == 0);
  chiller_drop_Report(&answer.ok);
}

static void test_bad_logs(void) {
  chiller_Settings settings = usual_settings();
  chiller_Readings log = short_log;
  log.air_celsius.size = COUNT - 1;
  chiller_ReportOrBadLog answer = chiller_diagnose(&log, &settings);
  EXPECT(answer.kind == chiller_ReportOrBadLog_failed);
  EXPECT(answer.failed.kind == chiller_BadLog_unequal_sizes);

  log = short_log;
  log.times.data = (int64_t[COUNT]){0, 60, 120, 119, 180};
  answer = chiller_diagnose(&log, &settings);
  EXPECT(answer.kind == chiller_ReportOrBadLog_failed);
  EXPECT(answer.failed.kind == chiller_BadLog_time_out_of_order);
  EXPECT(answer.failed.time_out_of_order == 3);
}

#define EXPECT_OUT_OF_RANGE(setting, value, range) \
  do { \
    chiller_Settings settings = usual_settings(); \
    settings.setting = value; \
    chiller_ReportOrBadLog answer; \
    EXPECT(chiller_try_diagnose(NULL, &short_log, &settings, &answer) != chiller_RETURNED); \
    EXPECT(strstr(chiller_stopped(), range)); \
  } while (0)

static void test_bad_settings(void) {
  EXPECT_OUT_OF_RANGE(level_tolerance, NAN, "Positive");
  EXPECT_OUT_OF_RANGE(warm_celsius, NAN, "Celsius");
  EXPECT_OUT_OF_RANGE(warm_celsius, INFINITY, "Celsius");
  EXPECT_OUT_OF_RANGE(warm_celsius, -INFINITY, "Celsius");
  EXPECT_OUT_OF_RANGE(long_warm_seconds, 0, "Seconds");
  EXPECT_OUT_OF_RANGE(confirm_days, 0, "DayCount");
  EXPECT_OUT_OF_RANGE(clear_days, 0, "DayCount");
}

int main(void) {
  test_report();
  test_empty_log();
  test_bad_logs();
  test_bad_settings();
}
