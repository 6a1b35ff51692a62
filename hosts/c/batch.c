// A small batch job, which reads one chiller's log and prints a line for each day, or with
// --findings for each finding.
//
//     batch [--findings] HEALTHY_LEAK HEALTHY_COOLING [PREDICTIONS.csv] < LOG.csv
//
// The log begins with HEADING, and each line after that has those columns. The time is in seconds
// since 1970, and a missing reading is empty or `nan`.
#include <errno.h>
#include <inttypes.h>
#include <math.h>
#include <stdarg.h>
#include <stdio.h>
#include <stdlib.h>
#include <string.h>
#include <time.h>
#include "chiller.h"

static const char HEADING[] = "time,tank_celsius,air_celsius,milk_liters,compressor_watts";

enum { TANK, AIR, LITERS, WATTS, COLUMNS };

typedef struct {
  int64_t *times;
  double *columns[COLUMNS];
  size_t size, capacity;
} Log;

static _Noreturn void quit(const char *format, ...) {
  va_list arguments;
  va_start(arguments, format);
  fputs("batch: ", stderr);
  vfprintf(stderr, format, arguments);
  fputc('\n', stderr);
  va_end(arguments);
  exit(1);
}

static void *resize(void *items, size_t bytes) {
  items = realloc(items, bytes);
  if (!items) quit("out of memory");
  return items;
}

static void make_room(Log *log) {
  if (log->size < log->capacity) return;
  log->capacity = 2 * log->capacity + 1024;
  log->times = resize(log->times, log->capacity * sizeof(int64_t));
  for (int i = 0; i < COLUMNS; i++) {
    log->columns[i] = resize(log->columns[i], log->capacity * sizeof(double));
  }
}

// Whether the line has only its ending left, from `rest` up to `end`.
static bool is_line_ending(const char *rest, const char *end) { return rest + strspn(rest, "\r\n") == end; }

static bool is_heading(const char *line, size_t length) {
  size_t size = strlen(HEADING);
  return strncmp(line, HEADING, size) == 0 && is_line_ending(line + size, line + length);
}

// Returns false if the line isn't a time and four readings.
static bool add_sample(Log *log, char *line, size_t length) {
  make_room(log);
  char *end;
  log->times[log->size] = strtoll(line, &end, 10);
  if (end == line) return false;
  for (int i = 0; i < COLUMNS; i++) {
    if (*end != ',') return false;
    char *field = end + 1;
    double reading = strtod(field, &end);
    log->columns[i][log->size] = end == field ? NAN : reading;
  }
  if (!is_line_ending(end, line + length)) return false;
  log->size++;
  return true;
}

// The heading is line 1.
static int64_t line_of(int64_t sample) { return sample + 2; }

static Log read_log(FILE *file) {
  Log log = {0};
  char *line = NULL;
  size_t room = 0;
  ssize_t length = getline(&line, &room, file);
  if (length < 0 || !is_heading(line, length)) quit("the log has to begin with the heading `%s`", HEADING);
  while ((length = getline(&line, &room, file)) >= 0) {
    if (!add_sample(&log, line, length)) {
      quit("line %" PRId64 " isn't a time and four readings", line_of(log.size));
    }
  }
  if (!feof(file)) quit("can't read the log: %s", strerror(errno));
  free(line);
  return log;
}

static _Noreturn void refuse(chiller_BadLog problem) {
  switch (problem.kind) {
    case chiller_BadLog_time_out_of_range:
      quit("line %" PRId64 ": the time isn't between 1970 and 9999", line_of(problem.time_out_of_range));
    case chiller_BadLog_time_out_of_order:
      quit("line %" PRId64 ": the time isn't after the one before", line_of(problem.time_out_of_order));
    default:
      quit("the columns differ in length");
  }
}

static chiller_Report diagnose(const Log *log, const chiller_Settings *settings) {
  chiller_Readings readings = {
    .times = {log->times, log->size},
    .tank_celsius = {log->columns[TANK], log->size},
    .air_celsius = {log->columns[AIR], log->size},
    .milk_liters = {log->columns[LITERS], log->size},
    .compressor_watts = {log->columns[WATTS], log->size},
  };
  chiller_ReportOrBadLog answer;
  if (chiller_try_diagnose(NULL, &readings, settings, &answer) != chiller_RETURNED) {
    quit("%s", chiller_stopped());
  }
  if (answer.kind == chiller_ReportOrBadLog_failed) refuse(answer.failed);
  return answer.ok;
}

static const char *const verdict_names[] = {
  [chiller_Verdict_undetermined] = "undetermined",
  [chiller_Verdict_healthy] = "healthy",
  [chiller_Verdict_leaking] = "LEAKING",
  [chiller_Verdict_weak_cooling] = "WEAK COOLING",
  [chiller_Verdict_leaking_and_weak] = "LEAKING AND WEAK COOLING",
};

static const char *const doubt_names[] = {
  [chiller_Doubt_too_little_on_time] = "too little time on",
  [chiller_Doubt_too_little_off_time] = "too little time off",
  [chiller_Doubt_stuck_gauge] = "stuck level gauge",
  [chiller_Doubt_stuck_air_probe] = "stuck air probe",
  [chiller_Doubt_poor_fit] = "poor fit",
  [chiller_Doubt_implausible] = "implausible",
  [chiller_Doubt_too_close_to_call] = "too close to call",
  [chiller_Doubt_stuck_tank_probe] = "stuck tank probe",
  [chiller_Doubt_stuck_power_meter] = "stuck power meter",
};

static const char *const activity_names[] = {
  [chiller_Activity_quiet] = "quiet",
  [chiller_Activity_pouring] = "pouring",
  [chiller_Activity_emptying] = "emptying",
  [chiller_Activity_nearly_empty] = "nearly_empty",
  [chiller_Activity_unreadable] = "unreadable",
};

static const char *const finding_names[] = {
  [chiller_FindingKind_leaking] = "leaking",
  [chiller_FindingKind_weak_cooling] = "weak cooling",
  [chiller_FindingKind_milk_left_warm] = "milk left warm",
  [chiller_FindingKind_stuck_tank_probe] = "stuck tank probe",
  [chiller_FindingKind_stuck_level_gauge] = "stuck level gauge",
  [chiller_FindingKind_stuck_air_probe] = "stuck air probe",
  [chiller_FindingKind_stuck_power_meter] = "stuck power meter",
  [chiller_FindingKind_no_verdict] = "no verdict",
};

static void print_date(const chiller_Day *day, const chiller_Settings *settings) {
  char date[32];
  time_t midnight = day->start + settings->utc_offset_seconds;
  strftime(date, sizeof date, "%Y-%m-%d", gmtime(&midnight));
  fputs(date, stdout);
}

static void print_day(const chiller_Day *day, const chiller_Settings *settings) {
  print_date(day, settings);
  printf(" %5.1f %5.1f ", day->on_seconds / 3600.0, day->off_seconds / 3600.0);

  const chiller_Estimate *estimate = &day->estimate.value;
  if (day->estimate.is_some) printf("%8.1f %7.1f", estimate->leak.value, estimate->cooling.value);
  else printf("%8s %7s", "-", "-");

  printf("  %s", verdict_names[day->verdict.kind]);
  if (day->verdict.kind == chiller_Verdict_undetermined) printf(": %s", doubt_names[day->verdict.undetermined]);
  putchar('\n');
}

static void print_days(const chiller_Report *report, const chiller_Settings *settings) {
  puts("day         on h off h leak W/K cooling  verdict");
  for (size_t i = 0; i < report->days.size; i++) print_day(&report->days.data[i], settings);
}

static void print_finding(const chiller_Finding *finding, const chiller_Day *days, const chiller_Settings *settings) {
  printf("%s,", finding_names[finding->kind]);
  const int64_t dated[] = {finding->since, finding->opened, finding->last_seen};
  for (size_t i = 0; i < sizeof dated / sizeof *dated; i++) {
    print_date(&days[dated[i]], settings);
    putchar(',');
  }
  if (finding->cleared.is_some) print_date(&days[finding->cleared.value], settings);
  printf(",%" PRId64 ",", finding->days_for);
  if (finding->median.is_some) printf("%.1f", finding->median.value);
  putchar('\n');
}

static void print_findings(const chiller_Report *report, const chiller_Settings *settings) {
  puts("finding,since,opened,last_seen,cleared,days,median");
  for (size_t i = 0; i < report->findings.size; i++) {
    print_finding(&report->findings.data[i], report->days.data, settings);
  }
}

static void write_predictions(const char *path, const Log *log, const chiller_Report *report) {
  FILE *file = fopen(path, "w");
  if (!file) quit("can't write %s: %s", path, strerror(errno));
  fputs("time,stretch,activity,tank_celsius,predicted_celsius\n", file);
  for (size_t index = 0; index < report->stretches.size; index++) {
    chiller_Stretch stretch = report->stretches.data[index];
    for (int64_t i = stretch.first; i < stretch.end; i++) {
      fprintf(file, "%" PRId64 ",%zu,%s,%.2f,%.2f\n", log->times[i], index, activity_names[stretch.activity],
              log->columns[TANK][i], report->predicted_celsius.data[i]);
    }
  }
  if (ferror(file) || fclose(file) != 0) quit("can't write %s: %s", path, strerror(errno));
}

static double positive_number(const char *text) {
  char *end;
  double number = strtod(text, &end);
  if (*end != '\0' || !isfinite(number) || number <= 0) quit("`%s` isn't a number above zero", text);
  return number;
}

int main(int argc, char **argv) {
  bool wants_findings = argc > 1 && strcmp(argv[1], "--findings") == 0;
  if (wants_findings) argc--, argv++;
  if (argc != 3 && argc != 4) quit("usage: batch [--findings] HEALTHY_LEAK HEALTHY_COOLING [PREDICTIONS.csv] < LOG.csv");
  chiller_Settings settings = chiller_default_settings(positive_number(argv[1]), positive_number(argv[2]));
  Log log = read_log(stdin);
  chiller_Report report = diagnose(&log, &settings);

  if (wants_findings) print_findings(&report, &settings);
  else print_days(&report, &settings);
  if (fflush(stdout) != 0 || ferror(stdout)) quit("can't print the days: %s", strerror(errno));
  if (argc == 4) write_predictions(argv[3], &log, &report);

  chiller_drop_Report(&report);
  free(log.times);
  for (int i = 0; i < COLUMNS; i++) free(log.columns[i]);
}
