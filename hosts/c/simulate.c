// Prints the log of a made-up chiller, with a sample each minute, for trying out batch.c.
//
//     simulate [WEEKS [FIRST_DAY_COOLING]] > LOG.csv
#include <math.h>
#include <stdbool.h>
#include <stdint.h>
#include <stdio.h>
#include <stdlib.h>

// Local midnight in India, on 1 January 2027.
static const int64_t NEW_YEAR = 1798741800;

typedef struct {
  double leak, cooling, mean_air, hours_of_power, liters_per_can;
} Day;

static const Day week[7] = {
  {3.0, 2.2, 28, 15, 5},   // All is well.
  {3.0, 2.2, 40, 15, 15},  // It's hot, and farmers bring three times the milk.
  {6.0, 2.2, 28, 15, 5},   // The lid's seal tears.
  {6.0, 2.2, 24, 0.5, 5},  // There's hardly any sun.
  {3.0, 2.2, 28, 15, 5},   // The seal is mended.
  {3.0, 1.3, 28, 15, 5},   // Refrigerant escapes.
  {6.0, 1.3, 28, 15, 5},   // And the seal tears again.
};

// Returns a number from -size to size. It's the same sequence on every machine.
static double noise(double size) {
  static uint64_t state = 1;
  state = state * 6364136223846793005u + 1442695040888963407u;
  return size * ((double)(state >> 11) / 0x1p52 - 1);
}

int main(int argc, char **argv) {
  int64_t weeks = argc > 1 ? atoi(argv[1]) : 1;
  double tank = 4, liters = 100;
  bool is_wanted = false;

  puts("time,tank_celsius,air_celsius,milk_liters,compressor_watts");
  for (int64_t minute = 0; minute < weeks * 7 * 1440; minute++) {
    Day day = week[minute / 1440 % 7];
    if (minute < 1440 && argc > 2) day.cooling = atof(argv[2]);
    double hour = minute % 1440 / 60.0;
    double air = day.mean_air + 6 * sin((hour - 9) * M_PI / 12);
    is_wanted = tank > 5 || (is_wanted && tank > 3);
    double watts = is_wanted && liters > 20 && hour >= 6 && hour < 6 + day.hours_of_power ? 700 : 0;

    // The logger is down from 02:00 to 03:00.
    if ((int)hour != 2) {
      printf("%lld,%.2f,", (long long)(NEW_YEAR + 60 * minute), tank + noise(0.05));
      printf("%.1f,", air + noise(0.5));
      printf("%.1f,", liters + noise(1));
      printf("%.0f\n", watts + 8 + noise(5));
    }

    // Farmers come at 07:00 and 17:00, and the tanker at 14:00.
    double poured = ((int)hour == 7 || (int)hour == 17) && minute % 3 == 0 ? day.liters_per_can : 0;
    if ((int)hour == 14) liters = fmax(liters - 60, 0);
    liters += poured;

    double removed = day.cooling * watts * pow(0.98, air - 32);
    double joules = 60 * (day.leak * (air - tank) - removed) + 4050 * poured * (35 - tank);
    tank += joules / (30000 + 4050 * liters);
  }
}
