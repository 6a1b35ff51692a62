# Notes

## Open questions
- **What counts as healthy?** SPEC.md gives no figures. The caller passes each chiller's healthy
  leak and cooling strength. By default, a fault is 1.5 times that leak, or 0.7 times that strength.
- **How much time is enough?** By default, 1 hour with the compressor on and 2 hours with it off,
  counting only time in quiet stretches. So a compressor that has failed outright, or is so weak
  that it never rests, gives undetermined days, as SPEC.md asks. The caller should look into a run
  of those.
- **Do any of the chillers store cold as ice?** The model takes it that the compressor cools the
  milk directly. An ice bank would need a reading that the logs don't have.

## Rules that must always hold
1. Each sample is in exactly one stretch.
2. No fitted stretch crosses a pouring, an emptying, a gap in the log or an unreadable sample.
3. A day without enough compressor-on and compressor-off time is reported as undetermined, and is
   never blamed on a fault.
4. Nobody is sent to a healthy chiller: warm milk, hot weather and noisy sensors aren't faults.
5. A leak is reported as a leak, and weak refrigeration as weak refrigeration.
6. No log, however damaged, crashes the batch job.
