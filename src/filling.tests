import ./activity { Activity }
import ./damage { missing, overwrite, with_drops }
import ./fixtures { coarse }
import ./reports { report_on, verdicts }
import ./village { Village, chillers, new_year, varied_village }

// ---- The rule ----

// A sample's readings, in the order of the log's columns.
type Row = [F64; 4]

const ordinary: Row = [4.0, 30.0, 100.0, 8.0]

fn sample_at(time: Int, row: Row) -> Sample {
  Sample { time, tank: row[0], air: row[1], liters: row[2], watts: row[3] }
}

fn row_of(sample: Sample) -> Row { [sample.tank, sample.air, sample.liters, sample.watts] }

fn ordinary_but(column: Int, reading: F64) -> Row {
  var row = ordinary
  row[column] = reading
  row
}

// Fills in three samples that differ in one column, and returns the middle one's readings.
fn middle(column: Int, times: [Int; 3], logged: [F64; 3]) -> Row {
  var samples = List.filled_by(3, i => sample_at(times[i], ordinary_but(column, logged[i])))
  fill_in(edit samples)
  row_of(samples[1])
}

test "any sensor's lone bad reading goes on the line between its neighbors, by time" {
  (column, bad) = (each(0..4), each(missing, F64.infinity(), -127.0, 1e300))
  (time, expected) = each((60, 10.1), (180, 9.9))
  expect middle(column, [0, time, 240], [10.2, bad, 9.8]) == ordinary_but(column, expected)
}

test "a reading is replaced only if it's past its own sensor's limits" {
  (column, low, high) = each((0, -40.0, 80.0), (1, -40.0, 80.0), (2, -50.0, 1e6), (3, -50.0, 1e6))
  (reading, expected) = each((low, low), (high, high), (low - 0.01, 5.0), (high + 0.01, 5.0))
  expect middle(column, [0, 60, 120], [4.0, reading, 6.0]) == ordinary_but(column, expected)
}

test "between equal readings, it's exactly that reading" {
  (column, reading, time) = (each(0..4), each(-40.0, 0.1, 11.87, 80.0), each(1..60))
  expect middle(column, [0, time, 60], [reading, missing, reading]) == ordinary_but(column, reading)
}

test "however far off a neighbor is, a reading that's filled in is within the limits" {
  (from, to) = each((-40.0, 80.0), (80.0, -40.0), (79.99999999999999, 80.0), (0.1, -40.0))
  last = 253_402_300_799
  expect -40.0 <= middle(0, [0, each(1, last - 1), last], [from, missing, to])[0] <= 80.0
}

test "in every short log, just the lone bad readings are filled in" {
  rows = [ordinary, ordinary_but(0, 85.0), ordinary_but(3, -999.0), [4.0, -127.0, -999.0, 8.0]]
  for size in 0..=6 {
    for pattern in 0..4.pow(size) {
      kinds = List.filled_by(size, i => pattern / 4.pow(i) % 4)
      var samples = List.filled_by(size, i => sample_at(60 * i, rows[kinds[i]]))
      fill_in(edit samples)
      for i, kind in kinds {
        is_lone = kind is 1 | 2 and kinds.get(i - 1) == 0 and kinds.get(i + 1) == 0
        expect samples[i].time == 60 * i
        expect row_of(samples[i]) == if is_lone { ordinary } else { rows[kind] }
      }
    }
  }
}

// ---- Whole logs ----

// Samples a minute apart from noon, which differ only in one column.
fn noon_log(column: Column, logged: [F64]) -> List<Sample> {
  List.filled_by(logged.size, i => {
    time = new_year + 12 * 3600 + 60 * i
    var sample = Sample { time, tank: 4.0, air: 30.0, liters: 100.0, watts: 8.0 }
    overwrite(edit sample, column, logged[i])
    sample
  })
}

// Each stretch's activity and number of samples.
fn outline(samples: [Sample]) -> List<(Activity, Int)> {
  report_on(samples).stretches.map(stretch => (stretch.activity, stretch.end - stretch.first))
}

test "a tank reading that's filled in counts toward the quiet time, and the warm time if it's warm" {
  (middle, warm_seconds) = each((60, 60), (180, 0))
  var samples = noon_log(:tank, [10.2, missing, 9.8])
  (samples[1].time, samples[2].time) = (samples[0].time + middle, samples[0].time + 240)
  expect outline(samples) == [(:quiet, 3)]

  day = report_on(samples).days[0]
  expect day.quiet_seconds == 240 and day.warm_seconds == warm_seconds
}

test "a power reading that's filled in counts toward the time on" {
  samples = noon_log(:watts, [700.0, missing, 700.0])
  expect outline(samples) == [(:quiet, 3)]
  expect report_on(samples).days[0].on_seconds == 120
}

test "a level that's filled in can be nearly empty" {
  expect outline(noon_log(:liters, [10.0, -999.0, 10.0])) == [(:nearly_empty, 3)]
}

test "bad readings that aren't lone stay unreadable" {
  expect outline(noon_log(:air, [30.0, missing, missing, 30.0]))
    == [(:quiet, 1), (:unreadable, 2), (:quiet, 1)]
  expect outline(noon_log(:air, [missing, 30.0, 30.0, missing]))
    == [(:unreadable, 1), (:quiet, 2), (:unreadable, 1)]

  var samples = noon_log(:air, [30.0, missing, 30.0])
  samples[1].watts = missing
  expect outline(samples) == [(:quiet, 1), (:unreadable, 1), (:quiet, 1)]
}

test "a reading is filled in across a gap or a midnight, which still ends its stretch" {
  var samples = noon_log(:air, [30.0, missing, 30.0])
  times = each([0, 60, 961], [-120, -60, 0])
  for i, time in times { samples[i].time = new_year + time }
  expect outline(samples) == [(:quiet, 2), (:quiet, 1)]
}

test "a tank reading that's filled in doesn't split a pouring into two rises that a leak explains" {
  (after, activity) = each((4.5, Activity.quiet), (4.6, Activity.pouring), (9.0, Activity.pouring))
  expect outline(noon_log(:tank, [4.0, missing, after])) == [(activity, 3)]
}

test "a level that's filled in doesn't hide a pouring or an emptying" {
  (after, activity) = each((106.0, Activity.pouring), (94.0, Activity.emptying))
  expect outline(noon_log(:liters, [100.0, missing, after])) == [(activity, 3)]
}

test "clouds that a filled-in power reading hides aren't taken for weak cooling" {
  village = Village {
    ..varied_village(each(3, 6, 8, 12, 20, 22, 24)),
    cloudiness: 0.5,
    step_seconds: 900,
  }

  found = verdicts(with_drops(village.samples(), :watts, 2))
  expect found.all(verdict => verdict is :healthy | :undetermined(_))
}

test "a coarse probe isn't taken for a finer one when its readings are filled in" {
  village = Village { ..varied_village(each(354, 776)), resolution: 0.5 }
  found = verdicts(with_drops(village.samples(), :tank, each(2, 3)), coarse)
  expect found.all(verdict => verdict is :healthy | :undetermined(_))
}

test "in many villages, a sensor that drops lone readings gets no wrong verdict, and costs few" {
  (leak, cooling, truth) = each(chillers)
  logs = List.filled_by(20, seed => Village { ..varied_village(seed), leak, cooling }.samples())
  undamaged = logs.flat_map(log => verdicts(log)).count(verdict => verdict == truth)
  for column in Column.all {
    found = logs.flat_map(log => verdicts(with_drops(log, column, 5)))
    expect found.all(verdict => verdict == truth or verdict is :undetermined(_))
    expect found.count(verdict => verdict == truth) > undamaged * 3 / 4
  }
}
