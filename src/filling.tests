const missing = F64.nan()

// A sample's readings, in the order of the log's columns.
type Row = [F64; 4]

const usual: Row = [4.0, 30.0, 100.0, 8.0]

fn sample_at(time: Int, row: Row) -> Sample {
  Sample { time, tank: row[0], air: row[1], liters: row[2], watts: row[3] }
}

fn row_of(sample: Sample) -> Row { [sample.tank, sample.air, sample.liters, sample.watts] }

fn usual_but(column: Int, reading: F64) -> Row {
  var row = usual
  row[column] = reading
  row
}

// Fills in three samples that differ in one column, and returns the middle one's readings.
fn middle(column: Int, times: [Int; 3], logged: [F64; 3]) -> Row {
  var samples = List.filled_by(3, i => sample_at(times[i], usual_but(column, logged[i])))
  fill_in(edit samples)
  row_of(samples[1])
}

test "any sensor's lone bad reading goes on the line between its neighbors, by time" {
  (column, bad) = (each(0..4), each(missing, F64.infinity(), -127.0, 1e300))
  (time, expected) = each((60, 10.1), (180, 9.9))
  expect middle(column, [0, time, 240], [10.2, bad, 9.8]) == usual_but(column, expected)
}

test "a reading is replaced only if it's past its own sensor's limits" {
  (column, low, high) = each((0, -40.0, 80.0), (1, -40.0, 80.0), (2, -50.0, 1e6), (3, -50.0, 1e6))
  (reading, expected) = each((low, low), (high, high), (low - 0.01, 5.0), (high + 0.01, 5.0))
  expect middle(column, [0, 60, 120], [4.0, reading, 6.0]) == usual_but(column, expected)
}

test "between equal readings, it's exactly that reading" {
  (column, reading, time) = (each(0..4), each(-40.0, 0.1, 11.87, 80.0), each(1..60))
  expect middle(column, [0, time, 60], [reading, missing, reading]) == usual_but(column, reading)
}

test "however far off a neighbor is, a reading that's filled in is within the limits" {
  (from, to) = each((-40.0, 80.0), (80.0, -40.0), (79.99999999999999, 80.0), (0.1, -40.0))
  last = 253_402_300_799
  expect -40.0 <= middle(0, [0, each(1, last - 1), last], [from, missing, to])[0] <= 80.0
}

test "in every short log, just the lone bad readings are filled in" {
  rows = [usual, usual_but(0, 85.0), usual_but(3, -999.0), [4.0, -127.0, -999.0, 8.0]]
  for size in 0..=6 {
    for pattern in 0..4.pow(size) {
      kinds = List.filled_by(size, i => pattern / 4.pow(i) % 4)
      var samples = List.filled_by(size, i => sample_at(60 * i, rows[kinds[i]]))
      fill_in(edit samples)
      for i, kind in kinds {
        is_lone = kind is 1 | 2 and kinds.get(i - 1) == 0 and kinds.get(i + 1) == 0
        expect samples[i].time == 60 * i
        expect row_of(samples[i]) == if is_lone { usual } else { rows[kind] }
      }
    }
  }
}
