fn samples_at(times: [Int]) -> List<Sample> {
  zeros = List.filled(times.size, 0.0)
  Readings {
    times,
    tank_celsius: zeros,
    air_celsius: zeros,
    milk_liters: zeros,
    compressor_watts: zeros,
  }.samples()
}

test "each array goes to its own field" {
  readings = Readings {
    times: [60],
    tank_celsius: [4.0],
    air_celsius: [30.0],
    milk_liters: [200.0],
    compressor_watts: [600.0],
  }

  expect readings.samples()
    == [Sample { time: 60, tank: 4.0, air: 30.0, liters: 200.0, watts: 600.0 }]
  expect Readings { ..readings, tank_celsius: [] }.samples() fails :unequal_sizes
  expect Readings { ..readings, air_celsius: [] }.samples() fails :unequal_sizes
  expect Readings { ..readings, milk_liters: [1.0, 2.0] }.samples() fails :unequal_sizes
  expect Readings { ..readings, compressor_watts: [] }.samples() fails :unequal_sizes
}

test "times have to rise, and be between 1970 and 9999" {
  expect samples_at([]).is_empty()
  expect samples_at([0, last_time]).size == 2
  expect samples_at([0, 60, 60]) fails :time_out_of_order(2)
  expect samples_at([60, 0]) fails :time_out_of_order(1)
  expect samples_at([-1]) fails :time_out_of_range(0)
  expect samples_at([0, 1_800_000_000_000]) fails :time_out_of_range(1)
}

test "one impossible reading makes a sample unreadable" {
  good = Sample { time: 0, tank: 4.0, air: 30.0, liters: -0.5, watts: -2.0 }
  expect good.is_readable()
  expect not Sample { ..good, tank: 85.0 }.is_readable()

  bad = each(F64.nan(), F64.infinity(), -127.0, 1e300)
  expect not Sample { ..good, tank: bad }.is_readable()
  expect not Sample { ..good, air: bad }.is_readable()
  expect not Sample { ..good, liters: bad }.is_readable()
  expect not Sample { ..good, watts: bad }.is_readable()
}
