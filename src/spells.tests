import ./fixtures { exact_curve, usual }

test "a lone spike in power is left out, and a high power that lasts is kept" {
  samples = [200.0, 200.0, 900.0, 200.0, 200.0, 200.0, 900.0, 900.0, 0.0].map(watts => Sample {
    time: 0,
    tank: 4.0,
    air: 30.0,
    liters: 100.0,
    watts,
  })

  expect between_spikes(samples, usual).map(part => part.size) == [2, 6]
}

test "a spike is more than twice its neighbors' power" {
  var samples = exact_curve()
  samples[2].watts = 1200.0
  expect between_spikes(samples, usual).size == 1
  samples[2].watts = 1201.0
  expect between_spikes(samples, usual).size == 2
}
