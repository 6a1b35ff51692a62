fn redundancy(residuals: [F64]) -> F64 {
  points = residuals.map(tank => {
    Point { time: 0, tank, warming: 0.0, chilling: 0.0, trickle: 0.0, is_power_logged: true }
  })

  Residuals.of([points], point => point.tank).redundancy()
}

test "residuals that drift together count for less" {
  expect redundancy([0.0; 4]) == 1.0 and redundancy([1.0, -1.0, 1.0, -1.0]) == 1.0
  expect redundancy([1.0, 1.0, -1.0, -1.0]).is_near(5.0 / 3.0, 1e-12)
  expect redundancy([1.0; 4]) == 4.0
}
