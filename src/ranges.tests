test "a spell is checked against the rest if it has over a fifth of the weight, but not all" {
  expect not is_heavy(2.0, 10.0) and is_heavy(2.1, 10.0)
  expect is_heavy(9.9, 10.0) and not is_heavy(10.0, 10.0)
}
