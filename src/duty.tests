const usual = Settings { healthy_leak: 3.0, healthy_cooling: 2.2 }

fn at_powers(powers: [F64]) -> List<Sample> {
  List.filled_by(powers.size, i => {
    Sample { time: 60 * i, tank: 4.0, air: 30.0, liters: 100.0, watts: powers[i] }
  })
}

fn quiet(first: Size, end: Size) -> Stretch { Stretch { first, end, activity: :quiet } }

test "standby power is off, and a step in which the compressor switched is neither" {
  samples = at_powers([0.0, 49.0, 50.0, 600.0, 600.0, 0.0])
  expect measure(samples, [quiet(0, 6)], usual) == Duty { on_seconds: 120, off_seconds: 60 }
}

test "only the time inside quiet stretches counts" {
  stretches = [quiet(0, 2), quiet(2, 4), Stretch { first: 4, end: 7, activity: :pouring }]
  expect measure(at_powers([600.0; 7]), stretches, usual)
    == Duty { on_seconds: 120, off_seconds: 0 }
}
