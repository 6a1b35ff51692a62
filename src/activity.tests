// The samples are a minute apart, so a movement spreads to one sample on each side.
const brisk = Settings { healthy_leak: 3.0, healthy_cooling: 2.2, settle_seconds: 60 }

fn at_levels(levels: [F64]) -> List<Sample> {
  List.filled_by(levels.size, i => {
    Sample { time: 60 * i, tank: 4.0, air: 30.0, liters: levels[i], watts: 0.0 }
  })
}

// Draws each sample's activity as a character.
fn sketch(samples: [Sample]) -> Text {
  classify(samples, brisk)
    .map(activity => match activity {
      :quiet => "."
      :pouring => "+"
      :emptying => "-"
      :nearly_empty => "_"
      :unreadable => "?"
    })
    .join("")
}

fn sketch_levels(levels: [F64]) -> Text { sketch(at_levels(levels)) }

test sketch_levels {
  []                                         => ""
  [100.0, 102.0, 97.0, 101.0]                => "...."
  [100.0, 100.0, 100.0, 140.0, 140.0, 140.0] => "..+++."
  [100.0, 100.0, 100.0, 0.0, 0.0, 0.0]       => "..---_"
  [29.0, 29.0, 30.0, 30.0]                   => "__.."
  [100.0, 100.0, 100.0, 0.0, 100.0, 100.0, 100.0] => "..--++."
  [100.0, 100.0, F64.nan(), 100.0]           => "..?."
  [F64.nan(), F64.nan()]                     => "??"
}

test "a slow trickle is found, though no one step is large" {
  expect sketch_levels([100.0, 101.0, 102.0, 103.0, 104.0, 105.0, 106.0, 106.0, 106.0])
    == ".....+++."
  expect sketch_levels([106.0, 104.0, 102.0, 100.0, 100.0, 100.0]) == "..---."
}

test "a pouring is found behind unreadable samples" {
  expect sketch_levels([100.0, 100.0, F64.nan(), F64.nan(), 140.0, 140.0, 140.0]) == "..??++."
}

test "a jump in temperature is a pouring, even if the level stays the same" {
  var samples = at_levels([100.0; 6])
  for edit sample in samples[3..] { sample.tank = 5.0 }
  expect sketch(samples) == "..+++."
}

test "a leak can explain the same rise over a longer time" {
  var samples = at_levels([100.0; 2])
  samples[1] = Sample { ..samples[1], time: 900, tank: 5.0 }
  expect sketch(samples) == ".."
}

test "an empty tank that warms quickly isn't a pouring" {
  var samples = at_levels([0.0; 3])
  samples[2].tank = 25.0
  expect sketch(samples) == "___"
}
