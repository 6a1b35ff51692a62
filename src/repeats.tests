import ./filling

// The minutes that are kept, of lines that each have one letter's readings. A capital letter's line
// has its tank reading filled in.
fn kept(lines: Str) -> List<Int> {
  var samples = List.filled_by(lines.size, minute => {
    letter = lines.bytes[minute]
    value = F64(letter.lower_ascii() - 'a')
    tank = if letter is 'A'..='Z' { F64.nan() } else { value }
    Sample { time: minute, tank, air: value, liters: value, watts: value }
  })

  filling.fill_in(edit samples)
  without_repeats(samples).map(sample => Int(sample.time))
}

test kept {
  ""          => []
  "abab"      => [0, 1, 2, 3]
  "abbbccc"   => [0, 1, 4]
  "aabbbccc"  => [2, 5]
  "aBc"       => [0, 1, 2]
  "aBa"       => [0, 1, 2]
  "abBbccc"   => [0, 1, 4]
  "abbBccc"   => [0, 1, 4]
  "abbbCcc"   => [0, 1, 5]
  "aAabbbccc" => [3, 6]
}

test "the smallest change in any one reading makes a line fresh" {
  first = Sample { time: 0, tank: 4.0, air: 30.0, liters: 100.0, watts: 8.0 }
  second = each(
    Sample { ..first, tank: 4.000_001 },
    Sample { ..first, air: 30.000_001 },
    Sample { ..first, liters: 100.000_001 },
    Sample { ..first, watts: 8.000_001 },
  )

  expect without_repeats([first, Sample { ..second, time: 60 }]).size == 2
}
