import random
import ./damage { with_drops }
import ./filling
import ./reports { verdicts }
import ./village { Village, chillers, varied_village }

// ---- The rule ----

// The minutes that are kept, of lines that each have one letter's readings. A capital letter's line
// has its tank reading filled in.
fn kept(lines: Str) -> List<Int> {
  var samples = List.filled_by(lines.size, minute => {
    letter = lines.bytes[minute]
    value = F64(letter.lower_ascii() - 'a')
    tank = if letter is 'A'..='Z' { F64.nan() } else { value }
    Sample { time: minute, tank, air: value, liters: value, watts: value }
  })

  filling.fill_in(edit samples)
  without_repeats(samples).map(sample => Int(sample.time))
}

test kept {
  ""          => []
  "abab"      => [0, 1, 2, 3]
  "abbbccc"   => [0, 1, 4]
  "aabbbccc"  => [2, 5]
  "aBc"       => [0, 1, 2]
  "aBa"       => [0, 1, 2]
  "abBbccc"   => [0, 1, 4]
  "abbBccc"   => [0, 1, 4]
  "abbbCcc"   => [0, 1, 5]
  "aAabbbccc" => [3, 6]
}

test "the smallest change in any one reading makes a line fresh" {
  first = Sample { time: 0, tank: 4.0, air: 30.0, liters: 100.0, watts: 8.0 }
  second = each(
    Sample { ..first, tank: 4.000_001 },
    Sample { ..first, air: 30.000_001 },
    Sample { ..first, liters: 100.000_001 },
    Sample { ..first, watts: 8.000_001 },
  )

  expect without_repeats([first, Sample { ..second, time: 60 }]).size == 2
}

// ---- Whole logs ----

// What a logger writes if it only reads its sensors at the times of `fresh`, and repeats their
// latest readings each minute.
fn with_repeats(fresh: [Sample]) -> List<Sample> {
  var lines = List<Sample>()
  for i, sample in fresh {
    end: Int = fresh.get(i + 1)?.time else sample.time + 1
    for time in Int(sample.time)..end by 60 { lines.push(Sample { ..sample, time }) }
  }

  lines
}

// The readings of a logger that waits from `least` to `most` minutes between them. One in 30 has a
// spike in power.
fn rare_readings(village: Village, least: Int, most: Int) -> List<Sample> {
  var rng = random.new(village.seed), fresh = List<Sample>(), next = village.seed % most
  for minute, sample in Village { ..village, step_seconds: 60 }.samples() {
    if minute < next { continue }

    fresh.push(if rng.below(30) == 0 { Sample { ..sample, watts: 3500.0 } } else { sample })
    next += rng.between(least, most)
  }

  fresh
}

test "in many villages, repeating the readings gets no sound part blamed that wasn't before" {
  (least, most) = each((5, 5), (10, 10), (15, 15), (1, 15), (10, 20), (30, 30), (60, 60))
  for seed in 0..60 {
    village = Village { ..varied_village(seed), cloudiness: 0.2 + 0.1 * F64(seed % 6) }
    fresh = rare_readings(village, least, most)
    before = verdicts(fresh)
    for day, verdict in verdicts(with_repeats(fresh)) {
      expect verdict is :healthy | :undetermined(_) or verdict == before[day]
    }
  }
}

test "in many villages, repeating the readings gets no wrong verdict, and costs few" {
  (leak, cooling, truth) = each(chillers)
  logs = List.filled_by(20, seed => {
    Village { ..varied_village(seed), leak, cooling, step_seconds: 600 }.samples()
  })

  unrepeated = logs.flat_map(log => verdicts(log)).count(verdict => verdict == truth)
  found = logs.flat_map(log => verdicts(with_repeats(log)))
  expect found.all(verdict => verdict == truth or verdict is :undetermined(_))
  expect found.count(verdict => verdict == truth) > unrepeated * 9 / 10
}

test "a reading that's filled in doesn't make a repeated line count" {
  village = Village { ..varied_village(each(0..10)), cloudiness: 0.6, step_seconds: 900 }
  samples = with_drops(with_repeats(village.samples()), each(Column.all), each(2, 7))
  expect verdicts(samples).all(verdict => verdict is :healthy | :undetermined(_))
}
