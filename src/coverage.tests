import ./fixtures { keys }

type SmallKey = Int where -3 <= it <= 12

test "coverage agrees with a set of keys" (batches: List<(SmallKey, SmallKey)>) {
  var coverage = Coverage(keys(0, 9)), missing = List.filled_by(10, key => key)
  for (a, b) in batches {
    coverage.confirm(keys(min(a, b), max(a, b)))
    missing.retain(key => key < min(a, b) or key > max(a, b))

    var in_gaps = List<Int>()
    for gap in coverage.gaps {
      for key in gap.first..=gap.last { in_gaps.push(key) }
    }

    expect in_gaps == missing
    expect coverage.is_complete() == missing.is_empty()
    expect coverage.percent() == 100 - 10 * missing.size
  }
}

test "an empty table is covered from the start" {
  expect Coverage(none).is_complete() and Coverage(none).percent() == 100
}

test "one missing row among all 64-bit keys is a gap" {
  var coverage = Coverage(keys(Int.min_value(), Int.max_value()))
  coverage.confirm(keys(1, Int.max_value()))
  coverage.confirm(keys(Int.min_value(), -1))
  expect coverage.gaps == [keys(0, 0)] and coverage.percent() == 99
  coverage.confirm(keys(0, 0))
  expect coverage.is_complete()
}

test "reopened keys are missing again, in gaps that are in order and never touch" (
  batches: List<(SmallKey, SmallKey, Bool)>,
) {
  var coverage = Coverage(keys(-3, 12)), missing = List.filled_by(16, i => i - 3)
  for (a, b, is_reopened) in batches {
    batch = keys(min(a, b), max(a, b))
    missing.retain(key => key < batch.first or key > batch.last)
    if is_reopened {
      coverage.reopen(batch)
      for key in batch.first..=batch.last { missing.push(key) }
    } else {
      coverage.confirm(batch)
    }

    missing.sort()
    expect coverage.gaps.map(gap => gap.first) == missing.filter(key => not missing.has(key - 1))
    expect coverage.gaps.map(gap => gap.last) == missing.filter(key => not missing.has(key + 1))
  }
}

test "the lowest and highest 64-bit keys can be reopened" {
  (lowest, highest) = (Int.min_value(), Int.max_value())
  var coverage = Coverage(keys(lowest, highest))
  coverage.confirm(keys(lowest, highest))
  for key in [highest, lowest, highest] { coverage.reopen(keys(key, key)) }
  expect coverage.gaps == [keys(lowest, lowest), keys(highest, highest)]
  coverage.reopen(keys(lowest + 1, highest - 1))
  expect coverage.gaps == [keys(lowest, highest)] and coverage.percent() == 0
}
