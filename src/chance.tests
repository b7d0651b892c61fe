// How often each step is picked by 120 evenly spread numbers. A step is a group and a weight.
fn shares(entries: [(Size, F64)]) -> List<Int> {
  steps = List.filled_by(entries.size, word => Step {
    word,
    group: entries[word].0,
    weight: entries[word].1,
  })

  var counts = List.filled(steps.size, 0)
  for n in 0..120 { counts[pick(steps, (F64(n) + 0.5) / 120.0).word] += 1 }
  counts
}

test "steps are picked in proportion to their weights" {
  expect shares([(0, 1.0), (1, 3.0), (2, 2.0)]) == [20, 60, 40]
}

test "a word isn't likelier for having more pronunciations" {
  expect shares([(0, 1.0), (0, 1.0), (1, 1.0)]) == [30, 30, 60]
}

test "the largest and the smallest weights keep their proportions" {
  weight = each(F64.max_value(), F64.from_bits(1))
  expect shares([(0, weight), (1, weight), (2, weight)]) == [40, 40, 40]
}

test "the ends of the range pick the first and the last step" {
  steps = [Step { word: 0, group: 0, weight: 0.1 }, Step { word: 1, group: 1, weight: 0.2 }]
  expect pick(steps, 0.0).word == 0
  expect pick(steps, 1.0 - F64.epsilon() / 2.0).word == 1
}
