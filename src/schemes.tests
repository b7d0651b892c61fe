test "earlier labels move along a chain to make room for a later one" {
  expect Scheme([[1, 2], [2, 3], [3, 4], [1]]).holders
    == Map.of_pairs([(1, Size(3)), (2, 0), (3, 1), (4, 2)])
}

test "a label may only take what the others can do without" {
  var scheme = Scheme([[1, 2, 3, 4, 5], [1], [1, 2], [3, 4]])
  expect scheme.begin_turn(0).sounds == [3, 4, 5]
}

test "a label that can't add a sound may take any" {
  var scheme = Scheme([[1, 2], [1], [2]])
  expect scheme.begin_turn(0).sounds == [1, 2]
}

fn most_sounds(options: [List<Sound>], taken: List<Sound> = []) -> Int {
  sounds = options.first() else return Set.of(taken).size
  sounds.map(sound => most_sounds(options[1..], taken + [sound])).max()
    else most_sounds(options[1..], taken)
}

// Follows every choice that each label is offered, from `label` on.
fn expect_right_turns(scheme: Scheme, label: Size, most: Int) {
  expect scheme.holders.size == most
  if label == scheme.options.size { return }
  var during = copy scheme
  turn = during.begin_turn(label)
  expect turn.sounds == scheme.options[label].filter(sound => {
    var options = copy scheme.options
    options[label] = [sound]
    most_sounds(options) == most
  })

  if turn.sounds.is_empty() { expect_right_turns(during, label + 1, most) }
  for sound in turn.sounds {
    var after = copy during
    after.end_turn(turn, sound)
    expect_right_turns(after, label + 1, most)
  }
}

test "it agrees with trying everything, for all options of a few labels among a few sounds" {
  set_time_limit(120s)
  (label_count, sound_count) = each((4, 3), (3, 4))
  for bits in 0..4096 {
    var options = List.filled(label_count, List<Sound>())
    for bit in 0..12 {
      if ((bits >> bit) & 1) == 1 { options[bit / sound_count].push(bit % sound_count) }
    }

    expect_right_turns(Scheme(options), 0, most_sounds(options))
  }
}
