test "earlier choosers move along a chain to make room for a later one" {
  expect Scheme([[1, 2], [2, 3], [3, 4], [1]]).holders
    == Map.of_pairs([(1, Size(3)), (2, 0), (3, 1), (4, 2)])
}

test "a chooser may only take what the others can do without" {
  var scheme = Scheme([[1, 2, 3, 4, 5], [1], [1, 2], [3, 4]])
  expect scheme.begin_turn(0).items == [3, 4, 5]
}

test "a chooser that can't add an item may take any" {
  var scheme = Scheme([[1, 2], [1], [2]])
  expect scheme.begin_turn(0).items == [1, 2]
}

fn most_items(options: [List<Item>], taken: List<Item> = []) -> Int {
  items = options.first() else return Set.of(taken).size
  items.map(item => most_items(options[1..], taken + [item])).max()
    else most_items(options[1..], taken)
}

// Follows every choice that each chooser is offered, from `chooser` on.
fn expect_right_turns(scheme: Scheme, chooser: Size, most: Int) {
  expect scheme.holders.size == most
  if chooser == scheme.options.size { return }
  var during = copy scheme
  turn = during.begin_turn(chooser)
  expect turn.items == scheme.options[chooser].filter(item => {
    var options = copy scheme.options
    options[chooser] = [item]
    most_items(options) == most
  })

  if turn.items.is_empty() { expect_right_turns(during, chooser + 1, most) }
  for item in turn.items {
    var after = copy during
    after.end_turn(turn, item)
    expect_right_turns(after, chooser + 1, most)
  }
}

test "it agrees with trying everything, for all options of a few choosers among a few items" {
  set_time_limit(120s)
  (chooser_count, item_count) = each((4, 3), (3, 4))
  for bits in 0..4096 {
    var options = List.filled(chooser_count, List<Item>())
    for bit in 0..12 {
      if ((bits >> bit) & 1) == 1 { options[bit / item_count].push(bit % item_count) }
    }

    expect_right_turns(Scheme(options), 0, most_items(options))
  }
}
