// Why the moves make room for a chooser, and why a scheme that can't make room has the most items.

part of schemes

spec fn is_holder(holders: Map<Item, Size>, chooser: Int) -> Bool {
  any _, holder in holders { holder == chooser }
}

spec fn is_slack(options: [List<Item>], holders: Map<Item, Size>, slack: Slack) -> Bool {
  can_move(options, holders, slack.moves, slack.moves.size) and every item: Item {
    slack.needed.has(item) == not is_free_after(holders, slack.moves, slack.moves.size, item)
  }
}

// Each of the first `count` moves is of a different holder, to an option that's free by then.
spec fn can_move(
  options: [List<Item>],
  holders: Map<Item, Size>,
  moves: [Move],
  count: Int,
) -> Bool {
  count <= moves.size and moves.all_distinct(move => move.from) and every i in 0..count {
    holders.get(moves[i].from) is some(chooser)
      and chooser < options.size
      and options[chooser].has(moves[i].to)
      and is_free_after(holders, moves, i, moves[i].to)
  }
}

spec fn is_free_after(holders: Map<Item, Size>, moves: [Move], count: Int, item: Item) -> Bool {
  not holders.has(item) or (count <= moves.size and any i in 0..count { moves[i].from == item })
}

// The chooser holds nothing and can have the item, which the first `count` moves would free.
spec fn can_hand_over(
  options: [List<Item>],
  holders: Map<Item, Size>,
  moves: [Move],
  count: Int,
  item: Item,
  chooser: Size,
) -> Bool {
  is_matching(options, holders)
    and can_move(options, holders, moves, count)
    and is_free_after(holders, moves, count, item)
    and chooser < options.size
    and options[chooser].has(item)
    and not is_holder(holders, chooser)
}

// The holder of a needed item can only move to other needed items.
spec fn is_stuck(options: [List<Item>], holders: Map<Item, Size>, needed: Set<Item>) -> Bool {
  every item, chooser in holders {
    if needed.has(item) {
      chooser < options.size and are_all_needed(options[chooser], needed)
    }
  }
}

spec fn are_all_needed(items: [Item], needed: Set<Item>) -> Bool {
  every item in items { needed.has(item) }
}

// In any pairing, a chooser either has a needed item, or is the holder of one that isn't needed. So
// each pair accounts for a different item that's held.
proof fn stuck_matching_is_largest(
  options: [List<Item>],
  holders: Map<Item, Size>,
  needed: Set<Item>,
) {
  require is_stuck(options, holders, needed), every item in needed { holders.has(item) }
  require every chooser, items in options {
    is_holder(holders, chooser) or are_all_needed(items, needed)
  }

  claim has_at_most(options, holders.size)

  prove every pairing: Pairing {
    if is_pairing(options, pairing) { pairing.choosers.size <= holders.size }
  } by {
    held = range_list(0, pairing.choosers.size).map(i => if needed.has(pairing.items[i]) {
      pairing.items[i]
    } else {
      item_held_by(holders, pairing.choosers[i])
    })

    // The two kinds can't meet, and within each kind the pairs differ.
    prove every i, item in held {
      holders.has(item)
        and if needed.has(item) {
          item == pairing.items[i]
        } else {
          holders[item] == pairing.choosers[i]
        }
    }

    pigeonhole(held, item => item, holders.keys())
  }
}

spec fn item_held_by(holders: Map<Item, Size>, chooser: Int) -> Item {
  claim if is_holder(holders, chooser) { holders.has(result) and holders[result] == chooser }

  holders.keys().first_where(item => holders[item] == chooser) else 0
}

proof fn has_an_item_each_at_most(options: [List<Item>]) {
  claim has_at_most(options, options.size)

  prove every pairing: Pairing {
    if is_pairing(options, pairing) { pairing.choosers.size <= options.size }
  } by {
    pigeonhole_in_range(pairing.choosers, chooser => chooser, 0, options.size)
  }
}
