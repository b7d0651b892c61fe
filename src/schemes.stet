// Shares out items among choosers who take turns, so that none takes an item that would leave them
// with fewer different ones in all. Labels choose their rhyme sounds by a scheme, and lines with no
// label choose their end words by another.
//
// This is a matching between choosers and items. Unlike the one between a label's lines and their
// words, it may leave some choosers out, and it's mended at each turn, since there can be
// thousands.

part proofs/schemes

// The number of something that can be chosen, such as a rhyme sound or a spelling.
pub type Item = Int

// A chooser is a position in `options`.
pub type Scheme {
  pub readonly options: List<List<Item>>,  // The items that each chooser can still have.
  pub readonly holders: Map<Item, Size>,   // Each item to come, and a chooser that will supply it.
}
  claim is_matching(@options, @holders)

// Each item is held by a different chooser, which can have it.
pub spec fn is_matching(options: [List<Item>], holders: Map<Item, Size>) -> Bool {
  every item, chooser in holders {
    chooser < options.size
      and options[chooser].has(item)
      and every other, other_chooser in holders { other == item or other_chooser != chooser }
  }
}

// Some choosers, and the item that each of them has.
pub spec data Pairing { choosers: List<Int>, items: List<Item> }

// However the choosers choose, they have at most `count` different items.
pub spec fn has_at_most(options: [List<Item>], count: Int) -> Bool {
  opaque
  every pairing: Pairing {
    if is_pairing(options, pairing) { pairing.choosers.size <= count }
  }
}

pub spec fn is_pairing(options: [List<Item>], pairing: Pairing) -> Bool {
  pairing.choosers.size == pairing.items.size
    and pairing.choosers.all_distinct(chooser => chooser)
    and pairing.items.all_distinct(item => item)
    and every i, chooser in pairing.choosers {
      0 <= chooser < options.size and options[chooser].has(pairing.items[i])
    }
}

// Plans for as many items as there can be.
pub fn Scheme.new(take options: List<List<Item>>) -> Scheme {
  claim never panics
  claim result.options == old options
  claim has_at_most(result.options, result.holders.size)

  var holders = Map<Item, Size>()
  for count in 0..options.size {
    invariant is_matching(options, holders) and holders.size == count

    slack = find_slack(options, holders)
    if not add_an_item(options, edit holders, slack) {
      proof stuck_matching_is_largest(options, holders, slack.needed)
      return Scheme { options, holders }
    }
  }

  proof has_an_item_each_at_most(options)
  Scheme { options, holders }
}

// A chooser's chance to choose its item.
pub type Turn {
  pub readonly chooser: Size,
  pub readonly items: List<Item>,  // Those of its options that cost the scheme no item.
  slack: Slack?,                   // This is none if the other choosers supply all the items.
}

// Whether the scheme counts on this chooser for an item. If not, the turn needn't be ended.
pub fn Turn.adds_an_item(self) -> Bool { @slack is not none }

// The chooser is out of the scheme, which will have `count` items whichever it chooses.
pub spec fn Turn.is_open(self, scheme: Scheme, count: Int) -> Bool {
  @chooser < scheme.options.size
    and scheme.options[@chooser].is_empty()
    and if @slack is some(slack) {
      scheme.holders.size + 1 == count
        and is_slack(scheme.options, scheme.holders, slack)
        and every item in @items { not slack.needed.has(item) }
    } else {
      scheme.holders.size == count
    }
}

// The chooser can have this item, and still leave the scheme as many as it has.
pub spec fn Scheme.can_afford(self, chooser: Size, item: Item) -> Bool {
  opaque
  chooser < @options.size
    and @options[chooser].has(item)
    and not has_at_most(@options.with_item_at(chooser, [item]), @holders.size - 1)
}

// Takes a chooser out of the scheme until `end_turn` says what it chose.
pub fn Scheme.begin_turn(edit self, chooser: Size) -> Turn {
  proved require chooser < @options.size
  claim never panics
  claim result.chooser == chooser and result.is_open(self, (old @holders).size)
  claim @options == (old @options).with_item_at(chooser, [])
  claim every item in result.items { (old @options)[chooser].has(item) }
  claim every item: Item {
    if (old self).can_afford(chooser, item) { result.items.has(item) }
  }

  claim result.items.is_empty() == (old @options)[chooser].is_empty()
  claim if result.adds_an_item() { result.items.size > 0 }

  items = replace(edit @options[chooser], [])
  held = find_held(@holders, chooser) else return Turn { chooser, items, slack: none }
  @holders.swap_remove(held)
  slack = find_slack(@options, @holders)
  if add_an_item(@options, edit @holders, slack) { return Turn { chooser, items, slack: none } }
  prove every item in items {
    if slack.needed.has(item) {
      has_at_most((old @options).with_item_at(chooser, [item]), @holders.size)
    }
  } by {
    stuck_matching_is_largest((old @options).with_item_at(chooser, [item]), @holders, slack.needed)
  }

  Turn { chooser, items: items.filter(item => not slack.needed.has(item)), slack }
}

pub fn Scheme.end_turn(edit self, turn: Turn, item: Item) {
  proved require turn.items.has(item), any count: Int { turn.is_open(self, count) }
  claim never panics
  claim turn.is_open(old self, @holders.size)
  claim @options == (old @options).with_item_at(turn.chooser, [item])

  @options[turn.chooser] = [item]
  if turn.slack is some(slack) {
    hand_over(proof_only(@options), edit @holders, slack.moves, item, turn.chooser)
  }
}

fn find_held(holders: Map<Item, Size>, chooser: Size) -> Item? {
  claim if result is some(item) {
    holders.get(item) == chooser
  } else {
    not is_holder(holders, chooser)
  }

  for item, holder in holders {
    if holder == chooser { return item }
  }

  none
}

// The items that are held, sorted into those that their holders can give up and the rest.
data Slack {
  moves: List<Move>,  // Each leads to an item that has no holder, or that an earlier move leaves.
  needed: Set<Item>,
}

data Move { from: Item, to: Item }

// An item isn't needed if its holder can move to one that isn't, which may free another in turn.
fn find_slack(options: [List<Item>], holders: Map<Item, Size>) -> Slack {
  proved require is_matching(options, holders)
  claim never panics
  claim is_slack(options, holders, result) and is_stuck(options, holders, result.needed)

  var moves = List<Move>(), needed = Set.of(holders.keys())
  loop {
    invariant is_slack(options, holders, Slack { moves, needed })
    decreases needed.size

    count = needed.size
    for from, chooser in holders {
      invariant is_slack(options, holders, Slack { moves, needed })
      invariant needed.size < count
        or (needed.size == count and every item, holder in holders {
          if needed.has(item) and not _rest.has(item) { are_all_needed(options[holder], needed) }
        })

      if not needed.has(from) { continue }
      to = options[chooser].first_where(item => not needed.has(item)) else continue
      moves.push(Move { from, to })
      needed.swap_remove(from)
    }

    if needed.size == count { return Slack { moves, needed } }
  }
}

// Finds an item for one more chooser, if that can be done.
fn add_an_item(options: [List<Item>], edit holders: Map<Item, Size>, slack: Slack) -> Bool {
  proved require is_matching(options, holders), is_slack(options, holders, slack)
  claim never panics
  claim if result {
    is_matching(options, holders) and holders.size == (old holders).size + 1
  } else {
    identical(holders, old holders) and every chooser, items in options {
      is_holder(holders, chooser) or are_all_needed(items, slack.needed)
    }
  }

  supplied = Set.of(holders.values())
  for chooser, items in options {
    if supplied.has(chooser) { continue }
    spare = items.first_where(item => not slack.needed.has(item)) else continue
    hand_over(proof_only(options), edit holders, slack.moves, spare, chooser)
    return true
  }

  false
}

// Gives a chooser an item that isn't needed. Any holder moves to another item, and so on.
fn hand_over(
  options: ProofOnly<List<List<Item>>>,
  edit holders: Map<Item, Size>,
  moves: [Move],
  item: Item,
  chooser: Size,
) {
  proved require can_hand_over(options, holders, moves, moves.size, item, chooser)
  claim never panics
  claim is_matching(options, holders) and holders.size == (old holders).size + 1

  var wanted = item, mover = chooser
  for left, move in reverse moves {
    invariant can_hand_over(options, holders, moves, left, wanted, mover)
    invariant holders.size == (old holders).size

    if move.from != wanted { continue }
    mover = replace(edit holders[wanted], mover)
    wanted = move.to
  }

  holders[wanted] = mover
}
