// Rhyming lines need different last words, which is a matching between lines and words.

part proofs/matching

// Each line has a different word, from its own options.
pub spec fn is_assignment(options: [Set<Text>], words: [Text]) -> Bool {
  words.size == options.size
    and (every line, word in words { options[line].has(word) })
    and are_different(words)
}

pub spec fn are_different(words: [Text]) -> Bool {
  every i in 0..words.size {
    every j in 0..words.size { i == j or words[i] != words[j] }
  }
}

pub spec fn can_assign(options: [Set<Text>]) -> Bool {
  any words: [Text] { is_assignment(options, words) }
}

pub spec fn can_do_without(options: [Set<Text>], word: Text) -> Bool {
  any words: [Text] { is_assignment(options, words) and not words.has(word) }
}

// Each line has to get a different word from its own options. Returns the words that are used by
// every way of doing that, or none if there's no way.
pub fn needed_words(options: [Set<Text>]) -> Set<Text>? {
  claim (result is not none) == can_assign(options)
  claim if result is some(needed) {
    every word: Text { needed.has(word) == not can_do_without(options, word) }
  }

  assigned = try assign(options)
  slack = find_slack(options, assigned, wanted: Set())
  prove every word: Text {
    if slack.needed.has(word) { not can_do_without(options, word) }
  } by {
    stuck_word_is_needed(options, assigned, slack.needed, word)
  }

  slack.needed
}

// Returns a different word for each line, if that can be done.
fn assign(options: [Set<Text>]) -> List<Text>? {
  claim if result is some(words) { is_assignment(options, words) } else { not can_assign(options) }

  // If the lines with the fewest options go first, they seldom have to make room.
  var order = List.filled_by(options.size, line => line)
  order.sort_by_int(line => options[line].size)
  prove every line in 0..options.size { order.has(line) }

  sorted = order.map(line => options[line])
  words = assign_in_order(sorted) else {
    prove every all: [Text] { not is_assignment(options, all) } by {
      prove if is_assignment(options, all) { is_assignment(sorted, order.map(line => all[line])) }
    }

    return none
  }

  List.filled_by(options.size, line => words[order.find(line) else panic("every line is listed")])
}

fn assign_in_order(options: [Set<Text>]) -> List<Text>? {
  claim if result is some(words) { is_assignment(options, words) } else { not can_assign(options) }

  var assigned = List<Text>(), taken = Set<Text>()
  for line, words in options {
    invariant is_assignment(options[..line], assigned)
    invariant every word: Text { taken.has(word) == assigned.has(word) }

    if find_outside(words, taken) is some(word) {
      assigned.push(word)
      taken.add(word)
      continue
    }

    // The earlier lines have all of this one's options, so they have to make room.
    slack = find_slack(options[..line], assigned, wanted: words)
    word = find_outside(words, slack.needed) else {
      prove every all: [Text] { not is_assignment(options, all) } by {
        if is_assignment(options, all) {
          stuck_word_is_needed(options[..line], assigned, slack.needed, all[line])
          prove is_assignment(options[..line], all[..line])
        }
      }

      return none
    }

    assigned = slack.ways[word]
    assigned.push(word)
    taken = Set.of(assigned)
  }

  assigned
}

// The words of an assignment, sorted into those that it can give up and the rest.
data Slack {
  ways: Map<Text, List<Text>>,  // For each word that can be given up, an assignment without it.
  needed: Set<Text>,
}

// A word isn't needed if its line can move to one that isn't, which may free another in turn. Stops
// early if one of the `wanted` words is freed.
fn find_slack(options: [Set<Text>], assigned: [Text], wanted: Set<Text>) -> Slack {
  proved require is_assignment(options, assigned)
  claim is_slack(options, assigned, result.ways, result.needed)
  claim is_stuck(options, assigned, result.needed, options.size)
    or any word in wanted { not result.needed.has(word) }

  var ways = Map<Text, List<Text>>(), needed = Set.of(assigned)
  loop {
    invariant is_slack(options, assigned, ways, needed)
    decreases needed.size

    count = needed.size
    for line, word in assigned {
      invariant is_slack(options, assigned, ways, needed)
      invariant needed.size < count
        or (needed.size == count and is_stuck(options, assigned, needed, line))

      if not needed.has(word) { continue }
      spare = find_outside(options[line], needed) else continue
      var way: List<Text> = if ways.get(spare) is some(known) { known } else { assigned }
      prove is_way_around(options, assigned, needed, spare, way)
      way[line] = spare
      needed.swap_remove(word)
      prove is_way_around(options, assigned, needed, word, way)
      ways[word] = way
      if wanted.has(word) { return Slack { ways, needed } }
    }

    if needed.size == count { return Slack { ways, needed } }
  }
}

fn find_outside(words: Set<Text>, others: Set<Text>) -> Text? {
  claim if result is some(word) {
    words.has(word) and not others.has(word)
  } else {
    every word in words { others.has(word) }
  }

  for word in words {
    if not others.has(word) { return word }
  }

  none
}
