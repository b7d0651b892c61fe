// Why the search for spare words finds them all, and no others.

part of matching

spec fn is_slack(
  options: [Set<Text>],
  assigned: [Text],
  ways: Map<Text, List<Text>>,
  needed: Set<Text>,
) -> Bool {
  (every word: Text { assigned.has(word) == (needed.has(word) or ways.has(word)) })
    and every word, way in ways { is_way_around(options, assigned, needed, word, way) }
}

// An assignment that doesn't use `word`, and moves no line whose word is still thought needed.
spec fn is_way_around(
  options: [Set<Text>],
  assigned: [Text],
  needed: Set<Text>,
  word: Text,
  way: [Text],
) -> Bool {
  is_assignment(options, way)
    and way.size == assigned.size
    and (every other in way { other != word })
    and every line, own in assigned {
      if needed.has(own) { way[line] == own }
    }
}

// Of the first `count` lines, those with a needed word can only move to other needed words.
spec fn is_stuck(options: [Set<Text>], assigned: [Text], needed: Set<Text>, count: Int) -> Bool {
  count <= options.size and count <= assigned.size and every line in 0..count {
    if needed.has(assigned[line]) {
      every word in options[line] { needed.has(word) }
    }
  }
}

// The stuck lines have only as many words as there are of them, so they always use them all.
proof fn stuck_word_is_needed(
  options: [Set<Text>],
  assigned: [Text],
  needed: Set<Text>,
  word: Text,
) {
  require is_assignment(options, assigned), is_stuck(options, assigned, needed, options.size)
  require needed.has(word), every each in needed { assigned.has(each) }
  claim not can_do_without(options, word)

  prove every words: [Text] {
    if is_assignment(options, words) { words.has(word) }
  } by {
    stuck = range_list(0, options.size).filter(line => needed.has(assigned[line]))
    held = stuck.map(line => assigned[line])
    used = stuck.map(line => words[line])
    prove every each in used { needed.has(each) }
    prove every line, own in assigned {
      if needed.has(own) { stuck.has(line) and held.has(own) }
    }

    prove every each in needed { held.has(each) }
    prove every each in used { held.has(each) }
    pigeonhole(used, each => each, held)
    prove held.has(word)
  }
}
