// Rhyming lines need different last words, which is a matching between lines and words.

import graph

// Each line has to get a different word from its own options. Returns the words that are used by
// every way of doing that, or none if there's no way.
pub fn needed_words(options: [Set<Text>]) -> Set<Text>? {
  // A line with more options than there are lines has one to spare whatever the others take.
  scarce = options.filter(words => words.size <= options.size)
  assigned = try assign(scarce)

  // A word isn't needed if its line can move to one that isn't, which may free another in turn.
  var needed = Set.of(assigned)
  for _ in 0..scarce.size {
    count = needed.size
    for line, words in scarce {
      if not needed.has_all(words) { _ = needed.swap_remove(assigned[line]) }
    }

    if needed.size == count { break }
  }

  needed
}

// Returns a different word for each line, if that can be done.
fn assign(options: [Set<Text>]) -> List<Text>? {
  // The graph's first nodes are the lines, and the rest are the words.
  var nodes = Map<Text, Int>(), edges = List<(Int, Int)>()
  for line, words in options {
    for word in words {
      edges.push((line, nodes.get_or_insert(word, options.size + nodes.size)))
    }
  }

  network = graph.Network.undirected(options.size + nodes.size, edges)
    else panic("every edge joins two of the nodes")
  mates = network.maximum_matching()
  words = nodes.keys()
  var assigned = List<Text>()
  for mate in mates[..options.size] { assigned.push(words[Int(try mate) - options.size]) }
  assigned
}
