// Compares the odds of a line's first two words with those that the model's lines call for.

import random
import verses { Line, LineForm, Link, Vocabulary }
import ../model/lines { World }
import ../support/worlds { world_of }

// Writes the world's first line by itself, with these numbers for its first two words.
fn line_for(world: World, is_redo: Bool, first: F64, second: F64) -> Line {
  vocabulary = Vocabulary(world.words, world.links)
  form = [LineForm { ..world.form[0], rhyme: none }]
  var numbers: List<F64> = [second, first]
  if is_redo {
    verses.redo(vocabulary, form, [Line { words: [] }], 0, () => numbers.pop() else 0.5)[0]
  } else {
    verses.compose(vocabulary, form, () => numbers.pop() else 0.5)[0]
  }
}

// Evenly spread numbers, so that a choice with whole weights that add up to `count` is exact.
fn spread(count: Int) -> List<F64> { List.filled_by(count, n => (F64(n) + 0.5) / F64(count)) }

test "first words are equally likely, and a second follows the weights of the links that fit" {
  is_redo = each(false, true)
  var choice_count = 0
  for seed in 0..400 {
    var rng = random.new(seed)
    drawn = world_of(:small, edit rng)
    weights = drawn.links.map(_ => rng.between(1, 3))
    links = List.filled_by(weights.size, n => Link { ..drawn.links[n], weight: F64(weights[n]) })
    world = World { ..drawn, links }
    lines = world.lines_for(0)

    openers = Set.of(lines.map(line => line.words[0].text)).keys()
    firsts = spread(openers.size).map(first => line_for(world, is_redo, first, 0.5).words[0].text)
    expect firsts.sorted() == openers.sorted()
    if lines.is_empty() { continue }

    start = line_for(world, is_redo, 0.0, 0.5).words[0]
    seconds =
      lines.filter(line => line.words[0] == start).filter_map(line => line.words.get(1)?.text)
    var expected = List<Text>()
    for n, link in links {
      if link.from == start.text and seconds.has(link.to) { expected.grow_by(weights[n], link.to) }
    }

    found = spread(expected.size).map(second => line_for(world, is_redo, 0.0, second).words[1].text)
    expect found.sorted() == expected.sorted()
    if Set.of(expected).size > 1 { choice_count += 1 }
  }

  expect choice_count > 50
}
