// Compares `compose` with the model.

import random
import verses { Line, Vocabulary }
import ../model/lines { World }
import ../model/refusals { is_at_fault }
import ../support/worlds { Kind, one_of, world_of }

test "a verse is written exactly when the model finds one, and is one that the model accepts" {
  set_time_limit(120s)
  kind = each(Kind.all)
  var outcomes = Map<Text, Int>()
  for seed in 0..4000 {
    var rng = random.new(seed)
    world = world_of(kind, edit rng)
    vocabulary = Vocabulary(world.words, world.links)
    verse = verses.compose(vocabulary, world.form, () => rng.float()) catch error {
      expect is_at_fault(world, error)
      outcomes.increment(if error.reason is :no_rhyme { "unrhymed" } else { "unfilled" })
      continue
    }

    expect world.accepts(verse)
    outcomes.increment("written")
  }

  expect outcomes.size == 3 and outcomes.all((_, count) => count > 400)
}

fn verse_for(world: World, seed: Int) -> List<Line>? {
  var rng = random.new(seed)
  vocabulary = Vocabulary(world.words, world.links)
  verses.compose(vocabulary, world.form, () => rng.float()) catch _ { return none }
}

test "listing words again changes no verse" {
  kind = each(Kind.all)
  for seed in 0..300 {
    var rng = random.new(seed)
    world = world_of(kind, edit rng)
    repeats = List.filled_by(10, _ => one_of(edit rng, world.words))
    expect verse_for(World { ..world, words: world.words + repeats }, seed)
      == verse_for(world, seed)
  }
}
