// Pins the answers for forms in which every line has a label, which the rule on end words mustn't
// change.

import codec
import random
import sha256 { Sha256 }
import verses { Line, Vocabulary, Wish }
import ./model { Kind, one_of, text_of, world_of }

// Composes, finishes and redoes in one world. A call that drew more numbers, or fewer, would change
// the next one's answer too.
fn answers(kind: Kind, edit rng: random.Rng) -> List<Text> {
  var world = world_of(kind, edit rng)
  for edit line in world.form { line.rhyme = line.rhyme else "extra" }

  vocabulary = Vocabulary(world.words, world.links)
  verse = verses.compose(vocabulary, world.form, () => rng.float()) catch error {
    return ["{error}"]
  }

  wishes = verse.map(line => one_of(edit rng, [
    Wish.open,
    :keep(line),
    :typed(text_of(line)),
    :replace(line),
  ]))
  var found: List<Text> = [shown(verse)]
  found.push(shown(verses.finish(vocabulary, world.form, wishes, () => rng.float())) catch e {
    "{e}"
  })

  for index in 0..verse.size {
    found.push(shown(verses.redo(vocabulary, world.form, verse, index, () => rng.float())) catch e {
      "{e}"
    })
  }

  found
}

fn shown(verse: [Line]) -> Text {
  verse
    .flat_map(line => line.words)
    .map(word => "{word.text}:{word.pattern()}:{word.rhyme_key else ""}")
    .join(" ")
}

test "if every line has a label, the same numbers give the answers that they always have" {
  var hash = Sha256()
  for kind in Kind.all {
    for seed in 0..1000 {
      var rng = random.new(seed)
      hash.add(answers(kind, edit rng).join("\n"))
    }
  }

  expect codec.hex(hash.digest())
    == "b4e76abc070e0850dc72ad96bd5db28190b370ef5a677769900591560519efd1"
}
