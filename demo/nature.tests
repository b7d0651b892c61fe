import random
import verses { LineForm }

test "the demo's words can fill a sonnet, with a key for each label" (seed: Int) {
  var rng = random.new(seed)
  sonnet = "ABABCDCDEFEFGG".char_list().map(label => LineForm("x/x/x/x/", "{label}"))
  verse = verses.compose(vocabulary(), sonnet, () => rng.float())
  expect Set.of(verse.map(line => line.words[line.words.size - 1].rhyme_key)).size == 7
}
