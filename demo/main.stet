// Writes a ballad stanza, redoes one of its lines, and shows a haiku and a refusal. Give it a
// number to get other verses.

import random
import verses { FixedWord, LineForm }
import ./nature

fn main() -> u8 {
  seed = read_seed() else {
    Log.line("give one whole number as a seed, or nothing")
    return 2
  }

  var rng = random.new(seed)
  vocabulary = nature.vocabulary()
  ballad = [
    LineForm("x/x/x/x/", rhyme: "A", fixed: [FixedWord { text: "moon", place: :starts_at(3) }]),
    LineForm("x/x/x/", rhyme: "B"),
    LineForm("x/x/x/x/", rhyme: "A"),
    LineForm("x/x/x/", rhyme: "B"),
  ]

  stanza = verses.compose(vocabulary, ballad, () => rng.float())
  Console.print("A ballad stanza:")
  for line in stanza { Console.print(line.marked()) }

  Console.print("\nWith its third line redone:")
  for line in verses.redo(vocabulary, ballad, stanza, 2, () => rng.float()) {
    Console.print("{line}")
  }

  Console.print("\nA haiku, which only counts syllables:")
  haiku = [5, 7, 5].map(count => LineForm("?".repeat(count)))
  for line in verses.compose(vocabulary, haiku, () => rng.float()) { Console.print("{line}") }

  Console.print("\nA form that these words can't fill:")
  _ = verses.compose(
    vocabulary,
    [LineForm("x/x/"), LineForm("xxxx")],
    () => rng.float(),
  ) catch error {
    Console.print("{error}")
  }

  0
}

fn read_seed() -> Int? {
  match Env.args() {
    [] => 1
    [argument] => argument.to_int()
    else => none
  }
}
