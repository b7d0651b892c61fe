// Examples of how labels get different rhyme sounds.

import verses { FixedWord, Line }
import /src/samples { form_of, vocabulary_of }
import ../support/calls { composed, found, texts }
import ../support/lyrics { two_rhymes }

test "labels get different keys if there are enough, and otherwise share" (seed: Int) {
  form = form_of("/:A /:B /:A /:B")
  expect texts(composed(two_rhymes(), form, seed)).sorted() == ["high", "sea", "sky", "tree"]
  expect texts(composed(vocabulary_of("sea:/:ee tree:/:ee"), form, seed)).sorted()
    == ["sea", "sea", "tree", "tree"]
}

const nights_and_days = "night:/:ight light:/:ight day:/:ay way:/:ay away:x/:ay today:x/:ay"

fn keys(verse: [Line]) -> Text {
  verse.map(line => line.words[line.words.size - 1].rhyme_key else "none").join(" ")
}

test "a label leaves a later label its only key, and each pair comes in both orders" {
  vocabulary = vocabulary_of(nights_and_days)
  form = form_of("/:A x/:B /:A x/:B")
  verses_found = List.filled_by(200, seed => texts(composed(vocabulary, form, seed)).join(" "))
  expect Set.of(verses_found).keys().sorted() == [
    "light away night today",
    "light today night away",
    "night away light today",
    "night today light away",
  ]
}

test "a label leaves a key for one that needs it because of a third" (seed: Int) {
  vocabulary = vocabulary_of(
    "{nights_and_days} again:x/:ain remain:x/:ain entertain:xx/:ain ascertain:xx/:ain"
  )
  expect keys(composed(vocabulary, form_of("/:A x/:B xx/:C /:A x/:B xx/:C"), seed))
    == "ight ay ain ight ay ain"
}

test "where two labels have to share a key, a third still keeps apart" (seed: Int) {
  form = form_of("/:A x/:B x/:C /:A x/:B x/:C")
  expect keys(composed(vocabulary_of(nights_and_days), form, seed)) == "ight ay ay ight ay ay"
}

test "a line that's alone with its label can keep apart by having no key" (seed: Int) {
  vocabulary = vocabulary_of("day:/:ay love:/ away:x/:ay")
  expect texts(composed(vocabulary, form_of("/:A x/:B"), seed)) == ["love", "away"]
}

test "the weights choose among the keys that keep labels apart" {
  vocabulary = vocabulary_of(
    "the:x night:/:ight light:/:ight rain:/:ain train:/:ain day:/:ay way:/:ay"
      + " underway:xx/:ay disobey:xx/:ay",
    "the>night*3 the>light*3 the>rain the>train the>day*100 the>way*100",
  )
  var counts = Map<Text, Int>()
  for n in 0..80 {
    verse =
      verses.compose(vocabulary, form_of("x/:A xx/:B x/:A xx/:B"), () => (F64(n) + 0.5) / 80.0)
    counts.increment(keys(verse))
  }

  expect counts == Map.of_pairs([("ight ay ight ay", 60), ("ain ay ain ay", 20)])
}

test "a fixed last word sets the rhyme for an earlier line, and keeps its key from other labels" (
  seed: Int,
) {
  var form = form_of("/:A /:B /:A /:B")
  form[3].fixed.push(FixedWord { text: "sky", place: :last })
  verse = texts(composed(two_rhymes(), form, seed))
  expect verse == ["sea", "high", "tree", "sky"] or verse == ["tree", "high", "sea", "sky"]
}

test "labels only share a word with no key if there's no other" {
  expect found(vocabulary_of("love:/ heart:/"), "/:A /:B") == ["heart, love", "love, heart"]
  expect found(vocabulary_of("love:/"), "/:A /:B") == ["love, love"]
}

test "a word with no key is one sound, however it's said" {
  expect found(vocabulary_of("fire:/ fire:/x night:/:ight light:/:ight"), "/x:A /:B /:C")
    == ["fire, light, night", "fire, night, light"]
}

test "a word with no key isn't the sound of a key that's spelled the same" {
  vocabulary = vocabulary_of("ay:/ day:/:ay away:x/:ay today:x/:ay")
  expect found(vocabulary, "/:A x/:B") == ["ay, away", "ay, today"]
}

test "a word that's listed both with a key and without has two sounds" {
  expect found(vocabulary_of("love:/:uv love:/ dove:/:uv"), "/:A /:B")
    == ["dove, love", "love, dove", "love, love"]
}

test "a label takes a taken word with no key sooner than share an earlier label's rhyme" {
  expect found(vocabulary_of("night:/:ight light:/:ight love:/ love:x"), "/:A /:B x:C")
    == ["light, love, love", "night, love, love"]
}
