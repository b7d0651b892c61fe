// Examples of how the lines with labels keep off the end words that are taken.

import verses { FixedWord, Wish }
import /src/samples { form_of, vocabulary_of }
import ../support/calls { composed, found, tally }
import ../support/lyrics { keep, two_rhymes }

const four_words = "day:/:ay way:/:ay night:/:ight light:/:ight"

test "a label leaves an earlier or later line its fixed, typed or kept end word" {
  (lines, index, expected) = each(
    ("/ /:B /:B", 0, "night, day, way; night, way, day"),
    ("/:B /:B /", 2, "day, way, night; way, day, night"),
  )
  var form = form_of(lines), wishes = List.filled(3, Wish.open)
  wishes[index] = each(Wish.open, Wish.typed("night"), keep("night"))
  if wishes[index] is :open {
    form[index].fixed.push(FixedWord { text: "night", place: :last })
  }

  expect tally(vocabulary_of(four_words), form, wishes).keys().sorted().join("; ") == expected
}

test "a label may still have the key of a taken word" {
  expect found(vocabulary_of("{four_words} bright:/:ight"), "/ /:B /:B", [
    :typed("night"),
    :open,
    :open,
  ]) == ["night, bright, light", "night, day, way", "night, light, bright", "night, way, day"]
}

test "a label takes a taken word sooner than leave the verse unwritten" {
  expect found(vocabulary_of("night:/:ight light:/:ight"), "/ /:B /:B", [
    :typed("night"),
    :open,
    :open,
  ]) == ["night, light, night", "night, night, light"]
}

test "a label's typed line may end in a taken word, and its open line still gives way" {
  vocabulary = vocabulary_of("{four_words} bright:/:ight white:/:ight")
  wishes: List<Wish> = [:typed("night"), :typed("light"), :typed("night"), :open]
  expect found(vocabulary, "/ / /:B /:B", wishes)
    == ["night, light, night, bright", "night, light, night, white"]
}

test "a label takes a taken word sooner than cost the verse a sound" {
  vocabulary = vocabulary_of("{four_words} away:x/:ay today:x/:ay")
  wishes = [Wish.typed("night")] + List.filled(4, Wish.open)
  expect found(vocabulary, "/ /:A /:A x/:B x/:B", wishes) == [
    "night, light, night, away, today",
    "night, light, night, today, away",
    "night, night, light, away, today",
    "night, night, light, today, away",
  ]
}

test "labels that share a key use different words" {
  verses_found =
    found(vocabulary_of("night:/:ight light:/:ight bright:/:ight white:/:ight"), "/:A /:A /:B /:B")
  expect verses_found.size == 24
  expect verses_found.all(verse => Set.of(verse.split_text(", ").list()).size == 4)
}

test "a ballad labeled ABCB ends its lines in four different words" {
  expect found(vocabulary_of("night:/:ight light:/:ight bright:/:ight love:/"), "/:A /:B /:C /:B")
    == [
      "love, bright, light, night",
      "love, bright, night, light",
      "love, light, bright, night",
      "love, light, night, bright",
      "love, night, bright, light",
      "love, night, light, bright",
    ]
}

test "lines with labels come out as they would alone, if the others have a choice" (seed: Int) {
  verse = composed(two_rhymes(), form_of("/ /:A / /:B /:B"), seed)
  expect [verse[1], verse[3], verse[4]] == composed(two_rhymes(), form_of("/:A /:B /:B"), seed)
}

test "a line with a label leaves one with none its fixed last word" {
  var form = form_of("/ /:A")
  form[0].fixed.push(FixedWord { text: "night", place: :last })
  expect tally(vocabulary_of("day:/ night:/"), form).keys() == ["night, day"]
}

test "a label ignores taken words for all of its lines if rhyme forces one of them onto one" {
  (more, last_words) = each((" away:x/:ay", "bright light night"), ("", "bright light"))
  vocabulary = vocabulary_of("night:/:ight light:/:ight bright:/:ight tonight:x/:ight{more}")
  expect found(vocabulary, "x/ / x/:B /:B", [:typed("tonight"), :typed("night"), :open, :open])
    == last_words.words().map(word => "tonight, night, tonight, {word}")
}

test "a label may use up the words of a line that could have ended in several" {
  vocabulary = vocabulary_of("night:/:ight light:/:ight day:x:ay way:x:ay")
  expect found(vocabulary, "/ ?:B ?:B") == [
    "light, day, way",
    "light, light, night",
    "light, night, light",
    "light, way, day",
    "night, day, way",
    "night, light, night",
    "night, night, light",
    "night, way, day",
  ]
}
