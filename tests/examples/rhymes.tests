// Examples of which lines have to rhyme, and of which words do.

import verses { LineError, LineForm, Vocabulary, Word }
import /src/samples { form_of, vocabulary_of }
import ../support/calls { compose_refusal, composed, texts }

test "rhyming lines end in different words with one key" (seed: Int) {
  vocabulary = vocabulary_of("sea:/:ee tree:/:ee moon:/:oon hush:/")
  expect texts(composed(vocabulary, form_of("/:A /:A"), seed)).sorted() == ["sea", "tree"]
}

test "a line doesn't take the only word that a later line can end in" (seed: Int) {
  vocabulary =
    vocabulary_of("the:x tall:/ sea:/:ee tree:/:ee free:/:ee", "the>sea the>tree tall>tree")
  expect texts(composed(vocabulary, form_of("/:A x/:A //:A"), seed))
    == ["free", "the sea", "tall tree"]
}

test "a word doesn't rhyme with itself, however it's said" {
  vocabulary = vocabulary_of("fire:/:ire fire:/x:ire")
  expect composed(vocabulary, form_of("/:A /x:A")) fails LineError { index: 1, reason: :no_rhyme }
}

test "texts that differ at all are different words, and rhyme" (seed: Int) {
  other = each("Night", "at night")
  vocabulary = Vocabulary([Word("night", "/", "ight"), Word(other, "/", "ight")], [])
  expect texts(composed(vocabulary, form_of("/:A /:A"), seed)).sorted() == [other, "night"]
}

test "a word with two keys rhymes by one of them at a time" {
  vocabulary = vocabulary_of("tear:/:ear tear:/:air near:/:ear fair:/:air")
  expect composed(vocabulary, form_of("/:A /:A /:A")) fails LineError {
    index: 2,
    reason: :no_rhyme,
  }
}

test "words with no key don't rhyme, but can end a line that has no partner" {
  vocabulary = vocabulary_of("month:/ wolf:/")
  expect composed(vocabulary, form_of("/:A /:A")) fails LineError { index: 0, reason: :no_rhyme }
  expect composed(vocabulary, form_of("/:A /:B /")).size == 3
}

test "lines with a blank label needn't rhyme" (seed: Int) {
  vocabulary = vocabulary_of("day:/:ay night:/:ight")
  blank = LineForm("/", each("", " "))
  expect composed(vocabulary, [blank, blank], seed) == composed(vocabulary, form_of("/ /"), seed)
  expect compose_refusal(vocabulary, form_of("/:A /:A"))
    == LineError { index: 1, reason: :no_rhyme }
}

test "a label with stray white space rhymes with the same label without" (seed: Int) {
  form = [LineForm("/", "A"), LineForm("/", each("A\r", "A ", " A"))]
  vocabulary = vocabulary_of("day:/:ay way:/:ay night:/:ight light:/:ight")
  expect composed(vocabulary, form, seed) == composed(vocabulary, form_of("/:A /:A"), seed)
  expect compose_refusal(vocabulary_of("day:/:ay night:/:ight"), form)
    == LineError { index: 1, reason: :no_rhyme }
}

test "labels that differ in case needn't rhyme" {
  expect compose_refusal(vocabulary_of("day:/:ay night:/:ight"), form_of("/:A /:a")) is none
}

test "the line that's named is the one where the rhymes run out" {
  vocabulary = vocabulary_of("sea:/:ee tree:/:ee")
  expect composed(vocabulary, form_of("/:A / /:A /:A /:A")) fails LineError {
    index: 3,
    reason: :no_rhyme,
  }
}
