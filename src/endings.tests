import ./forms { LineForm }
import ./reaching { reachable_endings }
import ./samples { vocabulary_of, word_of }

fn shore() -> Vocabulary {
  vocabulary_of(
    "the:x sea:/:ee tree:/:ee free:/:ee sky:/:y high:/:y fire:/:ire fire:/x:ire",
    "the>sea the>sky the>fire sea>free",
  )
}

fn endings_of(texts: Str) -> Endings { shore().words.map(word => texts.words().has(word.text)) }

test "an ending is reachable if a whole line leads to it" {
  expect reachable_endings(shore(), LineForm("x//")) == endings_of("free")
  expect reachable_endings(shore(), LineForm("xx")) == endings_of("")
}

test "an ending isn't reachable if only the avoided line leads to it" {
  expect reachable_endings(shore(), LineForm("x/"), "the sea")
    == shore().words.map(word => word.text == "sky" or word == word_of("fire:/:ire"))

  // These begin as a line does, but stop sooner or go on.
  expect reachable_endings(shore(), LineForm("x//"), each("the sea", "the sea free sky"))
    == endings_of("free")
}

test "a line leaves a later line its only rhyme" {
  available = endings_of("the sea tree free sky high fire")
  expect spare_endings(shore(), available, [endings_of("sea")]) == endings_of("tree free")
  expect spare_endings(shore(), available, [endings_of("sea tree"), endings_of("sea")])
    == endings_of("free")
}

test "a word that's already taken is no use to a later line" {
  expect spare_endings(shore(), endings_of("tree free"), [endings_of("sea tree")])
    == endings_of("free")
}

test "lines can rhyme only by different words with one key" {
  expect can_rhyme(shore(), [endings_of("sea sky"), endings_of("high")])
  alike = endings_of(each("sea sky", "fire", "the"))
  expect not can_rhyme(shore(), [alike, alike])
}
