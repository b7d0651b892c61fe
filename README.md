# verses
This Stet package writes lines that scan and rhyme, for songwriting aids, word games and placeholder lyrics. You give it your words, links that say which word may follow which, a form and some random numbers. It plans ahead, so you get a verse whenever one fits. If none does, it names the line at fault.

## Writing a verse
Add the package to your program with `stet add DIR lyrics/verses`, where DIR is this folder. Your first `stet prove` or `stet release` proves part of it again, which takes about a minute. Then call `compose`:

```stet
import lyrics/verses { FixedWord, LineForm, Link, Vocabulary, Word }
import random

fn main() {
  // In a pattern, `/` is a stressed syllable and `x` is an unstressed one.
  words = [
    Word("the", "x", can_end_line: false),
    Word("silver", "/x"),
    Word("quiet", "/x"),
    Word("night", "/", rhyme_key: "ight"),
    Word("light", "/", rhyme_key: "ight"),
  ]
  links = [
    Link { from: "the", to: "silver", weight: 3.0 },
    Link { from: "the", to: "quiet" },
    Link { from: "silver", to: "light" },
    Link { from: "quiet", to: "light" },
    Link { from: "quiet", to: "night" },
  ]
  vocabulary = Vocabulary(words, links)
  form = [
    LineForm("x/x/", rhyme: "A"),
    LineForm("x/x/", rhyme: "A", fixed: [FixedWord { text: "night", place: :last }]),
  ]

  var rng = random.new(7)
  verse = verses.compose(vocabulary, form, () => rng.float())
  for line in verse { Console.print(line.marked()) }
}
```
```text
x   /x     /
the silver light
x   /x    /
the quiet night
```

| Input | What it says |
|-|-|
| `Word(text, pattern, rhyme_key)` | This is one way to say a word, so list "fire" once as `/` and once as `/x`. Different words rhyme if they have the same key, and a word with no key rhymes with nothing. `can_start_line: false` and `can_end_line: false` keep it from those places. |
| `Link { from, to, weight }` | `to` may follow `from` within a line. Of the links that the rules leave open, each is taken in proportion to its weight, which is 1 unless you give one. |
| `Vocabulary(words, links)` | This checks and indexes the words and links. Make it once, for any number of verses. |
| `LineForm(pattern, rhyme, fixed)` | This is one line of the form. Its pattern may also have `?` for either stress, so `?????` is any five syllables. `rhyme` is an optional *label*, and lines with the same label rhyme. |
| `FixedWord { text, place }` | This word of the vocabulary has to come `:last`, or begin at a syllable, as in `:starts_at(0)`. It has to scan and be linked like any other. |
| `draw` | This last argument returns a random number that's at least 0 and less than 1, and any other is a panic. It's called once for each word that's written, and the same numbers give the same verse. |

You get a list of `Line`s. Each has its `words`, and the methods `text()`, `texts()`, `stresses()` and `marked()`. If there's no verse, the call fails with a `LineError { index, reason }`, which prints as a sentence. Lines and syllables count from 0, but that sentence counts lines from 1.

demo/ is a larger program, with a ballad stanza and a haiku. Build it with `stet build demo/main.stet -o tmp/demo`, and run `tmp/demo`, or `tmp/demo 3` for another seed.

## Redoing a line
`redo` returns a verse in which one line reads differently, and the rest are kept as they were. You may change that line's form first, for example to fix a word.

```stet
import lyrics/verses { LineForm, Vocabulary, Word }
import random

fn main() {
  words = ["night", "light", "bright"].map(text => Word(text, "/", "ight"))
  vocabulary = Vocabulary(words, [])
  form = List.filled(2, LineForm("/", rhyme: "A"))
  var rng = random.new(7)
  verse = verses.compose(vocabulary, form, () => rng.float())
  Console.print("{verse[0]}, {verse[1]}")

  redone = verses.redo(vocabulary, form, verse, 0, () => rng.float())
  Console.print("{redone[0]}, {redone[1]}")
}
```
```text
bright, night
light, night
```

## Finishing a verse
If you already have a line or two, `finish` writes the rest around them. It takes a `Wish` for each line of the form, and with every line open it gives just what `compose` does.

| Wish | What it asks |
|-|-|
| `:open` | The line may be any that fits. |
| `:keep(line)` | The line comes back exactly as it is, pronunciations included, and draws no numbers. |
| `:typed(text)` | The line prints as that text, once white space is trimmed from its ends. Blank text means `:open`. |
| `:replace(line)` | The line reads differently from that one, which needn't fit the form or the vocabulary. |

```stet
import lyrics/verses { LineForm, Link, Vocabulary, Word }
import random

fn main() {
  var words: List<Word> = [Word("the", "x"), Word("quiet", "/x")]
  var links: List<Link> = [Link { from: "the", to: "quiet" }]
  for (text, key) in [("night", "ight"), ("light", "ight"), ("day", "ay"), ("way", "ay")] {
    words.push(Word(text, "/", key))
    links.push(Link { from: "quiet", to: text })
  }

  vocabulary = Vocabulary(words, links)
  form = List.filled(2, LineForm("x/x/", rhyme: "A"))
  var rng = random.new(7)

  // The typed line sets the rhyme for the one before it.
  first = verses.finish(vocabulary, form, [:open, :typed("the quiet night")], () => rng.float())
  Console.print("{first[0]}, {first[1]}")

  // Replacing both lines lets the couplet move to another rhyme.
  next =
    verses.finish(vocabulary, form, [:replace(first[0]), :replace(first[1])], () => rng.float())
  Console.print("{next[0]}, {next[1]}")

  _ = verses.finish(
    vocabulary,
    form,
    [:keep(next[0]), :typed("the gray day")],
    () => rng.float(),
  ) catch error {
    Console.print("{error}")
  }
}
```
```text
the quiet light, the quiet night
the quiet day, the quiet way
line 2 can't be divided into the vocabulary's words, at "gray day"
```

Kept and typed lines obey the same rules as any other. The package divides a typed line into your words, and says each, in a way that suits the rest of the verse. If several ways would do, the weights and the numbers decide.

**Leave the labels off a refrain's repeats.** Lines with one label have to end in different words, so a line can't rhyme with its own repeat. Label the refrain where it first comes, and type or keep the repeats with no label.

**Once you've corrected a word, type the lines that have it rather than keep them.** A line holds its words as they were, so after you change a word's key or stresses, the line can't be kept, by `finish` or by `redo`. `:typed(line.text())` reads it again with the new word.

## Saving a verse
A `Line` or a `Wish` can be saved as JSON or as bytes, in a list or inside a record of your own. It reads back equal, with each word divided and said as it was. The vocabulary and the form aren't saved with it, and it can be kept for as long as it fits them.

```stet
import bytes
import json
import lyrics/verses { Line, LineForm, Vocabulary, Wish, Word }

fn main() {
  words = [Word("fire", "/", "ire"), Word("fire", "/x", "ire"), Word("at night", "x/")]
  vocabulary = Vocabulary(words, [])
  form = [LineForm("/x"), LineForm("x/")]
  verse = verses.compose(vocabulary, form, () => 0.5)

  // This text can go in a file.
  saved = json.encode(verse)
  draft = json.decode<List<Line>>(saved)
  Console.print(draft[0].marked())

  wishes: List<Wish> = [:keep(draft[0]), :open]
  packed = bytes.encode(wishes)
  unpacked = bytes.try_decode<List<Wish>>(packed) else panic("the bytes are damaged")
  for line in verses.finish(vocabulary, form, unpacked, () => 0.5) { Console.print("{line}") }
}
```
```text
/x
fire
fire
at night
```

## The finer rules
NOTES.md has the smallest ones, such as which line is named if several are at fault.

### Words and labels
Words, keys and labels are compared exactly. So "Night" and "night" are two words, and so are two encodings of "café". Two pronunciations of one text are the same word. A phrase that you list as a word counts as one word, so "at night" and "night" are different end words, and rhyme if you give them one key.

`Vocabulary` counts an exact repeat of a word once. It fails with a `VocabularyError` if a word has no syllables, if a link has an unknown word, or if a weight isn't finite and above 0. It also fails if a word or a key is blank, has white space at either end, or has a tab, a carriage return or a line feed anywhere, so trim yours first.

`LineForm` trims white space from a label's ends, and takes a blank label as none.

### How lines with labels end
Each key that ends a line with a label is one *rhyme sound*. So is each such end word that has no key, however it's said, which lets you label a ballad ABCB.

Labels choose one at a time: first those with a fixed word or a kept or typed line, then those with more lines, and then those that come earlier. When a label chooses, a word is *taken* if a line of an earlier-choosing label ends in it. It's also taken if it's the only word that a line with another label, or with none, can end in, as a fixed last word is.

A label goes by these rules in order, and the weights and the numbers decide the rest:
1. The verse has as many rhyme sounds as it can.
2. The label's sound isn't that of an earlier-choosing label, if it can help it.
3. None of its lines ends in a taken word. That leaves aside its kept and typed lines, and any that can end in only one word. If it has no such choice, it ignores taken words.

So after a line that's typed as "night", a couplet only ends in "night" and "light" if the first two rules leave it nothing else. A label will even take a taken word with no key sooner than share an earlier label's rhyme.

Labels look no further ahead for end words. One may use up all the words of a line that could have ended in several, or take a rhyme that leaves a later label too few. Then an end word is repeated with no error, even if other choices would have avoided that.

### How lines with no label end
These are written after the lines with labels. Each one that's open or replaced ends in a word that no other line of the verse ends in, and they leave each other the words that they need. Only last words matter, so a word may come back inside a line, and the line may happen to rhyme with another.

If the other lines leave too few words, you still get a verse, with as many different end words as they allow. So three lines of `/` with only "day" and "night" use one of them twice, and the weights and the numbers decide which.

### How a redone line ends
Of the lines that read differently, one with a label avoids other labels' sounds if it can. If it can't, it takes one, and the verse may lose a sound. Within that, any redone line ends in a word that no other line ends in, which may be its own old end word. It repeats an end word sooner than be refused.

### Why a line is refused
| Reason | What's wrong with the line at `index` |
|-|-|
| `:no_words_fit` | No chain of linked words can fill it. |
| `:no_rhyme` | It can be filled, but not so that all the lines with its label rhyme. |
| `:no_syllables` | Its pattern is empty. |
| `:unknown_fixed_word(text)` | It has a fixed word that isn't in the vocabulary. |
| `:fixed_word_past_end(text)` | It ends before its fixed word's place. |
| `:no_other_line` | It can't be redone or replaced, since all that fits reads as it does now. |
| `:bad_kept_line` | It was to be kept, but doesn't fit the form or the vocabulary. |
| `:no_such_line` | It's missing from the form, or from `redo`'s verse or `finish`'s wishes. |
| `:unknown_typed_words(rest)` | Its typed text can't be divided into your words. `rest` is what's left after the longest start that's whole words, each followed by one space. |
| `:typed_line_does_not_scan` | No way of dividing and saying its typed text has the line's syllables and stresses. |
| `:typed_line_breaks_rule` | Its typed text scans, but breaks a rule on links, fixed words, starts or ends. |

### Time and memory
A line's time grows with its syllables times the number of words and links, and a link counts once for each pair of its words' pronunciations. With 130,000 words and 2 million links, composing or finishing a sonnet took about 3 seconds, or under 0.1 with every line kept or typed. Redoing a line took about 0.1. Very large forms cost more:
- Time grows with the square of the number of lines. 10,000 couplets from a few words took 3 seconds, and 4,000 lines with no label and as many words took 4.
- It can grow with the square of a redone, replaced or typed line's length. 2,000 syllables that could be read in very many ways took 1.4 seconds.
- It grows with the cube of the number of lines on one rhyme, or worse. With just enough words, 400 took 0.8 seconds and 800 took 9.
- It can grow with the cube of the number of labels that compete for keys, or of lines with no label that compete for end words. 1,000 such couplets took 3 seconds, and 3,000 took 80. 1,000 typed lines that each had a choice of end words, with 1,000 open lines, took 43.
- Memory grows with the lines times the words, and more where each line can end in many of them. 4,000 couplets with 4,000 keys took 190 MB, and 4,000 lines with no label and 8,000 words took 530 MB.

## What's proved
These hold for every vocabulary, form and sequence of random numbers. src/rules.stet and src/refusals.stet have the main definitions.
- Every line that's returned has exactly its form's syllables and stresses, and its fixed words in their places. It has only your words, every neighboring pair is one of your links, and it starts and ends with words that may.
- Lines with the same label end in different words with the same rhyme key.
- `compose` and `finish` give a verse whenever one fits your form and wishes, and it meets every wish.
- No verse that fits has more rhyme sounds than theirs. If one has no sound that two labels share, then theirs has none either.
- Labels choose in the order above, apart from ties, and each follows its three rules, given the lines of those before it.
- The open and replaced lines with no label each get an end word of their own, if the other lines' end words leave enough for all of them. If no line has a label, `compose` gives every line a different end word whenever that can be done.
- If the other lines fit the form and the vocabulary, `redo` gives a line that reads differently whenever one fits, and changes no other. That line ends as "How a redone line ends" says.
- A refusal's reason is true, and it names the line that NOTES.md says to, apart from which label is blamed. A typed line gets the first of its reasons that applies, and the right `rest`.
- None of the three calls panics or runs forever.
- Any list of lines or of wishes that's saved as JSON or as bytes reads back equal.
- `LineForm` trims a label and keeps the rest of it exactly, or takes a blank one as none.
- `Vocabulary` fails in just the cases above. Otherwise it keeps one copy of each of your words as it is, and links just the pairs that you linked.

The proofs start from `Word`s, `Link`s and `LineForm`s, and stop at a line's `words`, apart from comparing its text in `finish` and `redo`. They assume that `draw` always returns, that memory doesn't run out, and that Stet's own library does what it says. That `draw`'s number is in range is checked on every call.

## What's only tested
- Ties in the labels' order go to the earlier label, and the right label is blamed if several can't rhyme.
- A label, or a redone line, can get any end words that the rules leave it.
- If even one line with no label has to repeat an end word, the verse still has as many different ones as the other lines allow. A typed line with no label is divided so as to leave the open lines theirs, though several such lines may miss a way to do that.
- Lines with labels come out as they would with no other lines, if each of those has a choice of end words.
- Choices follow the weights, each call draws as many numbers as it should, and the same numbers give the same verse. With every line open, `finish` agrees with `compose`.
- Patterns are read rightly, lines, marks and errors print rightly, and `Vocabulary` gives the right error. None of those panics.
- Another program can add the package and be released, with the examples above or with `must terminate`. It can also use `must only panic explicitly`, and `claim never panics` and `claim terminates` of its calls, which slow/importer_claims.sh tests when it's run by hand. A file with `must not panic` can't make those calls.

tests/comparisons/ compares all three calls with a model that tries everything, on thousands of small vocabularies and forms. A script runs them with a dictionary-sized vocabulary, and prints its times but sets no limit. No test measures memory.
