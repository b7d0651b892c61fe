# verses
A Stet package that grows lines that scan and rhyme, for songwriting aids, word games and placeholder lyrics. You give it words, weighted links that say which may follow which, a form and random numbers. It works backward to find which choices can still complete each line, so it never has to retry, and it names a line that can't be filled.

Add it to your program with `stet add DIR lyrics/verses`, where DIR is this folder. Your first `stet prove` or `stet release` proves part of the package again for your `draw`, which takes about a minute.

```stet
import lyrics/verses { FixedWord, LineForm, Link, Vocabulary, Word }
import random

fn main() {
  // In a pattern, `/` is a stressed syllable and `x` is an unstressed one.
  words = [
    Word("the", "x", can_end_line: false),
    Word("silver", "/x"),
    Word("quiet", "/x"),
    Word("night", "/", rhyme_key: "ight"),
    Word("light", "/", rhyme_key: "ight"),
  ]
  links = [
    Link { from: "the", to: "silver", weight: 3.0 },
    Link { from: "the", to: "quiet" },
    Link { from: "silver", to: "light" },
    Link { from: "quiet", to: "light" },
    Link { from: "quiet", to: "night" },
  ]
  vocabulary = Vocabulary(words, links)
  form = [
    LineForm("x/x/", rhyme: "A"),
    LineForm("x/x/", rhyme: "A", fixed: [FixedWord { text: "night", place: :last }]),
  ]

  var rng = random.new(7)
  verse = verses.compose(vocabulary, form, () => rng.float())
  for line in verse { Console.print(line.marked()) }

  redone = verses.redo(vocabulary, form, verse, 0, () => rng.float())
  for line in redone { Console.print("{line}") }
}
```
```text
x   /x     /
the silver light
x   /x    /
the quiet night
the quiet light
the quiet night
```
demo/ is a larger program, with a ballad stanza and a haiku. Build it with `stet build demo/main.stet -o tmp/demo`, and run `tmp/demo`, or `tmp/demo 3` for another seed.

## Finishing a verse
If you already have a line or two, `finish` writes the rest around them. It takes a `Wish` for each line of the form:

| Wish | The line |
|-|-|
| `:open` | may be any that fits |
| `:keep(line)` | comes back exactly as it is, pronunciations included |
| `:typed(text)` | prints as that text, once white space is trimmed from its ends. The package works out how to divide it into your words, and how each is said. Blank text means `:open`. |
| `:replace(line)` | reads differently from that one, which needn't fit the form or the vocabulary |

```stet
import lyrics/verses { LineForm, Link, Vocabulary, Word }
import random

fn main() {
  var words: List<Word> = [Word("the", "x"), Word("quiet", "/x")]
  var links: List<Link> = [Link { from: "the", to: "quiet" }]
  for (text, key) in [("night", "ight"), ("light", "ight"), ("day", "ay"), ("way", "ay")] {
    words.push(Word(text, "/", key))
    links.push(Link { from: "quiet", to: text })
  }

  vocabulary = Vocabulary(words, links)
  form = List.filled(2, LineForm("x/x/", rhyme: "A"))
  var rng = random.new(7)

  // The typed line sets the rhyme for the one before it.
  first = verses.finish(vocabulary, form, [:open, :typed("the quiet night")], () => rng.float())
  Console.print("{first[0]}, {first[1]}")

  // Replacing both lines lets the couplet move to another rhyme.
  next =
    verses.finish(vocabulary, form, [:replace(first[0]), :replace(first[1])], () => rng.float())
  Console.print("{next[0]}, {next[1]}")

  _ = verses.finish(
    vocabulary,
    form,
    [:keep(next[0]), :typed("the gray day")],
    () => rng.float(),
  ) catch error {
    Console.print("{error}")
  }
}
```
```text
the quiet light, the quiet night
the quiet day, the quiet way
line 2 can't be divided into the vocabulary's words, at "gray day"
```
Kept and typed lines obey the same rules as any other. The whole verse is planned together, so a typed line is read in a way that suits the rest, and the verse has as many rhyme sounds as any that meets your wishes. The weights and the numbers decide what's still free, including among a typed line's readings. With every line open, `finish` gives just what `compose` does.

## Saving a verse
A `Line` or a `Wish` can be saved as JSON or as bytes, in a list or inside a record of your own. It reads back equal, with each word divided and said as it was.

```stet
import bytes
import json
import lyrics/verses { Line, LineForm, Vocabulary, Wish, Word }

fn main() {
  words = [Word("fire", "/", "ire"), Word("fire", "/x", "ire"), Word("at night", "x/")]
  vocabulary = Vocabulary(words, [])
  form = [LineForm("/x"), LineForm("x/")]
  verse = verses.compose(vocabulary, form, () => 0.5)

  // This text can go in a file.
  saved = json.encode(verse)
  draft = json.decode<List<Line>>(saved)
  Console.print(draft[0].marked())

  wishes: List<Wish> = [:keep(draft[0]), :open]
  packed = bytes.encode(wishes)
  unpacked = bytes.try_decode<List<Wish>>(packed) else panic("the bytes are damaged")
  for line in verses.finish(vocabulary, form, unpacked, () => 0.5) { Console.print("{line}") }
}
```
```text
/x
fire
fire
at night
```
The vocabulary and the form aren't saved with it. A line that's read back can be kept if it still fits them, like any other.

## How lines with labels end
Labels choose their rhymes one at a time: first those with a fixed word or a kept or typed line, then those with more lines, and then those that come earlier. When a label chooses, a word is *taken* if a line of an earlier-choosing label ends in it. It's also taken if it's the only word that a line with another label, or with none, can end in, given that line's form and wish. A fixed last word is one of those, and so is a kept line's.

A label goes by these rules, in this order:
1. The verse has as many rhyme sounds as it can.
2. The label's sound isn't that of an earlier-choosing label.
3. None of its lines ends in a taken word. That leaves aside its kept and typed lines, and any that can end in only one word. If it has no such choice, it ignores taken words.

The weights and the numbers decide the rest. So after a line that's typed as "night", a couplet ends in "day" and "way", or in "light" and "bright". It only ends in "night" and "light" if the first two rules leave it nothing else. Those come first even for a word with no key, so a label takes a taken one sooner than share an earlier label's rhyme.

**Labels look no further ahead for end words.** A label may use up all the words of a line that could have ended in several, or take a rhyme that leaves a later label too few. Then an end word is repeated, even if other choices would have avoided that, and there's no error.

A redone line with a label has to read differently, and avoids other labels' sounds if it can. Among the lines that are left, it ends in a word that no other line ends in, if it can. It may keep its own old end word.

## How lines with no label end
A line with no label ends in a word that no other line of the verse ends in, so a ballad stanza with labels on only its second and fourth lines has four end words. That goes for `compose`, for `redo` of such a line, and for `finish` where the line is open or replaced.
- Every other line counts, earlier or later, with a label or without, and kept or typed. Two words are the same if their texts are, however they're said.
- Only last words matter. A word may come back inside a line, and the line may happen to rhyme with another.
- Lines with labels are chosen first. They only give way to a line with no label if it can end in just one word, as above.
- Lines with no label leave each other the words that they need. The weights and the numbers decide among the lines that are left.

If the other lines leave too few words, you still get a verse, with as many different end words as they allow, and no error. So three lines of `/` with only "day" and "night" use one of them twice. That can also happen when the lines with labels take every word that one with no label can end in. Likewise, `redo` repeats an end word sooner than refuse.

## What you give it
| Input | What it says |
|-|-|
| `Word(text, pattern, rhyme_key)` | One pronunciation. List a word once for each way that it can be said, such as "fire" as `/` and `/x`, or "in" as `x` and `/`. A word with no key rhymes with nothing. `can_start_line: false` and `can_end_line: false` keep it from those places. |
| `Link { from, to, weight }` | `to` may follow `from` within a line. Of the links that can still complete the verse with its rhymes and end words apart, each is taken in proportion to its weight, which is 1 unless you give one. |
| `Vocabulary(words, links)` | Checks and indexes them, or fails with a `VocabularyError`. Trim your words first: one with white space at either end, or a tab, carriage return or line feed anywhere, is refused with `:stray_space`, and such a rhyme key with `:stray_space_in_key`. A word that's repeated exactly counts once. Make it once, for any number of verses. |
| `LineForm(pattern, rhyme, fixed)` | One line of the form. Its pattern may also have `?` for either stress, so `?????` is any five syllables. Lines with the same `rhyme` label rhyme. This call trims white space from a label's ends, and takes one that's empty or only white space as no label. Labels are otherwise compared exactly, so "A" isn't "a". |
| `FixedWord { text, place }` | A word of the vocabulary that has to come `:last`, or begin at a syllable, as in `:starts_at(0)`. |
| `draw` | Returns a random number that's at least 0 and less than 1. Any other is a panic. The same numbers give the same verse. |

Texts are compared exactly. "Night", "night" and "at night" are three words, and rhyme if they're given one key. So give each word one spelling and one encoding: "café" with its accent as a separate character is another word too.

Lines and syllables count from 0, but an error's message counts lines from 1.

## What you get
`compose` and `finish` return a list of `Line`s. `redo` returns a verse in which one line reads differently, and the rest are as they were. You may change that line's form first, for example to fix a word. A line has its `words`, and `text()`, `texts()`, `stresses()` and `marked()`.

`compose` gives each label a different rhyme if that can be done, and otherwise writes the verse with as many rhyme sounds as it can have. Each key that ends a line with a label counts as one sound. So does each such end word that has no key, however many lines end in it and whichever way it's said, and labels avoid it as they do a key. So a ballad can be labeled ABCB. Lines with no label don't count. Where several keys would do, the weights and the numbers decide.

Each call may fail with a `LineError { index, reason }`, which prints as a sentence:

| Reason | The line at `index` |
|-|-|
| `:no_words_fit` | can't be filled by any chain of linked words |
| `:no_rhyme` | can be filled, but not so that all the lines with its label rhyme |
| `:no_syllables` | has an empty pattern |
| `:unknown_fixed_word(text)` | has a fixed word that isn't in the vocabulary |
| `:fixed_word_past_end(text)` | ends before its fixed word's place |
| `:no_other_line` | can't be redone or replaced, since all that fits reads as it does now |
| `:bad_kept_line` | was to be kept, but doesn't fit the form or the vocabulary |
| `:no_such_line` | is missing from the form, or from `redo`'s verse or `finish`'s wishes |
| `:unknown_typed_words(rest)` | is typed, and can't be divided into your words. `rest` is what's left after the longest start that's whole words, each followed by one space |
| `:typed_line_does_not_scan` | is typed, and no way of dividing and saying it has the line's syllables and stresses |
| `:typed_line_breaks_rule` | is typed and scans, but breaks a rule on links, fixed words, starts or ends |

A line's time grows with its syllables times the number of words and links. With 130,000 words and 2 million links, a sonnet took about 2 seconds, and redoing a line about 0.1. Finishing the sonnet took up to a fifth longer than composing it with every line replaced, and under 0.1 seconds with every line kept or typed. A line with no label takes about as long as one with a label. A link counts once for each pair of its words' pronunciations. Very large forms cost more than that:
- Lines on one rhyme take time with the cube of their number, or worse. With just enough words for them, 100 took 0.01 seconds, 400 took 0.8 and 800 took 9.
- Lines take time with the square of their number, and redoing a line can with the square of its length. 10,000 couplets took 3 seconds, 4,000 lines with no label and as many words took 4, and redoing 8,000 syllables took 0.5.
- A typed or replaced line that can be read in very many ways takes time with the square of its length. One of 2,000 syllables took 1.4 seconds.
- Labels that compete for keys can take time with the cube of their number. Where each couplet had to leave a key for the next, 1,000 took 3 seconds and 3,000 took 80. Lines with no label that compete for end words are much the same.
- So are typed lines with no label that can be divided so as to end in different words, if there are many open lines too. 100 of each took 0.06 seconds, and 1,000 of each took 43.
- Memory grows with the labels times the keys that each can use. 4,000 couplets with 4,000 keys took 190 MB. It also grows with the lines that have no label times the words that each can end in: 4,000 with 8,000 words took 500 MB.

## What's proved
These hold for every vocabulary, form and sequence of random numbers. src/rules.stet and src/refusals.stet have the main definitions.

Of every verse that `compose`, `finish` or `redo` returns:
- Each line has exactly the syllables and stresses of its form, and its fixed words in their places.
- Each line has only your words, every neighboring pair is one of your links, and it starts and ends with words that may.
- Lines with the same label end in different words with the same rhyme key.

Of `compose` and `finish`:
- You get a verse whenever one fits your form and wishes.
- No verse that fits has more rhyme sounds. If one of them has no sound that two labels share, then yours has none either.
- Given the lines of the labels that chose before it, each label avoids their sounds if it can without costing the verse a sound. Within that, it avoids taken words if it can, as "How lines with labels end" says.
- Kept lines are untouched, typed lines read as their trimmed text, and replaced lines read differently. Blank text is taken as open.
- If there's no verse, the error names a missing line, or else the first line that can't be written even without rhyming, with a reason that's true. A typed line gets the first of its reasons that applies, and the right `rest`.
- You only get `:no_rhyme` if there's no such line. It names the first line of some label that can't rhyme with those before it, or has no ending with a key.

Of `redo`:
- If the other lines still fit the form and the vocabulary, you get a line that reads differently whenever one fits, and the others stay as they are. That holds even if you've changed the form or edited the lines.
- Of the lines that fit and read differently, one with a label avoids other labels' sounds if any does. Of those that are left, with a label or without, yours has an end word of its own if any does.
- When it refuses, the line and the reason are right. A kept line that it names is the first one at fault.

Of lines with no label:
- The open and replaced ones each get an end word of their own, if the words that the other lines end in leave enough for all of them. If even one has to repeat a word, as in a refrain with a fixed last word, it's only tested that the rest get theirs. Dividing a typed line so as to leave enough is only tested too.
- If no line has a label, `compose` gives every line a different end word whenever that can be done.

And also:
- None of the three calls panics or runs forever.
- Any list of lines or of wishes that's saved as JSON or as bytes reads back equal.
- `LineForm` trims a label and keeps the rest of it exactly, or takes a blank one as none.
- `Vocabulary` keeps one copy of each of your words as it is, and links just the pairs that you linked. Its use of your weights is only tested.
- `Vocabulary` fails just when a word or key is blank or has stray white space, a word has no syllables, or a link has an unknown word or a weight that isn't finite and above 0.
- Labels with fixed words, kept lines or typed lines choose first, and then those with more lines. That the earlier label wins a tie is only tested.

In all of these, a phrase that you list as one word counts as one. So "at night" and "night" are different end words, though both lines end in "night" on the page.

The proofs start from `Word`s, `Link`s and `LineForm`s, and stop at a line's `words`, apart from comparing its text in `finish` and `redo`. They assume that `draw` always returns a number in its range, that memory doesn't run out, and that Stet's own library does what it says.

## What's only tested
- Ties in the labels' order, and which label is blamed if several can't rhyme, go as NOTES.md says.
- A label, or a redone line, can get any end words that the rules above leave it.
- Where end words have to be repeated, the verse has as many different ones as the other lines allow. A typed line with no label is divided so as to leave the open lines theirs. If several such lines each have a choice of end words, they may miss a way to do that.
- Lines with labels come out as they would with no other lines, if each of those has a choice of end words.
- Choices follow the weights, `compose` and `finish` draw one number for each word that isn't in a kept line, as does `redo`, and the same numbers give the same verse. With every line open, the two calls agree.
- Reading patterns, printing lines, marks and errors, and which error `Vocabulary` gives. That these and `Vocabulary` don't panic is only tested too.
- That another program can add the package and be released, with the examples above or with `must terminate`. That it can use `must only panic explicitly`, and `claim never panics` and `claim terminates` of its calls, is tested by slow/importer_claims.sh, which has to be run by hand. A file with `must not panic` can't make those calls.
- Time, by a script with a dictionary-sized vocabulary that prints its times but sets no limit. Nothing measures memory.

The sounds that labels get, the lines' end words and the odds of a line's first two words are compared with a model that tries everything, in tests/. So are `compose`, `finish` and `redo` as a whole, on 12,000 small vocabularies and forms, and `redo` again after edits to the form, the verse and the links.

That `draw`'s number is in range is checked at run time.
