// Composes with a vocabulary as large as a pronouncing dictionary, and prints how long that takes.

import random
import verses { Line, LineForm, Link, Vocabulary, Word }

const word_count = 130_000
const link_count = 2_000_000
const key_count = 10_000
const pentameter = "x/x/x/x/x/"

fn main() {
  var rng = random.new(1)
  patterns = ["/", "/", "x", "/x", "/x", "x/", "x/x", "/x/", "/xx", "x/x/"]
  words = List.filled_by(
    word_count,
    n => Word("w{n}", patterns[n % patterns.size], "k{skewed(edit rng, key_count)}"),
  )
  links = List.filled_by(link_count, _ => Link {
    from: "w{skewed(edit rng, word_count)}",
    to: "w{skewed(edit rng, word_count)}",
  })

  var started = Clock.monotonic()
  vocabulary = Vocabulary(words, links)
  report("indexing", edit started)

  sonnet = "ABABCDCDEFEFGG".char_list().map(label => LineForm(pentameter, "{label}"))
  verse = verses.compose(vocabulary, sonnet, () => rng.float())
  check(sonnet, verse)
  report("a sonnet", edit started)

  check(sonnet, verses.redo(vocabulary, sonnet, verse, 5, () => rng.float()))
  report("redoing a line", edit started)

  monorhyme = List.filled(100, LineForm(pentameter, "A"))
  check(monorhyme, verses.compose(vocabulary, monorhyme, () => rng.float()))
  report("100 lines on one rhyme", edit started)

  long_line = [LineForm("x/".repeat(250))]
  long_verse = verses.compose(vocabulary, long_line, () => rng.float())
  check(long_line, verses.redo(vocabulary, long_line, long_verse, 0, () => rng.float()))
  report("writing and redoing 500 syllables", edit started)
}

// Small numbers are the likeliest, as a few words and rhymes are in real text.
fn skewed(edit rng: random.Rng, count: Int) -> Int {
  rng.below(1 + rng.below(1 + rng.below(count)))
}

fn check(form: [LineForm], verse: [Line]) {
  endings = verse.map(line => line.words[line.words.size - 1])
  for i, line_form in form {
    if verse[i].stresses().map(stress => stress.mark) != line_form.meter.map(beat => beat.mark) {
      panic("a line doesn't scan")
    }

    for j in 0..i {
      if form[j].rhyme == line_form.rhyme and not endings[i].rhymes_with(endings[j]) {
        panic("a line doesn't rhyme")
      }
    }
  }
}

fn report(job: Str, edit started: MonotonicTime) {
  now = Clock.monotonic()
  Console.print("{job}: {(now - started).ms()} ms")
  started = now
}
