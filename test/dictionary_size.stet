// Composes with a vocabulary as large as a pronouncing dictionary, and prints how long that takes.

import bytes
import json
import random
import verses { Line, LineForm, Link, Vocabulary, Wish, Word }

const word_count = 130_000
const link_count = 2_000_000
const key_count = 10_000
const pentameter = "x/x/x/x/x/"

fn main() {
  var rng = random.new(1)
  patterns = ["/", "/", "x", "/x", "/x", "x/", "x/x", "/x/", "/xx", "x/x/"]
  words = List.filled_by(
    word_count,
    n => Word("w{n}", patterns[n % patterns.size], "k{skewed(edit rng, key_count)}"),
  )
  links = List.filled_by(link_count, _ => Link {
    from: "w{skewed(edit rng, word_count)}",
    to: "w{skewed(edit rng, word_count)}",
  })

  var started = Clock.monotonic()
  vocabulary = Vocabulary(words, links)
  report("indexing", edit started)

  sonnet = "ABABCDCDEFEFGG".char_list().map(label => LineForm(pentameter, "{label}"))
  verse = verses.compose(vocabulary, sonnet, () => rng.float())
  check(sonnet, verse)
  check_sounds(verse, 7)
  report("a sonnet", edit started)

  check(sonnet, verses.redo(vocabulary, sonnet, verse, 5, () => rng.float()))
  report("redoing a line", edit started)

  for kind in WishKind.all {
    finish(vocabulary, sonnet, verse.map(line => wish_for(kind, line)), edit rng)
    report("finishing a sonnet with every line {kind.name}", edit started)
  }

  mixed = List.filled_by(verse.size, index => wish_for(WishKind.all[index % 4], verse[index]))
  finish(vocabulary, sonnet, mixed, edit rng)
  report("finishing a sonnet with mixed wishes", edit started)

  page = Line { words: words[..10_000] }
  finish(vocabulary, sonnet, List.filled(sonnet.size, Wish.replace(page)), edit rng)
  report("finishing a sonnet whose old lines have 10,000 words", edit started)

  blank_verse = List.filled(sonnet.size, LineForm(pentameter))
  unrhymed = verses.compose(vocabulary, blank_verse, () => rng.float())
  check(blank_verse, unrhymed)
  report("14 lines with no label", edit started)

  check(blank_verse, verses.redo(vocabulary, blank_verse, unrhymed, 5, () => rng.float()))
  report("redoing a line with no label", edit started)

  wishes = List.filled_by(verse.size, index => wish_for(WishKind.all[index % 4], unrhymed[index]))
  finish(vocabulary, blank_verse, wishes, edit rng)
  report("finishing those lines with mixed wishes", edit started)

  typed = verse.map(line => wish_for(:typed, line))
  finish(vocabulary, blank_verse + sonnet, typed + List.filled(sonnet.size, Wish.open), edit rng)
  report("a sonnet after 14 typed lines with no label", edit started)

  everything: List<Line> = [Line { words }]
  if json.decode<List<Line>>(json.encode(everything)) != everything
      or bytes.try_decode<List<Line>>(bytes.encode(everything)) != everything {
    panic("a line doesn't read back")
  }

  report("saving and reading back a line of every word", edit started)

  monorhyme = List.filled(100, LineForm(pentameter, "A"))
  check(monorhyme, verses.compose(vocabulary, monorhyme, () => rng.float()))
  report("100 lines on one rhyme", edit started)

  long_line = [LineForm("x/".repeat(250))]
  long_verse = verses.compose(vocabulary, long_line, () => rng.float())
  check(long_line, verses.redo(vocabulary, long_line, long_verse, 0, () => rng.float()))
  report("writing and redoing 500 syllables", edit started)

  finish(vocabulary, long_line, [:typed(long_verse[0].text())], edit rng)
  report("reading 500 typed syllables", edit started)

  // Each couplet but the last can use either of two keys, and has to leave one for the next.
  var chain_words = List<Word>(), couplets = List<LineForm>()
  for n in 0..1000 {
    pattern = n.to_radix(2, 10).replace("0", "x").replace("1", "/")
    for key in n..min(n + 2, 1000) {
      for _ in 0..2 {
        chain_words.push(Word("w{chain_words.size}", pattern, "k{key}"))
      }
    }

    couplets.grow_by(2, LineForm(pattern, "{n}"))
  }

  chain = verses.compose(Vocabulary(chain_words, []), couplets, () => rng.float())
  check(couplets, chain)
  check_sounds(chain, 1000)
  report("1,000 couplets with just enough keys", edit started)

  crowd = List.filled(2000, LineForm("/"))
  just_enough = Vocabulary(List.filled_by(crowd.size, n => Word("w{n}", "/")), [])
  check(crowd, verses.compose(just_enough, crowd, () => rng.float()))
  report("2,000 lines with no label and just enough words", edit started)
}

type WishKind = open | kept | typed | replaced

fn wish_for(kind: WishKind, line: Line) -> Wish {
  match kind {
    :open => :open
    :kept => :keep(line)
    :typed => :typed(line.text())
    :replaced => :replace(line)
  }
}

fn finish(vocabulary: Vocabulary, form: [LineForm], wishes: [Wish], edit rng: random.Rng) {
  verse = verses.finish(vocabulary, form, wishes, () => rng.float())
  check(form, verse)
  for index, line in verse {
    is_met = match wishes[index] {
      :open => true
      :keep(kept) => line == kept
      :typed(text) => line.text() == text
      :replace(replaced) => line.text() != replaced.text()
    }

    if not is_met { panic("a line doesn't meet its wish") }
  }
}

// Small numbers are the likeliest, as a few words and rhymes are in real text.
fn skewed(edit rng: random.Rng, count: Int) -> Int {
  rng.below(1 + rng.below(1 + rng.below(count)))
}

fn check(form: [LineForm], verse: [Line]) {
  endings = verse.map(line => line.words[line.words.size - 1])
  for i, line_form in form {
    if verse[i].stresses().map(stress => stress.mark) != line_form.meter.map(beat => beat.mark) {
      panic("a line doesn't scan")
    }

    for j in 0..i {
      if endings[i].text == endings[j].text { panic("a line has no end word of its own") }
      if line_form.rhyme is not none
          and form[j].rhyme == line_form.rhyme
          and not endings[i].rhymes_with(endings[j]) {
        panic("a line doesn't rhyme")
      }
    }
  }
}

fn check_sounds(verse: [Line], count: Int) {
  keys = Set.of(verse.map(line => line.words[line.words.size - 1].rhyme_key))
  if keys.size != count { panic("two labels share a key") }
}

fn report(job: Str, edit started: MonotonicTime) {
  now = Clock.monotonic()
  Console.print("{job}: {(now - started).ms()} ms")
  started = now
}
