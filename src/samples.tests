// Short ways for tests to write their inputs.

import ./forms { LineForm }
import ./vocabularies { Link, Vocabulary }
import ./words { Word }

// Reads words such as "the:x sea:/:ee", and links such as "the>sea the>sky*3".
pub fn vocabulary_of(words: Str, links: Str = "") -> Vocabulary {
  Vocabulary(words.words().map(word_of), links.words().map(link_of))
}

pub fn word_of(entry: Str) -> Word {
  parts = entry.split(':').list()
  Word(parts[0], parts[1], parts.get(2))
}

pub fn link_of(entry: Str) -> Link {
  (pair, weight) = entry.cut('*')
  ends = pair.split('>').list()
  Link { from: ends[0], to: ends[1], weight: (weight else "1").to_float() else panic("bad weight") }
}

// Reads lines such as "x/:A x/ //:A".
pub fn form_of(lines: Str) -> List<LineForm> {
  lines.words().map(line => {
    (pattern, rhyme) = line.cut(':')
    LineForm(pattern, rhyme)
  })
}

// Kinds of white space that are left in tables and word lists, some of which can't be seen.
pub const white_space: List<Text> = [
  " ",
  "\t",
  "\r",
  "\n",
  "\u{b}",
  "\u{a0}",
  "\u{2028}",
  "\u{3000}",
  "\u{200b}",
  "\u{feff}",
]

// Every way to choose up to `count` of the pieces in a row, with repeats.
pub fn rows_of(pieces: [Text], count: Int) -> List<List<Text>> {
  var rows: List<List<Text>> = [[]]
  if count == 0 { return rows }
  for row in rows_of(pieces, count - 1) { rows.append(pieces.map(piece => row + [piece])) }
  rows
}
