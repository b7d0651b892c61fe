// Vocabularies and lines that several files of examples use.

import verses { Line, Vocabulary, Wish }
import /src/samples { vocabulary_of, word_of }

pub fn evening() -> Vocabulary {
  vocabulary_of(
    "the:x a:x moon:/ sea:/ river:/x returns:x/ recedes:x/ runs:/",
    "the>moon the>sea the>river a>river moon>returns sea>recedes river>runs",
  )
}

pub fn two_rhymes() -> Vocabulary { vocabulary_of("sea:/:ee tree:/:ee sky:/:y high:/:y") }

// A verse with one of these words in each line.
pub fn verse_of(words: Str) -> List<Line> {
  words.words().map(entry => Line { words: [word_of(entry)] })
}

pub fn small() -> Vocabulary {
  vocabulary_of(
    "the:x silver:/x quiet:/x night:/:ight light:/:ight day:/:ay way:/:ay",
    "the>silver*3 the>quiet silver>light quiet>night quiet>light quiet>day quiet>way",
  )
}

// A line of the small vocabulary's words.
pub fn line_of(text: Str) -> Line {
  words = small().words
  Line {
    words: text.words()
      .map(part => words.first_where(word => word.text == part) else panic("unknown word")),
  }
}

pub fn keep(text: Str) -> Wish { :keep(line_of(text)) }

pub fn other_than(text: Str) -> Wish { :replace(line_of(text)) }
