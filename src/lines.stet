// A written line, and the ways to show and save it.

import bytes { Bytes }
import json { Json }
import unicode
import ./words { Stress, Word }

// Each word is in the pronunciation that makes the line scan.
pub data Line { words: List<Word> }

// A line is saved as its words, since its text doesn't say how it's divided or said.
pub Line is Json, Bytes { is_saved = true }

pub Line is Shown {
  fn text(self) -> Text { @texts().join(" ") }
}

// Returns the text of each of the line's words.
pub fn Line.texts(self) -> List<Text> { @words.map(word => word.text) }

internal fn Line.last_word(self) -> read Word {
  proved require @words.size > 0
  claim never panics

  @words.last() else panic("a written line has a word")
}

// Returns the stress of each of the line's syllables.
pub fn Line.stresses(self) -> List<Stress> { @words.flat_map(word => word.stresses) }

// Returns two rows for a fixed-width font, with each word's stresses above it:
//
//     x   /x    /
//     the river runs
pub fn Line.marked(self) -> Text {
  var marks = List<Text>(), texts = List<Text>()
  for word in @words {
    width = max(unicode.display_width(word.text), word.stresses.size)
    marks.push(unicode.pad_end(word.pattern(), width))
    texts.push(unicode.pad_end(word.text, width))
  }

  "{marks.join(" ").trim_end()}\n{texts.join(" ").trim_end()}"
}
