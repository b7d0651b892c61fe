// Works out how each group of lines can end, before any of them is written.

import ./endings { find_unrhymable, spare_endings }
import ./filling { LineError }
import ./forms { LineForm }
import ./reaching { Endings, any_ending, reachable_endings }
import ./schemes { Sound }
import ./vocabularies { Vocabulary }
import ./words { Word }

// The lines that share a label.
pub data Outlook {
  group: List<Size>,
  first: Endings,        // The first line's endings that leave each of the others a rhyme.
  later: List<Endings>,  // The endings that each of the others can reach.
}

// Returns none for a line with no label, and fails if the group's lines can't rhyme.
pub fn look_ahead(vocabulary: Vocabulary, form: [LineForm], group: [Size]) -> Outlook?
    fails LineError {
  if form[group[0]].rhyme is none { return none }
  reachable = group.map(index => reachable_endings(vocabulary, form[index]))

  // A line with no partner needs no key.
  if group.size > 1 and find_unrhymable(vocabulary, reachable) is some(member) {
    fail LineError { index: group[member], reason: :no_rhyme }
  }

  spare = spare_endings(vocabulary, any_ending(vocabulary), reachable[1..])
  first = List.filled_by(spare.size, id => spare[id] and reachable[0][id])
  Outlook { group, first, later: reachable[1..] }
}

// Returns the sounds that the label can have.
pub fn Outlook.sounds(self, vocabulary: Vocabulary) -> List<Sound> {
  var sounds = Set<Sound>()
  for id, word in vocabulary.words {
    if @first[id] { sounds.add(sound_of(vocabulary, @group[0], word)) }
  }

  sounds.keys()
}

// Returns the first line's endings that have one of these sounds.
pub fn Outlook.endings_with(self, vocabulary: Vocabulary, sounds: [Sound]) -> Endings {
  wanted = Set.of(sounds)
  List.filled_by(
    @first.size,
    id => @first[id] and wanted.has(sound_of(vocabulary, @group[0], vocabulary.words[id])),
  )
}

// A key's sound is the id of its first word. A word with no key gives the line at `index` a sound
// of its own, which is below 0.
pub fn sound_of(vocabulary: Vocabulary, index: Size, ending: Word) -> Sound {
  if ending.rhyme_key is some(key) { vocabulary.rhyme_families[key][0] } else { -1 - index }
}
