// Steers a label's lines away from the words that other lines end in, or will have to.

import ./drafts { Draft }
import ./endings { spare_endings }
import ./outlooks { Outlook }
import ./reaching { Endings, any_ending, in_both }
import ./spellings { Spelling }
import ./vocabularies { Vocabulary }
import ./wishing { Wish }

// Returns the words that are some line's only end word, given the outlooks of the lines with labels
// and the spellings that the others can reach. A label's own lines can count too, since its other
// lines couldn't rhyme with them in the same word.
pub fn reserved_words(
  vocabulary: Vocabulary,
  outlooks: [Outlook],
  reachable: [List<Spelling>],
) -> Set<Text> {
  var reserved = Set<Text>()
  for outlook in outlooks { reserved.extend(outlook.only_words.filter_map(text => text)) }
  for spellings in reachable {
    if spellings is [only] { reserved.add(vocabulary.words[only].text) }
  }

  reserved
}

// The endings that a label's lines may have, as in an outlook.
pub data Choices { first: Endings, later: List<Endings> }

// Narrows a label's choices, which begin with one of the `first` endings, to those in which no line
// ends in a taken word. If there are none, it leaves them all.
pub fn avoid_taken_words(
  draft: Draft,
  wishes: [Wish],
  reserved: Set<Text>,
  outlook: Outlook,
  first: Endings,
) -> Choices {
  vocabulary = draft.vocabulary
  unused = draft.unused_endings()
  untaken =
    List.filled_by(unused.size, id => unused[id] and not reserved.has(vocabulary.words[id].text))
  narrowed = List.filled_by(outlook.group.size, member => {
    endings = if member == 0 { first } else { outlook.later[member - 1] }
    is_left_aside =
      wishes[outlook.group[member]].fixes_words() or outlook.only_words[member] is not none
    if is_left_aside { endings } else { in_both(endings, untaken) }
  })

  starts = in_both(narrowed[0], spare_endings(vocabulary, any_ending(vocabulary), narrowed[1..]))
  if starts.has(true) {
    Choices { first: starts, later: narrowed[1..] }
  } else {
    Choices { first, later: outlook.later }
  }
}
