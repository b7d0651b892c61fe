// Works out how each group of lines can end, before any of them is written.

part proofs/outlooks

import ./endings {
  find_unrhymable, has_rhyme_choice, is_rhyme_choice, leaves_rhymes, spare_endings,
}
import ./filling { LineError }
import ./forms { LineForm, is_group, lists_label }
import ./granting { Reach, can_grant }
import ./lines { Line }
import ./reaching { Endings, any_ending, every_ending, in_both, lists_endings, reaches_all }
import ./refusals { has_no_verse, rhymeless_line_stops_the_verse }
import ./rules {
  can_end_in, can_rhyme_before, has_label, is_good_verse, is_only_end_word, is_rhymeless,
  is_wished_verse, rhyme_by_label, should_rhyme,
}
import ./sounds { Sound, sound_number, sound_of }
import ./vocabularies { Vocabulary, WordId }
import ./wishing { Wish }
import ./words { Word }

// The endings that a label's lines may have.
pub data Choices {
  first: Endings,        // The first line's, which each leave the other lines a rhyme.
  later: List<Endings>,  // Those of each of the other lines.
}

// The lines that share a label.
pub data Outlook {
  group: List<Size>,
  choices: Choices,         // All that they have, before the label avoids anything.
  only_words: List<Text?>,  // From each line's reach.
}

// There's an outlook for each group.
pub spec fn are_outlooks(
  vocabulary: Vocabulary,
  form: [LineForm],
  wishes: [Wish],
  groups: [List<Size>],
  outlooks: [Outlook],
) -> Bool {
  outlooks.size == groups.size and every label, group in groups {
    outlooks[label].group == group and outlooks[label].is_right(vocabulary, form, wishes)
  }
}

// From label `from` on, the options are the sounds of the outlooks.
pub spec fn are_options(
  vocabulary: Vocabulary,
  outlooks: [Outlook],
  options: [List<Sound>],
  from: Size,
) -> Bool {
  options.size == outlooks.size and every label in from..options.size {
    outlooks[label].lists_sounds(vocabulary, options[label])
  }
}

pub spec fn Outlook.is_right(
  self,
  vocabulary: Vocabulary,
  form: [LineForm],
  wishes: [Wish],
) -> Bool {
  opaque
  is_group(form, @group)
    and wishes.size == form.size
    and has_label(form, @group[0])
    and lists_later(vocabulary, form, wishes, @group, @choices.later)
    and lists_only_words(vocabulary, form, wishes, @group, @only_words)
    and @choices.first.size == vocabulary.words.size
    and @choices.first.has(true)
    and every id, word in vocabulary.words {
      @choices.first[id]
        == (can_end_in(vocabulary, form[@group[0]], wishes[@group[0]], word)
          and leaves_rhymes(vocabulary, every_ending(vocabulary), @choices.later, id))
    }
}

pub spec fn Choices.allow(self, vocabulary: Vocabulary, group: [Size], verse: [Line]) -> Bool {
  group.size == @later.size + 1
    and ends_in_one_of(vocabulary, verse, group[0], @first)
    and every member, endings in @later {
      ends_in_one_of(vocabulary, verse, group[member + 1], endings)
    }
}

pub spec fn lists_later(
  vocabulary: Vocabulary,
  form: [LineForm],
  wishes: [Wish],
  group: [Size],
  later: [Endings],
) -> Bool {
  wishes.size == form.size and later.size + 1 == group.size and every member, endings in later {
    group[member + 1] < form.size
      and lists_endings(vocabulary, form[group[member + 1]], wishes[group[member + 1]], endings)
  }
}

pub spec fn lists_only_words(
  vocabulary: Vocabulary,
  form: [LineForm],
  wishes: [Wish],
  group: [Size],
  only_words: [Text?],
) -> Bool {
  only_words.size == group.size and every member, index in group {
    every text: Text {
      (only_words[member] == text) == is_only_end_word(vocabulary, form, wishes, index, text)
    }
  }
}

// Each of the later lines can reach all of its endings, though it may reach others too.
pub spec fn are_reachable(
  vocabulary: Vocabulary,
  form: [LineForm],
  wishes: [Wish],
  group: [Size],
  later: [Endings],
) -> Bool {
  wishes.size == form.size and later.size + 1 == group.size and every member, endings in later {
    group[member + 1] < form.size
      and reaches_all(vocabulary, form[group[member + 1]], wishes[group[member + 1]], endings)
  }
}

// Fails if the group's lines can't rhyme.
pub fn look_ahead(
  vocabulary: Vocabulary,
  form: [LineForm],
  wishes: [Wish],
  group: [Size],
) -> Outlook fails LineError {
  proved require is_group(form, group), wishes.size == form.size
  proved require every index in group { can_grant(vocabulary, form[index], wishes[index]) }
  claim if fails LineError(error) {
    error.reason is :no_rhyme
      and is_rhymeless(vocabulary, form, wishes, error.index)
      and has_no_verse(vocabulary, form, wishes)
  }

  claim if succeeds {
    result.group == group and result.is_right(vocabulary, form, wishes)
  }

  reaches = group.map(index => Reach(vocabulary, form, wishes, index))
  only_words = reaches.map(reach => reach.only_word)
  reachable = reaches.map(reach => reach.endings)
  prove lists_only_words(vocabulary, form, wishes, group, only_words)
  prove lists_reachable(vocabulary, form, wishes, group, reachable)

  // A line with no partner needs no key.
  if group.size > 1 and find_unrhymable(vocabulary, reachable) is some(member) {
    proof blames_the_right_line(vocabulary, form, wishes, group, reachable, member)
    proof rhymeless_line_stops_the_verse(vocabulary, form, wishes, group[member])
    fail LineError { index: group[member], reason: :no_rhyme }
  }

  proof first_line_can_start_a_rhyme(vocabulary, form, wishes, group, reachable)

  spare = spare_endings(vocabulary, any_ending(vocabulary), reachable[1..])
  choices = Choices { first: in_both(spare, reachable[0]), later: reachable[1..] }
  Outlook { group, choices, only_words }
}

// Returns the sounds that the label can have.
pub fn Outlook.sounds(self, vocabulary: Vocabulary) -> List<Sound> {
  proved require @choices.first.size == vocabulary.words.size
  claim @lists_sounds(vocabulary, result)

  var sounds = Set<Sound>()
  for id, word in vocabulary.words {
    invariant every sound: Sound {
      sounds.has(sound) == any earlier in 0..id { @offers(vocabulary, earlier, sound) }
    }

    if @choices.first[id] { sounds.add(sound_of(vocabulary, word)) }
  }

  sounds.keys()
}

pub spec fn Outlook.lists_sounds(self, vocabulary: Vocabulary, sounds: [Sound]) -> Bool {
  opaque
  every sound: Sound {
    sounds.has(sound) == any id in 0..vocabulary.words.size { @offers(vocabulary, id, sound) }
  }
}

// The first line can end in word `id`, which has this sound.
pub spec fn Outlook.offers(self, vocabulary: Vocabulary, id: Int, sound: Sound) -> Bool {
  @choices.first.get(id) == true
    and vocabulary.words.get(id) is some(word)
    and sound == sound_number(vocabulary, word)
}

// Returns the first line's endings that have one of these sounds.
pub fn Outlook.endings_with(self, vocabulary: Vocabulary, sounds: [Sound]) -> Endings {
  proved require @choices.first.size == vocabulary.words.size
  claim result.size == @choices.first.size
  claim every id, is_kept in result {
    is_kept == any sound in sounds { @offers(vocabulary, id, sound) }
  }

  wanted = Set.of(sounds)
  List.filled_by(
    @choices.first.size,
    id => @choices.first[id] and wanted.has(sound_of(vocabulary, vocabulary.words[id])),
  )
}
