// Why giving lines different spellings within one key is the same as making them rhyme.

part of endings

// The ids are those of the available words with this key.
spec fn is_family(vocabulary: Vocabulary, available: [Bool], key: Text, ids: [WordId]) -> Bool {
  available.size == vocabulary.words.size
    and (every id in ids {
      id < available.size and available[id] and vocabulary.words[id].rhyme_key == key
    })
    and every id, word in vocabulary.words {
      if available[id] and word.rhyme_key == key { ids.has(id) }
    }
}

spec fn offers(vocabulary: Vocabulary, endings: [Bool], id: Int, text: Text) -> Bool {
  endings.get(id) == true and vocabulary.words.get(id) is some(word) and word.text == text
}

spec fn lists_texts(
  vocabulary: Vocabulary,
  family: [WordId],
  lines: [Endings],
  options: [Set<Text>],
) -> Bool {
  options.size == lines.size and every line, texts in options {
    every text: Text {
      texts.has(text) == any id in family { offers(vocabulary, lines[line], id, text) }
    }
  }
}

// For each line's text, a pronunciation that the line can reach.
spec fn ids_for(
  vocabulary: Vocabulary,
  family: [WordId],
  lines: [Endings],
  texts: [Text],
) -> [WordId] {
  require texts.size == lines.size

  range_list(0, lines.size).map(line => id_for(vocabulary, family, lines[line], texts[line]))
}

spec fn id_for(vocabulary: Vocabulary, family: [WordId], endings: [Bool], text: Text) -> WordId {
  claim if any id in family { offers(vocabulary, endings, id, text) } {
    family.has(result) and offers(vocabulary, endings, result, text)
  }

  if family.find_where(id => offers(vocabulary, endings, id, text)) is some(at) {
    family[at]
  } else {
    0
  }
}

proof fn assignment_is_choice(
  vocabulary: Vocabulary,
  family: [WordId],
  lines: [Endings],
  options: [Set<Text>],
  texts: [Text],
) {
  require any key: Text {
    every id in family {
      id < vocabulary.words.size and vocabulary.words[id].rhyme_key == key
    }
  }

  require lists_texts(vocabulary, family, lines, options), is_assignment(options, texts)
  claim is_rhyme_choice(vocabulary, lines, ids_for(vocabulary, family, lines, texts))
  claim every line, id in ids_for(vocabulary, family, lines, texts) {
    family.has(id) and vocabulary.words[id].text == texts[line]
  }
}

proof fn choice_is_assignment(
  vocabulary: Vocabulary,
  family: [WordId],
  lines: [Endings],
  options: [Set<Text>],
  ids: [WordId],
) {
  require lists_texts(vocabulary, family, lines, options), is_rhyme_choice(vocabulary, lines, ids)
  require every id in ids { family.has(id) }
  claim is_assignment(options, ids.map(id => vocabulary.words[id].text))
}

proof fn spare_text_is_spare(
  vocabulary: Vocabulary,
  available: [Bool],
  family: [WordId],
  later: [Endings],
  options: [Set<Text>],
  id: WordId,
) {
  require any key: Text { is_family(vocabulary, available, key, family) }
  require lists_texts(vocabulary, family, later, options), family.has(id)
  claim leaves_rhymes(vocabulary, available, later, id)
    == can_do_without(options, vocabulary.words[id].text)

  word = vocabulary.words[id]
  prove every texts: [Text] {
    if is_assignment(options, texts) and not texts.has(word.text) {
      leaves_rhymes(vocabulary, available, later, id)
    }
  } by {
    assignment_is_choice(vocabulary, family, later, options, texts)
  }

  prove every ids: [WordId] {
    if is_rhyme_choice(vocabulary, later, ids) and every other in ids {
      available.get(other) == true and vocabulary.words[other].rhymes_with(word)
    } {
      can_do_without(options, word.text)
    }
  } by {
    choice_is_assignment(vocabulary, family, later, options, ids)
  }
}

// A word and its rhymes are all different members of its family, so there are that many.
proof fn takes_a_word_each(
  vocabulary: Vocabulary,
  available: [Bool],
  family: [WordId],
  later: [Endings],
  id: WordId,
) {
  require any key: Text { is_family(vocabulary, available, key, family) }
  require family.has(id)
  claim if leaves_rhymes(vocabulary, available, later, id) { family.size > later.size }

  prove every ids: [WordId] {
    if is_rhyme_choice(vocabulary, later, ids) and every other in ids {
      available.get(other) == true and vocabulary.words[other].rhymes_with(vocabulary.words[id])
    } {
      family.size > later.size
    }
  } by {
    pigeonhole(ids + [id], each => each, family)
  }
}
