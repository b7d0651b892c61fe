// The caller's words and links, checked and indexed.

import ./spacing { has_stray_space, prints_cleanly, with_spaces_shown }
import ./words { Word }

// Lets `to` follow `from` in a line, in any of their pronunciations. Among the links that can still
// complete a line, each is taken in proportion to its weight.
pub data Link { from: Text, to: Text, weight: F64 = 1.0 }

// A position in a vocabulary's words.
pub type WordId = Size

// A word that may come next. The pronunciations that one link leads to are listed together, and
// have the same `group`, so that they can share its weight.
pub data Step { word: WordId, group: Size, weight: F64 }

pub type Vocabulary {
  pub readonly words: List<Word>,
  pub readonly links: ProofOnly<List<Link>>,
  internal readonly rhyme_families: Map<Text, List<WordId>>,  // The words of each rhyme key.
  internal readonly pronunciations: Map<Text, List<WordId>>,
  longest_text: Size,  // In bytes.
  openers: List<Step>,
  followers: List<List<Step>>,
}
  claim every word in @words { word.stresses.size > 0 }
  claim every word in @words { 0 < word.text.size <= @longest_text }
  claim @words.all_distinct(word => word)  // Or else each copy would have all of the word's links.
  claim indexes(@pronunciations, @words)
  claim lists_families(@rhyme_families, @words)
  claim lists_openers(@openers, @words)
  claim lists_followers(@followers, @words, @links)

pub type VocabularyError =
  | blank_text(Word)
  | no_syllables(Word)
  | blank_rhyme_key(Word)
  | stray_space(Word)
  | stray_space_in_key(Word)
  | unknown_word(Text)
  | bad_weight(Link)

VocabularyError is Shown {
  fn text(self) -> Text {
    match self {
      :blank_text(_) => "a word is blank"
      :no_syllables(word) => "\"{word.text}\" has no syllables"
      :blank_rhyme_key(word) => "\"{word.text}\" has a blank rhyme key"
      :stray_space(word) => "\"{with_spaces_shown(word.text)}\" has stray white space"
      :stray_space_in_key(word) => {
        key = with_spaces_shown(word.rhyme_key else "")
        "\"{word.text}\" has stray white space in its rhyme key \"{key}\""
      }
      :unknown_word(text) => "\"{text}\" is in a link, but isn't among the words"
      :bad_weight(link) => "the link \"{link.from} {link.to}\" needs a finite weight above 0"
    }
  }
}

// Indexes words and links once, for any number of verses. To give a word several pronunciations,
// list it once for each. An exact repeat counts once.
pub fn Vocabulary.new(words: [Word], links: [Link]) -> Vocabulary fails VocabularyError {
  claim if succeeds {
    identical(result.links, links)
      and every word: Word { result.words.has(word) == words.has(word) }
  }

  claim if succeeds and words.all_distinct(word => word) { result.words == words }
  claim succeeds
    == ((every word in words { is_usable(word) }) and every link in links { joins(link, words) })

  for word in words {
    if word.text.is_blank() { fail :blank_text(word) }
    if word.stresses.is_empty() { fail :no_syllables(word) }

    // Otherwise all the words whose keys were left blank would rhyme with each other.
    if word.rhyme_key is some(key) and key.is_blank() { fail :blank_rhyme_key(word) }
    if has_stray_space(word.text) { fail :stray_space(word) }
    if word.rhyme_key is some(key) and has_stray_space(key) { fail :stray_space_in_key(word) }
  }

  distinct = Set.of(words).keys()
  pronunciations = index_by_text(distinct)
  openers = find_openers(distinct, pronunciations)
  followers = find_followers(distinct, pronunciations, links)
  rhyme_families = find_rhyme_families(distinct)
  Vocabulary {
    words: distinct,
    links: proof_only(links),
    rhyme_families,
    pronunciations,
    longest_text: distinct.map(word => word.text.size).max() else 0,
    openers,
    followers,
  }
}

fn find_rhyme_families(words: [Word]) -> Map<Text, List<WordId>> {
  claim lists_families(result, words)

  var families = Map<Text, List<WordId>>()
  for id, word in words {
    invariant lists_families(families, words[..id])

    if word.rhyme_key is some(key) { families.get_or_insert(key, []).push(id) }
  }

  families
}

fn index_by_text(words: [Word]) -> Map<Text, List<WordId>> {
  claim indexes(result, words)

  var pronunciations = Map<Text, List<WordId>>()
  for id, word in words {
    invariant indexes(pronunciations, words[..id])

    pronunciations.get_or_insert(word.text, []).push(id)
  }

  pronunciations
}

fn find_openers(words: [Word], pronunciations: Map<Text, List<WordId>>) -> List<Step> {
  proved require indexes(pronunciations, words)
  claim lists_openers(result, words)

  var openers = List<Step>()
  for id, word in words {
    if word.can_start_line {
      openers.push(Step { word: id, group: pronunciations[word.text][0], weight: 1.0 })
    }
  }

  openers.sort_by_int(step => step.group)
  openers
}

fn find_followers(
  words: [Word],
  pronunciations: Map<Text, List<WordId>>,
  links: [Link],
) -> List<List<Step>> fails VocabularyError {
  proved require indexes(pronunciations, words)
  claim if succeeds { lists_followers(result, words, links) }
  claim succeeds == every link in links { joins(link, words) }

  var followers = List.filled(words.size, List<Step>())
  for group, link in links {
    invariant lists_followers(followers, words, links[..group])

    if not (link.weight > 0.0 and link.weight.is_finite()) { fail :bad_weight(link) }
    sources = pronunciations.get(link.from) else fail :unknown_word(link.from)
    targets = pronunciations.get(link.to) else fail :unknown_word(link.to)
    steps = targets.map(word => Step { word, group, weight: link.weight })
    add_steps(edit followers, sources, steps)
  }

  followers
}

fn add_steps(edit followers: List<List<Step>>, sources: [WordId], steps: [Step]) {
  claim followers.size == (old followers).size
  claim every from in 0..followers.size {
    every to: Int {
      leads_to(followers[from], to)
        == (leads_to((old followers)[from], to) or (sources.has(from) and leads_to(steps, to)))
    }
  }

  for source in sources { followers[source].extend(steps) }
}

// Returns the words that may follow `previous`, or if that's none, the ones that may start a line.
internal fn Vocabulary.steps_after(self, previous: WordId?) -> [Step] {
  require if previous is some(id) { id < @words.size }
  claim every step in result { step.word < @words.size }
  claim every id: Int { leads_to(result, id) == @may_follow(previous, id) }

  steps = if previous is some(id) { @followers[id][..] } else { @openers[..] }
  prove every step in steps {
    leads_to(steps, step.word) and @may_follow(previous, step.word)
  }

  steps
}

// Whether some word has exactly this text.
pub fn Vocabulary.has(self, text: Str) -> Bool {
  claim result == any word in @words { word.text == text }

  @pronunciations.has(text)
}

// Returns each pronunciation of a word, and nothing for a word that isn't in the vocabulary.
internal fn Vocabulary.ids_of(self, text: Str) -> [WordId] {
  claim every id: Int {
    (any each in result { each == id }) == (0 <= id < @words.size and @words[id].text == text)
  }

  if @pronunciations.get(text) is some(ids) { ids } else { [] }
}

// Returns the words that the text has at byte `offset`, followed by a space. There may be several
// spellings, since a word can have spaces in it.
internal fn Vocabulary.words_at(self, text: [u8], offset: Size) -> List<WordId> {
  claim never panics
  claim every id in result { id < @words.size }
  claim every id: WordId {
    result.has(id) == (id < @words.size and appears_at(text, @words[id].text + " ", offset))
  }

  var ids = List<WordId>()
  for end in offset..min(text.size, offset + @longest_text + 1) {
    if text[end] == ' ' and text[offset..end].utf8() is some(spelling) {
      ids.extend(@ids_of(spelling))
    }
  }

  ids
}

internal spec fn Vocabulary.may_follow(self, previous: WordId?, id: Int) -> Bool {
  if not 0 <= id < @words.size { return false }
  from = previous else return @words[id].can_start_line
  from < @words.size and is_linked(@links, @words[from], @words[id])
}

pub spec fn is_linked(links: [Link], from: Word, to: Word) -> Bool {
  any link in links { link.from == from.text and link.to == to.text }
}

spec fn is_usable(word: Word) -> Bool {
  not word.text.is_blank()
    and prints_cleanly(word.text)
    and word.stresses.size > 0
    and if word.rhyme_key is some(key) { not key.is_blank() and prints_cleanly(key) }
}

// The link is between two of the words, and has a weight that it can be chosen by.
spec fn joins(link: Link, words: [Word]) -> Bool {
  link.weight > 0.0
    and link.weight.is_finite()
    and (any word in words { word.text == link.from })
    and any word in words { word.text == link.to }
}

pub spec fn leads_to(steps: [Step], id: Int) -> Bool {
  any step in steps { step.word == id }
}

spec fn indexes(pronunciations: Map<Text, List<WordId>>, words: [Word]) -> Bool {
  (every id, word in words {
    pronunciations.get(word.text) is some(ids) and any each in ids { each == id }
  })
    and every text, ids in pronunciations {
      ids.size > 0 and every id in ids { id < words.size and words[id].text == text }
    }
}

spec fn lists_families(families: Map<Text, List<WordId>>, words: [Word]) -> Bool {
  (every id, word in words {
    if word.rhyme_key is some(key) {
      families.get(key) is some(ids) and any each in ids { each == id }
    }
  })
    and every key, ids in families {
      every id in ids { id < words.size and words[id].rhyme_key == key }
    }
}

spec fn lists_openers(openers: [Step], words: [Word]) -> Bool {
  every id: Int {
    leads_to(openers, id) == (0 <= id < words.size and words[id].can_start_line)
  }
}

spec fn lists_followers(followers: [List<Step>], words: [Word], links: [Link]) -> Bool {
  followers.size == words.size and every from, steps in followers {
    every to: Int {
      leads_to(steps, to) == (0 <= to < words.size and is_linked(links, words[from], words[to]))
    }
  }
}
