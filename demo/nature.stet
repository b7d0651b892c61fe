// A small vocabulary. Its links join whole classes of words, which keeps the lines grammatical.

import verses { Link, Vocabulary, Word }

pub fn vocabulary() -> Vocabulary {
  joiners = openers(["and", "while", "where", "as"], "x") + openers(["until", "tonight"], "x/")
  articles = openers(["the"], "x")
  adjectives = inner(["pale", "old", "slow", "cold"], "/")
    + inner(["silver", "weary", "restless", "quiet", "lonely", "distant"], "/x")
    + inner(["wandering"], "/xx")
  subjects = inner(["moon", "wind", "tide", "owl", "mist"], "/")
    + inner(["river", "heron", "shadow", "sailor", "willow"], "/x")
  verbs = enders("eeps", ["sleeps", "weeps", "creeps", "sweeps"], [])
    + enders("ies", ["sighs", "cries", "lies", "flies"], ["replies"])
    + enders("urns", ["turns", "burns", "yearns"], ["returns"])
    + enders("akes", ["wakes", "shakes", "aches"], ["awakes"])

  // A link only sees one word back, so "the" is part of these. On its own it would lead to a
  // subject.
  prepositions = inner(["beneath the", "beyond the", "beside the", "above the"], "x/x")
    + inner(["by the", "near the"], "xx")
  places = enders("ight", ["night", "light", "height"], [])
    + enders("ore", ["shore", "door", "floor", "oar"], [])
    + enders("ain", ["rain", "plain", "lane", "grain"], [])
    + enders("ee", ["sea", "tree", "quay", "lea"], [])
    + [
      Word("candlelight", "/x/", "ight", can_start_line: false),
      Word("sycamore", "/x/", "ore", can_start_line: false),
      Word("weathervane", "/x/", "ain", can_start_line: false),
    ]

  words = joiners + articles + adjectives + subjects + verbs + prepositions + places
  links = join(joiners, articles)
    + join(articles, adjectives, weight: 2.0)
    + join(articles, subjects)
    + join(adjectives, subjects)
    + join(subjects, verbs)
    + join(verbs, prepositions, weight: 2.0)
    + join(subjects, prepositions, weight: 4.0)
    + join(prepositions, places)
  Vocabulary(words, links)
}

fn openers(texts: [Str], pattern: Str) -> List<Word> {
  texts.map(text => Word(text, pattern, can_end_line: false))
}

fn inner(texts: [Str], pattern: Str) -> List<Word> {
  texts.map(text => Word(text, pattern, can_start_line: false, can_end_line: false))
}

// Rhyming words of one syllable, and of two with the stress on the second.
fn enders(key: Str, short: [Str], long: [Str]) -> List<Word> {
  short.map(text => Word(text, "/", key, can_start_line: false))
    + long.map(text => Word(text, "x/", key, can_start_line: false))
}

fn join(firsts: [Word], seconds: [Word], weight: F64 = 1.0) -> List<Link> {
  firsts.flat_map(first => seconds.map(second => Link {
    from: first.text,
    to: second.text,
    weight,
  }))
}
