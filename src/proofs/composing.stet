// Why the words that are taken at first are just the lines' only end words.

part of composing

// Each line's only end word is either in an outlook, or in a reach of its own.
proof fn only_end_words_are_taken(
  draft: Draft,
  wishes: [Wish],
  groups: [List<Size>],
  outlooks: [Outlook],
  unlabeled: [Reach?],
  taken: Set<Text>,
) {
  spec vocabulary = draft.vocabulary
  spec form = draft.form

  require every slot in draft.lines { slot is none }
  require is_grouping(form, groups), are_outlooks(vocabulary, form, wishes, groups, outlooks)
  require are_unlabeled_reaches(vocabulary, form, wishes, unlabeled)
  require every text: Text {
    taken.has(text) == is_listed_alone(outlooks, unlabeled, text)
  }

  claim lists_taken(draft, wishes, taken)

  prove every label, group in groups {
    lists_only_words(vocabulary, form, wishes, group, outlooks[label].only_words)
  }
}
