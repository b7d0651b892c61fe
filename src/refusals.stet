// When a refusal is right, in the words of README.md. Like the rules, these call none of the code
// that they judge.

import ./filling { LineError, Reason, is_obstacle, is_unfillable }
import ./forms { LineForm }
import ./granting { can_grant, stops_wish }
import ./lines { Line }
import ./rules {
  end_in_rhyme, fits_in, is_good_line, is_wished_verse, is_redone, read_alike, is_rhymeless,
  rhyme_by_label, should_rhyme,
}
import ./vocabularies { Vocabulary }
import ./wishing { Wish }
import ./words { Word }

// A missing line is named first, and then the first that can't be filled as it's wished. Rhymes are
// only blamed if there's no such line.
pub spec fn is_right_refusal(
  vocabulary: Vocabulary,
  form: [LineForm],
  wishes: [Wish],
  error: LineError,
) -> Bool {
  if wishes.size != form.size {
    return error.reason is :no_such_line and error.index == min(wishes.size, form.size)
  }

  if error.index >= form.size { return false }
  if error.reason is :no_rhyme {
    can_fill_each(vocabulary, form, wishes) and is_rhymeless(vocabulary, form, wishes, error.index)
  } else {
    can_fill_each(vocabulary, form[..error.index], wishes)
      and stops_wish(vocabulary, form[error.index], wishes[error.index], error.reason)
  }
}

pub spec fn can_fill_each(vocabulary: Vocabulary, form: [LineForm], wishes: [Wish]) -> Bool {
  form.size <= wishes.size
    and every index, line_form in form { can_grant(vocabulary, line_form, wishes[index]) }
}

pub spec fn has_no_verse(vocabulary: Vocabulary, form: [LineForm], wishes: [Wish]) -> Bool {
  every verse: [Line] { not is_wished_verse(vocabulary, form, wishes, verse) }
}

pub proof fn rhymeless_line_stops_the_verse(
  vocabulary: Vocabulary,
  form: [LineForm],
  wishes: [Wish],
  index: Size,
) {
  require is_rhymeless(vocabulary, form, wishes, index)
  claim has_no_verse(vocabulary, form, wishes)

  label = form[index].rhyme else return
  prove every verse: [Line] { not is_wished_verse(vocabulary, form, wishes, verse) } by {
    if is_wished_verse(vocabulary, form, wishes, verse) {
      endings = verse[..index + 1].map(line => line.words[line.words.size - 1])

      prove rhyme_by_label(vocabulary, form, wishes, label, endings)
    }
  }
}

// A missing line is named first, then the first kept line that's at fault, and then the one to
// redo.
pub spec fn is_right_redo_refusal(
  vocabulary: Vocabulary,
  form: [LineForm],
  verse: [Line],
  index: Int,
  error: LineError,
) -> Bool {
  if verse.size != form.size {
    return error.reason is :no_such_line and error.index == min(verse.size, form.size)
  }

  if not 0 <= index < form.size {
    return error.reason is :no_such_line and error.index == index
  }

  if error.reason is :bad_kept_line {
    return can_keep(vocabulary, form, verse, index, error.index)
      and error.index < verse.size
      and not can_keep(vocabulary, form, verse, index, error.index + 1)
  }

  error.index == index
    and can_keep(vocabulary, form, verse, index, verse.size)
    and stops_redo(vocabulary, form, verse, index, error.reason)
}

// No new line fits at `index`, and the reason is the one for that.
pub spec fn stops_redo(
  vocabulary: Vocabulary,
  form: [LineForm],
  verse: [Line],
  index: Int,
  reason: Reason,
) -> Bool {
  0 <= index < min(form.size, verse.size) and match reason {
    :no_rhyme => not is_unfillable(vocabulary, form[index])
      and every words: [Word] { not fits_in(vocabulary, form, verse, index, words) }
    :no_other_line => (any words: [Word] { fits_in(vocabulary, form, verse, index, words) })
      and every words: [Word] {
        if fits_in(vocabulary, form, verse, index, words) { read_alike(words, verse[index].words) }
      }
    else => is_obstacle(vocabulary, form[index], reason)
  }
}

// The first `count` lines, apart from the one at `index`, are good and rhyme as they should.
pub spec fn can_keep(
  vocabulary: Vocabulary,
  form: [LineForm],
  verse: [Line],
  index: Int,
  count: Int,
) -> Bool {
  count <= verse.size and count <= form.size and every i in 0..count {
    i == index
      or (is_good_line(vocabulary, form[i], verse[i].words) and every j in 0..i {
        if j != index and should_rhyme(form, i, j) { end_in_rhyme(verse[i].words, verse[j].words) }
      })
  }
}

pub spec fn cannot_be_redone(
  vocabulary: Vocabulary,
  form: [LineForm],
  verse: [Line],
  index: Int,
) -> Bool {
  every redone: [Line] { not is_redone(vocabulary, form, verse, index, redone) }
}

pub proof fn right_refusal_loses_nothing(
  vocabulary: Vocabulary,
  form: [LineForm],
  verse: [Line],
  index: Int,
  error: LineError,
) {
  about is_right_redo_refusal(vocabulary, form, verse, index, error)
  claim if is_right_redo_refusal(vocabulary, form, verse, index, error) {
    cannot_be_redone(vocabulary, form, verse, index)
  }
}
