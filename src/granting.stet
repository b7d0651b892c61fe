// Finds out whether one line can be as the caller wishes, and how it can end if so.

import ./checking { check_line }
import ./filling { Reason, find_obstacle, is_obstacle, is_unfillable }
import ./forms { LineForm }
import ./reaching { Endings, lists_endings, only_word, reachable_endings }
import ./rules { is_only_end_word, is_wished_line }
import ./typing { find_typed_obstacle, is_typed_obstacle, typed_endings }
import ./vocabularies { Vocabulary }
import ./wishing { Wish }
import ./words { Word }

// Returns why a wish can't be met even if its line needn't rhyme, or none if it can.
pub fn find_wish_obstacle(vocabulary: Vocabulary, form: LineForm, wish: Wish) -> Reason? {
  claim (result is none) == can_grant(vocabulary, form, wish)
  claim if result is some(reason) { stops_wish(vocabulary, form, wish, reason) }

  match wish {
    :open => find_obstacle(vocabulary, form)
    :keep(line) => if check_line(vocabulary, form, line.words) { none } else { :bad_kept_line }
    :typed(text) => find_typed_obstacle(vocabulary, form, text)
    :replace(line) => {
      if form.meter.size > 0 and reachable_endings(vocabulary, form, line.text()).has(true) {
        return none
      }

      find_obstacle(vocabulary, form) else Reason.no_other_line
    }
  }
}

// What a line can end in, given only its form and its wish. Every line has one of these, whether or
// not it has a label.
pub data Reach {
  endings: Endings,
  only_word: Text?,  // This is none if it can end in several words.
}

pub fn Reach.new(vocabulary: Vocabulary, form: [LineForm], wishes: [Wish], index: Size) -> Reach {
  proved require index < form.size == wishes.size, can_grant(vocabulary, form[index], wishes[index])
  claim never panics
  claim result.is_right(vocabulary, form, wishes, index)

  endings = wished_endings(vocabulary, form[index], wishes[index])
  only = only_word(vocabulary, endings)
  Reach { endings, only_word: only }
}

pub spec fn Reach.is_right(
  self,
  vocabulary: Vocabulary,
  form: [LineForm],
  wishes: [Wish],
  index: Int,
) -> Bool {
  0 <= index < form.size
    and wishes.size == form.size
    and lists_endings(vocabulary, form[index], wishes[index], @endings)
    and every text: Text {
      (@only_word == text) == is_only_end_word(vocabulary, form, wishes, index, text)
    }
}

// Returns the words that a line can end in and meet its wish.
fn wished_endings(vocabulary: Vocabulary, form: LineForm, wish: Wish) -> Endings {
  proved require can_grant(vocabulary, form, wish)
  claim never panics
  claim lists_endings(vocabulary, form, wish, result)

  match wish {
    :open => reachable_endings(vocabulary, form)
    :keep(line) => vocabulary.words.map(word => word == line.last_word())
    :typed(text) => typed_endings(vocabulary, form, text)
    :replace(line) => reachable_endings(vocabulary, form, line.text())
  }
}

pub spec fn can_grant(vocabulary: Vocabulary, form: LineForm, wish: Wish) -> Bool {
  any words: [Word] { is_wished_line(vocabulary, form, wish, words) }
}

// No good line meets the wish, and the reason is the one for that kind of wish.
pub spec fn stops_wish(vocabulary: Vocabulary, form: LineForm, wish: Wish, reason: Reason) -> Bool {
  not can_grant(vocabulary, form, wish) and match wish {
    :open => is_obstacle(vocabulary, form, reason)
    :keep(_) => reason is :bad_kept_line
    :typed(text) => is_typed_obstacle(vocabulary, form, text, reason)
    :replace(_) => if is_unfillable(vocabulary, form) {
      is_obstacle(vocabulary, form, reason)
    } else {
      reason is :no_other_line
    }
  }
}
