// What the caller wants done with each line of a verse that they've begun.

import bytes { Bytes }
import json { Json }
import ./forms { LineForm }
import ./lines { Line }
import ./spacing { trimmed, trims_to }

pub type Wish =
  | open           // Any line will do.
  | keep(Line)     // This line comes back as it is, pronunciations included.
  | typed(Text)    // The line prints as this text, trimmed. Blank text means `:open`.
  | replace(Line)  // The line reads differently from this one, which needn't fit.

pub Wish is Json, Bytes { is_saved = true }

// Trims the typed texts, and opens the blank ones. The other modules only see tidied wishes.
pub fn tidied(wishes: [Wish]) -> List<Wish> {
  claim never panics
  claim terminates
  claim result.size == wishes.size
  claim every index, wish in wishes {
    match wish {
      :typed(text) if text.is_blank() => result[index] is :open
      :typed(text) => result[index] is :typed(inner) and trims_to(text, inner)
      else => result[index] == wish
    }
  }

  wishes.map(wish => match wish {
    :typed(text) if text.is_blank() => Wish.open
    :typed(text) => Wish.typed(trimmed(text))
    else => wish
  })
}

// Composing a verse is finishing it with these wishes.
pub spec fn all_open(form: [LineForm]) -> [Wish] { form.map(_ => Wish.open) }

// Whether the caller has given the line's text, so that the package doesn't choose its words.
internal fn Wish.fixes_words(self) -> Bool {
  match self {
    :open | :replace(_) => false
    :keep(_) | :typed(_) => true
  }
}
