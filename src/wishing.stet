// What the caller wants done with each line of a verse that they've begun.

import ./forms { LineForm }
import ./lines { Line }

pub type Wish = open | keep(Line)

// Composing a verse is finishing it with these wishes.
pub spec fn all_open(form: [LineForm]) -> [Wish] { form.map(_ => Wish.open) }

// Whether the wish counts as a fixed word, for the order in which labels choose.
internal fn Wish.fixes_words(self) -> Bool {
  match self {
    :open => false
    :keep(_) => true
  }
}
