#!/bin/sh
# Shows that an importer can prove that its calls never panic and always end, as README.md says. A
# proof step in the package that calls ordinary code can spoil that. Run it from the project's top.
set -eu

package=$PWD
work=$(mktemp -d)
trap 'rm -rf "$work"' EXIT

cd "$work"
stet new app tool empty
cd app
stet add "$package" lyrics/verses

cat > src/main.stet <<'PROGRAM'
must only panic explicitly

import lyrics/verses { Line, LineForm, Vocabulary, Wish, Word }

fn write(vocabulary: Vocabulary, form: [LineForm]) -> List<Line> {
  claim never panics
  claim terminates

  verses.compose(vocabulary, form, () => 0.25)
}

fn rewrite(vocabulary: Vocabulary, form: [LineForm], verse: [Line], index: Size) -> List<Line> {
  claim never panics
  claim terminates

  verses.redo(vocabulary, form, verse, index, () => 0.5)
}

fn complete(vocabulary: Vocabulary, form: [LineForm], wishes: [Wish]) -> List<Line> {
  claim never panics
  claim terminates

  verses.finish(vocabulary, form, wishes, () => 0.75)
}

fn main() {
  vocabulary = Vocabulary([Word("sea", "/"), Word("sky", "/")], [])
  form = [LineForm("/", "A")]
  Console.print("{rewrite(vocabulary, form, write(vocabulary, form), 0).size}")
  Console.print("{complete(vocabulary, form, [:typed("sky")]).size}")
}
PROGRAM
stet release
