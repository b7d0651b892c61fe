#!/bin/sh
# Uses the package as README.md says to, from a new program. A program's release proves again the
# parts of the package that it gives a closure to, so it can fail where the package's own passes.
set -eu

package=$PWD
work=$(mktemp -d)
trap 'rm -rf "$work"' EXIT

# Prints one of README.md's code blocks, given its language and its number among those.
block() {
  awk -v fence='```' -v language="$1" -v wanted="$2" '
    $0 == fence { inside = 0 }
    inside { print }
    $0 == fence language && ++count == wanted { inside = 1 }
  ' "$package/README.md"
}

cd "$work"
stet new app tool empty
cd app
stet add "$package" lyrics/verses > "$work/added"

# That report counts the loops that aren't proved to end, even in code that isn't called below.
if grep "may not terminate" "$work/added"; then exit 1; fi

for example in 1 2; do
  block stet $example > src/main.stet
  stet release
  out/main > "$work/printed"
  block text $example | diff - "$work/printed"
done

# A program that builds on the package's claims has to prove all that they rest on.
cat > src/main.stet <<'PROGRAM'
must terminate

import lyrics/verses { Line, LineForm, Vocabulary, Word }

fn write(vocabulary: Vocabulary, form: [LineForm]) -> List<Line> {
  claim if succeeds { result.size == form.size }
  claim if form.is_empty() { succeeds }

  verses.compose(vocabulary, form, () => if Random.below(2) == 0 { 0.25 } else { 0.75 })
}

fn rewrite(vocabulary: Vocabulary, form: [LineForm], verse: [Line], index: Size) -> List<Line> {
  claim if succeeds { result.size == verse.size and result[index] != verse[index] }
  claim if succeeds { every other, line in verse { other == index or result[other] == line } }
  claim if index >= form.size { fails }

  verses.redo(vocabulary, form, verse, index, () => 0.5)
}

fn add_a_line(vocabulary: Vocabulary, form: [LineForm], first: Line) -> List<Line> {
  claim if succeeds { result.size == 2 and result[0] == first }

  verses.finish(vocabulary, form, [:keep(first), :open], () => 0.5)
}

fn main() {
  vocabulary = Vocabulary([Word("sea", "/"), Word("sky", "/")], [])
  form = [LineForm("/")]
  Console.print("{rewrite(vocabulary, form, write(vocabulary, form), 0)[0]}")
  Console.print("{add_a_line(vocabulary, [form[0], form[0]], write(vocabulary, form)[0])[1]}")
}
PROGRAM
stet release
out/main
