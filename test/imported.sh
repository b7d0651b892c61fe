#!/bin/sh
# Uses the package as README.md says to, from a new program. A program's release proves again the
# parts of the package that it gives a closure to, so it can fail where the package's own passes.
set -eu

package=$PWD
work=$(mktemp -d)
trap 'rm -rf "$work"' EXIT

# Prints one of README.md's code blocks, given its language and its number among those.
block() {
  awk -v fence='```' -v language="$1" -v wanted="$2" '
    $0 == fence { inside = 0 }
    inside { print }
    $0 == fence language && ++count == wanted { inside = 1 }
  ' "$package/README.md"
}

cd "$work"
stet new app tool empty
cd app
stet add "$package" lyrics/verses > "$work/added"

# That report counts the loops that aren't proved to end, even in code that isn't called below.
if grep "may not terminate" "$work/added"; then exit 1; fi

for example in 1 2 3 4; do
  block stet $example > src/main.stet
  stet release
  out/main > "$work/printed"
  block text $example | diff - "$work/printed"
done

# A draft is saved and read back, by itself and inside the program's own record.
cat > src/main.stet <<'PROGRAM'
import bytes { Bytes }
import json { Json }
import lyrics/verses { Line, LineForm, Vocabulary, Wish, Word }

data Song is Json, Bytes { verse: List<Line>, wishes: List<Wish> }

fn main() {
  words = [Word("fire", "/", "ire"), Word("fire", "/x", "ire"), Word("at night", "x/")]
  vocabulary = Vocabulary(words, [])
  form = [LineForm("/x"), LineForm("x/")]
  verse = verses.compose(vocabulary, form, () => 0.5)
  from_json = json.decode<List<Line>>(json.encode(verse))
  from_bytes = bytes.try_decode<List<Line>>(bytes.encode(verse)) else panic("unreadable")
  for saved in [from_json, from_bytes] {
    kept = verses.finish(vocabulary, form, saved.map(line => Wish.keep(line)), () => 0.5)
    Console.print("{saved} {saved[0].stresses().size} {saved[1].words.size} {saved == verse} {kept == verse}")
  }

  wishes: List<Wish> = [:open, :keep(verse[0]), :typed(" at night"), :replace(verse[1])]
  Console.print("{json.decode<List<Wish>>(json.encode(wishes)) == wishes}")
  Console.print("{bytes.try_decode<List<Wish>>(bytes.encode(wishes)) == wishes}")

  song = Song { verse, wishes }
  Console.print("{json.decode<Song>(json.encode(song)) == song}")
  Console.print("{bytes.try_decode<Song>(bytes.encode(song)) == song}")
}
PROGRAM
stet run src/main.stet > "$work/printed"
diff - "$work/printed" <<'PRINTED'
[fire, at night] 2 1 true true
[fire, at night] 2 1 true true
true
true
true
true
PRINTED

# A program that builds on the package's claims has to prove all that they rest on.
cat > src/main.stet <<'PROGRAM'
must terminate

import lyrics/verses { Line, LineForm, Vocabulary, Word }

fn write(vocabulary: Vocabulary, form: [LineForm]) -> List<Line> {
  claim if succeeds { result.size == form.size }
  claim if form.is_empty() { succeeds }

  verses.compose(vocabulary, form, () => if Random.below(2) == 0 { 0.25 } else { 0.75 })
}

fn rewrite(vocabulary: Vocabulary, form: [LineForm], verse: [Line], index: Size) -> List<Line> {
  claim if succeeds { result.size == verse.size and result[index] != verse[index] }
  claim if succeeds { every other, line in verse { other == index or result[other] == line } }
  claim if index >= form.size { fails }

  verses.redo(vocabulary, form, verse, index, () => 0.5)
}

fn add_a_line(vocabulary: Vocabulary, form: [LineForm], first: Line) -> List<Line> {
  claim if succeeds { result.size == 2 and result[0] == first }

  verses.finish(vocabulary, form, [:keep(first), :open], () => 0.5)
}

fn main() {
  vocabulary = Vocabulary([Word("sea", "/"), Word("sky", "/")], [])
  form = [LineForm("/")]
  Console.print("{rewrite(vocabulary, form, write(vocabulary, form), 0)[0]}")
  Console.print("{add_a_line(vocabulary, [form[0], form[0]], write(vocabulary, form)[0])[1]}")
}
PROGRAM
stet release
out/main
