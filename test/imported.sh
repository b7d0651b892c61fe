#!/bin/sh
# Uses the package as README.md says to, from a new program. A program's release proves again the
# parts of the package that it gives a closure to, so it can fail where the package's own passes.
set -eu

package=$PWD
work=$(mktemp -d)
trap 'rm -rf "$work"' EXIT

# Prints README.md's code block in one language.
block() { sed -n "/^\`\`\`$1\$/,/^\`\`\`\$/p" "$package/README.md" | sed '1d;$d'; }

cd "$work"
stet new app tool empty
cd app
stet add "$package" lyrics/verses

block stet > src/main.stet
stet release
out/main > "$work/printed"
block text | diff - "$work/printed"
