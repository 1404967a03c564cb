#!/bin/sh
# Another project can pass this package's errors on to its own callers, in any language. Stet only
# refuses that when it builds the other project, so no ordinary test would notice.
set -eu

languages="c python js wasm rust go swift kotlin"

# These are all the errors that a call can fail with, except the two that hold a symbol. A symbol's
# fields are private, so Stet can't pass one to another language inside an error.
errors=$(
  stet doc interner.stet | sed -n 's|  //.*||; s/ uses .*//; s/^pub fn .* fails //p' |
    tr -s '| ' '\n' | sort -u | grep -v -x -e ForeignSymbol -e NotText
)

work=$(mktemp -d)
trap 'rm -rf "$work"' EXIT

# `stet add` would spend a minute on proofs. A folder with an entry hides the same private modules.
for folder in . laws storage; do
  mkdir -p "$work/interner/$folder"
  cp "$folder"/*.stet "$work/interner/$folder"
done
cd "$work"
mv interner/package.stet .
echo "folder interner trusted" >> package.stet

cat > counter.stet <<END
import ./interner/interner { Full, Table }

export fn count_words(words: [Text]) -> Int fails Full {
  var names = Table.new()
  for word in words { _ = names.intern(word) }
  names.size()
}
END

echo "import ./interner/interner" > errors.stet
for error in $errors; do
  name=$(echo "$error" | tr 'A-Z' 'a-z')
  echo "export fn pass_$name(take error: interner.$error) fails interner.$error { fail error }"
done >> errors.stet

for language in $languages; do
  stet build errors.stet --dev --lib "$language" -o "out/errors-$language"
  stet build counter.stet --dev --lib "$language" -o "out/counter-$language"
done
