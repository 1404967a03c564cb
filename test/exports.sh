#!/bin/sh
# Another project can pass this package's errors on to its own callers, in any language. Stet only
# refuses that when it builds the other project, so no ordinary test would notice.
set -eu

languages="c python js wasm rust go swift kotlin"
work=$(mktemp -d)
trap 'rm -rf "$work"' EXIT

# `stet add` would spend a minute on proofs. A folder with an entry hides the same private modules.
mkdir -p "$work/interner/storage"
cp ./*.stet "$work/interner"
cp storage/*.stet "$work/interner/storage"
cd "$work"
mv interner/package.stet .
echo "folder interner trusted" >> package.stet

cat > counter.stet <<END
import ./interner/interner { Full, Table }

export fn count_words(words: [Text]) -> Int fails Full {
  var names = Table.new()
  for word in words { _ = names.intern(word) }
  names.size()
}
END

for language in $languages; do
  stet build counter.stet --dev --lib "$language" -o "out/$language"
done
