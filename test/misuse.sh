#!/bin/sh
# A caller who could copy a table or a layer, or alter a symbol, could make one symbol stand for two
# words. No claim or ordinary test would notice, so this checks that such programs don't compile.
set -eu

mkdir -p tmp
program=tmp/misuse.stet
trap 'rm -f "$program"' EXIT

check_program_ending_in() {
  cat > "$program" <<END
import interner { Table }

fn main() {
  var names = Table.new(), layer = Table.new().freeze().new_layer()
  var symbols = [names.intern("a"), layer.intern("b")]
  symbols.reverse()
  $1
}
END
  stet check "$program" 2>&1
}

expect_error() {
  if report=$(check_program_ending_in "$2") || ! echo "$report" | grep -q "error: $1:"; then
    printf 'Expected the error %s for: %s\n%s\n' "$1" "$2" "$report"
    exit 1
  fi
}

check_program_ending_in '_ = names.has(symbols[0])'
expect_error unmet-trait '_ = (copy names).freeze()'
expect_error unmet-trait '_ = [copy layer]'
expect_error use-after-move '_ = (names.freeze(), names.intern("c"))'
expect_error private-field 'symbols[0].number = 1'
expect_error private-field 'symbols[0].stamp = symbols[1].stamp'
