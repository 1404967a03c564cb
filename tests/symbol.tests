import bytes
import interner {
  Damaged, ForeignLayer, ForeignSymbol, Full, NotText, UnknownNumber, UnknownVersion, WrongBase,
  WrongKind,
}
import ./helpers { base_of, layer_of, rejection_of }

test "symbols from many merges sort by their numbers, whatever their stamps" {
  var base = base_of("if")
  for round in 0..20 { base = base.merge([layer_of(base, "{round}")]).base }
  expect List
    .filled_by(base.size(), number => base.symbol_at(number) else panic("a gap"))
    .is_sorted()
}

test "two layers' symbols with one number are different keys" {
  base = base_of("if")
  symbols = [try layer_of(base, "x").find("x"), try layer_of(base, "y").find("y")]
  expect Set.of(symbols).size == 2
  expect (symbols[0] < symbols[1]) != (symbols[1] < symbols[0])
}

test "a symbol takes 12 bytes" {
  // The estimate includes an allocation's overhead, which a long list spreads thin.
  symbols = List.filled(100_000, try base_of("if").find("if"))
  expect (try bytes.memory_size(symbols)) / symbols.size == 12
}

test "each failure says what went wrong" {
  symbol = try base_of("if else").find("else")
  expect "{ForeignSymbol { symbol }}" == rejection_of(1)
  expect "{NotText { symbol }}" == "the word of symbol #1 isn't UTF-8"
  expect "{ForeignLayer { index: 2 }}" == "layer 2 was started on another base"
  expect "{UnknownNumber { number: 3 }}" == "the merged layer had no symbol #3"
  expect "{Full {}}" == "there are no numbers left for another word"
  expect "{WrongKind {}}" == "these bytes aren't the kind of thing that's being loaded"
  expect "{UnknownVersion { version: 2 }}" == "these bytes are in an unknown format, version 2"
  expect "{Damaged {}}" == "these bytes were damaged after they were saved"
  expect "{WrongBase {}}" == "the saved layer was started on another base"
}

test "a dropped symbol's rejection names the cut among its causes" {
  base = base_of("let if")
  var layer = base.new_layer()
  height = layer.intern("height")
  layer.cut_back(2)
  if each(false, true) { expect layer.intern("area") == layer.symbol_at(2) }

  expect layer.word(height) fails error and "{error}" == rejection_of(2)
  expect layer.text(height) fails error and "{error}" == rejection_of(2)
  translation = base.merge([layer]).translations[0]
  expect translation.translate(height) fails error and "{error}" == rejection_of(2)
}

test "a late symbol's rejection names the save and the merge among its causes" {
  base = base_of("let if")
  var layers = [base.new_layer()]
  width = layers[0].intern("width")
  loaded = base.load_layer(layers[0].save())
  merged = base.merge(layers)
  depth = layers[0].intern("depth")

  translation = merged.translations[0]
  expect loaded.text(width) == "width"
  expect merged.base.text(try translation.translate(width)) == "width"
  expect loaded.word(depth) fails error and "{error}" == rejection_of(3)
  expect translation.translate(depth) fails error and "{error}" == rejection_of(3)
  expect base.word(width) fails error and "{error}" == rejection_of(2)
}
