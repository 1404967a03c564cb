// The texts of the errors.
import interner {
  Damaged, ForeignLayer, ForeignSymbol, Full, NotText, UnknownNumber, UnknownVersion, WrongBase,
  WrongKind,
}
import ./helpers { base_of, layer_of, rejection_of }

test "each failure says what went wrong" {
  symbol = try base_of("if else").find("else")
  expect "{ForeignSymbol { symbol }}" == rejection_of(1)
  expect "{NotText { symbol }}" == "the word of symbol #1 isn't UTF-8"
  expect "{ForeignLayer { index: 2 }}" == "layer 2 was started on another base"
  expect "{UnknownNumber { number: 3 }}" == "the merged layer had no symbol #3"
  expect "{Full {}}" == "there are no numbers left for another word"
  expect "{WrongKind {}}" == "these bytes aren't the kind of thing that's being loaded"
  expect "{UnknownVersion { version: 2 }}" == "these bytes are in an unknown format, version 2"
  expect "{Damaged {}}" == "these bytes were damaged after they were saved"
  expect "{WrongBase {}}" == "the saved layer was started on another base"
}

test "a dropped symbol's rejection names the cut among its causes" {
  base = base_of("let if")
  var layer = base.new_layer()
  height = layer.intern("height")
  layer.cut_back(2)
  if each(false, true) { expect layer.intern("area") == layer.symbol_at(2) }

  expect layer.word(height) fails error and "{error}" == rejection_of(2)
  expect layer.text(height) fails error and "{error}" == rejection_of(2)
  translation = base.merge([layer]).translations[0]
  expect translation.translate(height) fails error and "{error}" == rejection_of(2)
}

test "a late symbol's rejection names the save and the merge among its causes" {
  base = base_of("let if")
  var layers = [base.new_layer()]
  width = layers[0].intern("width")
  loaded = base.load_layer(layers[0].save())
  merged = base.merge(layers)
  depth = layers[0].intern("depth")

  translation = merged.translations[0]
  expect loaded.text(width) == "width"
  expect merged.base.text(try translation.translate(width)) == "width"
  expect loaded.word(depth) fails error and "{error}" == rejection_of(3)
  expect translation.translate(depth) fails error and "{error}" == rejection_of(3)
  expect base.word(width) fails error and "{error}" == rejection_of(2)
}

test "a cut that's out of range says which size was asked for" {
  var layer = layer_of(base_of("let if"), "width")
  size = each(4, 1, -1)
  expect layer.cut_back(size) fails error
    and "{error}" == "the layer can't be cut back to size {size}"
  expect layer.size() == 3
}
