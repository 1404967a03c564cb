import interner { ForeignSymbol, Symbol, WrongKind }
import ./helpers { base_of, layer_of }

test "a symbol saves as 12 bytes, and loads back equal" {
  layer = layer_of(base_of("let if"), "width")
  word = each("let", "if", "width")
  symbol = try layer.find(word)
  expect symbol.save().size == 12
  loaded = Symbol.load(symbol.save())
  expect loaded == symbol and layer.text(loaded) == word
}

test "a symbol of the wrong length is refused" {
  expect Symbol.load(List.filled(each(0, 11, 13, 24), u8(0))) fails WrongKind {}
}

test "a saved symbol that has a bit flipped is rejected where it's used" {
  base = base_of("let if")
  layers = [layer_of(base, "width height")]
  var saved = (try layers[0].find(each("let", "width"))).save()
  saved[each(0..12)] ^= u8(1) << each(0..8)
  symbol = Symbol.load(saved)
  expect base.word(symbol) fails ForeignSymbol { .. }
  expect layers[0].word(symbol) fails ForeignSymbol { .. }
  expect base.merge(layers).translations[0].translate(symbol) fails ForeignSymbol { .. }
}
