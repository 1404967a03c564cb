// What cutting a layer back promises.

part of interner

// A word below the size keeps its symbol, and stays kept or temporary.
pub proof fn cut_leaves_earlier_words(whole: Layer, cut: Layer, size: Int, symbol: Symbol) {
  require cut.is_cut_from(whole, size), whole.has(symbol), symbol.number < size

  claim cut.word(symbol) == whole.word(symbol), cut.find(whole.word(symbol)) == symbol
  claim cut.keeps(whole.word(symbol)) == whole.keeps(whole.word(symbol))
}

// Any other can't be read or found, and isn't kept. Only interning that word changes those last
// two.
pub proof fn cut_drops_later_words(whole: Layer, cut: Layer, size: Int, symbol: Symbol) {
  require cut.is_cut_from(whole, size), whole.has(symbol), symbol.number >= size

  claim not cut.has(symbol), cut.find(whole.word(symbol)) is none
  claim not cut.keeps(whole.word(symbol))
}

// A dropped word reaches a merge's base only if some layer other than the cut one keeps it.
pub proof fn merge_leaves_out_dropped_words(
  whole: Layer,
  layers: [Layer],
  job: Size,
  symbol: Symbol,
) {
  require job < layers.size, identical(layers[job].base, whole.base)
  require layers[job].is_cut_from(whole, layers[job].size())
  require whole.has(symbol), symbol.number >= layers[job].size()

  spec word = whole.word(symbol)

  claim if whole.base.merge(layers) returns merged {
    merged.base.contents().has(word)
      == any other, layer in layers { other != job and layer.keeps(word) }
  }

  cut_drops_later_words(whole, layers[job], layers[job].size(), symbol)
}
