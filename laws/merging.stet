// What merging layers and translating their symbols promise.

part of interner

// A merge numbers its new words in the order of their bytes, and fails only if they don't fit. A
// word that several layers kept counts once, and a temporary one doesn't count.
pub proof fn merge_appends_in_byte_order(base: Base, layers: [Layer]) {
  require every layer in layers { layer.base.is_same_as(base) }

  claim if new_words(layers) returns added {
    if base.size() + added.size <= max_words {
      base.merge(layers).base.contents() == base.contents() + added
    } else {
      base.merge(layers) fails Full {}
    }
  }

  if new_words(layers) returns added {
    prove has_no_repeats(added)
    prove has_no_repeats(base.contents() + added)
  }
}

// Two branches of one base have only its symbols in common, unless their stamps match.
pub proof fn branches_share_only_the_base(
  base: Base,
  ours: [Layer],
  theirs: [Layer],
  symbol: Symbol,
) {
  claim if base.merge(ours) returns left and base.merge(theirs) returns right {
    if left.base.lineage.stamps.latest != right.base.lineage.stamps.latest {
      (left.base.has(symbol) and right.base.has(symbol)) == base.has(symbol)
    }
  }
}

// Merging the same layers in any order gives the same base, and so the same numbers and symbols.
pub proof fn merge_ignores_order(base: Base, layers: [Layer], reordered: [Layer]) {
  require is_permutation(layers, reordered)

  claim (base.merge(layers) succeeds) == (base.merge(reordered) succeeds)
  claim if base.merge(layers) returns first and base.merge(reordered) returns second {
    identical(first.base, second.base)
  }

  if new_words(layers) returns first_words and new_words(reordered) returns second_words {
    prove every word in first_words { any_keeps(reordered, word) and second_words.has(word) }
    prove every word in second_words { any_keeps(layers, word) and first_words.has(word) }
    same_members_sorted(first_words, second_words, (a, b) => a < b)
  }
}

// A job's symbol translates to one for the same word, and to none only if it was temporary.
pub proof fn translation_keeps_words(base: Base, layers: [Layer], job: Size, symbol: Symbol) {
  require job < layers.size, layers[job].base.is_same_as(base), layers[job].has(symbol)

  claim if base.merge(layers) returns merged {
    match merged.translations[job].translate(symbol) {
      some(translated) => merged.base.word(translated) == layers[job].word(symbol)
      none => not base.has(symbol) and not layers[job].keeps(layers[job].word(symbol))
    }
  }

  // Without this step, the proof needs a long search.
  if base.merge(layers) returns merged {
    prove identical(merged.translations[job], layers[job].translation_to(merged.base))
    translation_looks_words_up(layers[job], merged.base, symbol)
  }
}

proof fn translation_looks_words_up(layer: Layer, merged: Base, symbol: Symbol) {
  require layer.has(symbol)

  claim layer.translation_to(merged).translate(symbol)
    == if layer.base.has(symbol) {
      some(symbol)
    } else if layer.keeps(layer.word(symbol)) {
      merged.find(layer.word(symbol))
    } else {
      none
    }
}

// A job's temporary word translates to none, whatever the other jobs kept.
pub proof fn translation_drops_temporaries(base: Base, layers: [Layer], job: Size, symbol: Symbol) {
  require job < layers.size, layers[job].base.is_same_as(base), layers[job].has(symbol)
  require not base.has(symbol), not layers[job].keeps(layers[job].word(symbol))

  claim if base.merge(layers) returns merged { merged.translations[job].translate(symbol) is none }
}

// A translation takes exactly the layer's numbers, and each translates as its symbol does.
pub proof fn numbers_translate_as_symbols(base: Base, layers: [Layer], job: Size, number: Int) {
  require job < layers.size

  claim if base.merge(layers) returns merged {
    translation = merged.translations[job]
    translation.size() == layers[job].size() and match layers[job].symbol_at(number) {
      some(symbol) => translation.translate_number(number) == translation.translate(symbol)?.number
      none => translation.translate_number(number) fails UnknownNumber { .. }
    }
  }
}

pub proof fn translation_rejects_strangers(base: Base, layers: [Layer], job: Size, symbol: Symbol) {
  require job < layers.size

  claim if base.merge(layers) returns merged {
    if merged.translations[job].translate(symbol) returns _ { layers[job].has(symbol) }
  }
}
