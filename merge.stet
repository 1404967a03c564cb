// Combines the layers of finished jobs into a new base.

part of interner

import parallel
import siphash

// `translations[i]` is for `layers[i]`.
pub data Merged { base: Base, translations: List<Translation> }

// The layer at this index was started on another base.
pub data ForeignLayer { index: Int }

pub ForeignLayer is Shown {
  fn text(self) -> LogLine { "layer {@index} was started on another base" }
}

// Returns a base that also has the layers' words, apart from temporary ones. This base's symbols
// stay valid there. The new words follow them in the order of their bytes, so the order of the
// layers makes no difference.
//
// This base and the layers are left as they were. The new base shares this one's full chunks of
// bytes, but copies its index, so merge many layers at a time.
pub fn Base.merge(self, layers: [Layer]) -> Merged fails ForeignLayer | Full {
  spec are_ours = every layer in layers { layer.base.is_same_as(self) }

  claim terminates
  claim if are_ours and @size() + layers.sum(layer => layer.is_kept.size) <= max_words { succeeds }
  claim if succeeds {
    result.base.extends(self) and result.translations.size == layers.size
  }

  claim if succeeds {
    every word: List<u8> {
      result.base.contents().has(word) == (@contents().has(word) or any_keeps(layers, word))
    }
  }

  claim if succeeds {
    result.base.words.hash_key == @words.hash_key
      and result.base.lineage.stamp_key == @lineage.stamp_key
  }

  // No layer is merged whose base has another stamp or size, and a refusal names the culprit.
  claim if succeeds {
    every layer in layers {
      layer.base.lineage.stamps.latest == @lineage.stamps.latest and layer.base.size() == @size()
    }
  }

  // So its base has exactly these symbols, unless stamps have matched by chance or forgery.
  claim if succeeds {
    every layer in layers {
      if no_stamps_clash(layer.base, self) {
        layer.base.is_same_as(self)
          and every symbol: Symbol { layer.base.has(symbol) == @has(symbol) }
      }
    }
  }

  claim if fails ForeignLayer { index } {
    0 <= index < layers.size and not layers[index].base.is_same_as(self)
  }

  // Even a layer of an earlier base is refused. Otherwise jobs could be merged as they finish, and
  // the numbering would depend on which came first. A generation's stamp is hashed from the one
  // before it, so the latest stands for the whole history, which is too long to compare each time.
  if layers.find_where(layer => layer.base.lineage.latest() != @lineage.latest()) is some(index) {
    fail ForeignLayer { index }
  }

  prove every layer in layers {
    if no_stamps_clash(layer.base, self) { layer.base.is_same_as(self) }
  } by {
    latest_stamp_identifies_a_base(layer.base, self)
  }

  base = @extended(new_words(layers))
  Merged { translations: layers.map(layer => layer.translation_to(base)), base }
}

// Returns the words that the layers bring to a merge, in order and with no repeats.
fn new_words(layers: [Layer]) -> List<[u8]> {
  claim result.size <= layers.sum(layer => layer.is_kept.size)
  claim result.strictly_sorted((a, b) => a < b)
  claim every word in result { any_keeps(layers, word) }
  claim every layer in layers { layer.is_listed(result, layer.is_kept.size) }

  var words = List<[u8]>()
  for at, layer in layers {
    invariant every word in words { any_keeps(layers, word) }
    invariant every i in 0..at { layers[i].is_listed(words, layers[i].is_kept.size) }

    spec earlier = words
    for index, is_kept in layer.is_kept {
      invariant earlier.is_prefix_of(words), words.size <= earlier.size + index
      invariant layer.is_listed(words, index)

      if is_kept { words.push(layer.own_words.word(index)) }
    }
  }

  words.sort_by(word => word)  // With a string for its key, this is much faster than `sort`.
  words.dedup()
  words
}

fn Base.extended(self, additions: [[u8]]) -> Base fails Full {
  spec all = @contents() + additions

  claim if @size() + additions.size <= max_words { succeeds }
  claim if succeeds { result.extends(self) }
  claim if succeeds {
    every word in additions { result.contents().has(word) }
  }

  claim if succeeds {
    every word in result.contents() { @contents().has(word) or additions.has(word) }
  }

  claim if has_no_repeats(all) {
    if all.size > max_words { fails } else { succeeds and result.contents() == all }
  }

  if additions.is_empty() { return self }
  var words = copy @words.value
  words.add_all(additions)
  stamp = next_stamp(@lineage.stamp_key, @lineage.latest(), words, words.size())
  generation = Generation { stamp, end: words.size() }
  lineage = @lineage.followed_by(generation)
  proof stays_hashed(self, lineage, words.contents())
  Base { lineage: Frozen.of(lineage), words: Frozen.of(words) }
}

// This is a hash and not a random stamp, so that merges which add the same words to the same base
// give equal symbols, as well as equal numbers.
fn next_stamp(stamp_key: StampKey, parent: Generation, words: WordSet, end: Size) -> Stamp {
  proved require parent.end <= end <= words.size()

  claim result.bits() == digest_of(stamp_key, parent.stamp, words.contents()[parent.end..end])

  // The bits are flipped so that this doesn't simply continue the previous merge's hash, which
  // would give two merges in a row the same stamp as a single merge of all their words.
  var digest = ~parent.stamp.bits()
  for number in parent.end..end {
    digest = siphash.siphash13(stamp_key.value, digest, words.word(number))
  }

  Stamp.from_bits(digest)
}

// Turns one layer's symbols into those of the base that it was merged into. It holds no words, so
// keeping it doesn't keep the layer or the old base in memory.
pub type Translation { lineage: Frozen<Lineage>, layer_stamps: Stamps, new_symbols: List<Symbol?> }

fn Layer.translation_to(self, merged: Base) -> Translation {
  // A temporary word gets no symbol even if another layer kept it, so that a job which holds on to
  // one by mistake finds out, whatever the other jobs read.
  new_symbols: List<Symbol?> = parallel.filled_by(@own_words.size(), index => {
    if @is_kept[index] { merged.find(@own_words.word(index)) } else { none }
  })

  Translation { lineage: @base.lineage, layer_stamps: @stamps, new_symbols }
}

// Returns the new base's symbol for the same word. A base symbol translates to itself, and a word
// that was temporary in this layer to none. It fails for any symbol that the layer didn't have when
// it was merged.
pub fn Translation.translate(self, symbol: Symbol) -> Symbol? fails ForeignSymbol {
  if @lineage.has(symbol) { return symbol }
  index = symbol.number - @lineage.size
  stamp = @layer_stamps.stamp_of(symbol.number)
  if symbol.stamp != stamp or not 0 <= index < @new_symbols.size { fail ForeignSymbol { symbol } }

  @new_symbols[index]
}

// The layer had no symbol with this number when it was merged.
pub data UnknownNumber { number: Int }

pub UnknownNumber is Shown {
  fn text(self) -> LogLine { "the merged layer had no symbol #{@number}" }
}

// Translates a bare number, for data that stores those in place of symbols. It returns none for a
// temporary word's number, and can't tell whether a number in range came from another layer.
pub fn Translation.translate_number(self, number: Int) -> u32? fails UnknownNumber {
  if not 0 <= number < @size() { fail UnknownNumber { number } }
  if number < @lineage.size { u32(number) } else { @new_symbols[number - @lineage.size]?.number }
}

// Returns the size that the layer had when it was merged.
pub fn Translation.size(self) -> Int { @lineage.size + @new_symbols.size }

// Each of the older base's symbols is valid here too, with the same number and the same word.
pub spec fn Base.extends(self, older: Base) -> Bool {
  older.contents().is_prefix_of(@contents()) and every symbol: Symbol {
    if older.has(symbol) { @has(symbol) }
  }
}

pub spec fn any_keeps(layers: [Layer], word: [u8]) -> Bool {
  any layer in layers { layer.keeps(word) }
}

// Whether the list has each kept word among the layer's first `count`.
spec fn Layer.is_listed(self, words: [[u8]], count: Int) -> Bool {
  every index, own in @own_words.contents() {
    if index < count and @is_kept[index] { words.has(own) }
  }
}
