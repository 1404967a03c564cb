import interner { Base, ForeignSymbol, Layer, SizeOutOfRange, Symbol, UnknownNumber }
import ./helpers { base_of, layer_of, merged_with, reloaded, sample_layer, words_of }

const six_words: List<Text> = ["let", "if", "width", "tmp1", "height", "depth"]

// Returns a base, a layer of it that has `six_words`, and their symbols. "tmp1" is temporary.
fn start() -> (Base, Layer, List<Symbol>) {
  base = base_of("let if")
  var layer = sample_layer(base)
  _ = layer.intern("depth")
  symbols = six_words.map(word => layer.find(word) else panic("the layer has all six"))
  (base, layer, symbols)
}

// The first `count` of the six symbols read as before, and the rest are rejected.
fn expect_reads(layer: Layer, symbols: [Symbol], count: Size) {
  for number, symbol in symbols {
    if number < count {
      expect layer.text(symbol) == six_words[number] and layer.find(six_words[number]) == symbol
    } else {
      expect layer.text(symbol) fails ForeignSymbol { .. }
    }
  }
}

test "dropped words are gone from the layer and its merge" {
  var (base, layer, symbols) = start()
  layer.cut_back(4)
  expect layer.size() == 4 and layer.symbol_at(4) is none
  expect layer.find("height") is none and layer.find("depth") is none
  expect_reads(layer, symbols, 4)
  merged = base.merge([layer])
  expect words_of(merged.base) == ["let", "if", "width"] and merged.translations[0].size() == 4
}

test "new words take the freed numbers, and the dropped words' symbols stay rejected" {
  var (base, layer, symbols) = start()
  layer.cut_back(4)
  later = ["area", "depth", "width"].map(word => layer.intern(word))
  expect later[0].number == 4 and later[1].number == 5 and later[2] == symbols[2]
  expect_reads(layer, symbols, 4)

  merged = base.merge([layer])
  translation = merged.translations[0]
  expect words_of(merged.base) == ["let", "if", "area", "depth", "width"]
  expect later.map(symbol => translation.translate(symbol)?.number) == [2, 3, 4]
  expect translation.translate(symbols[3]) is none
  expect translation.translate(symbols[each(4, 5)]) fails ForeignSymbol { .. }
}

test "a word that stays is still kept, and a dropped one can come back as temporary" {
  var (base, layer, _) = start()
  _ = layer.intern("tmp1")
  layer.cut_back(4)
  expect layer.intern_temporary("height").number == 4
  expect words_of(base.merge([layer]).base) == ["let", "if", "tmp1", "width"]
}

test "a layer that's cut back to its base adds nothing, and takes nothing from another" {
  var (base, layer, _) = start()
  layer.cut_back(2)
  var layers: List<Layer> = [layer, layer_of(base, "height")]
  expect base.merge(layers[..1]).base.save() == base.save()
  if each(false, true) { layers.reverse() }
  expect words_of(base.merge(layers).base) == ["let", "if", "height"]
}

test "cutting to the layer's own size, or to one that's out of range, changes nothing" {
  var (_, layer, symbols) = start()
  saved = layer.save()
  wanted = each(6, 7, 1, -1, (1 << 32) + 4, Int.min_value(), Int.max_value())
  if wanted == 6 {
    layer.cut_back(wanted)
  } else {
    expect layer.cut_back(wanted) fails SizeOutOfRange { size } and size == wanted
  }

  expect layer.size() == 6 and layer.save() == saved
  expect_reads(layer, symbols, 6)
}

test "a cut leaves earlier merges and saves alone, and works on a loaded layer" {
  var (base, original, symbols) = start()
  var layers: List<Layer> = [original]
  merged = base.merge(layers)
  saved = layers[0].save()
  layers[0].cut_back(3)
  translation = merged.translations[0]
  expect translation.size() == 6 and translation.translate_number(4) == 3
  expect merged.base.text(try translation.translate(symbols[4])) == "height"

  var loaded = base.load_layer(saved)
  expect loaded.size() == 6
  loaded.cut_back(5)
  again = base.load_layer(loaded.save())
  expect again.size() == 5 and again.find("depth") is none
  expect_reads(again, symbols, 5)
  expect layers[0].size() == 3

  // The translation has a #3, but not this one.
  expect translation.translate(layers[0].intern("area")) fails ForeignSymbol { .. }
}

test "a cut drops a long word and many chunks of short ones" {
  var (_, layer, symbols) = start()
  words: List<Text> = ["a".repeat(65_537)] + List.filled_by(100_000, n => "{n}")
  for word in words { _ = layer.intern(word) }
  layer.cut_back(6)
  expect words.all(word => layer.find(word) is none)
  expect_reads(layer, symbols, 6)
  empty = layer.intern("")
  expect empty.number == 6 and layer.text(empty) == ""
}

test "a dropped word's symbol isn't read as a later word, even with a bit flipped" {
  var layer = base_of("let if").new_layer()
  dropped = layer.intern("first")
  for n in 0..300 {
    layer.cut_back(2)
    expect layer.intern("{n}").number == 2 and not layer.has(dropped)
    for bit in 0..96 {
      var damaged = dropped.save()
      damaged[bit / 8] ^= u8(1) << (bit % 8)
      expect not layer.has(Symbol.load(damaged))
    }
  }
}

test "a saved layer takes at most 24 more bytes for each run of cuts with no word left between" {
  word_size = each(3, 24, 256, 65_535)
  var layer = base_of("let if").new_layer()
  for count in 1..=40 {
    _ = layer.intern("{count}".pad_end(word_size, '-'))
    for _ in 0..10 {
      _ = layer.intern("dropped")
      layer.cut_back(2 + count)
    }

    saved = layer.save()
    expect saved.size <= count * (word_size + 6 + 24) + 128 and not saved.contains("dropped")
  }
}

test "a layer of a merged base can be cut, added to, saved, and merged into a loaded copy" {
  base = merged_with(base_of("let if"), "width")
  var layer = layer_of(base, "height")
  _ = layer.intern_temporary("tmp1")
  depth = layer.intern("depth")
  expect layer.cut_back(2) fails SizeOutOfRange { size: 2 }
  layer.cut_back(5)
  area = layer.intern("area")
  expect depth.number == 5 and area.number == 5

  loaded = reloaded(base)
  merged = loaded.merge([loaded.load_layer(layer.save())])
  translation = merged.translations[0]
  expect merged.base.size() == 5
  expect List.filled_by(6, number => translation.translate_number(number)) == [0, 1, 2, 4, none, 3]
  expect translation.translate_number(6) fails UnknownNumber { number: 6 }
  expect translation.translate(area)?.number == 3
  expect translation.translate(depth) fails ForeignSymbol { .. }
}

test "a loaded layer that's cut back to its base saves as a new one does" {
  base = base_of("let if")
  var original = base.new_layer()
  width = original.intern("width")
  _ = original.intern_temporary("tmp1")
  var loaded = base.load_layer(original.save())
  loaded.cut_back(2)
  expect loaded.save() == base.new_layer().save()
  expect loaded.text(width) fails ForeignSymbol { .. }
  expect original.text(width) == "width"
}
