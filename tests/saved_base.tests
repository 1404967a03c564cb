import interner { Base, ForeignLayer, ForeignSymbol, NotText, Symbol, Table }
import ./helpers { base_of, layer_of, merged_with, reloaded }

test "a loaded base has the same symbols, including those from before its merge" {
  base = base_of("let if")
  layers = [layer_of(base, "width height"), layer_of(base, "height area")]
  merged = base.merge(layers).base
  saved = merged.save()
  loaded = Base.load(saved)
  expect loaded.size() == 5 and loaded.save() == saved
  expect loaded.text(Symbol.load((try base.find("let")).save())) == "let"
  expect loaded.text(Symbol.load((try merged.find("width")).save())) == "width"
  expect loaded.text(Symbol.load((try layers[0].find("width")).save())) fails ForeignSymbol { .. }
}

test "any words keep their symbols in a loaded base" (words: List<List<u8>>) {
  var names = Table.new()
  symbols = words.map(word => names.intern(word))
  binary = names.intern([0xff, 0xfe])
  base = names.freeze()
  loaded = reloaded(base)
  expect loaded.size() == base.size()
  expect loaded.text(binary) fails NotText { .. }
  for i, word in words {
    expect loaded.word(symbols[i]) == word and loaded.find(word) == symbols[i]
  }
}

test "a base and its loaded copy merge each other's layers, in any order, to the same bytes" {
  base = base_of("let if")
  expected = merged_with(base, "width height area").save()
  loaded = reloaded(base)
  var layers = [layer_of(base, "width height"), layer_of(loaded, "height area")]
  layers.swap(0, each(0, 1))
  expect base.merge(layers).base.save() == expected and loaded.merge(layers).base.save() == expected
}

test "loaded branches share their base's symbols, and reject each other's" {
  base = base_of("let if")
  cats = reloaded(merged_with(base, "cat"))
  dogs = reloaded(merged_with(base, "dog"))
  keyword = try base.symbol_at(0)
  expect cats.text(keyword) == "let" and dogs.text(keyword) == "let"
  expect cats.word(try dogs.symbol_at(2)) fails ForeignSymbol { .. }
  expect dogs.word(try cats.symbol_at(2)) fails ForeignSymbol { .. }
  expect merged_with(reloaded(base), "cat").find("cat") == (try cats.symbol_at(2))
}

test "loaded bases from separate empty tables refuse to merge each other's layers" {
  ours = reloaded(base_of(""))
  theirs = reloaded(base_of(""))
  expect ours.merge([theirs.new_layer()]) fails ForeignLayer { index: 0 }
}

test "a saved base takes at most 6 more bytes for a word, 24 for a merge, and 128" {
  word_size = each(3, 24, 256, 65_535)
  var base = base_of("")
  for count in 0..60 {
    expect base.save().size <= count * (word_size + 6 + 24) + 128
    base = merged_with(base, "{count}".pad_end(word_size, '-'))
  }
}
