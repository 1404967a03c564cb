import ./helpers { base_of, layer_of, words_of }

test "a temporary word works in its layer, and leaves no gap in the merge" {
  base = base_of("if")
  var layer = layer_of(base, "a")
  scratch = layer.intern_temporary("b")
  kept = layer.intern("c")
  expect layer.text(scratch) == "b" and layer.find("b") == scratch
  merged = base.merge([layer])
  expect words_of(merged.base).join(" ") == "if a c"
  expect merged.translations[0].translate(scratch) is none
  expect merged.translations[0].translate(kept)?.number == 2
}

test "keeping a word wins, before or after it's marked as temporary" {
  base = base_of("")
  var layer = base.new_layer()
  expect layer.intern_temporary("a") == layer.intern("a")
  expect layer.intern("b") == layer.intern_temporary("b")
  expect words_of(base.merge([layer]).base).join(" ") == "a b"
}

test "a base word can't be made temporary" {
  base = base_of("if")
  var layer = base.new_layer()
  keyword = layer.intern_temporary("if")
  merged = base.merge([layer])
  expect merged.translations[0].translate(keyword) == keyword and merged.base.text(keyword) == "if"
}

test "a word that only another job keeps is merged, but isn't translated for this one" {
  base = base_of("")
  var layer = base.new_layer()
  scratch = layer.intern_temporary("a")
  merged = base.merge([layer, layer_of(base, "a")])
  expect words_of(merged.base).join(" ") == "a"
  expect merged.translations[0].translate(scratch) is none
}

test "in large layers too, each job's translation has just the words that it kept" {
  base = base_of("if")
  var layers = [base.new_layer(), base.new_layer()]
  words = List.filled_by(70_000, n => n.zero_pad(5))
  for n, word in words {
    _ = layers[n % 2].intern(word)
    _ = layers[1 - n % 2].intern_temporary(word)
  }

  // The words arrived in the order of their bytes, so the merge leaves their numbers alone.
  for job, translation in base.merge(layers).translations {
    for n in 0..words.size {
      symbol = try layers[job].symbol_at(base.size() + n)
      expected: u32? = if n % 2 == job { symbol.number } else { none }
      expect translation.translate(symbol)?.number == expected
      expect translation.translate_number(symbol.number) == expected
    }
  }
}
