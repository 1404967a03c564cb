import interner { Base, ForeignSymbol, Layer, WrongBase }
import ./helpers { base_of, layer_of, merged_with, reloaded, sample_layer, words_of }

// A layer and two loads of it, which have then added "cat", "dog" and "cat".
fn original_and_retries(base: Base) -> List<Layer> {
  original = sample_layer(base)
  saved = original.save()
  var layers: List<Layer> = [original, base.load_layer(saved), base.load_layer(saved)]
  for i, word in ["cat", "dog", "cat"] { expect layers[i].intern(word).number == 5 }
  layers
}

test "a layer and its loads share the symbols from before the save, and no later one" {
  layers = original_and_retries(base_of("let if"))
  (ours, theirs) = (each(0..3), each(0..3))
  expect layers[ours].text(try layers[theirs].symbol_at(2)) == "width"
  expect layers[ours].has(try layers[theirs].symbol_at(5)) == (ours == theirs)
}

test "a loaded layer can be saved and loaded again" {
  base = base_of("let if")
  layers = original_and_retries(base)
  again = base.load_layer(layers[1].save())
  expect again.text(try layers[0].symbol_at(2)) == "width"
  expect again.text(try layers[1].symbol_at(5)) == "dog"
  expect again.text(try layers[0].symbol_at(5)) fails ForeignSymbol { .. }
}

test "keeping a temporary word in one load doesn't affect the others" {
  base = base_of("let if")
  var layers = original_and_retries(base)
  scratch = try layers[0].symbol_at(3)
  expect layers[1].intern("tmp1") == scratch
  merged = base.merge(layers)
  expect words_of(merged.base).join(" ") == "let if cat dog height tmp1 width"
  expect merged.translations.map(job => job.translate(scratch)?.number) == [none, 5, none]
  expect merged.translations[1].translate(try layers[0].symbol_at(5)) fails ForeignSymbol { .. }
  expect merged.translations[1].translate(try layers[1].symbol_at(5))?.number == 3
}

test "a layer loads onto a loaded copy of its base, and onto no other" {
  first = base_of("let if")
  base = if each(false, true) { first } else { merged_with(first, "else") }
  layer = sample_layer(base)
  saved = layer.save()
  expect reloaded(base).load_layer(saved).find("tmp1") == (try layer.find("tmp1"))
  later = merged_with(base, "area height width")
  for other in [later, base_of("let if"), merged_with(first, "then")] {
    expect other.load_layer(saved) fails WrongBase {}
  }

  expect base.load_layer(later.new_layer().save()) fails WrongBase {}
}

test "loaded bases from separate empty tables refuse to load each other's layers" {
  saved = reloaded(base_of("")).new_layer().save()
  expect reloaded(base_of("")).load_layer(saved) fails WrongBase {}
}

test "a saved layer takes at most 6 more bytes for a word, 24 for a load, and 128" {
  word_size = each(3, 24, 256, 65_535)
  base = base_of("let if")
  var layer = base.new_layer()
  for loads in 0..40 {
    _ = layer.intern("{loads}".pad_end(word_size, '-'))
    saved = layer.save()
    expect saved.size <= (loads + 1) * (word_size + 6) + 24 * loads + 128
    layer = base.load_layer(saved)
  }
}

test "a loaded layer that adds nothing saves to the bytes that it came from" {
  base = base_of("let if")
  saved = layer_of(base, each("", "width")).save()
  expect base.load_layer(saved).save() == saved
}
