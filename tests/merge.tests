import interner { ForeignLayer, ForeignSymbol, NotText, UnknownNumber }
import ./helpers { base_of, layer_of, merged_with, words_of }

test "new words follow the base's, in the order of their bytes" {
  base = base_of("while if")
  merged = base.merge([layer_of(base, "é b if ab"), layer_of(base, "a b Z")])
  expect words_of(merged.base).join(" ") == "while if Z a ab b é"
  expect words_of(base).join(" ") == "while if"
}

test "every order of the layers gives the same symbols" {
  base = base_of("if")
  var layers = ["c a", "b a", "d"].map(words => layer_of(base, words))
  first = base.merge(layers).base
  layers.swap(0, each(0..3))
  layers.swap(1, each(1..3))
  second = base.merge(layers).base
  expect words_of(first) == words_of(second)
  expect words_of(first).all(word => first.find(word) == second.find(word))
  expect first.merge([layer_of(second, "e")]).base.size() == 6
}

test "two jobs' symbols for one word translate to one symbol" {
  base = base_of("if")
  var left = layer_of(base, "z"), right = base.new_layer()
  keyword = left.intern("if")
  (left_x, right_x) = (left.intern("x"), right.intern("x"))
  merged = base.merge([left, right])
  x = try merged.base.find("x")
  expect merged.translations[0].translate(left_x) == x
  expect merged.translations[1].translate(right_x) == x
  expect merged.translations[0].translate(keyword) == keyword
}

test "a symbol has to be translated once, and by its own job's list" {
  base = base_of("if")
  var layer = base.new_layer()
  symbol = layer.intern("x")
  merged = base.merge([layer, layer_of(base, "y")])
  translated = try merged.translations[0].translate(symbol)
  expect merged.base.word(symbol) fails ForeignSymbol { .. }
  expect merged.translations[1].translate(symbol) fails ForeignSymbol { .. }
  expect merged.translations[0].translate(translated) fails ForeignSymbol { .. }
}

test "a layer still works after a merge, but its later words aren't translated" {
  base = base_of("if")
  var layers = [layer_of(base, "x")]
  merged = base.merge(layers)
  late = layers[0].intern("y")
  expect layers[0].text(late) == "y" and merged.base.find("y") is none
  expect merged.translations[0].translate(late) fails ForeignSymbol { .. }
}

test "a base symbol stays the same through many merges" {
  var base = base_of("")
  symbols = List.filled_by(40, round => {
    base = merged_with(base, "{99 - round}")
    base.find("{99 - round}")
  })

  for round, found in symbols {
    symbol = try found
    expect symbol.number == round and base.text(symbol) == "{99 - round}"
    expect base.find("{99 - round}") == symbol
  }
}

test "two branches of a base share its symbols, and reject each other's" {
  base = base_of("if")
  left = merged_with(base, "a bc")
  right = merged_with(base, "ab c")
  expect left.text(try right.find("if")) == "if"
  expect left.word(try right.find("ab")) fails ForeignSymbol { .. }

  // Adding the same word to both doesn't bring them back together.
  later_left = merged_with(left, "z")
  later_right = merged_with(right, "z")
  expect later_left.word(try later_right.find("z")) fails ForeignSymbol { .. }
}

test "a layer of an unrelated, an earlier or a later base is refused" {
  base = base_of("if")
  later = merged_with(base, "x")
  expect base.merge([base.new_layer(), base_of("if").new_layer()]) fails ForeignLayer { index: 1 }
  expect later.merge([base.new_layer()]) fails ForeignLayer { index: 0 }
  expect base.merge([later.new_layer()]) fails ForeignLayer { index: 0 }
}

test "a refusal names the first foreign layer" {
  (base, other) = (base_of("let if"), base_of("let if"))
  var layers = [base, other, base, other].map(owner => owner.new_layer())
  expect base.merge(layers) fails ForeignLayer { index: 1 }
  layers.reverse()
  expect base.merge(layers) fails ForeignLayer { index: 0 }
  expect base.merge([layers.remove(3), layers.remove(1)]).base.size() == 2
}

test "a layer of an unrelated base is refused, though both bases are empty" {
  expect base_of("").merge([layer_of(base_of(""), "x")]) fails ForeignLayer { index: 0 }
}

test "a layer of a sibling branch is refused, though the two have the same size" {
  base = base_of("if")
  left = merged_with(base, "a z")
  right = merged_with(base, "b z")

  // This job's "b" is in its base and not in its layer, so merging it would lose the word.
  var layers = List.filled_by(100, _ => left.new_layer())
  at = each(0, 1, 99)
  layers[at] = layer_of(right, "b")
  expect left.merge(layers) fails ForeignLayer { index } and index == at
}

test "a merge that adds nothing gives the same base" {
  base = base_of("if")
  merged = base.merge(List.filled_by(each(0, 2), _ => layer_of(base, "if")))
  expect words_of(merged.base.merge([layer_of(base, "x")]).base).join(" ") == "if x"
}

test "bare numbers translate as their symbols do" {
  base = base_of("if")
  var layer = layer_of(base, "z y")
  _ = layer.intern_temporary("x")
  translation = base.merge([layer]).translations[0]
  numbers = List.filled_by(translation.size(), number => translation.translate_number(number))
  expect numbers == [0, 2, 1, none]
  expect translation.translate_number(each(-1, 4, Int.max_value())) fails UnknownNumber { .. }
}

test "adding two words in one merge, and one in each of two, makes separate branches" {
  base = base_of("")
  together = merged_with(base, "a b")
  halfway = merged_with(base, "a")
  apart = merged_with(halfway, "b")
  expect together.word(try apart.find(each("a", "b"))) fails ForeignSymbol { .. }
}

test "a word that isn't text is merged, and an empty temporary one is left out" {
  base = base_of("let if")
  var layer = base.new_layer(), sibling = base.new_layer()
  binary = layer.intern([0xff])
  empty = layer.intern_temporary("")
  expect binary.number == 2 and empty.number == 3
  expect layer.text(binary) fails NotText { .. }
  expect layer.text(empty) == ""
  expect layer.text(sibling.intern([0xff])) fails ForeignSymbol { .. }

  merged = base.merge([layer])
  expect merged.translations[0].translate(empty) is none and merged.base.find("") is none
  translated = try merged.translations[0].translate(binary)
  expect translated.number == 2 and merged.base.word(translated) == [0xff]
  expect merged.base.text(translated) fails NotText { .. }
}
