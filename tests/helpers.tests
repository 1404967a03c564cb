import interner { Base, Layer, Table }

pub fn base_of(words: Str) -> Base {
  var names = Table.new()
  for word in words.words() { _ = names.intern(word) }
  names.freeze()
}

pub fn layer_of(base: Base, words: Str) -> Layer {
  var layer = base.new_layer()
  for word in words.words() { _ = layer.intern(word) }
  layer
}

// Adds "width", the temporary "tmp1", and "height".
pub fn sample_layer(base: Base) -> Layer {
  var layer = layer_of(base, "width")
  _ = layer.intern_temporary("tmp1")
  _ = layer.intern("height")
  layer
}

pub fn merged_with(base: Base, words: Str) -> Base { base.merge([layer_of(base, words)]).base }

pub fn reloaded(base: Base) -> Base { Base.load(base.save()) }

// Lists a base's words in the order of their numbers.
pub fn words_of(base: Base) -> List<Text> {
  List<Text>.filled_by(base.size(), number => {
    base.text(base.symbol_at(number) else panic("a base's numbers have no gaps"))
  })
}

// What ForeignSymbol says of any symbol with this number.
pub fn rejection_of(number: Int) -> Text {
  "symbol #{number} doesn't belong here: it's from another table, layer or merge, "
    + "was dropped by a cut, or was made after its layer was saved or merged"
}
