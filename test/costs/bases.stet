// Bases that have many words, or a long history.
import interner { Base, Table }

pub fn base_of_size(word_count: Int) -> Base {
  var names = Table.new()
  for n in 0..word_count { _ = names.intern("{n}") }
  names.freeze()
}

pub fn base_after_merges(merge_count: Int) -> Base {
  var base = Table.new().freeze()
  for n in 0..merge_count {
    var layer = base.new_layer()
    _ = layer.intern("{n}")
    base = base.merge([layer]).base
  }

  base
}
