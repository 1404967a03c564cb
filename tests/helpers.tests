import interner { Base, Table }

pub fn base_of(words: Str) -> Base {
  var names = Table.new()
  for word in words.words() { _ = names.intern(word) }
  names.freeze()
}
