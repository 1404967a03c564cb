// The frozen words that jobs share.

part of interner

// An interner that never changes. A copy shares all of its memory.
pub type Base { lineage: Frozen<Lineage>, words: Frozen<WordSet> }
  claim @lineage.size == @words.size()
  claim @lineage.is_hashed_from(@words.contents())

// Turns the table into a base, where its symbols stay valid. It takes constant time, except inside
// `tasks.isolated` or a pool's task. There it copies the table's index, in time that goes with the
// number of words.
pub fn Table.freeze(take self) -> Base {
  claim result.contents() == (old self).contents(), result.words.hash_key == old @words.hash_key
  claim every symbol: Symbol { result.has(symbol) == (old self).has(symbol) }
  claim result.lineage.stamps.latest == old @stamp  // A merge checks this, even with no symbols.
  claim result.lineage.stamp_key == old @stamp_key
  claim identical(result.lineage.value, (old self).lineage())

  Base { lineage: Frozen.of(@lineage()), words: Frozen.of(@words) }
}

// Apart from the words, this is all that a saved base holds of its table.
fn Table.lineage(self) -> Lineage {
  Lineage { stamp_key: @stamp_key, stamps: Stamps.new(@stamp), size: @size() }
}

// Returns the number of distinct words.
pub fn Base.size(self) -> Size {
  claim result == @contents().size

  @words.size()
}

// Returns the word's symbol, if it has one.
pub fn Base.find(self, word: [u8]) -> Symbol? {
  claim (result is none) == not @contents().has(word)
  claim if result is some(symbol) { @has(symbol) and @word(symbol) == word }

  @symbol_at(try @words.find(word, @words.hash(word)))
}

// Returns the symbol that has this number here. A bare number doesn't say where it came from, so
// one from an unrelated interner isn't rejected.
pub fn Base.symbol_at(self, number: Int) -> Symbol? {
  claim (result is none) == not 0 <= number < @size()
  claim if result is some(symbol) { symbol.number == number }

  if 0 <= number < @size() { @lineage.stamps.symbol(number) } else { none }
}

// Whether the symbol stands for one of this base's words.
pub fn Base.has(self, symbol: Symbol) -> Bool { @lineage.has(symbol) }

// Returns the symbol's word, without copying it.
pub fn Base.word(self, symbol: Symbol) -> [u8] fails ForeignSymbol {
  claim fails == not @has(symbol)
  claim if succeeds { result == @contents()[symbol.number] }

  if not @has(symbol) { fail ForeignSymbol { symbol } }
  @words.word(symbol.number)
}

// Returns the symbol's word as text, without copying it.
pub fn Base.text(self, symbol: Symbol) -> Str fails ForeignSymbol | NotText {
  claim (fails ForeignSymbol { .. }) == not @has(symbol)
  claim (fails NotText { .. }) == (@has(symbol) and @word(symbol).utf8() is none)
  claim if succeeds { result.bytes == @word(symbol) }

  @word(symbol).utf8() else fail NotText { symbol }
}

// The words in the order of their numbers.
pub spec fn Base.contents(self) -> [List<u8>] { @words.contents() }

// The two have one history and the same words. Only the index may differ, as a loaded copy's does.
pub spec fn Base.is_same_as(self, other: Base) -> Bool {
  identical(@lineage, other.lineage) and @contents() == other.contents()
}
