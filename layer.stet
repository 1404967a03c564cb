// One job's private words, on top of a base.

part of interner

// An interner that has all of a base's words, and numbers its own after them. It can't be copied,
// since the two copies could then give the same symbol to different words.
pub unique type Layer {
  base: Base,
  // These are for the layer's own numbers. The base has the stamps of the rest.
  stamps: Stamps,
  own_words: WordSet,
  // For each of `own_words`, this is false if it has only been interned as temporary.
  is_kept: List<Bool>,
}
  claim @own_words.hash_key == @base.words.hash_key
  claim @is_kept.size == @own_words.size(), @base.size() + @own_words.size() <= max_words
  claim every word in @own_words.contents() { not @base.contents().has(word) }
  claim are_in_order(@stamps.earlier, @base.size() + @own_words.size())
  claim every method { identical(@base, old @base) and @follows(old self) }
  claim every method except [cut_back] { @stamps == old @stamps }
  claim every method except [cut_back] { @continues(old self) }

// Starts a layer, in constant time. Neither the base nor any other layer sees what it adds.
pub fn Base.new_layer(self) -> Layer uses Random {
  claim identical(result.base, self), result.size() == @size()
  claim last Stamp.random returned drawn and result.stamps.latest == drawn
  claim result.stamps.earlier.is_empty()
  claim every symbol: Symbol {
    if @has(symbol) { result.word(symbol) == @word(symbol) }
  }

  // With the base's hash key, one hash of a word serves to search both.
  own_words = WordSet.new(@words.hash_key)
  Layer { base: self, stamps: Stamps.new(Stamp.random()), own_words, is_kept: [] }
}

// Returns the word's symbol, which is the base's if the base has the word. A merge will keep it.
pub fn Layer.intern(edit self, word: [u8]) -> Symbol fails Full {
  claim fails == ((old self).find(word) is none and (old self).size() == max_words)
  claim if succeeds { @has(result) and @word(result) == word }
  claim @contents() == after_interning((old self).contents(), word)
  claim terminates
  claim if succeeds { @keeps(word) or @base.contents().has(word) }
  claim every other: List<u8> { other == word or @keeps(other) == (old self).keeps(other) }

  @add(word, keep: true)
}

// Returns the same symbol as `intern`, but doesn't ask a merge to keep the word. It's left out
// unless the base has it, or one of the merged layers has also called `intern` with it.
pub fn Layer.intern_temporary(edit self, word: [u8]) -> Symbol fails Full {
  claim fails == ((old self).find(word) is none and (old self).size() == max_words)
  claim if succeeds { @has(result) and @word(result) == word }
  claim @contents() == after_interning((old self).contents(), word)
  claim terminates
  claim every other: List<u8> { @keeps(other) == (old self).keeps(other) }

  @add(word, keep: false)
}

fn Layer.add(edit self, word: [u8], keep: Bool) -> Symbol fails Full {
  hash = @own_words.hash(word)
  if @base.words.find(word, hash) is some(number) { return @base.lineage.stamps.symbol(number) }
  index = @own_words.add(word, hash, limit: max_words - @base.size())
  if index == @is_kept.size { @is_kept.push(keep) } else if keep { @is_kept[index] = true }
  @stamps.symbol(@base.size() + index)
}

// A layer can't be cut back to this size, which is below its base's or above its own.
pub data SizeOutOfRange { size: Int }

pub SizeOutOfRange is Shown {
  fn text(self) -> LogLine { "the layer can't be cut back to size {@size}" }
}

// Drops every word whose number is `size` or higher, in time that goes with those words. New words
// take their numbers, and their old symbols are rejected from now on. Inside `tasks.isolated` or a
// pool's task, a cut near the end of a full chunk also copies that chunk, which is at most 64 KB.
pub fn Layer.cut_back(edit self, size: Int) fails SizeOutOfRange {
  claim fails == not @base.size() <= size <= (old self).size()
  claim if fails or size == (old self).size() {
    identical(self, old self)
  } else {
    @stamps.latest == (old @stamps.latest).after_cut()
  }

  claim if succeeds { @is_cut_from(old self, size) }
  claim terminates

  if not @base.size() <= size <= @size() { fail SizeOutOfRange { size } }
  if size == @size() { return }
  @stamps.cut_back(start: @base.size(), end: size)
  @own_words.truncate(size - @base.size())
  @is_kept.truncate(size - @base.size())
}

// Returns the number of distinct words, including the base's.
pub fn Layer.size(self) -> Size {
  claim result == @contents().size

  @base.size() + @own_words.size()
}

// Returns the word's symbol if the layer or its base has one, and never adds it.
pub fn Layer.find(self, word: [u8]) -> Symbol? {
  claim (result is none) == not @contents().has(word)
  claim if result is some(symbol) { @has(symbol) and @word(symbol) == word }

  hash = @own_words.hash(word)
  if @base.words.find(word, hash) is some(number) { return @symbol_at(number) }
  index = try @own_words.find(word, hash)
  @symbol_at(@base.size() + index)
}

// Returns the symbol that has this number here. A bare number doesn't say where it came from, so
// one from an unrelated interner isn't rejected.
pub fn Layer.symbol_at(self, number: Int) -> Symbol? {
  claim (result is none) == not 0 <= number < @size()
  claim if result is some(symbol) { symbol.number == number }

  if @base.size() <= number < @size() { @stamps.symbol(number) } else { @base.symbol_at(number) }
}

// Whether the symbol belongs to this layer or to its base.
pub fn Layer.has(self, symbol: Symbol) -> Bool { @symbol_at(symbol.number) == symbol }

// Returns the symbol's word, without copying it.
pub fn Layer.word(self, symbol: Symbol) -> [u8] fails ForeignSymbol {
  claim fails == not @has(symbol)
  claim if succeeds { result == @contents()[symbol.number] }

  if symbol.number < @base.size() { return @base.word(symbol) }
  if not @has(symbol) { fail ForeignSymbol { symbol } }
  @own_words.word(symbol.number - @base.size())
}

// Returns the symbol's word as text, without copying it.
pub fn Layer.text(self, symbol: Symbol) -> Str fails ForeignSymbol | NotText {
  claim (fails ForeignSymbol { .. }) == not @has(symbol)
  claim (fails NotText { .. }) == (@has(symbol) and @word(symbol).utf8() is none)
  claim if succeeds { result.bytes == @word(symbol) }

  @word(symbol).utf8() else fail NotText { symbol }
}

// The words in the order of their numbers, including the base's.
pub spec fn Layer.contents(self) -> [List<u8>] { @base.contents() + @own_words.contents() }

// Whether the layer brings this word to a merge.
pub spec fn Layer.keeps(self, word: [u8]) -> Bool {
  any index, own in @own_words.contents() { own == word and @is_kept[index] }
}
