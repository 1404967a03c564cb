// The interner that a program starts with.

part of interner

// An interner with one owner. It can't be copied, since the two copies could then give the same
// symbol to different words.
pub unique type Table { stamp: Stamp, stamp_key: StampKey, words: WordSet }
  claim every method {
    @stamp == old @stamp and @stamp_key == old @stamp_key and @words.hash_key == old @words.hash_key
  }
  claim every method {
    every symbol: Symbol {
      if (old self).has(symbol) { @has(symbol) and @word(symbol) == (old self).word(symbol) }
    }
  }

pub fn Table.new() -> Table uses Random {
  claim result.size() == 0
  claim last Stamp.random returned drawn and result.stamp == drawn
  claim any Random.bytes(_) returned drawn {
    result.words.hash_key[..] + result.stamp_key.value[..] == drawn
  }

  // Each draw is a system call, so the two keys share one.
  drawn = Random.bytes(32)
  words = WordSet.new(key_from(drawn[..16]))
  Table { stamp: Stamp.random(), stamp_key: StampKey(key_from(drawn[16..])), words }
}

// Returns the word's symbol. A new word is stored, and gets the next number.
pub fn Table.intern(edit self, word: [u8]) -> Symbol fails Full {
  claim fails == ((old self).find(word) is none and (old self).size() == max_words)
  claim if succeeds { @has(result) and @word(result) == word }
  claim @contents() == after_interning((old self).contents(), word)
  claim terminates

  @stamp.symbol(@words.add(word, @words.hash(word)))
}

// Returns the number of distinct words.
pub fn Table.size(self) -> Size {
  claim result == @contents().size

  @words.size()
}

// Returns the word's symbol if it has one, and never adds it.
pub fn Table.find(self, word: [u8]) -> Symbol? {
  claim (result is none) == not @contents().has(word)
  claim if result is some(symbol) { @has(symbol) and @word(symbol) == word }

  @symbol_at(try @words.find(word, @words.hash(word)))
}

// Returns the symbol that has this number here. A bare number doesn't say where it came from, so
// one from an unrelated interner isn't rejected.
pub fn Table.symbol_at(self, number: Int) -> Symbol? {
  claim (result is none) == not 0 <= number < @size()
  claim if result is some(symbol) { symbol.number == number }

  if 0 <= number < @size() { @stamp.symbol(number) } else { none }
}

// Whether the symbol came from this table.
pub fn Table.has(self, symbol: Symbol) -> Bool { @symbol_at(symbol.number) == symbol }

// Returns the symbol's word, without copying it.
pub fn Table.word(self, symbol: Symbol) -> [u8] fails ForeignSymbol {
  claim fails == not @has(symbol)
  claim if succeeds { result == @contents()[symbol.number] }

  if not @has(symbol) { fail ForeignSymbol { symbol } }
  @words.word(symbol.number)
}

// Returns the symbol's word as text, without copying it.
pub fn Table.text(self, symbol: Symbol) -> Str fails ForeignSymbol | NotText {
  claim (fails ForeignSymbol { .. }) == not @has(symbol)
  claim (fails NotText { .. }) == (@has(symbol) and @word(symbol).utf8() is none)
  claim if succeeds { result.bytes == @word(symbol) }

  @word(symbol).utf8() else fail NotText { symbol }
}

// The words in the order of their numbers.
pub spec fn Table.contents(self) -> [List<u8>] { @words.contents() }

// A new word goes at the end if there's room, and nothing else changes.
pub spec fn after_interning(words: [List<u8>], word: [u8]) -> [List<u8>] {
  if words.has(word) or words.size == max_words { words } else { words + [word] }
}
