import interner { ForeignSymbol, NotText, Symbol, Table }

test "a table numbers distinct words in the order that they arrive" {
  var names = Table.new()
  expect ["to", "be", "", "to", "Be"].map(word => names.intern(word).number) == [0, 1, 2, 0, 3]
  expect names.size() == 4
}

test "symbols are equal exactly when their words are" (words: List<List<u8>>) {
  var names = Table.new()
  symbols = words.map(word => names.intern(word))
  for i, symbol in symbols {
    expect names.word(symbol) == words[i] and names.find(words[i]) == symbol
    for j, other in symbols { expect (symbol == other) == (words[i] == words[j]) }
  }
}

test "looking for a word doesn't add it" {
  names = Table.new()
  expect names.find("ghost") is none and names.size() == 0
}

test "a number leads back to its symbol, if it has one" {
  var names = Table.new()
  symbol = names.intern("only")
  expect names.symbol_at(0) == symbol
  expect names.symbol_at(each(-1, 1, 1 << 32, Int.min_value())) is none
}

test "another table's symbol is rejected, even for the same word and number" {
  var ours = Table.new(), theirs = Table.new()
  symbol = theirs.intern("word")
  expect ours.intern("word") != symbol and not ours.has(symbol)
  expect ours.word(symbol) fails ForeignSymbol { .. }
  expect ours.text(symbol) fails ForeignSymbol { .. }
}

test "only a word that's UTF-8 can be read as text" {
  var names = Table.new()
  accented = names.intern("café")
  binary = names.intern([0xff, 0])
  expect names.text(accented) == "café"
  expect names.text(binary) fails NotText { .. }
}

test "symbols can be keys, and sort and print by their numbers" {
  var names = Table.new(), counts = Map<Symbol, Int>()
  for word in "b a b".words() { counts.increment(names.intern(word)) }
  expect "{counts}" == `Map { #0: 2, #1: 1 }`
  expect names.intern("b") < names.intern("a")
}
