import interner { ForeignSymbol, NotText, Table }
import ./helpers { base_of }

test "a table's symbols are valid in its base, and in every layer" {
  var names = Table.new()
  keyword = names.intern("if")
  binary = names.intern([0xff])
  base = names.freeze()
  var layer = base.new_layer()
  expect base.text(keyword) == "if" and base.find("if") == keyword
  expect layer.text(keyword) == "if" and layer.find("if") == keyword
  expect layer.intern("if") == keyword and layer.size() == 2
  expect base.text(binary) fails NotText { .. }
  expect layer.text(binary) fails NotText { .. }
}

test "a layer numbers its own words after the base's" {
  var layer = base_of("if else").new_layer()
  symbols = "x if y x".words().map(word => layer.intern(word))
  expect symbols.map(symbol => symbol.number) == [2, 0, 3, 2]
  expect symbols.map(symbol => layer.text(symbol)).join(" ") == "x if y x"
  expect symbols.all(symbol => layer.symbol_at(symbol.number) == symbol)
  expect layer.symbol_at(each(-1, 4, 1 << 32, Int.min_value())) is none
}

test "a layer's words are private" {
  base = base_of("if")
  var layer = base.new_layer()
  sibling = base.new_layer()
  symbol = layer.intern("x")
  expect layer.find("x") == symbol
  expect base.find("x") is none and sibling.find("x") is none
  expect base.word(symbol) fails ForeignSymbol { .. }
  expect sibling.word(symbol) fails ForeignSymbol { .. }
}

test "a sibling's symbol is rejected, even if its number is in use here" {
  base = base_of("if")
  var ours = base.new_layer(), theirs = base.new_layer()
  own = ours.intern("x")
  foreign = theirs.intern(each("x", "y"))
  expect own.number == foreign.number and own != foreign
  expect ours.word(foreign) fails ForeignSymbol { .. }
}

test "a symbol from a base that only looks the same is rejected" {
  foreign = try base_of("if").find("if")
  expect base_of("if").new_layer().word(foreign) fails ForeignSymbol { .. }
}
