import bytes
import ./helpers { base_of, layer_of, merged_with }

test "symbols from many merges sort by their numbers, whatever their stamps" {
  var base = base_of("if")
  for round in 0..20 { base = merged_with(base, "{round}") }
  expect List
    .filled_by(base.size(), number => base.symbol_at(number) else panic("a gap"))
    .is_sorted()
}

test "two layers' symbols with one number are different keys" {
  base = base_of("if")
  symbols = [try layer_of(base, "x").find("x"), try layer_of(base, "y").find("y")]
  expect Set.of(symbols).size == 2
  expect (symbols[0] < symbols[1]) != (symbols[1] < symbols[0])
}

test "a symbol takes 12 bytes" {
  // The estimate includes an allocation's overhead, which a long list spreads thin.
  symbols = List.filled(100_000, try base_of("if").find("if"))
  expect (try bytes.memory_size(symbols)) / symbols.size == 12
}
