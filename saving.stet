// Turns symbols, bases and layers into bytes that any process can load.

part of interner

// The bytes aren't a saved value of the kind that was asked for.
pub data WrongKind {}

pub WrongKind is Shown {
  fn text(self) -> LogLine { "these bytes aren't the kind of thing that's being loaded" }
}

// ## Symbols

const saved_symbol_size = 12

// Returns the number and then the stamp, both big-endian.
pub fn Symbol.save(self) -> [u8; saved_symbol_size] {
  var saved = [u8(0); saved_symbol_size]
  saved.store_be32(0, @number)
  saved.store_be32(4, @stamp.high)
  saved.store_be32(8, @stamp.low)
  saved
}

// Returns a symbol equal to the one that was saved. Only the length can be checked here. Like any
// other symbol, it's checked wherever it's used.
pub fn Symbol.load(saved: [u8]) -> Symbol fails WrongKind {
  claim fails == (saved.size != 12)

  if saved.size != saved_symbol_size { fail WrongKind {} }
  stamp = Stamp { high: saved.load_be32(4), low: saved.load_be32(8) }
  Symbol { number: saved.load_be32(0), stamp }
}
