// Symbols, and the stamps that tie each one to whatever numbered it.

part of interner

// Stands for a word. Numbers count up from 0 with no gaps, so they can index a list. Separate
// layers use the same numbers for different words, so compare whole symbols and not their numbers.
pub type Symbol { pub readonly number: u32, stamp: Stamp }

// This is the order of the numbers, and not of the words.
Symbol is Ordered

pub Symbol is Shown {
  fn text(self) -> Text { "#{@number}" }
}

// The symbol is from another table, layer or merge, was dropped by a cut, or was made after its
// layer was saved or merged. Which of those it was can't always be known.
pub data ForeignSymbol { symbol: Symbol }

pub ForeignSymbol is Shown {
  fn text(self) -> LogLine {
    "symbol #{@symbol.number} doesn't belong here: it's from another table, layer or merge, was dropped by a cut, or was made after its layer was saved or merged"
  }
}

// The symbol's word isn't valid UTF-8.
pub data NotText { symbol: Symbol }

pub NotText is Shown {
  fn text(self) -> LogLine { "the word of symbol #{@symbol.number} isn't UTF-8" }
}

// Identifies a table, a layer or a merge. As one u64, it would pad a Symbol from 12 bytes to 16.
type Stamp { high: u32, low: u32 }

Stamp is Ordered

fn Stamp.from_bits(bits: u64) -> Stamp {
  claim result.bits() == bits

  Stamp { high: u32(bits >> 32), low: u32.wrap(bits) }
}

fn Stamp.bits(self) -> u64 { (u64(@high) << 32) | u64(@low) }

// A counter would have to be shared by every table in the program, and on every core.
fn Stamp.random() -> Stamp {
  claim last Random.bytes returned drawn and drawn.le64(0) == result.bits()

  Stamp.from_bits(Random.bytes(8).load_le64(0))
}

// This is odd, so a layer's stamps don't repeat until it has been cut 2^64 times. With a small step
// such as 1, one flipped bit could turn a dropped word's symbol into its replacement's.
const stamp_step: u64 = 0x9e37_79b9_7f4a_7c15

// A layer's stamp after a cut. It isn't random, since a parallel job can't use Random.
fn Stamp.after_cut(self) -> Stamp { Stamp.from_bits(@bits() +% stamp_step) }

fn Stamp.symbol(self, number: Int) -> Symbol {
  require 0 <= number < max_words

  Symbol { number: u32(number), stamp: self }
}
