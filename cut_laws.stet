// What cutting a layer back promises. Nothing here is compiled.

part of interner

// A word below the size keeps its symbol, and stays kept or temporary.
pub proof fn cut_leaves_earlier_words(whole: Layer, cut: Layer, size: Int, symbol: Symbol) {
  require cut.is_cut_from(whole, size), whole.has(symbol), symbol.number < size

  claim cut.word(symbol) == whole.word(symbol), cut.find(whole.word(symbol)) == symbol
  claim cut.keeps(whole.word(symbol)) == whole.keeps(whole.word(symbol))
}

// Any other can't be read or found, and isn't kept. Only interning that word changes those last
// two.
pub proof fn cut_drops_later_words(whole: Layer, cut: Layer, size: Int, symbol: Symbol) {
  require cut.is_cut_from(whole, size), whole.has(symbol), symbol.number >= size

  claim not cut.has(symbol), cut.find(whole.word(symbol)) is none
  claim not cut.keeps(whole.word(symbol))
}

// A dropped word reaches a merge's base only if some layer other than the cut one keeps it.
pub proof fn merge_leaves_out_dropped_words(
  whole: Layer,
  layers: [Layer],
  job: Size,
  symbol: Symbol,
) {
  require job < layers.size, identical(layers[job].base, whole.base)
  require layers[job].is_cut_from(whole, layers[job].size())
  require whole.has(symbol), symbol.number >= layers[job].size()

  spec word = whole.word(symbol)

  claim if whole.base.merge(layers) returns merged {
    merged.base.contents().has(word)
      == any other, layer in layers { other != job and layer.keeps(word) }
  }

  cut_drops_later_words(whole, layers[job], layers[job].size(), symbol)
  prove not whole.base.contents().has(word)
}

// A dropped symbol stays rejected through any later calls and loads, unless its stamp comes back.
pub proof fn dropped_symbol_stays_rejected(states: [Layer], at: Size, symbol: Symbol) {
  require at < states.size, not states[0].has(symbol)
  require every j in 1..states.size {
    states[j].follows(states[j - 1]) and states[j].stamps.latest != symbol.stamp
  }

  decreases at

  claim not states[at].has(symbol)

  if at > 0 { dropped_symbol_stays_rejected(states, at - 1, symbol) }
}

// Cuts alone don't bring a stamp back until there have been 2^64 of them.
pub proof fn cuts_repeat_no_stamp(stamps: [Stamp], count: u64) {
  require 0 < count < stamps.size
  require every i in 1..stamps.size { stamps[i] == stamps[i - 1].after_cut() }

  claim stamps[count] != stamps[0]

  cuts_add_up(stamps, count)
  steps_never_cancel(count)
}

proof fn steps_never_cancel(count: u64) {
  require count > 0

  claim count *% stamp_step != 0

  // The step times `inverse` is `excess` times 2^64, plus 1. So if the product were a multiple of
  // 2^64, the count would be one too.
  spec inverse = 0xf1de_83e1_9937_733d
  spec excess = 0x957b_bf35_006e_d677
  spec wraps = count * stamp_step / (1 << 64)
  prove count *% stamp_step == count * stamp_step - wraps * (1 << 64)
  is_not_a_multiple(count, wraps * inverse - count * excess)
}

proof fn is_not_a_multiple(count: u64, times: Int) {
  require count > 0

  claim count != times * (1 << 64)
}

proof fn cuts_add_up(stamps: [Stamp], count: u64) {
  require count < stamps.size
  require every i in 1..stamps.size { stamps[i] == stamps[i - 1].after_cut() }
  decreases count

  claim stamps[count].bits() == stamps[0].bits() +% count *% stamp_step

  if count > 0 { cuts_add_up(stamps, count - 1) }
}
