// A stamp that had lost half of its bits would still pass every test in tests/, since it would take
// billions of layers for a given one to meet its match. So these look at the bits.

test "the stamps of tables and layers use all 64 bits" {
  base = Table.new().freeze()
  expect uses_all_64_bits(List.filled_by(sample_size, _ => Table.new().stamp.bits()))
  expect uses_all_64_bits(List.filled_by(sample_size, _ => base.new_layer().stamps.latest.bits()))
}

fn Symbol.with_stamp_bit_flipped(self, bit: Int) -> Symbol {
  Symbol { ..self, stamp: Stamp.from_bits(@stamp.bits() ^ (u64(1) << bit)) }
}

test "a symbol is rejected if any one bit of its stamp is wrong" {
  bit = each(0..64)
  var names = Table.new()
  in_base = names.intern("if").with_stamp_bit_flipped(bit)
  expect not names.has(in_base)

  base = names.freeze()
  var layer = base.new_layer()
  in_layer = layer.intern("x").with_stamp_bit_flipped(bit)
  expect not base.has(in_base) and not layer.has(in_base) and not layer.has(in_layer)

  merged = base.merge([layer])
  in_merged = (try merged.base.find("x")).with_stamp_bit_flipped(bit)
  expect not merged.base.has(in_base) and not merged.base.has(in_merged)
  expect merged.translations[0].translate(each(in_base, in_layer)) fails ForeignSymbol { .. }
}

test "the stamps of merges use all 64 bits" {
  base = Table.new().freeze()
  expect uses_all_64_bits(List.filled_by(sample_size, n => {
    var layer = base.new_layer()
    _ = layer.intern("{n}")
    base.merge([layer]).base.lineage.stamps.latest.bits()
  }))
}
