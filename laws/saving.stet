// What saving and loading promise.

part of interner

pub proof fn symbol_loads_back(symbol: Symbol) {
  claim Symbol.load(symbol.save()) == symbol

  masking_twice_undoes_it(symbol.stamp.low, mask_for(symbol.number))
}

proof fn masking_twice_undoes_it(bits: u32, mask: u32) { claim ((bits ^ mask) ^ mask) == bits }

// `Base.load` returns the same base in this sense, so it changes no answer.
pub proof fn same_base_reads_the_same(ours: Base, theirs: Base, symbol: Symbol) {
  require ours.is_same_as(theirs)

  claim ours.has(symbol) == theirs.has(symbol)
  claim if ours.has(symbol) { ours.word(symbol) == theirs.word(symbol) }
}

pub proof fn same_base_saves_the_same(ours: Base, theirs: Base) {
  require ours.is_same_as(theirs)

  claim ours.save() == theirs.save()
}

// `Base.load_layer` returns such a copy, so it changes no answer.
pub proof fn copied_layer_reads_the_same(ours: Layer, theirs: Layer, symbol: Symbol, word: [u8]) {
  require ours.is_copy_of(theirs)

  claim ours.has(symbol) == theirs.has(symbol), ours.keeps(word) == theirs.keeps(word)
  claim ours.continues(theirs), ours.follows(theirs)
  claim if ours.has(symbol) { ours.word(symbol) == theirs.word(symbol) }
}

// Merges that add the same words to a base and to its loaded copy give equal symbols.
pub proof fn same_base_merges_the_same(ours: Base, theirs: Base, left: [Layer], right: [Layer]) {
  require ours.is_same_as(theirs)
  require every layer in left { layer.base.is_same_as(ours) }
  require every layer in right { layer.base.is_same_as(theirs) }
  require every word: List<u8> { any_keeps(left, word) == any_keeps(right, word) }

  claim (ours.merge(left) succeeds) == (theirs.merge(right) succeeds)
  claim if ours.merge(left) returns first and theirs.merge(right) returns second {
    first.base.is_same_as(second.base)
  }

  merge_appends_in_byte_order(ours, left)
  merge_appends_in_byte_order(theirs, right)
  if new_words(left) returns first_words and new_words(right) returns second_words {
    prove every word in first_words { any_keeps(right, word) and second_words.has(word) }
    prove every word in second_words { any_keeps(left, word) and first_words.has(word) }
    same_members_sorted(first_words, second_words, (a, b) => a < b)
  }
}

// ## What saved bytes hold

pub spec fn Base.saves_as(self, saved: [u8]) -> Bool {
  is_intact(saved, base_tag) and any body: SavedBase {
    has_body(saved, body)
      and body.stamp_key == @lineage.stamp_key
      and body.earlier == @lineage.stamps.earlier
      and body.latest == @lineage.latest()
      and body.words == @contents()
  }
}

pub spec fn Layer.saves_as(self, saved: [u8]) -> Bool {
  is_intact(saved, layer_tag) and any body: SavedLayer {
    has_body(saved, body)
      and body.base == @base.lineage.latest()
      and @is_stamped_by(body.generations)
      and body.words == @own_words.contents()
      and body.is_kept == @is_kept
  }
}

// These generations give each of the layer's own numbers its stamp, and cover no later number.
spec fn Layer.is_stamped_by(self, generations: [Generation]) -> Bool {
  are_in_order(generations, @size()) and every number in @base.size()..@size() {
    generations.first_where(generation => number < generation.end)?.stamp
      == @stamps.symbol(number).stamp
  }
}

// These describe version 1's envelope, and repeat the code's constants on purpose. If the claims
// used those, a slip in one would change the format and its claims together, and still be proved.
const v1_tag_size = 4
const v1_header_size = v1_tag_size + 1  // The version's byte follows the tag.
const v1_checksum_size = 8

// The bytes have this tag, version 1 and the right checksum.
spec fn is_intact(saved: [u8], tag: Tag) -> Bool {
  end = saved.size - v1_checksum_size
  end >= v1_header_size
    and saved[..v1_tag_size] == tag[..]
    and saved[v1_tag_size] == 1
    and big_endian(saved[end..]) == crc.crc64_of(0, saved[..end])
}

// The bytes between the header and the checksum are this body.
spec fn has_body<T: Bytes<bytes.Anywhere>>(saved: [u8], body: T) -> Bool {
  end = saved.size - v1_checksum_size
  end >= v1_header_size and bytes.spells(saved[v1_header_size..end], body)
}
