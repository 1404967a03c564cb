// No symbol or saved byte depends on a hash key.

part of interner

// Nothing that's saved tells its reader which words would collide. With any other hash key, a table
// gives the same symbols, and freezes to the same words and lineage. By `same_base_saves_the_same`
// and `same_base_merges_the_same`, that base and every later one then save to the same bytes.
pub proof fn table_hides_its_hash_key(ours: Table, theirs: Table, number: Int) {
  require identical(theirs, Table { ..ours, words: theirs.words })
  require ours.contents() == theirs.contents()

  claim ours.symbol_at(number) == theirs.symbol_at(number)
  claim identical(ours.lineage(), theirs.lineage())
}

// In the same way, a layer gives the same symbols and saved bytes with any other hash key.
pub proof fn layer_hides_its_hash_key(ours: Layer, theirs: Layer, number: Int) {
  require identical(theirs, Layer { ..ours, base: theirs.base, own_words: theirs.own_words })
  require ours.base.is_same_as(theirs.base)
  require ours.own_words.contents() == theirs.own_words.contents()

  claim ours.symbol_at(number) == theirs.symbol_at(number), ours.save() == theirs.save()
}
