// What saving and loading promise. Nothing here is compiled.

part of interner

pub proof fn symbol_loads_back(symbol: Symbol) {
  claim Symbol.load(symbol.save()) == symbol

  masking_twice_undoes_it(symbol.stamp.low, mask_for(symbol.number))
}

proof fn masking_twice_undoes_it(bits: u32, mask: u32) { claim ((bits ^ mask) ^ mask) == bits }

// `Base.load` returns the same base in this sense, so it changes no answer.
pub proof fn same_base_reads_the_same(ours: Base, theirs: Base, symbol: Symbol) {
  require ours.is_same_as(theirs)

  claim ours.has(symbol) == theirs.has(symbol)
  claim if ours.has(symbol) { ours.word(symbol) == theirs.word(symbol) }
}

pub proof fn same_base_saves_the_same(ours: Base, theirs: Base) {
  require ours.is_same_as(theirs)

  claim ours.save() == theirs.save()
}

// `Base.load_layer` returns such a copy, so it changes no answer.
pub proof fn copied_layer_reads_the_same(ours: Layer, theirs: Layer, symbol: Symbol, word: [u8]) {
  require ours.is_copy_of(theirs)

  claim ours.has(symbol) == theirs.has(symbol), ours.keeps(word) == theirs.keeps(word)
  claim ours.continues(theirs), ours.follows(theirs)
  claim if ours.has(symbol) { ours.word(symbol) == theirs.word(symbol) }
}

// Merges that add the same words to a base and to its loaded copy give equal symbols.
pub proof fn same_base_merges_the_same(ours: Base, theirs: Base, left: [Layer], right: [Layer]) {
  require ours.is_same_as(theirs)
  require every layer in left { layer.base.is_same_as(ours) }
  require every layer in right { layer.base.is_same_as(theirs) }
  require every word: List<u8> { any_keeps(left, word) == any_keeps(right, word) }

  claim (ours.merge(left) succeeds) == (theirs.merge(right) succeeds)
  claim if ours.merge(left) returns first and theirs.merge(right) returns second {
    first.base.is_same_as(second.base)
  }

  merge_appends_in_byte_order(ours, left)
  merge_appends_in_byte_order(theirs, right)
  if new_words(left) returns first_words and new_words(right) returns second_words {
    prove every word in first_words { any_keeps(right, word) and second_words.has(word) }
    prove every word in second_words { any_keeps(left, word) and first_words.has(word) }
    same_members_sorted(first_words, second_words, (a, b) => a < b)
  }
}

// Nothing that's saved tells its reader which words would collide. With any other hash key, a table
// gives the same symbols, and freezes to the same words and lineage. By the laws above for the same
// base, that base and every later one then save to the same bytes.
pub proof fn table_hides_its_hash_key(ours: Table, theirs: Table, number: Int) {
  require identical(theirs, Table { ..ours, words: theirs.words })
  require ours.contents() == theirs.contents()

  claim ours.symbol_at(number) == theirs.symbol_at(number)
  claim identical(ours.lineage(), theirs.lineage())
}

// In the same way, a layer gives the same symbols and saved bytes with any other hash key.
pub proof fn layer_hides_its_hash_key(ours: Layer, theirs: Layer, number: Int) {
  require identical(theirs, Layer { ..ours, base: theirs.base, own_words: theirs.own_words })
  require ours.base.is_same_as(theirs.base)
  require ours.own_words.contents() == theirs.own_words.contents()

  claim ours.symbol_at(number) == theirs.symbol_at(number), ours.save() == theirs.save()
}

// A layer still continues the one that it was loaded from, whatever it has interned since.
pub proof fn interning_still_continues(saved: Layer, loaded: Layer, later: Layer) {
  require loaded.continues(saved),
    later.continues(loaded),
    later.stamps.latest == loaded.stamps.latest

  claim later.continues(saved)
}

// The original and its loads share the symbols from before the save, and no later one.
pub proof fn retries_share_only_the_saved(
  saved: Layer,
  ours: Layer,
  theirs: Layer,
  symbol: Symbol,
) {
  require ours.continues(saved), theirs.continues(saved), ours.stamps.latest != theirs.stamps.latest

  claim (ours.has(symbol) and theirs.has(symbol)) == saved.has(symbol)
}

// However often a layer is saved, loaded and cut, no symbol is read as two different words.
pub proof fn no_symbol_has_two_words(states: [Layer], a: Size, b: Size, symbol: Symbol) {
  require is_history(states), a < states.size, b < states.size
  require states[a].has(symbol), states[b].has(symbol)

  claim states[a].word(symbol) == states[b].word(symbol)

  traces_back(states, a, symbol)
  traces_back(states, b, symbol)
}

// A symbol has the word that it had at the start, or else in a state of the layer that stamped it.
proof fn traces_back(states: [Layer], at: Size, symbol: Symbol) {
  require is_history(states), at < states.size
  decreases at

  claim if states[at].has(symbol) {
    if states[0].has(symbol) {
      states[at].word(symbol) == states[0].word(symbol)
    } else {
      any origin in states {
        origin.stamps.latest == symbol.stamp
          and origin.has(symbol)
          and origin.word(symbol) == states[at].word(symbol)
      }
    }
  }

  if states[..at].find_where(parent => states[at].follows(parent)) is some(parent) {
    traces_back(states, parent, symbol)
  }
}

// These are the states that a layer and its loaded copies have been in, oldest first. Interning,
// loading and cutting are all proved to follow an earlier state. What's assumed is that each load,
// and each cut that drops a word, gets a stamp of its own. So two states with one stamp are the
// same layer with no such cut between them, and no state lacks a first symbol that has its stamp.
pub spec fn is_history(states: [Layer]) -> Bool {
  every j in 1..states.size {
    (any i in 0..j { states[j].follows(states[i]) })
      and (every i in 0..j {
        if states[i].stamps.latest == states[j].stamps.latest { states[j].continues(states[i]) }
      })
      and every symbol: Symbol {
        if states[0].has(symbol) and symbol.stamp == states[j].stamps.latest {
          states[j].has(symbol) and states[j].word(symbol) == states[0].word(symbol)
        }
      }
  }
}

// The two differ only in their indexes, and in the stamps that they'll give to later words.
pub spec fn Layer.is_copy_of(self, other: Layer) -> Bool {
  @base.is_same_as(other.base)
    and @own_words.contents() == other.own_words.contents()
    and @is_kept == other.is_kept
    and other.is_stamped_by(@stamps.earlier)
}

// ## What saved bytes hold

pub spec fn Base.saves_as(self, saved: [u8]) -> Bool {
  is_intact(saved, base_tag) and any body: SavedBase {
    has_body(saved, body)
      and body.stamp_key == @lineage.stamp_key
      and body.earlier == @lineage.stamps.earlier
      and body.latest == @lineage.latest()
      and body.words == @contents()
  }
}

pub spec fn Layer.saves_as(self, saved: [u8]) -> Bool {
  is_intact(saved, layer_tag) and any body: SavedLayer {
    has_body(saved, body)
      and body.base == @base.lineage.latest()
      and @is_stamped_by(body.generations)
      and body.words == @own_words.contents()
      and body.is_kept == @is_kept
  }
}

// These generations give each of the layer's own numbers its stamp, and cover no later number.
spec fn Layer.is_stamped_by(self, generations: [Generation]) -> Bool {
  are_in_order(generations, @size()) and every number in @base.size()..@size() {
    generations.first_where(generation => number < generation.end)?.stamp
      == @stamps.symbol(number).stamp
  }
}

// The bytes have this tag, the current version and the right checksum.
spec fn is_intact(saved: [u8], tag: Tag) -> Bool {
  end = saved.size - 8
  end >= 5
    and saved[..4] == tag[..]
    and saved[4] == 1
    and big_endian(saved[end..]) == crc.crc64_of(0, saved[..end])
}

spec fn has_body<T: Bytes<bytes.Anywhere>>(saved: [u8], body: T) -> Bool {
  saved.size >= 13 and bytes.spells(saved[5..saved.size - 8], body)
}
