// What holds over a layer's whole history, however often it's added to, cut, saved and loaded.

part of interner

// ## How one state of a layer relates to an earlier one
// Every step `follows` the state before it. These say more, about particular steps:
// - A step that drops no word `continues` it. That's interning or loading.
// - A cut gives a layer that `is_cut_from` it.
// - A load gives a layer that `is_copy_of` the one that was saved, and so also continues it.

// The two layers agree on each symbol that they share, and any that's new has the latest stamp.
pub spec fn Layer.follows(self, earlier: Layer) -> Bool {
  every symbol: Symbol {
    if @has(symbol) {
      if earlier.has(symbol) {
        @word(symbol) == earlier.word(symbol)
      } else {
        symbol.stamp == @stamps.latest
      }
    }
  }
}

// Like `follows`, and none of the earlier layer's symbols has been dropped.
pub spec fn Layer.continues(self, earlier: Layer) -> Bool {
  every symbol: Symbol {
    if earlier.has(symbol) {
      @has(symbol) and @word(symbol) == earlier.word(symbol)
    } else {
      not @has(symbol) or symbol.stamp == @stamps.latest
    }
  }
}

// This layer has just the earlier one's first `size` words, with the same symbols. It keeps a word
// only if that's one of those, and was kept there.
pub spec fn Layer.is_cut_from(self, earlier: Layer, size: Int) -> Bool {
  has_first_words = @size() == size and @contents().is_prefix_of(earlier.contents())
  has_their_symbols = every symbol: Symbol {
    @has(symbol) == (earlier.has(symbol) and symbol.number < size)
  }

  has_first_words and has_their_symbols and every word: List<u8> {
    @keeps(word) == (earlier.keeps(word) and @contents().has(word))
  }
}

// The two differ only in their indexes, and in the stamps that they'll give to later words.
pub spec fn Layer.is_copy_of(self, other: Layer) -> Bool {
  @base.is_same_as(other.base)
    and @own_words.contents() == other.own_words.contents()
    and @is_kept == other.is_kept
    and other.is_stamped_by(@stamps.earlier)
}

// ## Saves and loads

// A layer still continues the one that it was loaded from, whatever it has interned since.
pub proof fn interning_still_continues(saved: Layer, loaded: Layer, later: Layer) {
  require loaded.continues(saved),
    later.continues(loaded),
    later.stamps.latest == loaded.stamps.latest

  claim later.continues(saved)
}

// The original and its loads share the symbols from before the save, and no later one.
pub proof fn retries_share_only_the_saved(
  saved: Layer,
  ours: Layer,
  theirs: Layer,
  symbol: Symbol,
) {
  require ours.continues(saved), theirs.continues(saved), ours.stamps.latest != theirs.stamps.latest

  claim (ours.has(symbol) and theirs.has(symbol)) == saved.has(symbol)
}

// ## Any steps

// A dropped symbol stays rejected through any later calls and loads, unless its stamp comes back.
pub proof fn dropped_symbol_stays_rejected(states: [Layer], at: Size, symbol: Symbol) {
  require at < states.size, not states[0].has(symbol)
  require every j in 1..states.size {
    states[j].follows(states[j - 1]) and states[j].stamps.latest != symbol.stamp
  }

  decreases at

  claim not states[at].has(symbol)

  if at > 0 { dropped_symbol_stays_rejected(states, at - 1, symbol) }
}

// However often a layer is saved, loaded and cut, no symbol is read as two different words.
pub proof fn no_symbol_has_two_words(states: [Layer], a: Size, b: Size, symbol: Symbol) {
  require is_history(states), a < states.size, b < states.size
  require states[a].has(symbol), states[b].has(symbol)

  claim states[a].word(symbol) == states[b].word(symbol)

  traces_back(states, a, symbol)
  traces_back(states, b, symbol)
}

// A symbol has the word that it had at the start, or else in a state of the layer that stamped it.
proof fn traces_back(states: [Layer], at: Size, symbol: Symbol) {
  require is_history(states), at < states.size
  decreases at

  claim if states[at].has(symbol) {
    if states[0].has(symbol) {
      states[at].word(symbol) == states[0].word(symbol)
    } else {
      any origin in states {
        origin.stamps.latest == symbol.stamp
          and origin.has(symbol)
          and origin.word(symbol) == states[at].word(symbol)
      }
    }
  }

  if states[..at].find_where(parent => states[at].follows(parent)) is some(parent) {
    traces_back(states, parent, symbol)
  }
}

// These are the states that a layer and its loaded copies have been in, oldest first. Interning,
// loading and cutting are all proved to meet the first condition. The other two are what's assumed:
// they hold if each load, and each cut that drops a word, gets a stamp of its own.
pub spec fn is_history(states: [Layer]) -> Bool {
  every at in 1..states.size {
    follows_an_earlier_state(states, at)
      and reuses_no_stamp_after_a_cut_or_load(states, at)
      and reuses_no_stamp_from_the_start(states, at)
  }
}

spec fn follows_an_earlier_state(states: [Layer], at: Int) -> Bool {
  require 0 < at < states.size

  any i in 0..at { states[at].follows(states[i]) }
}

// Two states with one latest stamp are the same layer, and no word was dropped between them.
spec fn reuses_no_stamp_after_a_cut_or_load(states: [Layer], at: Int) -> Bool {
  require 0 < at < states.size

  every i in 0..at {
    if states[i].stamps.latest == states[at].stamps.latest { states[at].continues(states[i]) }
  }
}

// The first state's symbols can be older than the history. If one of them has this state's latest
// stamp, it's still here with the same word.
spec fn reuses_no_stamp_from_the_start(states: [Layer], at: Int) -> Bool {
  require 0 < at < states.size

  every symbol: Symbol {
    if states[0].has(symbol) and symbol.stamp == states[at].stamps.latest {
      states[at].has(symbol) and states[at].word(symbol) == states[0].word(symbol)
    }
  }
}
