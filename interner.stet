// Swaps words for small numbers, and stores each distinct word once. A word is any sequence of
// bytes, and text can be passed as one.
//
// Fill a Table, and freeze it into a Base. Give each job a Layer of that base, which it can cut
// back to undo its latest words. When they've all finished, merge the layers to get a new Base, and
// a Translation for each job's symbols. A base, a layer or a symbol can be saved as bytes, and
// loaded in any process.

pub module

part symbol, keys, stamps, lineage, table, base, layer, merge, saving

// The laws are the claims that compare several calls. Nothing in them is compiled.
part laws/symbols, laws/merging, laws/cutting, laws/saving
part laws/layer_history, laws/stamps, laws/hash_keys

must not panic

import ./storage/word_list { max_words }
import ./storage/word_set { HashKey, WordSet, has_no_repeats }

// A table, a base, or a layer together with its base, would have more than 2^31 words.
pub data Full {}

pub Full is Shown {
  fn text(self) -> LogLine { "there are no numbers left for another word" }
}
