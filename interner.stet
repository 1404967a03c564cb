// Swaps words for small numbers, and stores each distinct word once. A word is any sequence of
// bytes, and text can be passed as one.

pub module

part symbol, lineage, table, base, layer, merge, laws

import ./storage/word_list { max_words }
import ./storage/word_set { HashKey, WordSet }

// A table, a base, or a layer together with its base, would have more than 2^31 words.
pub type Full = word_set.Full
