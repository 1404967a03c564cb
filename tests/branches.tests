// A base can be merged more than once, so bases form a tree. These tests look for one branch that
// takes another's symbol or layer, and know nothing of how stamps are made.
import interner { Base, ForeignLayer, ForeignSymbol }
import ./helpers { base_of, merged_with, reloaded }

test "branches that differ in one byte of one word reject all of each other's new symbols" {
  base = base_of("if")
  var words = List.filled_by(1000, n => n.zero_pad(3) + "-".repeat(100) + "a")
  left = merged_with(base, words.join(" "))
  at = each(0, 1, 500, 998, 999)
  words[at] = words[at].replace("a", "b")
  right = merged_with(base, words.join(" "))
  for word in words {
    expect left.word(try right.find(word)) fails ForeignSymbol { .. }
  }
}

// With so few words, branches often have the same size, or end with the same word.
type Word = a | b | z
data Merge { parent: u8, words: List<Word> }
type Merges = List<Merge> where it.size <= 16

// `history` has the words that each merge added on the way to this base, if it added any.
data Branch { base: Base, history: List<List<Text>> }

fn Branch.merged_with(self, words: [Text]) -> Branch {
  var added = words.filter(word => not @history.any(earlier => earlier.has(word))).sorted()
  added.dedup()
  history = if added.is_empty() { @history } else { @history + [added] }
  Branch { base: merged_with(@base, words.join(" ")), history }
}

fn expect_only_history_is_shared(ours: Branch, theirs: Branch) {
  for at, added in theirs.history {
    is_shared = ours.history.first_items(at + 1) == theirs.history[..at + 1]
    for word in added {
      symbol = theirs.base.find(word) else panic("a merge lost a word")
      expect ours.base.has(symbol) == is_shared and ours.base.new_layer().has(symbol) == is_shared
      if is_shared { expect ours.base.text(symbol) == word }
    }
  }

  layers = [theirs.base.new_layer()]
  if ours.history == theirs.history {
    expect ours.base.merge(layers) succeeds
  } else {
    expect ours.base.merge(layers) fails ForeignLayer { index: 0 }
  }
}

test "in a tree of merges, two bases share just what their common history gave" (merges: Merges) {
  var branches: List<Branch> = [Branch { base: base_of(""), history: [] }]
  for merge in merges {
    parent = branches[merge.parent % branches.size]
    branches.push(parent.merged_with(merge.words.map(word => "{word.name}")))
  }

  for ours in branches {
    for theirs in branches { expect_only_history_is_shared(ours, theirs) }
  }
}

test "a tree of merges is the same if each base is saved and loaded" (merges: Merges) {
  root = base_of("")
  var branches: List<Branch> = [Branch { base: root, history: [] }]
  var loaded: List<Branch> = [Branch { base: reloaded(root), history: [] }]
  for merge in merges {
    parent = merge.parent % branches.size
    words = merge.words.map(word => "{word.name}")
    branches.push(branches[parent].merged_with(words))
    next = loaded[parent].merged_with(words)
    loaded.push(Branch { ..next, base: reloaded(next.base) })
  }

  for ours in loaded {
    for theirs in branches {
      expect_only_history_is_shared(ours, theirs)
      expect (ours.base.save() == theirs.base.save()) == (ours.history == theirs.history)
    }
  }
}
