import ./hash_table { slots_in_use }

const key: HashKey = [7; 16]

test "a word's index is its place among the distinct words" (any_key: HashKey, picks: List<u8>) {
  var set = WordSet.new(any_key), distinct_words = List<Text>()
  for pick in picks {
    word = "a".repeat(pick % 32)
    hash = set.hash(word)
    expect set.find(word, hash) == distinct_words.find(word)
    distinct_words.push_unique(word)
    expect distinct_words.find(word) == set.add(word, hash)
  }

  expect set.size() == distinct_words.size
}

test "every word is still found after the table has grown many times" {
  var set = WordSet.new(key)
  for n in 0..20_000 { expect set.add("word {n}", set.hash("word {n}")) == n }
  for n in 0..20_000 { expect set.find("word {n}", set.hash("word {n}")) == n }
  expect set.find("word", set.hash("word")) is none
}

fn words_with_one_hash(set: WordSet) -> (Text, Text) {
  var seen = Map<u32, Text>()
  loop {
    word = "{seen.size}"
    if seen.get(set.hash(word)) is some(earlier) { return (earlier, word) }
    seen[set.hash(word)] = word
  }
}

test "two words with the same hash are told apart" {
  var set = WordSet.new(key)
  (first, second) = words_with_one_hash(set)
  hash = set.hash(first)
  expect set.add(first, hash) == 0
  expect set.find(second, hash) is none
  expect set.add(second, hash) == 1
  expect set.find(first, hash) == 0 and set.find(second, hash) == 1
}

test "truncating tells two words with the same hash apart" {
  var set = WordSet.new(key)
  (first, second) = words_with_one_hash(set)
  hash = set.hash(first)
  expect set.add(first, hash) == 0 and set.add(second, hash) == 1
  set.truncate(1)
  expect set.find(first, hash) == 0 and set.find(second, hash) is none
}

// Growing can put a later word in an earlier one's way, mostly where a run wraps around the end.
test "truncating a word at a time leaves the rest findable, and frees each slot" {
  words = List.filled_by(each(6, 7, 13, 48), n => "word {n}")
  for seed in 0..256 {
    var set = WordSet.new([u8(seed); 16])
    for word in words { _ = set.add(word, set.hash(word)) }
    for size in reverse 0..=words.size {
      set.truncate(size)
      expect set.size() == size and slots_in_use(set.indexes) == size
      for index, word in words {
        expect set.find(word, set.hash(word)) == if index < size { some(index) } else { none }
      }
    }
  }
}

test "a full set refuses a new word, and still accepts one that it has" {
  var set = WordSet.new(key)
  expect set.add("a", set.hash("a"), limit: 1) == 0
  expect set.add("b", set.hash("b"), limit: 1) fails Full {}
  expect set.add("a", set.hash("a"), limit: 1) == 0
  expect set.size() == 1 and set.find("b", set.hash("b")) is none
}

test "a hash depends on every byte of the key and of the word" {
  set = WordSet.new(key)
  word = List.filled(1000, u8(0))
  for at in 0..key.size {
    var other_key = copy key
    other_key[at] ^= 1
    expect WordSet.new(other_key).hash(word) != set.hash(word)
  }

  for at in 0..word.size {
    var other_word = copy word
    other_word[at] ^= 1
    expect set.hash(other_word) != set.hash(word) and set.hash(word[..at]) != set.hash(word)
  }
}

// Otherwise a very large table would crowd its words into a few of its slots.
test "each of a hash's 32 bits is set for about half of all words" {
  set = WordSet.new(key)
  hashes = List.filled_by(1000, n => set.hash("word {n}"))
  for bit in 0..32 {
    expect 400 < hashes.count(hash => ((hash >> bit) & 1) == 1) < 600
  }
}
