// A set of words, each with an index that counts the words added before it. It's a WordList with a
// HashTable beside it. A Map would hold a second copy of every word, as its key.
import parallel
import siphash
import ./hash_table { HashTable }
import ./word_list { WordList, max_words }
import ../interner { Full }  // If this private module declared it, no caller could export it.

// The hash is keyed, so that whoever writes the input can't choose words that collide.
pub type HashKey = [u8; 16]

pub type WordSet { pub readonly hash_key: HashKey, words: WordList, indexes: HashTable }
  claim has_no_repeats(@words.contents)
  claim @indexes.hashes.size == @words.contents.size
  claim every index, word in @words.contents { @indexes.hashes[index] == hash_of(@hash_key, word) }

pub fn WordSet.new(hash_key: HashKey) -> WordSet {
  claim result.hash_key == hash_key, result.contents().size == 0

  WordSet { hash_key, words: WordList.new(), indexes: HashTable.new() }
}

pub fn WordSet.size(self) -> Size { @words.size() }

pub fn WordSet.word(self, index: Int) -> [u8] {
  require 0 <= index < @size()

  claim result == @contents()[index]

  @words.word(index)
}

// Returns the words in the order of their indexes, without copying them.
pub fn WordSet.list(self) -> List<[u8]> {
  claim result == @contents()

  List.filled_by(@size(), index => @word(index))
}

// The methods below take a word's hash, so that sets with the same key can share the work.
pub fn WordSet.hash(self, word: [u8]) -> u32 { hash_of(@hash_key, word) }

fn hash_of(key: HashKey, word: [u8]) -> u32 { u32.wrap(siphash.siphash13(key, 0, word)) }

pub fn WordSet.find(self, word: [u8], hash: u32) -> Int? {
  proved require hash == @hash(word)

  claim (result is none) == not @contents().has(word)
  claim if result is some(index) { 0 <= index < @size() and @contents()[index] == word }
  claim terminates

  @indexes.find(word, hash, @words)
}

// Returns the word's index. It fails if the word is new and the set already has `limit` words.
pub fn WordSet.add(edit self, word: [u8], hash: u32, limit: Int = max_words) -> Int fails Full {
  require limit <= max_words
  proved require hash == @hash(word)

  spec is_new = not (old self).contents().has(word)

  claim fails == (is_new and (old self).size() >= limit)
  claim @hash_key == old @hash_key
  claim @contents() == (old self).contents() + if is_new and succeeds { [word] } else { [] }
  claim if succeeds { 0 <= result < @size() and @contents()[result] == word }

  if @find(word, hash) is some(index) { return index }
  index = @size()
  if index >= limit { fail Full {} }
  @indexes.push(index, hash)
  @words.push(word)
  index
}

const prefetch_distance = 16

// Adds each word in turn. A plain loop over `add` spends most of its time waiting for memory.
pub fn WordSet.add_all(edit self, words: [[u8]]) fails Full {
  spec all = (old self).contents() + words

  claim @hash_key == old @hash_key
  claim if all.size <= max_words { succeeds }
  claim (old self).contents().is_prefix_of(@contents())
  claim if succeeds {
    every word in words { @contents().has(word) }
  }

  claim every word in @contents() { (old self).contents().has(word) or words.has(word) }
  claim if has_no_repeats(all) {
    if all.size > max_words { fails } else { succeeds and @contents() == all }
  }

  hashes = parallel.map(words, word => @hash(word))
  for at, word in words {
    ahead = at + prefetch_distance
    if ahead < words.size {
      words[ahead].prefetch(0)
      @indexes.prefetch(hashes[ahead])
    }

    _ = @add(word, hashes[at])
  }
}

// Drops every word from this index on, and visits no other. The hash table keeps its size.
pub fn WordSet.truncate(edit self, size: Int) {
  require 0 <= size <= @size()

  claim @hash_key == old @hash_key
  claim @contents() == (old self).contents()[..size]

  for index in reverse size..@words.size() {
    @indexes.pop(index, hash_of(@hash_key, @words.word(index)))
  }

  @words.truncate(size)
}

// The words as a plain list.
pub spec fn WordSet.contents(self) -> [List<u8>] { @words.contents }

pub spec fn has_no_repeats(words: [[u8]]) -> Bool {
  every j in 0..words.size {
    every i in 0..j { words[i] != words[j] }
  }
}
