// A set of words, each with an index that counts the words added before it. It's a WordList with a
// hash table beside it. A Map would hold a second copy of every word, as its key.
import parallel
import siphash
import ./word_list { WordList, max_words }

// The hash is keyed, so that whoever writes the input can't choose words that collide.
pub type HashKey = [u8; 16]

// A slot keeps its word's hash, so that growing the table reads no word, and a search nearly never
// reads a wrong one.
type Slot { hash: u32, index: u32 }

const vacant = Slot { hash: 0, index: 0xffff_ffff }

fn Slot.is_vacant(self) -> Bool { @index == vacant.index }

// The table uses linear probing. Its size is a power of two, and it's at most three quarters full.
pub type WordSet { pub readonly key: HashKey, words: WordList, slots: List<Slot> }

// There is no index left for a new word.
pub data Full {}

pub Full is Shown {
  fn text(self) -> LogLine { "there are no numbers left for another word" }
}

pub fn WordSet.new(key: HashKey) -> WordSet {
  WordSet { key, words: WordList.new(), slots: List.filled(8, vacant) }
}

pub fn WordSet.size(self) -> Size { @words.size() }

pub fn WordSet.word(self, index: Int) -> [u8] {
  require 0 <= index < @size()

  @words.word(index)
}

// The methods below take a word's hash, so that sets with the same key can share the work.
pub fn WordSet.hash(self, word: [u8]) -> u32 { u32.wrap(siphash.siphash13(@key, 0, word)) }

pub fn WordSet.find(self, word: [u8], hash: u32) -> Int? {
  var at = home(hash, @slots.size)
  while not @slots[at].is_vacant() {
    slot = @slots[at]
    if slot.hash == hash and @word(slot.index) == word { return slot.index }
    at = next(at, @slots.size)
  }

  none
}

// Returns the word's index. It fails if the word is new and the set already has `limit` words.
pub fn WordSet.add(edit self, word: [u8], hash: u32, limit: Int = max_words) -> Int fails Full {
  require limit <= max_words

  if @find(word, hash) is some(index) { return index }
  index = @size()
  if index >= limit { fail Full {} }
  if 4 * index >= 3 * @slots.size { @slots = doubled(@slots) }
  insert(edit @slots, Slot { hash, index: u32(index) })
  @words.push(word)
  index
}

const prefetch_distance = 16

// Adds each word in turn. A plain loop over `add` spends most of its time waiting for memory.
pub fn WordSet.add_all(edit self, words: [[u8]]) fails Full {
  hashes = parallel.map(words, word => @hash(word))
  for at, word in words {
    ahead = at + prefetch_distance
    if ahead < words.size {
      words[ahead].prefetch(0)
      @slots.prefetch(home(hashes[ahead], @slots.size))
    }

    _ = @add(word, hashes[at])
  }
}

fn doubled(slots: [Slot]) -> List<Slot> {
  var larger = List.filled(2 * slots.size, vacant)
  for slot in slots {
    if not slot.is_vacant() { insert(edit larger, slot) }
  }

  larger
}

fn insert(edit slots: [Slot], slot: Slot) {
  var at = home(slot.hash, slots.size)
  while not slots[at].is_vacant() { at = next(at, slots.size) }
  slots[at] = slot
}

// Where the search for a hash starts, in a table of this size.
fn home(hash: u32, size: Int) -> Int { Int(hash) & (size - 1) }

fn next(at: Int, size: Int) -> Int {
  if at + 1 == size { 0 } else { at + 1 }
}
