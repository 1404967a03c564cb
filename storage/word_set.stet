// A set of words, each with an index that counts the words added before it. It's a WordList with a
// hash table beside it. A Map would hold a second copy of every word, as its key.
import parallel
import siphash
import ./word_list { WordList, max_words }
import ../interner { Full }  // If this private module declared it, no caller could export it.

// The hash is keyed, so that whoever writes the input can't choose words that collide.
pub type HashKey = [u8; 16]

// A slot keeps its word's hash, so that growing the table reads no word, and a search nearly never
// reads a wrong one.
type Slot { hash: u32, index: u32 }

const vacant = Slot { hash: 0, index: 0xffff_ffff }

fn Slot.is_vacant(self) -> Bool { @index == vacant.index }

// The table uses linear probing. Its size is a power of two, and it's at most three quarters full.
pub type WordSet { pub readonly hash_key: HashKey, words: WordList, slots: List<Slot> }
  claim has_no_repeats(@words.contents)
  claim @slots.size.is_power_of_two() and has_no_gaps(@slots)
  claim used(@slots) == @words.contents.size
  claim @slots.size >= 8 and 4 * (@words.contents.size - 1) < 3 * @slots.size
  claim every slot in @slots { slot.is_vacant() or slot.index < @words.contents.size }
  claim every index, word in @words.contents {
    any slot in @slots {
      slot.index == index and slot.hash == hash_of(@hash_key, word)
    }
  }

pub fn WordSet.new(hash_key: HashKey) -> WordSet {
  claim result.hash_key == hash_key, result.contents().size == 0

  WordSet { hash_key, words: WordList.new(), slots: List.filled(8, vacant) }
}

pub fn WordSet.size(self) -> Size { @words.size() }

pub fn WordSet.word(self, index: Int) -> [u8] {
  require 0 <= index < @size()

  claim result == @contents()[index]

  @words.word(index)
}

// Returns the words in the order of their indexes, without copying them.
pub fn WordSet.list(self) -> List<[u8]> {
  claim result == @contents()

  List.filled_by(@size(), index => @word(index))
}

// The methods below take a word's hash, so that sets with the same key can share the work.
pub fn WordSet.hash(self, word: [u8]) -> u32 { hash_of(@hash_key, word) }

fn hash_of(key: HashKey, word: [u8]) -> u32 { u32.wrap(siphash.siphash13(key, 0, word)) }

pub fn WordSet.find(self, word: [u8], hash: u32) -> Int? {
  proved require hash == @hash(word)

  claim (result is none) == not @contents().has(word)
  claim if result is some(index) { 0 <= index < @size() and @contents()[index] == word }
  claim terminates

  spec gap = first_vacant(@slots)
  var at = home(hash, @slots.size)
  while not @slots[at].is_vacant() {
    decreases distance(at, gap, @slots.size)
    invariant every passed, other in @slots {
      if is_between(home(hash, @slots.size), passed, at) {
        not other.is_vacant() and (other.hash != hash or @contents()[other.index] != word)
      }
    }

    slot = @slots[at]
    if slot.hash == hash and @word(slot.index) == word { return slot.index }
    at = next(at, @slots.size)
  }

  none
}

// Returns the word's index. It fails if the word is new and the set already has `limit` words.
pub fn WordSet.add(edit self, word: [u8], hash: u32, limit: Int = max_words) -> Int fails Full {
  require limit <= max_words
  proved require hash == @hash(word)

  spec is_new = not (old self).contents().has(word)

  claim fails == (is_new and (old self).size() >= limit)
  claim @hash_key == old @hash_key
  claim @contents() == (old self).contents() + if is_new and succeeds { [word] } else { [] }
  claim if succeeds { 0 <= result < @size() and @contents()[result] == word }

  if @find(word, hash) is some(index) { return index }
  index = @size()
  if index >= limit { fail Full {} }
  if 4 * index >= 3 * @slots.size { @slots = doubled(@slots) }
  insert(edit @slots, Slot { hash, index: u32(index) })
  @words.push(word)
  index
}

const prefetch_distance = 16

// Adds each word in turn. A plain loop over `add` spends most of its time waiting for memory.
pub fn WordSet.add_all(edit self, words: [[u8]]) fails Full {
  spec all = (old self).contents() + words

  claim @hash_key == old @hash_key
  claim if all.size <= max_words { succeeds }
  claim (old self).contents().is_prefix_of(@contents())
  claim if succeeds {
    every word in words { @contents().has(word) }
  }

  claim every word in @contents() { (old self).contents().has(word) or words.has(word) }
  claim if has_no_repeats(all) {
    if all.size > max_words { fails } else { succeeds and @contents() == all }
  }

  hashes = parallel.map(words, word => @hash(word))
  for at, word in words {
    ahead = at + prefetch_distance
    if ahead < words.size {
      words[ahead].prefetch(0)
      @slots.prefetch(home(hashes[ahead], @slots.size))
    }

    _ = @add(word, hashes[at])
  }
}

// Drops every word from this index on, and visits no other. The hash table keeps its size.
pub fn WordSet.truncate(edit self, size: Int) {
  require 0 <= size <= @size()

  claim @hash_key == old @hash_key
  claim @contents() == (old self).contents()[..size]

  for index in reverse size..@words.size() {
    invariant @slots.size == (old @slots).size, has_no_gaps(@slots), used(@slots) == index
    invariant every slot in @slots { slot.is_vacant() or slot.index < index }
    invariant every i in 0..index {
      any slot in @slots {
        slot.index == i and slot.hash == hash_of(@hash_key, @words.contents[i])
      }
    }

    remove(edit @slots, Slot { hash: hash_of(@hash_key, @words.word(index)), index: u32(index) })
    proof no_slot_is_left_over(@slots, index)
  }

  @words.truncate(size)
}

fn doubled(slots: [Slot]) -> List<Slot> {
  proved require slots.size.is_power_of_two()

  claim result.size == 2 * slots.size, result.size.is_power_of_two(), has_no_gaps(result)
  claim used(result) == used(slots)
  claim every slot in slots { slot.is_vacant() or result.has(slot) }
  claim every slot in result { slot.is_vacant() or slots.has(slot) }

  var larger = List.filled(2 * slots.size, vacant)
  for at, slot in slots {
    invariant larger.size == 2 * slots.size, has_no_gaps(larger), used(larger) == used(slots[..at])
    invariant every i in 0..at { slots[i].is_vacant() or larger.has(slots[i]) }

    if not slot.is_vacant() { insert(edit larger, slot) }
  }

  larger
}

fn insert(edit slots: [Slot], slot: Slot) {
  proved require slots.size.is_power_of_two() and has_no_gaps(slots), not slot.is_vacant()
  proved require used(slots) < slots.size

  claim terminates
  claim has_no_gaps(slots), used(slots) == used(old slots) + 1
  claim any i, was in old slots {
    was.is_vacant() and slots == (old slots).with_item_at(i, slot)
  }

  spec gap = first_vacant(slots)
  var at = home(slot.hash, slots.size)
  while not slots[at].is_vacant() {
    decreases distance(at, gap, slots.size)

    at = next(at, slots.size)
  }

  slots[at] = slot
}

// Just emptying the slot would hide any later one whose search passes it. So it's first swapped
// with each of those in turn. That leaves no marker behind to slow later searches.
fn remove(edit slots: [Slot], slot: Slot) {
  proved require slots.size.is_power_of_two() and has_no_gaps(slots), not slot.is_vacant()
  proved require used(slots) < slots.size, slots.has(slot)

  claim terminates
  claim has_no_gaps(slots), used(slots) == used(old slots) - 1
  claim every other in old slots { other == slot or slots.has(other) }

  spec found = slots.find(slot) else 0
  var hole = home(slot.hash, slots.size)
  while slots[hole] != slot {
    decreases distance(hole, found, slots.size)

    hole = next(hole, slots.size)
  }

  spec gap = first_vacant(slots)
  var at = next(hole, slots.size)
  while not slots[at].is_vacant() {
    decreases distance(at, gap, slots.size)
    invariant slots[hole] == slot, slots[gap].is_vacant(), at != hole
    invariant not is_between(hole, gap, at), is_filled(slots, hole, at)
    invariant has_no_gaps(slots), used(slots) == used(old slots)
    invariant every passed, other in slots {
      if is_between(hole, passed, at) { not is_between(other.hash % slots.size, hole, passed) }
    }

    start = home(slots[at].hash, slots.size)
    passes_hole = if start <= at { start <= hole < at } else { start <= hole or hole < at }
    if passes_hole {
      slots.swap(hole, at)
      hole = at
    }

    at = next(at, slots.size)
  }

  slots[hole] = vacant
}

// Where the search for a hash starts, in a table of this size.
fn home(hash: u32, size: Size) -> Int { Int(hash) & (size - 1) }

fn next(at: Size, size: Size) -> Int {
  if at + 1 == size { 0 } else { at + 1 }
}

// The words as a plain list.
pub spec fn WordSet.contents(self) -> [List<u8>] { @words.contents }

pub spec fn has_no_repeats(words: [[u8]]) -> Bool {
  every j in 0..words.size {
    every i in 0..j { words[i] != words[j] }
  }
}

// No search meets a vacant slot before the one that it's looking for.
spec fn has_no_gaps(slots: [Slot]) -> Bool {
  every at, slot in slots {
    slot.is_vacant() or is_filled(slots, slot.hash % slots.size, at)
  }
}

spec fn is_filled(slots: [Slot], start: Int, end: Int) -> Bool {
  every at, slot in slots {
    if is_between(start, at, end) { not slot.is_vacant() }
  }
}

// Whether a search from `start` passes `at` before it reaches `end`, wrapping around if it has to.
spec fn is_between(start: Int, at: Int, end: Int) -> Bool {
  if start <= end { start <= at < end } else { start <= at or at < end }
}

spec fn used(slots: [Slot]) -> Int { slots.count(slot => not slot.is_vacant()) }

// If each of `size` words has a slot, and only that many are in use, then none is for another word.
proof fn no_slot_is_left_over(slots: [Slot], size: Size) {
  require used(slots) == size, size <= max_words
  require every index in 0..size {
    any slot in slots { slot.index == index }
  }

  claim every slot in slots { slot.is_vacant() or slot.index < size }

  each_word_takes_a_slot(slots, size)
}

proof fn each_word_takes_a_slot(slots: [Slot], size: Size) {
  require every index in 0..size {
    any slot in slots { slot.index == index }
  }

  decreases size

  claim slots.count(slot => slot.index < size) >= size

  if size > 0 { each_word_takes_a_slot(slots, size - 1) }
}

spec fn first_vacant(slots: [Slot]) -> Int {
  claim if used(slots) < slots.size { 0 <= result < slots.size and slots[result].is_vacant() }

  slots.find_where(slot => slot.is_vacant()) else slots.size
}

// The steps that a search takes from `start` to `end`, in a table of this size.
spec fn distance(start: Int, end: Int, size: Int) -> Int {
  if start <= end { end - start } else { end + size - start }
}
