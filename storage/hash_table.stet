// Finds a word's index by its hash. It holds only hashes and indexes, and no words.
import ./word_list { WordList, max_words }

// A slot keeps its word's hash, so that growing the table reads no word, and a search nearly never
// reads a wrong one.
type Slot { hash: u32, index: u32 }

const vacant = Slot { hash: 0, index: 0xffff_ffff }

fn Slot.is_vacant(self) -> Bool { @index == vacant.index }

// It uses linear probing. Its size is a power of two, and it's at most three quarters full.
pub type HashTable {
  slots: List<Slot>,
  // The hash of each index, as a plain list for claims.
  pub readonly hashes: ProofOnly<List<u32>> = proof_only([]),
}
  claim @slots.size.is_power_of_two() and has_no_gaps(@slots)
  claim used(@slots) == @hashes.size, @hashes.size <= max_words
  claim @slots.size >= 8 and 4 * (@hashes.size - 1) < 3 * @slots.size
  claim every slot in @slots { slot.is_vacant() or slot.index < @hashes.size }
  claim every index, hash in @hashes {
    any slot in @slots { slot.index == index and slot.hash == hash }
  }

pub fn HashTable.new() -> HashTable {
  claim result.hashes.size == 0

  HashTable { slots: List.filled(8, vacant) }
}

// Returns the word's index in the list. It reads only the words that have this hash.
pub fn HashTable.find(self, word: [u8], hash: u32, words: WordList) -> Int? {
  proved require words.size() == @hashes.size

  claim if result is some(index) { 0 <= index < words.size() and words.contents[index] == word }
  claim if result is none {
    every index, other in @hashes { other != hash or words.contents[index] != word }
  }

  claim terminates

  spec gap = first_vacant(@slots)
  var at = home(hash, @slots.size)
  while not @slots[at].is_vacant() {
    decreases distance(at, gap, @slots.size)
    invariant every passed, other in @slots {
      if is_between(home(hash, @slots.size), passed, at) {
        not other.is_vacant() and (other.hash != hash or words.contents[other.index] != word)
      }
    }

    slot = @slots[at]
    if slot.hash == hash and words.word(slot.index) == word { return slot.index }
    at = next(at, @slots.size)
  }

  none
}

// Starts to fetch the memory that a search for this hash will read first.
pub fn HashTable.prefetch(self, hash: u32) { @slots.prefetch(home(hash, @slots.size)) }

// Adds the next index.
pub fn HashTable.push(edit self, index: Int, hash: u32) {
  proved require index == @hashes.size, index < max_words

  claim @hashes == old @hashes + [hash]

  if 4 * index >= 3 * @slots.size { @slots = doubled(@slots) }
  insert(edit @slots, Slot { hash, index: u32(index) })
  @hashes = proof_only(@hashes + [hash])
}

// Removes the last index. The table keeps its size.
pub fn HashTable.pop(edit self, index: Size, hash: u32) {
  proved require index == @hashes.size - 1, hash == @hashes[index]

  claim @hashes == (old @hashes)[..index]

  remove(edit @slots, Slot { hash, index: u32(index) })
  proof no_slot_is_left_over(@slots, index)
  @hashes = proof_only(@hashes[..index])
}

fn doubled(slots: [Slot]) -> List<Slot> {
  proved require slots.size.is_power_of_two()

  claim result.size == 2 * slots.size, result.size.is_power_of_two(), has_no_gaps(result)
  claim used(result) == used(slots)
  claim every slot in slots { slot.is_vacant() or result.has(slot) }
  claim every slot in result { slot.is_vacant() or slots.has(slot) }

  var larger = List.filled(2 * slots.size, vacant)
  for at, slot in slots {
    invariant larger.size == 2 * slots.size, has_no_gaps(larger), used(larger) == used(slots[..at])
    invariant every i in 0..at { slots[i].is_vacant() or larger.has(slots[i]) }

    if not slot.is_vacant() { insert(edit larger, slot) }
  }

  larger
}

fn insert(edit slots: [Slot], slot: Slot) {
  proved require slots.size.is_power_of_two() and has_no_gaps(slots), not slot.is_vacant()
  proved require used(slots) < slots.size

  claim terminates
  claim has_no_gaps(slots), used(slots) == used(old slots) + 1
  claim any i, was in old slots {
    was.is_vacant() and slots == (old slots).with_item_at(i, slot)
  }

  spec gap = first_vacant(slots)
  var at = home(slot.hash, slots.size)
  while not slots[at].is_vacant() {
    decreases distance(at, gap, slots.size)

    at = next(at, slots.size)
  }

  slots[at] = slot
}

// Just emptying the slot would hide any later one whose search passes it. So it's first swapped
// with each of those in turn. That leaves no marker behind to slow later searches.
fn remove(edit slots: [Slot], slot: Slot) {
  proved require slots.size.is_power_of_two() and has_no_gaps(slots), not slot.is_vacant()
  proved require used(slots) < slots.size, slots.has(slot)

  claim terminates
  claim has_no_gaps(slots), used(slots) == used(old slots) - 1
  claim every other in old slots { other == slot or slots.has(other) }

  spec found = slots.find(slot) else 0
  var hole = home(slot.hash, slots.size)
  while slots[hole] != slot {
    decreases distance(hole, found, slots.size)

    hole = next(hole, slots.size)
  }

  spec gap = first_vacant(slots)
  var at = next(hole, slots.size)
  while not slots[at].is_vacant() {
    decreases distance(at, gap, slots.size)
    invariant slots[hole] == slot, slots[gap].is_vacant(), at != hole
    invariant not is_between(hole, gap, at), is_filled(slots, hole, at)
    invariant has_no_gaps(slots), used(slots) == used(old slots)
    invariant every passed, other in slots {
      if is_between(hole, passed, at) { not is_between(other.hash % slots.size, hole, passed) }
    }

    start = home(slots[at].hash, slots.size)
    passes_hole = if start <= at { start <= hole < at } else { start <= hole or hole < at }
    if passes_hole {
      slots.swap(hole, at)
      hole = at
    }

    at = next(at, slots.size)
  }

  slots[hole] = vacant
}

// Where the search for a hash starts, in a table of this size.
fn home(hash: u32, size: Size) -> Int { Int(hash) & (size - 1) }

fn next(at: Size, size: Size) -> Int {
  if at + 1 == size { 0 } else { at + 1 }
}

// ## For proofs

// No search meets a vacant slot before the one that it's looking for.
spec fn has_no_gaps(slots: [Slot]) -> Bool {
  every at, slot in slots {
    slot.is_vacant() or is_filled(slots, slot.hash % slots.size, at)
  }
}

spec fn is_filled(slots: [Slot], start: Int, end: Int) -> Bool {
  every at, slot in slots {
    if is_between(start, at, end) { not slot.is_vacant() }
  }
}

// Whether a search from `start` passes `at` before it reaches `end`, wrapping around if it has to.
spec fn is_between(start: Int, at: Int, end: Int) -> Bool {
  if start <= end { start <= at < end } else { start <= at or at < end }
}

spec fn used(slots: [Slot]) -> Int { slots.count(slot => not slot.is_vacant()) }

spec fn first_vacant(slots: [Slot]) -> Int {
  claim if used(slots) < slots.size { 0 <= result < slots.size and slots[result].is_vacant() }

  slots.find_where(slot => slot.is_vacant()) else slots.size
}

// The steps that a search takes from `start` to `end`, in a table of this size.
spec fn distance(start: Int, end: Int, size: Int) -> Int {
  if start <= end { end - start } else { end + size - start }
}

// If each of `size` words has a slot, and only that many are in use, then none is for another word.
proof fn no_slot_is_left_over(slots: [Slot], size: Size) {
  require used(slots) == size, size <= max_words
  require every index in 0..size {
    any slot in slots { slot.index == index }
  }

  claim every slot in slots { slot.is_vacant() or slot.index < size }

  each_word_takes_a_slot(slots, size)
}

proof fn each_word_takes_a_slot(slots: [Slot], size: Size) {
  require every index in 0..size {
    any slot in slots { slot.index == index }
  }

  decreases size

  claim slots.count(slot => slot.index < size) >= size

  if size > 0 { each_word_takes_a_slot(slots, size - 1) }
}
