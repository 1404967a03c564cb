// word_set.tests tests the table through the set that owns it, and uses this to see inside.
pub fn slots_in_use(hash_table: HashTable) -> Int {
  hash_table.slots.count(slot => not slot.is_vacant())
}
