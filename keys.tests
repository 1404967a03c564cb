// The two keys have to be unpredictable and unrelated, and the hash key has to stay secret.

test "hash keys use all of their bits, and a stamp doesn't give them away" {
  tables = List.filled_by(sample_size, _ => Table.new())
  keys = tables.map(names => names.words.hash_key)
  half = each(0, 8)
  expect uses_all_64_bits(keys.map(key => key.load_le64(half)))
  expect uses_all_64_bits(keys.map(key => key.load_le64(0) ^ key.load_le64(8)))
  expect uses_all_64_bits(
    tables.map(names => names.words.hash_key.load_le64(half) ^ names.stamp.bits())
  )
}

test "stamp keys use all of their bits, and are unrelated to hash keys and stamps" {
  bases = List.filled_by(sample_size, _ => Table.new().freeze())
  (half, other_half) = (each(0, 8), each(0, 8))
  bits = bases.map(base => base.lineage.stamp_key.value.load_le64(half))
  expect uses_all_64_bits(bits)
  expect uses_all_64_bits(
    bases.map(
      base => base.lineage.stamp_key.value.load_le64(0) ^ base.lineage.stamp_key.value.load_le64(8)
    )
  )
  expect uses_all_64_bits(
    List.filled_by(sample_size, i => bits[i] ^ bases[i].words.hash_key.load_le64(other_half))
  )
  expect uses_all_64_bits(
    List.filled_by(sample_size, i => bits[i] ^ bases[i].lineage.stamps.latest.bits())
  )
}

test "words that were chosen to collide in one table are spread out in the next" {
  studied = Table.new()
  attacked = Table.new()
  chosen = List.filled_by(25_600, n => "{n}").filter(word => studied.words.hash(word) % 256 == 0)
  slots = Set.of(chosen.map(word => attacked.words.hash(word) % 256))
  expect chosen.size > 30 and slots.size > chosen.size / 2
}

test "words that were chosen to collide in a table are spread out in its base's loaded copy" {
  var studied = Table.new()
  chosen = List.filled_by(25_600, n => "{n}").filter(word => studied.words.hash(word) % 256 == 0)
  for word in chosen { _ = studied.intern(word) }
  saved = studied.freeze().save()
  attacked = Base.load(saved)
  slots = Set.of(chosen.map(word => attacked.words.hash(word) % 256))
  expect chosen.size > 30 and slots.size > chosen.size / 2
  expect Base.load(saved).words.hash_key != attacked.words.hash_key
}

// Each round adds its words in a layer, which may be saved and loaded, and then merges that. The
// base may first be swapped for a loaded copy.
data Round { words: List<Text>, loads_base: Bool, loads_layer: Bool }
type Rounds = List<Round> where it.size <= 5

test "nothing that's saved holds any hash key" (first_words: List<Text>, rounds: Rounds) {
  var names = Table.new()
  var saved = first_words.flat_map(word => copy names.intern(word).save()[..])
  var base = names.freeze(), keys: List<HashKey> = [base.words.hash_key]
  saved.append(base.save())
  for round in rounds {
    if round.loads_base { base = Base.load(base.save()) }
    var layer = base.new_layer()
    for word in round.words { saved.extend(layer.intern(word).save()) }
    if round.loads_layer { layer = base.load_layer(layer.save()) }
    saved.append(layer.save())
    keys.push(layer.own_words.hash_key)
    base = base.merge([layer]).base
    saved.append(base.save())
    keys.push(base.words.hash_key)
  }

  for key in keys {
    expect not saved.contains(key[..8]) and not saved.contains(key[8..])
  }
}
