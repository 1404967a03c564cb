// Tests of what a caller can't see. A stamp that had lost half of its bits would still pass every
// test in tests/, since it would take billions of layers for a given one to meet its match.

// Whether the values look like 64 independent bits: no bit is fixed, or is the XOR of others.
fn uses_all_64_bits(values: [u64]) -> Bool {
  var basis = List<u64>()
  for value in values {
    var rest = value ^ values[0]
    for known in basis { rest = min(rest, rest ^ known) }
    if rest != 0 { basis.push(rest) }
  }

  basis.size == 64
}

// This many random values fail that check about once in 2^64.
const sample_size = 129

test "the stamps of tables and layers use all 64 bits" {
  base = Table.new().freeze()
  expect uses_all_64_bits(List.filled_by(sample_size, _ => Table.new().stamp.bits()))
  expect uses_all_64_bits(List.filled_by(sample_size, _ => base.new_layer().stamps.latest.bits()))
}

fn Symbol.with_stamp_bit_flipped(self, bit: Int) -> Symbol {
  Symbol { ..self, stamp: Stamp.from_bits(@stamp.bits() ^ (u64(1) << bit)) }
}

test "a symbol is rejected if any one bit of its stamp is wrong" {
  bit = each(0..64)
  var names = Table.new()
  in_base = names.intern("if").with_stamp_bit_flipped(bit)
  expect not names.has(in_base)

  base = names.freeze()
  var layer = base.new_layer()
  in_layer = layer.intern("x").with_stamp_bit_flipped(bit)
  expect not base.has(in_base) and not layer.has(in_base) and not layer.has(in_layer)

  merged = base.merge([layer])
  in_merged = (try merged.base.find("x")).with_stamp_bit_flipped(bit)
  expect not merged.base.has(in_base) and not merged.base.has(in_merged)
  expect merged.translations[0].translate(each(in_base, in_layer)) fails ForeignSymbol { .. }
}

test "the stamps of merges use all 64 bits" {
  base = Table.new().freeze()
  expect uses_all_64_bits(List.filled_by(sample_size, n => {
    var layer = base.new_layer()
    _ = layer.intern("{n}")
    base.merge([layer]).base.lineage.stamps.latest.bits()
  }))
}

test "hash keys use all of their bits, and a stamp doesn't give them away" {
  tables = List.filled_by(sample_size, _ => Table.new())
  keys = tables.map(names => names.words.hash_key)
  half = each(0, 8)
  expect uses_all_64_bits(keys.map(key => key.load_le64(half)))
  expect uses_all_64_bits(keys.map(key => key.load_le64(0) ^ key.load_le64(8)))
  expect uses_all_64_bits(
    tables.map(names => names.words.hash_key.load_le64(half) ^ names.stamp.bits())
  )
}

test "stamp keys use all of their bits, and are unrelated to hash keys and stamps" {
  bases = List.filled_by(sample_size, _ => Table.new().freeze())
  (half, other_half) = (each(0, 8), each(0, 8))
  bits = bases.map(base => base.lineage.stamp_key.value.load_le64(half))
  expect uses_all_64_bits(bits)
  expect uses_all_64_bits(
    bases.map(
      base => base.lineage.stamp_key.value.load_le64(0) ^ base.lineage.stamp_key.value.load_le64(8)
    )
  )
  expect uses_all_64_bits(
    List.filled_by(sample_size, i => bits[i] ^ bases[i].words.hash_key.load_le64(other_half))
  )
  expect uses_all_64_bits(
    List.filled_by(sample_size, i => bits[i] ^ bases[i].lineage.stamps.latest.bits())
  )
}

test "words that were chosen to collide in one table are spread out in the next" {
  studied = Table.new()
  attacked = Table.new()
  chosen = List.filled_by(25_600, n => "{n}").filter(word => studied.words.hash(word) % 256 == 0)
  slots = Set.of(chosen.map(word => attacked.words.hash(word) % 256))
  expect chosen.size > 30 and slots.size > chosen.size / 2
}

test "words that were chosen to collide in a table are spread out in its base's loaded copy" {
  var studied = Table.new()
  chosen = List.filled_by(25_600, n => "{n}").filter(word => studied.words.hash(word) % 256 == 0)
  for word in chosen { _ = studied.intern(word) }
  saved = studied.freeze().save()
  attacked = Base.load(saved)
  slots = Set.of(chosen.map(word => attacked.words.hash(word) % 256))
  expect chosen.size > 30 and slots.size > chosen.size / 2
  expect Base.load(saved).words.hash_key != attacked.words.hash_key
}

// Each round adds its words in a layer, which may be saved and loaded, and then merges that. The
// base may first be swapped for a loaded copy.
data Round { words: List<Text>, loads_base: Bool, loads_layer: Bool }
type Rounds = List<Round> where it.size <= 5

test "nothing that's saved holds any hash key" (first_words: List<Text>, rounds: Rounds) {
  var names = Table.new()
  var saved = first_words.flat_map(word => copy names.intern(word).save()[..])
  var base = names.freeze(), keys: List<HashKey> = [base.words.hash_key]
  saved.append(base.save())
  for round in rounds {
    if round.loads_base { base = Base.load(base.save()) }
    var layer = base.new_layer()
    for word in round.words { saved.extend(layer.intern(word).save()) }
    if round.loads_layer { layer = base.load_layer(layer.save()) }
    saved.append(layer.save())
    keys.push(layer.own_words.hash_key)
    base = base.merge([layer]).base
    saved.append(base.save())
    keys.push(base.words.hash_key)
  }

  for key in keys {
    expect not saved.contains(key[..8]) and not saved.contains(key[8..])
  }
}

// ## Forged bytes, whose checksum is right

fn forge_base(words: Str, earlier_ends: [Size], end: Size) -> List<u8> {
  forged = SavedBase {
    stamp_key: StampKey([0; 16]),
    earlier: earlier_ends.map(generation_ending_at),
    latest: generation_ending_at(end),
    words: words.bytes.words().list(),
  }

  wrap(base_tag, forged)
}

fn forge_layer(base: Base, words: Str, ends: [Size], flag_count: Size) -> List<u8> {
  forged = SavedLayer {
    base: base.lineage.latest(),
    generations: ends.map(generation_ending_at),
    words: words.bytes.words().list(),
    is_kept: List.filled(flag_count, true),
  }

  wrap(layer_tag, forged)
}

fn generation_ending_at(end: Size) -> Generation { Generation { stamp: Stamp.from_bits(7), end } }

test "a forged base is refused if it repeats a word, or its history doesn't fit its words" {
  expect Base.load(forge_base("a b", [], 2)).size() == 2
  expect Base.load(forge_base("a b a", [], each(2, 3))) fails Damaged {}
  expect Base.load(forge_base("a b", [], each(1, 3, 1 << 40))) fails Damaged {}
  expect Base.load(forge_base("a b", [3], 2)) fails Damaged {}
  expect Base.load(forge_base("a b", [1, 0], 2)) fails Damaged {}
}

test "a forged base is refused if a merge's stamp isn't the hash of its words" {
  var base = Table.new().freeze()
  for word in ["first", "last"] {
    var layer = base.new_layer()
    _ = layer.intern(word)
    base = base.merge([layer]).base
  }

  saved = base.save()
  var forged = try bytes.try_decode<SavedBase>(body_of(saved, base_tag))
  expect wrap(base_tag, forged) == saved
  forged.words[each(0, 1)] = "other"
  expect Base.load(wrap(base_tag, forged)) fails Damaged {}
}

test "a forged layer is refused if it repeats its own word or its base's, or its parts disagree" {
  base = Base.load(forge_base("if", [], 1))
  expect base.load_layer(forge_layer(base, "a b", [2, 3], 2)).size() == 3
  expect base.load_layer(forge_layer(base, each("a a", "a if"), [], 2)) fails Damaged {}
  expect base.load_layer(forge_layer(base, "a b", [3], each(1, 3))) fails Damaged {}
  expect base.load_layer(forge_layer(base, "a b", [4], 2)) fails Damaged {}
  expect base.load_layer(forge_layer(base, "a b", [3, 2], 2)) fails Damaged {}
}
