// Forged bytes whose checksum is right, which only the package's own types can build.

fn forge_base(words: Str, earlier_ends: [Size], end: Size) -> List<u8> {
  forged = SavedBase {
    stamp_key: StampKey([0; 16]),
    earlier: earlier_ends.map(generation_ending_at),
    latest: generation_ending_at(end),
    words: words.bytes.words().list(),
  }

  wrap(base_tag, forged)
}

fn forge_layer(base: Base, words: Str, ends: [Size], flag_count: Size) -> List<u8> {
  forged = SavedLayer {
    base: base.lineage.latest(),
    generations: ends.map(generation_ending_at),
    words: words.bytes.words().list(),
    is_kept: List.filled(flag_count, true),
  }

  wrap(layer_tag, forged)
}

fn generation_ending_at(end: Size) -> Generation { Generation { stamp: Stamp.from_bits(7), end } }

test "a forged base is refused if it repeats a word, or its history doesn't fit its words" {
  expect Base.load(forge_base("a b", [], 2)).size() == 2
  expect Base.load(forge_base("a b a", [], each(2, 3))) fails Damaged {}
  expect Base.load(forge_base("a b", [], each(1, 3, 1 << 40))) fails Damaged {}
  expect Base.load(forge_base("a b", [3], 2)) fails Damaged {}
  expect Base.load(forge_base("a b", [1, 0], 2)) fails Damaged {}
}

test "a forged base is refused if a merge's stamp isn't the hash of its words" {
  var base = Table.new().freeze()
  for word in ["first", "last"] {
    var layer = base.new_layer()
    _ = layer.intern(word)
    base = base.merge([layer]).base
  }

  saved = base.save()
  var forged = try bytes.try_decode<SavedBase>(body_of(saved, base_tag))
  expect wrap(base_tag, forged) == saved
  forged.words[each(0, 1)] = "other"
  expect Base.load(wrap(base_tag, forged)) fails Damaged {}
}

test "a forged layer is refused if it repeats its own word or its base's, or its parts disagree" {
  base = Base.load(forge_base("if", [], 1))
  expect base.load_layer(forge_layer(base, "a b", [2, 3], 2)).size() == 3
  expect base.load_layer(forge_layer(base, each("a a", "a if"), [], 2)) fails Damaged {}
  expect base.load_layer(forge_layer(base, "a b", [3], each(1, 3))) fails Damaged {}
  expect base.load_layer(forge_layer(base, "a b", [4], 2)) fails Damaged {}
  expect base.load_layer(forge_layer(base, "a b", [3, 2], 2)) fails Damaged {}
}
