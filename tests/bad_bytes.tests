import crc
import interner { Base, Damaged, Symbol, UnknownVersion, WrongBase, WrongKind }
import ./helpers { base_of, layer_of, merged_with, sample_layer }

type Kind = base | layer

fn save_sample(kind: Kind, base: Base) -> List<u8> {
  match kind {
    :base => merged_with(base, "area height width").save()
    :layer => sample_layer(base).save()
  }
}

// If the bytes load, each word must have just one symbol.
fn load(kind: Kind, base: Base, saved: [u8]) {
  layer = match kind {
    :base => Base.load(saved).new_layer()
    :layer => base.load_layer(saved)
  }

  for number in 0..layer.size() {
    symbol = layer.symbol_at(number) else panic("numbers have no gaps")
    expect layer.find(layer.word(symbol)) == symbol
  }
}

test "bytes that are cut short are refused" {
  (kind, base) = (each(Kind.all), base_of("let if"))
  saved = save_sample(kind, base)
  expect load(kind, base, saved) succeeds
  for size in 0..4 { expect load(kind, base, saved[..size]) fails WrongKind {} }
  for size in 4..saved.size { expect load(kind, base, saved[..size]) fails Damaged {} }
}

test "bytes with one more appended are refused" {
  (kind, base) = (each(Kind.all), base_of("let if"))
  saved = save_sample(kind, base)
  for extra in 0..256 {
    expect load(kind, base, saved + [u8(extra)]) fails Damaged {}
  }
}

test "bytes with any one bit flipped are refused, and never as another base's layer" {
  (kind, base, bit) = (each(Kind.all), base_of("let if"), each(0..8))
  saved = save_sample(kind, base)
  for at in 0..saved.size {
    var changed = copy saved
    changed[at] ^= u8(1) << bit
    match at {
      0..=3 => { expect load(kind, base, changed) fails WrongKind {} }
      4 => {
        expect load(kind, base, changed) fails UnknownVersion { version } and version == changed[4]
      }
      else => { expect load(kind, base, changed) fails Damaged {} }
    }
  }
}

test "loading checks the kind, then the version, then the checksum, and then a layer's base" {
  base = base_of("let if")
  var saved = layer_of(base_of("let if"), "width").save()
  expect base.load_layer(saved) fails WrongBase {}
  saved[saved.size - 1] ^= 1
  expect base.load_layer(saved) fails Damaged {}
  saved[4] = 2
  expect base.load_layer(saved) fails UnknownVersion { version: 2 }
  saved[0] = 0
  expect base.load_layer(saved) fails WrongKind {}
}

test "one kind of thing isn't loaded as another" {
  base = base_of("let if")
  kind = each(Kind.all)
  expect base.load_layer(save_sample(:base, base)) fails WrongKind {}
  expect Base.load(save_sample(:layer, base)) fails WrongKind {}
  expect Symbol.load(save_sample(kind, base)) fails WrongKind {}
  expect load(kind, base, (try base.find("let")).save()) fails WrongKind {}
}

test "changed bytes with a forged checksum are refused, or give each word one symbol" {
  (kind, base) = (each(Kind.all), base_of("a b c d e"))
  saved = save_sample(kind, base)
  var loaded_count = 0
  for at in 0..saved.size - 8 {
    for byte in 0..256 {
      var forged = copy saved[..saved.size - 8]
      forged[at] = u8(byte)
      forged.put_be64(crc.crc64(0, forged))
      load(kind, base, forged) catch _ { continue }
      loaded_count += 1
    }
  }

  expect loaded_count > 1000  // Otherwise the forgeries aren't getting past the checksum.
}
