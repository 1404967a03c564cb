// Turns symbols, bases and layers into bytes that any process can load.

part of interner

import bytes { Bytes }
import crc

// The bytes aren't a saved value of the kind that was asked for.
pub data WrongKind {}

pub WrongKind is Shown {
  fn text(self) -> LogLine { "these bytes aren't the kind of thing that's being loaded" }
}

// The bytes are in a version of the format that this package can't read.
pub data UnknownVersion { version: u8 }

pub UnknownVersion is Shown {
  fn text(self) -> LogLine { "these bytes are in an unknown format, version {@version}" }
}

// The bytes were cut short, lengthened or changed after they were saved.
pub data Damaged {}

pub Damaged is Shown {
  fn text(self) -> LogLine { "these bytes were damaged after they were saved" }
}

// The saved layer was started on another base.
pub data WrongBase {}

pub WrongBase is Shown {
  fn text(self) -> LogLine { "the saved layer was started on another base" }
}

// ## Symbols

pub const saved_symbol_size = 12

// Returns the number and then the masked stamp, both big-endian.
pub fn Symbol.save(self) -> [u8; saved_symbol_size] {
  claim result.load_be32(0) == @number, result.load_be32(4) == @stamp.high
  claim result.load_be32(8) == (@stamp.low ^ mask_for(@number))

  var saved = [u8(0); saved_symbol_size]
  saved.store_be32(0, @number)
  saved.store_be32(4, @stamp.high)
  saved.store_be32(8, @stamp.low ^ mask_for(@number))
  saved
}

// Returns a symbol equal to the one that was saved. Only the length can be checked here. Like any
// other symbol, it's checked wherever it's used.
pub fn Symbol.load(saved: [u8]) -> Symbol fails WrongKind {
  claim fails == (saved.size != 12)

  if saved.size != saved_symbol_size { fail WrongKind {} }
  number = saved.load_be32(0)
  stamp = Stamp { high: saved.load_be32(4), low: saved.load_be32(8) ^ mask_for(number) }
  Symbol { number, stamp }
}

// There's no room for a checksum. With this mask on the stamp, damage to the number spoils the
// stamp too, so the symbol is rejected and isn't read as another word. Each number's mask differs.
fn mask_for(number: u32) -> u32 { number *% 0x9e37_79b9 }

// ## Bases

Stamp is Bytes
Generation is Bytes
StampKey is Bytes

data SavedBase {
  stamp_key: StampKey,
  earlier: List<Generation>,
  latest: Generation,
  words: List<[u8]>,
}

// The bytes include the fields' names, and this is the one that version 1 gave it.
SavedBase is Bytes { stamp_key as "key" }

// Returns bytes that `Base.load` turns back into this base. They hold its stamp key, so whoever
// reads them can search for input that makes two merges' stamps match.
pub fn Base.save(self) -> List<u8> {
  claim @saves_as(result)
  claim terminates

  body = SavedBase {
    stamp_key: @lineage.stamp_key,
    earlier: @lineage.stamps.earlier,
    latest: @lineage.latest(),
    words: @words.list(),
  }

  wrap(base_tag, body)
}

// Returns the base that was saved, which accepts and rejects the same symbols and layers.
pub fn Base.load(saved: [u8]) -> Base fails WrongKind | UnknownVersion | Damaged uses Random {
  claim every base: Base {
    if base.saves_as(saved) { succeeds and result.is_same_as(base) }
  }

  claim if succeeds { is_intact(saved, base_tag) }
  claim if succeeds {
    last Random.bytes returned drawn and result.words.hash_key[..] == drawn
  }

  // The hash key is drawn here, and never read from the bytes. Otherwise a forger could supply one
  // together with words that collide under it, and loading would take quadratic time.
  Base.decode(saved, hash_key: key_from(Random.bytes(16)))
}

fn Base.decode(saved: [u8], hash_key: HashKey) -> Base fails WrongKind | UnknownVersion | Damaged {
  claim every base: Base {
    if base.saves_as(saved) { succeeds and result.is_same_as(base) }
  }

  claim if succeeds {
    is_intact(saved, base_tag) and result.words.hash_key == hash_key
  }

  claim terminates

  body = bytes.try_decode<SavedBase>(body_of(saved, base_tag)) else fail Damaged {}
  words = indexed(body.words, hash_key)
  if body.latest.end != words.size() { fail Damaged {} }
  check_order(body.earlier, words.size())
  stamps = Stamps { earlier: body.earlier, latest: body.latest.stamp }
  lineage = Lineage { stamp_key: body.stamp_key, stamps, size: words.size() }
  if not lineage.has_right_stamps(words) { fail Damaged {} }
  Base { lineage: Frozen.of(lineage), words: Frozen.of(words) }
}

// A merge takes a base's latest stamp to stand for its whole history, so a loaded base's has to.
fn Lineage.has_right_stamps(self, words: WordSet) -> Bool {
  proved require @size == words.size()

  claim result == @is_hashed_from(words.contents())

  for at, parent in @stamps.earlier {
    invariant every done in 0..=at {
      @generation(done).stamp.bits() == @due_stamp(done, words.contents())
    }

    child = @generation(at + 1)
    if child.stamp != next_stamp(@stamp_key, parent, words, child.end) { return false }
  }

  true
}

fn indexed(words: [[u8]], hash_key: HashKey) -> WordSet fails Damaged {
  claim if has_no_repeats(words) and words.size <= max_words {
    succeeds and result.contents() == words
  }

  var set = WordSet.new(hash_key)
  set.add_all(words) catch Full {} { fail Damaged {} }
  if set.size() != words.size { fail Damaged {} }  // A word was there twice.
  set
}

fn check_order(generations: [Generation], size: Size) fails Damaged {
  claim succeeds == are_in_order(generations, size)

  var end = 0
  for generation in generations {
    if not end <= generation.end <= size { fail Damaged {} }
    end = generation.end
  }
}

// ## Layers

data SavedLayer is Bytes {
  base: Generation,  // As in a merge, the base's latest generation stands for all of it.
  generations: List<Generation>,
  words: List<[u8]>,
  is_kept: List<Bool>,
}

// Returns bytes that `Base.load_layer` turns into a copy of this layer as it is now. They hold the
// layer's own words, and none of its base's.
pub fn Layer.save(self) -> List<u8> {
  claim @saves_as(result)
  claim terminates

  body = SavedLayer {
    base: @base.lineage.latest(),
    generations: @generations(),
    words: @own_words.list(),
    is_kept: copy @is_kept,
  }

  wrap(layer_tag, body)
}

fn Layer.generations(self) -> List<Generation> {
  claim @is_stamped_by(result)

  @stamps.generations(start: @base.size(), end: @size())
}

// Returns a layer of this base that has the saved one's symbols and temporary words. It gets a new
// stamp, so it shares no later symbol with the original, or with another load of the same bytes.
pub fn Base.load_layer(self, saved: [u8]) -> Layer
    fails WrongKind | UnknownVersion | Damaged | WrongBase uses Random {
  claim every layer: Layer {
    if layer.saves_as(saved) and layer.base.is_same_as(self) {
      succeeds and result.is_copy_of(layer)
    }
  }

  claim every layer: Layer {
    if layer.saves_as(saved) and layer.base.lineage.latest() != @lineage.latest() {
      fails WrongBase {}
    }
  }

  claim if succeeds { is_intact(saved, layer_tag) and identical(result.base, self) }
  claim if succeeds {
    last Stamp.random returned drawn and result.stamps.latest == drawn
  }

  @decode_layer(saved, Stamp.random())
}

fn Base.decode_layer(self, saved: [u8], stamp: Stamp) -> Layer
    fails WrongKind | UnknownVersion | Damaged | WrongBase {
  claim every layer: Layer {
    if layer.saves_as(saved) and layer.base.is_same_as(self) {
      succeeds and result.is_copy_of(layer)
    }
  }

  claim terminates

  body = bytes.try_decode<SavedLayer>(body_of(saved, layer_tag)) else fail Damaged {}
  if body.base != @lineage.latest() { fail WrongBase {} }
  if body.words.any(word => @find(word) is not none) { fail Damaged {} }
  size = @size() + body.words.size
  if size > max_words or body.is_kept.size != body.words.size { fail Damaged {} }
  check_order(body.generations, size)
  own_words = indexed(body.words, @words.hash_key)
  stamps = Stamps { earlier: body.generations, latest: stamp }
  Layer { base: self, stamps, own_words, is_kept: body.is_kept }
}

// ## The envelope
// A saved base or layer is a tag for its kind, a version byte, a body in Stet's binary format, and
// the CRC-64 of all those.

// A symbol's number is under 2^31, so no saved symbol starts with 0xff.
type Tag = [u8; 4]
const base_tag: Tag = [0xff, 'I', 'N', 'B']
const layer_tag: Tag = [0xff, 'I', 'N', 'L']

const format_version: u8 = 1
const header_size = 5
const checksum_size = 8

fn wrap<T: Bytes<bytes.Anywhere>>(tag: Tag, body: T) -> List<u8> {
  claim is_intact(result, tag) and has_body(result, body)

  var out = (copy tag[..]) + [format_version]
  bytes.encode_to(body, edit out)
  out.put_be64(crc.crc64(0, out))
  out
}

// The version is checked before the checksum, which another version may work out differently.
fn body_of(saved: [u8], tag: Tag) -> [u8] fails WrongKind | UnknownVersion | Damaged {
  claim succeeds == is_intact(saved, tag)
  claim if succeeds { result == saved[header_size..saved.size - checksum_size] }

  if not saved.starts_with(tag) { fail WrongKind {} }
  version = saved.get(tag.size) else fail Damaged {}
  if version != format_version { fail UnknownVersion { version } }
  end = saved.size - checksum_size
  if end < header_size or saved.load_be64(end) != crc.crc64(0, saved[..end]) { fail Damaged {} }
  saved[header_size..end]
}
