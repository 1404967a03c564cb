// Where the stamps of merges and cuts come from, and what they can be relied on for.

part of interner

// ## A merge's stamp

// A merge's new symbols are stamped with a hash of the old base's stamp and of every new word.
pub proof fn merge_stamps_with_all_its_words(base: Base, layers: [Layer], symbol: Symbol) {
  require not base.has(symbol)

  claim if base.merge(layers) returns merged and merged.base.has(symbol) {
    added = merged.base.contents()[base.size()..]
    symbol.stamp.bits() == digest_of(base.lineage.stamp_key, base.lineage.stamps.latest, added)
  }
}

// A keyed hash of the old base's stamp, and then of each added word in turn.
spec fn digest_of(stamp_key: StampKey, parent: Stamp, added: [List<u8>]) -> u64 {
  last = added.last() else return ~parent.bits()
  earlier = digest_of(stamp_key, parent, added[..added.size - 1])
  siphash.siphash_with_prefix_spec(stamp_key.value, earlier, last, 1, 3)
}

// ## Why a base's latest stamp can stand for its whole history

// The assumption that stamps don't match by chance or forgery: in these two histories, no two
// different origins have the same hash, or drew the same random bits.
pub spec fn no_stamps_clash(ours: Base, theirs: Base) -> Bool {
  opaque

  every i in 0..=ours.lineage.merge_count() {
    every j in 0..=theirs.lineage.merge_count() {
      if ours.lineage.due_stamp(i, ours.contents())
          == theirs.lineage.due_stamp(j, theirs.contents()) {
        ours.lineage.origin(i, ours.contents()) == theirs.lineage.origin(j, theirs.contents())
      }
    }
  }
}

pub proof fn latest_stamp_identifies_a_base(ours: Base, theirs: Base) {
  require no_stamps_clash(ours, theirs), ours.lineage.stamps.latest == theirs.lineage.stamps.latest

  claim ours.is_same_as(theirs)

  one_stamp_has_one_past(ours, theirs, ours.lineage.merge_count(), theirs.lineage.merge_count())
}

// Equal stamps have one origin, so their parents' stamps are equal too, and so on back to the
// table.
proof fn one_stamp_has_one_past(ours: Base, theirs: Base, i: Size, j: Size) {
  require no_stamps_clash(ours, theirs)
  require i <= ours.lineage.merge_count(), j <= theirs.lineage.merge_count()
  require ours.lineage.generation(i).stamp == theirs.lineage.generation(j).stamp
  decreases i

  claim i == j, ours.lineage.stamp_key == theirs.lineage.stamp_key
  claim every at in 0..=min(i, j) { ours.lineage.generation(at) == theirs.lineage.generation(at) }
  claim ours.contents()[..ours.lineage.generation(i).end]
    == theirs.contents()[..theirs.lineage.generation(j).end]

  prove ours.lineage.due_stamp(i, ours.contents()) == theirs.lineage.due_stamp(j, theirs.contents())

  if i > 0 { one_stamp_has_one_past(ours, theirs, i - 1, j - 1) }
}

// A merge leaves the origins of the earlier generations alone.
proof fn stays_hashed(base: Base, next: Lineage, words: [List<u8>]) {
  require base.contents().is_prefix_of(words), next.size == words.size
  require next.stamp_key == base.lineage.stamp_key,
    next.stamps.earlier == base.lineage.stamps.earlier + [base.lineage.latest()]
  require next.stamps.latest.bits()
    == digest_of(next.stamp_key, base.lineage.stamps.latest, words[base.size()..])

  claim next.is_hashed_from(words)

  prove every at in 0..next.merge_count() {
    next.generation(at) == base.lineage.generation(at)
      and next.origin(at, words) == base.lineage.origin(at, base.contents())
  }
}

// What a generation was made from. A table's has no parent.
spec data Origin { stamp_key: StampKey, parent: Stamp?, added: List<List<u8>> }

spec fn Lineage.origin(self, at: Size, words: [List<u8>]) -> Origin {
  require at <= @merge_count(), @size == words.size

  end = @generation(at).end
  if at == 0 {
    return Origin { stamp_key: @stamp_key, parent: none, added: words[..end] }
  }

  parent = @stamps.earlier[at - 1]
  Origin { stamp_key: @stamp_key, parent: parent.stamp, added: words[parent.end..end] }
}

// A table's stamp is whatever it drew, and a merge's is the hash of its origin.
spec fn Lineage.due_stamp(self, at: Size, words: [List<u8>]) -> u64 {
  require at <= @merge_count(), @size == words.size

  origin = @origin(at, words)
  parent = origin.parent else return @generation(0).stamp.bits()
  digest_of(origin.stamp_key, parent, origin.added)
}

// Every base is proved to have this property, whether it was frozen, merged or loaded.
spec fn Lineage.is_hashed_from(self, words: [List<u8>]) -> Bool {
  opaque

  @size == words.size
    and every at in 0..=@merge_count() { @generation(at).stamp.bits() == @due_stamp(at, words) }
}

// ## A cut's stamp

// Cuts alone don't bring a stamp back until there have been 2^64 of them.
pub proof fn cuts_repeat_no_stamp(stamps: [Stamp], count: u64) {
  require 0 < count < stamps.size
  require every i in 1..stamps.size { stamps[i] == stamps[i - 1].after_cut() }

  claim stamps[count] != stamps[0]

  cuts_add_up(stamps, count)
  steps_never_cancel(count)
}

proof fn steps_never_cancel(count: u64) {
  require count > 0

  claim count *% stamp_step != 0

  // The step times `inverse` is `excess` times 2^64, plus 1. So if the product were a multiple of
  // 2^64, the count would be one too.
  spec inverse = 0xf1de_83e1_9937_733d
  spec excess = 0x957b_bf35_006e_d677
  spec wraps = count * stamp_step / (1 << 64)
  prove count *% stamp_step == count * stamp_step - wraps * (1 << 64)
  is_not_a_multiple(count, wraps * inverse - count * excess)
}

proof fn is_not_a_multiple(count: u64, times: Int) {
  require count > 0

  claim count != times * (1 << 64)
}

proof fn cuts_add_up(stamps: [Stamp], count: u64) {
  require count < stamps.size
  require every i in 1..stamps.size { stamps[i] == stamps[i - 1].after_cut() }
  decreases count

  claim stamps[count].bits() == stamps[0].bits() +% count *% stamp_step

  if count > 0 { cuts_add_up(stamps, count - 1) }
}
