// Why a base's latest stamp can stand for its whole history. Nothing here is compiled.

part of interner

// The assumption that stamps don't match by chance or forgery: in these two histories, no two
// different origins have the same hash, or drew the same random bits.
pub spec fn no_stamps_clash(ours: Base, theirs: Base) -> Bool {
  opaque

  every i in 0..=ours.lineage.merge_count() {
    every j in 0..=theirs.lineage.merge_count() {
      if ours.lineage.due_stamp(i, ours.contents())
          == theirs.lineage.due_stamp(j, theirs.contents()) {
        ours.lineage.origin(i, ours.contents()) == theirs.lineage.origin(j, theirs.contents())
      }
    }
  }
}

pub proof fn latest_stamp_identifies_a_base(ours: Base, theirs: Base) {
  require no_stamps_clash(ours, theirs), ours.lineage.stamps.latest == theirs.lineage.stamps.latest

  claim ours.is_same_as(theirs)

  one_stamp_has_one_past(ours, theirs, ours.lineage.merge_count(), theirs.lineage.merge_count())
}

// Equal stamps have one origin, so their parents' stamps are equal too, and so on back to the
// table.
proof fn one_stamp_has_one_past(ours: Base, theirs: Base, i: Size, j: Size) {
  require no_stamps_clash(ours, theirs)
  require i <= ours.lineage.merge_count(), j <= theirs.lineage.merge_count()
  require ours.lineage.generation(i).stamp == theirs.lineage.generation(j).stamp
  decreases i

  claim i == j, ours.lineage.stamp_key == theirs.lineage.stamp_key
  claim every at in 0..=min(i, j) { ours.lineage.generation(at) == theirs.lineage.generation(at) }
  claim ours.contents()[..ours.lineage.generation(i).end]
    == theirs.contents()[..theirs.lineage.generation(j).end]

  prove ours.lineage.due_stamp(i, ours.contents()) == theirs.lineage.due_stamp(j, theirs.contents())

  if i > 0 { one_stamp_has_one_past(ours, theirs, i - 1, j - 1) }
}

// A merge leaves the origins of the earlier generations alone.
proof fn stays_hashed(base: Base, next: Lineage, words: [List<u8>]) {
  require base.contents().is_prefix_of(words), next.size == words.size
  require next.stamp_key == base.lineage.stamp_key,
    next.stamps.earlier == base.lineage.stamps.earlier + [base.lineage.latest()]
  require next.stamps.latest.bits()
    == digest_of(next.stamp_key, base.lineage.stamps.latest, words[base.size()..])

  claim next.is_hashed_from(words)

  prove every at in 0..next.merge_count() {
    next.generation(at) == base.lineage.generation(at)
      and next.origin(at, words) == base.lineage.origin(at, base.contents())
  }
}

// What a generation was made from. A table's has no parent.
spec data Origin { stamp_key: StampKey, parent: Stamp?, added: List<List<u8>> }

spec fn Lineage.origin(self, at: Size, words: [List<u8>]) -> Origin {
  require at <= @merge_count(), @size == words.size

  end = @generation(at).end
  if at == 0 {
    return Origin { stamp_key: @stamp_key, parent: none, added: words[..end] }
  }

  parent = @stamps.earlier[at - 1]
  Origin { stamp_key: @stamp_key, parent: parent.stamp, added: words[parent.end..end] }
}

// A table's stamp is whatever it drew, and a merge's is the hash of its origin.
spec fn Lineage.due_stamp(self, at: Size, words: [List<u8>]) -> u64 {
  require at <= @merge_count(), @size == words.size

  origin = @origin(at, words)
  parent = origin.parent else return @generation(0).stamp.bits()
  digest_of(origin.stamp_key, parent, origin.added)
}

// Every base is proved to have this property, whether it was frozen, merged or loaded.
spec fn Lineage.is_hashed_from(self, words: [List<u8>]) -> Bool {
  opaque

  @size == words.size
    and every at in 0..=@merge_count() { @generation(at).stamp.bits() == @due_stamp(at, words) }
}
