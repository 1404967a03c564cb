// A base's history. A symbol keeps the stamp of the table or merge that first numbered it, which is
// why it stays valid in every later base, and is rejected by a base on another branch.

part of interner

type Lineage { stamp_key: StampKey, stamps: Stamps, size: Size }
  claim @size <= max_words, are_in_order(@stamps.earlier, @size)

// The table's generation is 0, and the latest is `@merge_count()`.
fn Lineage.generation(self, at: Size) -> Generation {
  require at <= @merge_count()

  if at < @merge_count() { @stamps.earlier[at] } else { @latest() }
}

fn Lineage.merge_count(self) -> Size { @stamps.earlier.size }

fn Lineage.latest(self) -> Generation { Generation { stamp: @stamps.latest, end: @size } }

fn Lineage.followed_by(self, next: Generation) -> Lineage {
  proved require @size <= next.end <= max_words

  Lineage { stamp_key: @stamp_key, stamps: @stamps.followed_by(@size, next.stamp), size: next.end }
}

fn Lineage.has(self, symbol: Symbol) -> Bool {
  symbol.number < @size and @stamps.symbol(symbol.number) == symbol
}
