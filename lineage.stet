// A base's history. A symbol keeps the stamp of the table or merge that first numbered it, which is
// why it stays valid in every later base, and is rejected by a base on another branch.

part of interner

// The numbers that one table, merge or layer gave out. They follow the previous generation's.
type Generation { stamp: Stamp, end: Size }

// `key` is the first table's stamp key, which every merge's stamp is hashed with. It's saved, so no
// word may be found by it.
type Lineage { key: HashKey, earlier: List<Generation>, latest: Generation }
  claim @latest.end <= max_words
  claim every j, generation in @earlier {
    generation.end <= @latest.end and every i in 0..j { @earlier[i].end <= generation.end }
  }

fn Lineage.size(self) -> Size { @latest.end }

// The table's generation is 0, and the latest is `@earlier.size`.
fn Lineage.generation(self, at: Size) -> Generation {
  require at <= @earlier.size

  if at < @earlier.size { @earlier[at] } else { @latest }
}

fn Lineage.followed_by(self, latest: Generation) -> Lineage {
  proved require @size() <= latest.end <= max_words

  Lineage { key: @key, earlier: (copy @earlier) + [@latest], latest }
}

fn Lineage.symbol(self, number: Int) -> Symbol {
  require 0 <= number < @size()

  stamp_of(number, @earlier, @latest.stamp).symbol(number)
}

fn Lineage.has(self, symbol: Symbol) -> Bool {
  symbol.number < @size() and @symbol(symbol.number) == symbol
}

// Returns the stamp of the generation that gave out this number, or `latest` if none of these did.
fn stamp_of(number: Int, earlier: [Generation], latest: Stamp) -> Stamp {
  at = earlier.partition_point(generation => generation.end <= number)
  if at < earlier.size { earlier[at].stamp } else { latest }
}

// Whether no generation ends before the one before it, or after `size`.
fn are_in_order(generations: [Generation], size: Size) -> Bool {
  claim result == every j, generation in generations {
    generation.end <= size and every i in 0..j { generations[i].end <= generation.end }
  }

  var end = 0
  for generation in generations {
    if not end <= generation.end <= size { return false }
    end = generation.end
  }

  true
}
