// Which stamp each number has. A base, a layer and a translation all keep that in a Stamps.

part of interner

// The numbers that were given out under one stamp. They follow the previous generation's.
type Generation { stamp: Stamp, end: Size }

// A number has the stamp of the earlier generation that gave it out, or else the latest stamp. A
// base starts a generation with each merge, and a layer with each load or cut.
type Stamps { earlier: List<Generation>, latest: Stamp }

fn Stamps.new(first: Stamp) -> Stamps { Stamps { earlier: [], latest: first } }

fn Stamps.symbol(self, number: Int) -> Symbol {
  require 0 <= number < max_words

  @stamp_of(number).symbol(number)
}

fn Stamps.stamp_of(self, number: Int) -> Stamp {
  at = @earlier.partition_point(generation => generation.end <= number)
  if at < @earlier.size { @earlier[at].stamp } else { @latest }
}

// Ends the latest generation at `end`, and gives the numbers from there on the next stamp.
fn Stamps.followed_by(self, end: Size, next: Stamp) -> Stamps {
  Stamps { earlier: (copy @earlier) + [Generation { stamp: @latest, end }], latest: next }
}

// The numbers from `start` up to `end` keep their stamps, and later ones get a new one. With an old
// stamp, a dropped word's symbol would be read as the word that takes its number.
fn Stamps.cut_back(edit self, start: Size, end: Size) {
  // The generation that gave out the last remaining number now ends there.
  var last_stamp = @latest
  while @earlier.last() is some(generation) and generation.end >= end {
    decreases @earlier.size
    invariant @earlier.is_prefix_of(old @earlier)
    invariant every gone in (old @earlier)[@earlier.size..] { gone.end >= end }
    invariant last_stamp == ((old @earlier).get(@earlier.size)?.stamp else @latest)

    last_stamp = generation.stamp
    @earlier.pop()
  }

  if end > start { @earlier.push(Generation { stamp: last_stamp, end }) }
  @latest = @latest.after_cut()
}

// Lists the generations that gave out the numbers from `start` up to `end`. The latest is left out
// if it gave out none, so that retrying a job doesn't make its saved layer grow.
fn Stamps.generations(self, start: Size, end: Size) -> List<Generation> {
  var generations = copy @earlier
  if end > (generations.last()?.end else start) {
    generations.push(Generation { stamp: @latest, end })
  }

  generations
}

// No generation ends before the one before it, or after `size`.
spec fn are_in_order(generations: [Generation], size: Int) -> Bool {
  every j, generation in generations {
    generation.end <= size and every i in 0..j { generations[i].end <= generation.end }
  }
}

spec fn Stamps.has(self, stamp: Stamp) -> Bool {
  @latest == stamp or any generation in @earlier { generation.stamp == stamp }
}
