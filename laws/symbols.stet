// When two symbols are equal, and which ones are rejected.

part of interner

pub proof fn equal_in_a_table(names: Table, a: Symbol, b: Symbol) {
  require names.has(a), names.has(b)

  claim (a == b) == (names.word(a) == names.word(b))
}

pub proof fn equal_in_a_base(base: Base, a: Symbol, b: Symbol) {
  require base.has(a), base.has(b)

  claim (a == b) == (base.word(a) == base.word(b))
}

pub proof fn equal_in_a_layer(layer: Layer, a: Symbol, b: Symbol) {
  require layer.has(a), layer.has(b)

  claim (a == b) == (layer.word(a) == layer.word(b))
}

pub proof fn table_rejects_strangers(names: Table, symbol: Symbol) {
  require symbol.stamp != names.stamp

  claim not names.has(symbol)
}

// A layer rejects any symbol that wasn't stamped by it or by one of its ancestors.
pub proof fn layer_rejects_strangers(layer: Layer, symbol: Symbol) {
  require not layer.stamps.has(symbol.stamp), not layer.base.lineage.stamps.has(symbol.stamp)

  claim not layer.has(symbol)
}

pub proof fn base_rejects_strangers(base: Base, symbol: Symbol) {
  require not base.lineage.stamps.has(symbol.stamp)

  claim not base.has(symbol)
}

// Two layers that were started separately on one base have only its symbols in common.
pub proof fn siblings_share_only_the_base(ours: Layer, theirs: Layer, symbol: Symbol) {
  require ours.base.is_same_as(theirs.base)
  require every stamp: Stamp { not (ours.stamps.has(stamp) and theirs.stamps.has(stamp)) }

  claim (ours.has(symbol) and theirs.has(symbol)) == ours.base.has(symbol)
}
