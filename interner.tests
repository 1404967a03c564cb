// Helpers for stamps.tests and keys.tests, which can both see this file.

// Whether the values look like 64 independent bits: no bit is fixed, or is the XOR of others.
fn uses_all_64_bits(values: [u64]) -> Bool {
  var basis = List<u64>()
  for value in values {
    var rest = value ^ values[0]
    for known in basis { rest = min(rest, rest ^ known) }
    if rest != 0 { basis.push(rest) }
  }

  basis.size == 64
}

// This many random values fail that check about once in 2^64.
const sample_size = 129
