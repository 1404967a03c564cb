// A table draws two keys, and its bases and layers keep both.
//
// The hash key is the one that words are found by. It's secret and never saved, so that nobody can
// choose words that collide. A loaded base draws a new one.
//
// The stamp key is the one that merges' stamps are hashed with. It's saved with every base, so that
// a loaded copy's merges give the same symbols.

part of interner

// This is a distinct type, so that it can't be passed as a HashKey, nor a HashKey saved as it.
type StampKey = distinct [u8; 16]

// Returns the bytes of either kind of key.
fn key_from(drawn: [u8]) -> [u8; 16] {
  require drawn.size == 16

  claim result[..] == drawn

  var key = [u8(0); 16]
  key.copy_from(drawn)
  key
}
