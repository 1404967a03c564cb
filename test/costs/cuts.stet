// A cut mustn't cost more because its layer is large or has been cut many times.
import interner { Layer, Table }
import ./timing { best_time, compare }

const record_count = 20_000

// Its words have 8 bytes each, so 8,192 of them fill a chunk.
fn layer_of_size(word_count: Int, cuts_after_each: Bool = false) -> Layer {
  var layer = Table.new().freeze().new_layer()
  for n in 0..word_count {
    _ = layer.intern(n.zero_pad(8))
    if cuts_after_each { drop_record(edit layer) }
  }

  layer
}

fn drop_record(edit layer: Layer) {
  size = layer.size()
  for word in ["first", "second", "third"] { _ = layer.intern(word) }
  layer.cut_back(size)
}

fn time_to_drop_records(take layer: Layer) -> Duration {
  best_time(() => {
    for _ in 0..record_count { drop_record(edit layer) }
  })
}

pub fn check() {
  usual = time_to_drop_records(layer_of_size(1))
  compare("cuts after many words", time_to_drop_records(layer_of_size(200_000)), usual)
  much_cut = layer_of_size(200_000, cuts_after_each: true)
  compare("cuts after many cuts", time_to_drop_records(much_cut), usual)
  for size in 8190..=8192 {
    compare("cuts at the end of a chunk", time_to_drop_records(layer_of_size(size)), usual)
  }
}
