fn list_of(words: [List<u8>]) -> WordList {
  var list = WordList.new()
  for word in words { list.push(word) }
  list
}

fn WordList.all_words(self) -> List<List<u8>> { List.filled_by(@size(), i => copy @word(i)) }

test "words read back as they were pushed" (words: List<List<u8>>) {
  expect list_of(words).all_words() == words
}

const edge_sizes = [0, 1, chunk_size - 1, chunk_size, chunk_size + 1]

test "words read back at the edges of a chunk" {
  words: List<List<u8>> = [
    List.filled(each(edge_sizes), u8('a')),
    List.filled(each(edge_sizes), u8('b')),
    List.filled(each(edge_sizes), u8('c')),
  ]

  expect list_of(words).all_words() == words
}

test "short words fill a chunk with no gaps" {
  list = list_of(List.filled_by(chunk_size / 8 + 1, n => n.zero_pad(8).into_bytes()))
  expect list.full_chunks.size == 1 and list.full_chunks[0].size == chunk_size
  expect list.full_chunks[0].starts_with("0000000000000001")
  expect list.open_chunk == "00008192".bytes
}

test "a long word is in a chunk that copies share, even if it's the last" {
  long_word = List.filled(each(chunk_size + 1, 10 * chunk_size), u8('b'))
  list = list_of([List.filled(each(0, 1), u8('a')), long_word])
  expect list.open_chunk.is_empty()
  expect list.full_chunks.last()?.value == long_word
}

test "truncating at the edges of a chunk leaves just the earlier words, and not in a copy" {
  words: List<List<u8>> = [
    List.filled(each(edge_sizes), u8('a')),
    List.filled(each(edge_sizes), u8('b')),
    List.filled(each(edge_sizes), u8('c')),
  ]

  original = list_of(words)
  for size in 0..=words.size {
    var list = copy original
    list.truncate(size)
    expect list.all_words() == words[..size]
    stored = list.full_chunks.sum(chunk => chunk.size) + list.open_chunk.size
    expect stored == words[..size].sum(word => word.size)
    list.push("d")
    expect list.all_words() == words[..size] + [copy "d".bytes]
  }

  expect original.all_words() == words
}

test "the next word fills the gap that truncating left in a full chunk" {
  var list = list_of(List.filled_by(chunk_size / 2, n => n.zero_pad(8).into_bytes()))
  list.truncate(1)
  list.push("next")
  expect list.full_chunks.is_empty() and list.open_chunk == "00000000next".bytes
}

test "a chunk that's still nearly full after truncating stays closed" {
  var list = list_of(List.filled_by(chunk_size / 2, n => n.zero_pad(8).into_bytes()))
  list.truncate(chunk_size / 8 - 1)
  list.push("next")
  expect list.full_chunks.map(chunk => chunk.size) == [chunk_size - 8]
  expect list.open_chunk == "next".bytes
}

// The claims about running out of room use this constant, so they'd still hold if it were lowered.
test "there's room for as many words as README.md says" { expect max_words == 2_147_483_648 }
