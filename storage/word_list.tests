fn list_of(words: [List<u8>]) -> WordList {
  var list = WordList.new()
  for word in words { list.push(word) }
  list
}

fn WordList.all_words(self) -> List<List<u8>> { List.filled_by(@size(), i => copy @word(i)) }

test "words read back as they were pushed" (words: List<List<u8>>) {
  expect list_of(words).all_words() == words
}

const edge_sizes = [0, 1, chunk_size - 1, chunk_size, chunk_size + 1]

test "words read back at the edges of a chunk" {
  words: List<List<u8>> = [
    List.filled(each(edge_sizes), u8('a')),
    List.filled(each(edge_sizes), u8('b')),
    List.filled(each(edge_sizes), u8('c')),
  ]

  expect list_of(words).all_words() == words
}

test "short words fill a chunk with no gaps" {
  list = list_of(List.filled_by(chunk_size / 8 + 1, n => n.zero_pad(8).into_bytes()))
  expect list.full_chunks.size == 1 and list.full_chunks[0].size == chunk_size
  expect list.full_chunks[0].starts_with("0000000000000001")
  expect list.open_chunk == "00008192".bytes
}

test "a long word is in a chunk that copies share, even if it's the last" {
  long_word = List.filled(each(chunk_size + 1, 10 * chunk_size), u8('b'))
  list = list_of([List.filled(each(0, 1), u8('a')), long_word])
  expect list.open_chunk.is_empty()
  expect list.full_chunks.last()?.value == long_word
}

// The claims about running out of room use this constant, so they'd still hold if it were lowered.
test "there's room for as many words as README.md says" { expect max_words == 2_147_483_648 }
