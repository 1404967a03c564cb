// A list of words whose bytes sit end to end in large chunks, so that a word needs no allocation of
// its own. A copy of the list shares every chunk but the one that's being filled.

// A longer word gets a full chunk to itself.
const chunk_size = 64 * 1024

// Truncating doesn't reopen a chunk that keeps more bytes than this. Closing one copies it, and a
// caller who kept adding and dropping a few words at its end would pay for that each time.
const nearly_full = chunk_size - chunk_size / 8

// Numbers have 32 bits, and so do the positions in a hash table with two slots for each word.
pub const max_words = 1 << 31

// Where a word starts. It ends where the next word in its chunk starts, or else with the chunk.
type Place { chunk: u32, start: u32 }

pub type WordList {
  full_chunks: List<Frozen<List<u8>>>,
  open_chunk: List<u8>,
  places: List<Place>,
  // The words as a plain list, for claims.
  pub readonly contents: ProofOnly<List<List<u8>>> = proof_only([]),
}
  claim @full_chunks.size <= @places.size <= max_words, @contents.size == @places.size
  claim @open_chunk.is_empty() or @full_chunks.size < @places.size
  claim @open_chunk.size <= chunk_size  // These are the only words that a copy doesn't share.
  claim every place in @places { place.chunk <= @full_chunks.size }
  claim every index, place in @places {
    place.start <= chunk_size and place.chunk <= index and (place.start == 0 or place.chunk < index)
  }
  claim every j, later in @places {
    every i in 0..j { @places[i].chunk <= later.chunk }
  }
  claim every index in 0..@places.size {
    is_stored(@contents[index], index, @places, chunk_of(@places[index], @full_chunks, @open_chunk))
  }

pub fn WordList.new() -> WordList {
  claim result.contents.size == 0

  WordList { full_chunks: [], open_chunk: [], places: [] }
}

pub fn WordList.size(self) -> Size {
  claim result == @contents.size

  @places.size
}

pub fn WordList.word(self, index: Int) -> [u8] {
  require 0 <= index < @size()

  claim result == @contents[index]

  place = @places[index]
  chunk = @chunk(place.chunk)
  if @places.get(index + 1) is some(next) and next.chunk == place.chunk {
    chunk[place.start..next.start]
  } else {
    chunk[place.start..]
  }
}

pub fn WordList.push(edit self, word: [u8]) {
  require @size() < max_words

  claim @contents == old @contents + [word]

  if not @open_chunk.is_empty() and @open_chunk.size + word.size > chunk_size {
    @open_chunk.shrink_to_fit()
    @full_chunks.push(Frozen.of(@open_chunk.take()))
  }

  @places.push(Place { chunk: u32(@full_chunks.size), start: u32(@open_chunk.size) })
  if word.size > chunk_size {
    @full_chunks.push(Frozen.of(copy word))
  } else {
    @open_chunk.extend(word)
  }

  @contents = proof_only(@contents + [word])
}

// Drops every word from this index on.
pub fn WordList.truncate(edit self, size: Int) {
  require 0 <= size <= @size()

  claim @contents == (old @contents)[..size]

  Place { chunk, start } = @places.get(size) else return
  if chunk == @full_chunks.size {
    @open_chunk.truncate(start)
  } else if start > nearly_full {
    @full_chunks.truncate(chunk + 1)
    @full_chunks[chunk].edit_value(bytes => bytes.truncate(start))
    @open_chunk.clear()
  } else {
    @full_chunks.truncate(chunk + 1)
    reopened = @full_chunks.remove(chunk)

    // If none of its bytes stay, its memory isn't reused, since it could be a long word's.
    @open_chunk = if start == 0 { [] } else { reopened.into_owned() }
    @open_chunk.truncate(start)
  }

  @places.truncate(size)
  @contents = proof_only(@contents[..size])
}

fn WordList.chunk(self, index: u32) -> [u8] {
  require index <= @full_chunks.size

  if index == @full_chunks.size { @open_chunk } else { @full_chunks[index].value }
}

spec fn chunk_of(place: Place, full_chunks: [Frozen<List<u8>>], open_chunk: [u8]) -> [u8] {
  if place.chunk < full_chunks.size { full_chunks[place.chunk].value } else { open_chunk }
}

spec fn is_stored(word: [u8], index: Int, places: [Place], chunk: [u8]) -> Bool {
  require 0 <= index < places.size

  start = places[index].start
  is_last = index + 1 == places.size or places[index + 1].chunk != places[index].chunk
  end = if is_last { chunk.size } else { places[index + 1].start }
  start <= end <= chunk.size and chunk[start..end] == word
}
