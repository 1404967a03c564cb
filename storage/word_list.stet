// A list of words whose bytes sit end to end in large chunks, so that a word needs no allocation of
// its own. A copy of the list shares every chunk but the last.

// A longer word gets a chunk to itself.
const chunk_size = 64 * 1024

// Numbers have 32 bits, and so do the positions in a hash table with two slots for each word.
pub const max_words = 1 << 31

// Where a word starts. It ends where the next word in its chunk starts, or else with the chunk.
type Place { chunk: u32, start: u32 }

pub type WordList { full_chunks: List<Frozen<List<u8>>>, open_chunk: List<u8>, places: List<Place> }

pub fn WordList.new() -> WordList { WordList { full_chunks: [], open_chunk: [], places: [] } }

pub fn WordList.size(self) -> Size { @places.size }

pub fn WordList.word(self, index: Int) -> [u8] {
  require 0 <= index < @size()

  place = @places[index]
  chunk = @chunk(place.chunk)
  if @places.get(index + 1) is some(next) and next.chunk == place.chunk {
    chunk[place.start..next.start]
  } else {
    chunk[place.start..]
  }
}

pub fn WordList.push(edit self, word: [u8]) {
  require @size() < max_words

  if not @open_chunk.is_empty() and @open_chunk.size + word.size > chunk_size {
    @open_chunk.shrink_to_fit()
    @full_chunks.push(Frozen.of(@open_chunk.take()))
  }

  @places.push(Place { chunk: u32(@full_chunks.size), start: u32(@open_chunk.size) })
  @open_chunk.extend(word)
}

fn WordList.chunk(self, index: u32) -> [u8] {
  if index == @full_chunks.size { @open_chunk } else { @full_chunks[index].value }
}
