# interner
A Stet package that stores each distinct word once, and gives you a small symbol to pass around in its place. A word is any sequence of bytes. Separate jobs add words to private layers on a shared, frozen base, with no locks. Merging the layers gives the same numbering whichever job finished first.

Add it with `stet add PATH_TO_THIS_FOLDER local/interner`, and put `may use Random` below its entry in package.stet, since `Table.new`, `new_layer`, `Base.load` and `load_layer` need that.

```stet
import local/interner { Table }

fn main() {
  var names = Table.new()
  keyword = names.intern("let")
  base = names.freeze()

  var first = base.new_layer(), second = base.new_layer()
  width = first.intern("width")
  scratch = first.intern_temporary("tmp1")
  _ = second.intern("height")
  Console.print("{width} {second.has(width)}")  // #1 false

  merged = base.merge([first, second])
  for symbol in [keyword, width, scratch] {
    match merged.translations[0].translate(symbol) {
      some(kept) => Console.print("{kept} {merged.base.text(kept)}")  // #0 let, then #2 width
      none => Console.print("left out")
    }
  }
}
```

demo/main.stet runs its jobs on several cores. Build it with `stet build demo/main.stet -o tmp/demo`.

## Calls
| Call | What it does |
|-|-|
| `Table.new()` | Starts an empty table. |
| `intern(word)` | Returns the word's symbol in a table or a layer, and stores the word if it's new. |
| `table.freeze()` | Turns a table into a base, which never changes and is free to copy. |
| `base.new_layer()` | Starts a job's layer. Make the layers before a parallel loop, which can't use `Random`. |
| `layer.intern_temporary(word)` | Interns a word without asking a merge to keep it. |
| `layer.cut_back(size)` | Drops every word with that number or a higher one. It fails with `SizeOutOfRange`, and changes nothing, unless the size is from the base's to the layer's own. |
| `base.merge(layers)` | Returns a new `base`, and `translations` in the layers' order. It fails with `ForeignLayer` if one was started on another base. To use the layers afterward, pass a list that you keep, since `[first, second]` moves them. |
| `translation.translate(symbol)` | Returns the new base's symbol, or none for a temporary word. Base symbols need no translating. |

Tables, bases and layers are all read in the same way.

| Call | What it returns |
|-|-|
| `word(symbol)`, `text(symbol)` | The bytes or the text, without a copy. Like `translate`, they fail with `ForeignSymbol` for a symbol that's from another table, layer or merge, was dropped by a cut, or was made after its layer was saved or merged. `text` fails with `NotText` if the word isn't UTF-8. |
| `find(word)` | The word's symbol, if it has one. |
| `has(symbol)` | Whether the symbol belongs here. |
| `size()` | The number of words. Their numbers run from 0, with no gaps. |
| `symbol_at(number)` | The symbol that has this number, if there is one. |

A symbol takes 12 bytes: its `number`, and a stamp that says where it came from. For bulk data you can store just the 4-byte number, and use `symbol_at` and `translation.translate_number`, which fails with `UnknownNumber` if it's out of range. Nothing can then tell that a number in range is from the wrong layer. A new table's or layer's stamp differs between runs, and its numbers don't.

There's room for 2^31 words of any size, and after that adding one fails with `Full`.

If you build your own code as a library for another language, an `export fn` can fail with any of these errors, or those below, except `ForeignSymbol` and `NotText`. Those two hold a symbol, so catch them first.

## Cutting a layer back
To undo a bad record's words, note the layer's size before it, and cut back to that. This works in a parallel job, and on a loaded layer.

```stet
import local/interner { Table }

fn main() {
  var layer = Table.new().freeze().new_layer()
  width = layer.intern("width")

  size = layer.size()
  height = layer.intern("height")
  layer.cut_back(size)

  area = layer.intern("area")
  Console.print("{height} {area} {layer.has(height)} {layer.has(width)}")  // #1 #1 false true
}
```

The dropped words reach no later merge or save, and new words take their numbers. Their symbols stay rejected, even if you intern the same word again. **A bare number isn't checked, so throw away any that you stored for the dropped words.** The words that stay are untouched, so a temporary one that the bad record kept stays kept. Other layers, earlier translations and saved bytes aren't affected.

## Saving and loading
A base, a layer or a symbol can be turned into bytes, and loaded in any process on any machine. Saving leaves the original usable, and storing the bytes is up to you.

Nothing that you save holds the hash key that words are found by, so its reader can't choose words that collide and slow you down.

**Keep a saved base from anyone who mustn't read its words, or who might want one of your symbols read as the wrong word.** It holds the key that merges' stamps are hashed with. With that, a minute's search on one core finds two words whose merges into one base get the same stamp. If the searcher also writes your input, those two branches accept each other's symbols and layers. Saved layers and symbols don't hold that key. But all three hold stamps, which anyone can copy into forged bytes, so the same trust goes for whoever sends you bytes to load.

```stet
import local/interner { Base, Symbol, Table }

fn main() {
  var names = Table.new()
  _ = names.intern("let")
  saved_base = names.freeze().save()

  // A job, which could be another process.
  var job = Base.load(saved_base).new_layer()
  saved_symbol = job.intern("width").save()
  saved_layer = job.save()

  // The merge, which could be a third.
  base = Base.load(saved_base)
  merged = base.merge([base.load_layer(saved_layer)])
  if merged.translations[0].translate(Symbol.load(saved_symbol)) is some(kept) {
    Console.print("{kept} {merged.base.text(kept)}")  // #1 width
  }
}
```

| Save | Load | What you get |
|-|-|-|
| `base.save()` | `Base.load(bytes)` | The same base, which takes the same symbols and layers, and saves to the same bytes. |
| `layer.save()` | `base.load_layer(bytes)` | A layer with the symbols and temporary words that it had when it was saved. The original and each load reject each other's later symbols, so save a layer after its last word. |
| `symbol.save()` | `Symbol.load(bytes)` | An equal symbol, from 12 bytes. It's checked where it's used, like any other. |

| Loading fails with | If |
|-|-|
| `WrongKind` | The bytes don't start as that kind of thing does, or a symbol's aren't 12 long. |
| `UnknownVersion` | They're in a version of the format that this package can't read. |
| `Damaged` | A base or a layer was cut short, lengthened or changed. The checksum is a CRC-64, which doesn't stop a forger. |
| `WrongBase` | The layer is another base's, even an earlier one's. |

For words under 64 KB, the bytes take at most 6 for each word besides its own, 24 for each merge behind a base or each load or cut behind a layer, and 128 more. Cuts with no surviving word between them count as one. A layer holds none of its base's words.

## Speed and memory
Words sit end to end in 64 KB chunks, and each costs 19 to 30 bytes besides its own. Ten million short words peaked at 321 MB, where a `Map<Text, u32>` took 667 MB. In bench/main.stet, interning a word takes about 120 ns, against 50 to 90 for a Map, and merging four million new words takes 1.1 s on four cores. Each merge that adds a word copies the base's index (12 ms for five million words) and at most 64 KB of its words, so merge many layers at a time. A base of ten million short words saves in 0.2 s, and loads in 0.7 s.

A cut takes about 130 ns for each short word that it drops, and keeps the room in the layer's index for later words. A layer remembers 16 bytes for each cut that counts above, and making, reading or translating one of its own symbols does a binary search of those. With a cut after each of a million words, reading them in a random order took 500 to 900 ns each, against 40 with no cuts.

Two calls cost more inside `tasks.isolated` or a pool's task, where Stet copies whatever it freezes. There `freeze` copies the table's index, which takes 30 to 40 ms for five million words. Anywhere else it takes constant time, about 2 µs. And in such a task, cutting one word near the end of a full chunk copies that chunk, which takes 5 µs, against 0.1 µs elsewhere.

## What's proved
**Interning**
- A symbol gives back the word that was interned, as bytes or as text, whatever is interned later, until a cut drops it.
- Interning gives a new word the next number, adds no other word, and fails only for a new word when there's no room.
- Within a table, a base, or a layer and its base, two symbols are equal exactly when their words are.

**Cutting**
- A cut fails exactly when the size is out of range, and then changes nothing. Otherwise the layer has that size, and every word below it keeps its symbol and stays kept or temporary.
- A dropped word can't be found or read in the layer that was cut. It reaches a later merge's base only if it's kept again, or another merged layer keeps it. A layer that's loaded from bytes saved before the cut still has the word and its symbol.

**Merging a base's own layers**
- Base symbols stay valid, with the same numbers and words.
- The order of the layers makes no difference to whether a merge succeeds, or to the base that it gives.
- A merge adds the words that the layers kept, and no others, numbered in the order of their bytes. It fails only if those don't fit.
- A translated symbol means the same word. It's none exactly when the word was temporary in that layer, whatever the other layers kept.
- A translation accepts just the symbols that its layer did. A bare number translates as its symbol does, and fails exactly when it's out of range.

**Saving and loading**
- A saved symbol loads back equal.
- A saved base always loads, and so does a saved layer on its base. Each then accepts and rejects the same symbols as when it was saved, with the same words, and a layer has the same temporary words.
- A base and its loaded copy take each other's layers, and save to the same bytes. Merges that add the same words to each give the same base.
- Whatever the bytes, loading a base or a layer either fails, or gives one in which two symbols are equal exactly when their words are. It fails if the kind, the version or the checksum is wrong.

**Symbols and layers from elsewhere, as long as stamps don't match by chance or forgery**
- A table, a base or a layer rejects any symbol that wasn't made by it, or by something that it came from. So two new layers of a base, or two merges that add different words to it, share only the base's symbols.
- A merge refuses any layer whose base doesn't have exactly its symbols and words, and so does `load_layer`.
- A layer goes on rejecting a dropped symbol, however it's added to, cut, or saved and loaded afterward.
- No symbol is read as two different words, however often a layer is saved, loaded and cut. Until one of them is cut, a layer and its loads share just the symbols from before the save.

**Stamps and hash keys**
- The stamp of a table, or of a new or loaded layer, is 64 bits freshly drawn from `Random`, and freezing a table keeps it. A merged base's is a 64-bit hash of the old base's stamp and every new word.
- A cut that drops a word changes the layer's stamp, and cuts don't repeat a stamp until there have been 2^64 of them.
- Each table draws two separate 16-byte keys from `Random`: a hash key for finding words, and a stamp key for its merges' stamps. Its bases and layers keep both. A loaded base keeps the stamp key, and draws a new hash key.
- If a table, a base or a layer had any other hash key, it would have the same symbols and save the same bytes. That includes the bases that are frozen or merged from it.

**Finishing**
- Interning, cutting, merging, and writing or reading saved bytes always end, and the package doesn't panic, short of running out of memory.

## Where the proofs stop
It isn't proved that unrelated stamps differ. Two given tables or layers match about once in 2^64, and once more for each cut that either has had, since a cut adds a fixed number to the stamp. For two branches of a base, it's at most about once in 2^64 for each word that they've added since they parted. Whoever forges saved bytes can make them match, and so can someone who has a saved base and chooses the words that are merged. If they do, a foreign or dropped symbol could be read as another word, or a foreign layer merged. The exact assumptions are `no_stamps_clash` in laws/stamps.stet and `is_history` in laws/layer_history.stet.

No limit on time or memory is proved.

The odds above, and the defense against words that are chosen to collide, rely on SipHash-1-3 and on `Random` being unpredictable. A provider of `Random` that repeats its bytes defeats both with no warning, so don't give two jobs providers with the same seed. The proofs also take it that Stet's standard library keeps its claims, and that parallel work has a plain loop's result.

## What's only tested
- Separate tables, layers and branches do get different stamps, and so reject each other's symbols and layers. That includes generated trees of merges.
- A word's hash depends on the whole key and the whole word, and uses all of its 32 bits.
- Words that are chosen to collide under the key in a saved base cost about as much as any others to intern, load and merge, on that base and on one that's merged from it.
- A program that copies a table or a layer, or assigns to a symbol's fields, doesn't compile.
- Another project can export a call that fails with any error that holds no symbol, to C, Python, JavaScript, Wasm, Rust, Go, Swift and Kotlin. Those libraries are only built, and not run.
- A job costs about the same however many words or merges its base has, and so does saving and loading its layer. Saving and loading a base's history takes time in proportion to its length.
- A cut costs about the same however many words stay, and however many cuts came before.
- Saved bytes keep to the sizes above, load in other processes, and haven't changed since version 1.
- A base or a layer that's cut short, lengthened or has a bit flipped is refused, and a symbol with a flipped bit is rejected where it's used.
- Words sit end to end in chunks, the limit is 2^31 words, and symbols take 12 bytes and sort by their numbers.

The tests also compare generated jobs, cuts, saves and loads with plain lists, and run jobs that intern and cut on real threads. Nothing checks the other figures for speed and memory, which were measured by hand, as was the memory that forged bytes can make a load use.
