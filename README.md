# interner
A Stet package that stores each distinct word once, and gives you a small symbol to pass around in its place. A word is any sequence of bytes. Separate jobs add words to private layers on a shared, frozen base, with no locks. Merging the layers gives the same numbering whichever job finished first.

Add it with `stet add PATH_TO_THIS_FOLDER local/interner`, and put `may use Random` below its entry in package.stet, since `Table.new` and `new_layer` need that.

```stet
import local/interner { Table }

fn main() {
  var names = Table.new()
  keyword = names.intern("let")
  base = names.freeze()

  var first = base.new_layer(), second = base.new_layer()
  width = first.intern("width")
  scratch = first.intern_temporary("tmp1")
  _ = second.intern("height")
  Console.print("{width} {second.has(width)}")  // #1 false

  merged = base.merge([first, second])
  for symbol in [keyword, width, scratch] {
    match merged.translations[0].translate(symbol) {
      some(kept) => Console.print("{kept} {merged.base.text(kept)}")  // #0 let, then #2 width
      none => Console.print("left out")
    }
  }
}
```

demo/main.stet runs its jobs on several cores. Build it with `stet build demo/main.stet -o tmp/demo`.

## Calls
| Call | What it does |
|-|-|
| `Table.new()` | Starts an empty table. |
| `intern(word)` | Returns the word's symbol in a table or a layer, and stores the word if it's new. |
| `table.freeze()` | Turns a table into a base, which never changes and is free to copy. |
| `base.new_layer()` | Starts a job's layer. Make the layers before a parallel loop, which can't use `Random`. |
| `layer.intern_temporary(word)` | Interns a word without asking a merge to keep it. |
| `base.merge(layers)` | Returns a new `base`, and `translations` in the layers' order. It fails with `ForeignLayer` if one was started on another base. To use the layers afterward, pass a list that you keep, since `[first, second]` moves them. |
| `translation.translate(symbol)` | Returns the new base's symbol, or none for a temporary word. Base symbols need no translating. |

Tables, bases and layers are all read in the same way.

| Call | What it returns |
|-|-|
| `word(symbol)`, `text(symbol)` | The bytes or the text, without a copy. Like `translate`, they fail with `ForeignSymbol` for a symbol from somewhere else. `text` fails with `NotText` if the word isn't UTF-8. |
| `find(word)` | The word's symbol, if it has one. |
| `has(symbol)` | Whether the symbol belongs here. |
| `size()` | The number of words. Their numbers run from 0, with no gaps. |
| `symbol_at(number)` | The symbol that has this number, if there is one. |

A symbol takes 12 bytes: its `number`, and a stamp that says where it came from. For bulk data you can store just the 4-byte number, and use `symbol_at` and `translation.translate_number`, which fails with `UnknownNumber` if it's out of range. Nothing can then tell that a number in range is from the wrong layer. Stamps differ between runs, and numbers don't.

There's room for 2^31 words of any size, and after that adding one fails with `Full`.

## Speed and memory
Words sit end to end in 64 KB chunks, and each costs 19 to 30 bytes besides its own. Ten million short words peaked at 321 MB, where a `Map<Text, u32>` took 667 MB. In bench/main.stet, interning a word takes about 120 ns, against 50 to 90 for a Map, and merging four million new words takes 1.1 s on four cores. Each merge that adds a word copies the base's index (12 ms for five million words) and at most 64 KB of its words, so merge many layers at a time.

## What's proved
- A symbol gives back the word that was interned, as bytes or as text, whatever is interned later. Interning gives a new word the next number, adds no other word, and fails only for a new word when there's no room.
- Within a table, a base, or a layer and its base, two symbols are equal exactly when their words are.
- Base symbols stay valid through a merge, with the same numbers and words.
- The order of the layers makes no difference to whether a merge succeeds, or to the base that it gives.
- A merge of a base's own layers adds the words that they kept, and no others, numbered in the order of their bytes. It fails only if those don't fit.
- A merge refuses a layer whose base has another stamp or another size than its own.
- After a merge of a base's own layers, a translated symbol means the same word. It's none exactly when the word was temporary in that layer, whatever the other layers kept. A bare number translates as its symbol does, and fails exactly when it's out of range.
- A table, a base or a layer rejects any symbol whose stamp is neither its own nor in its list of ancestors. Two layers of a base, or two merges of it, share only the base's symbols if their stamps differ. A translation accepts only its layer's symbols.
- A table's or a layer's stamp is 64 bits freshly drawn from `Random`, and freezing a table keeps it. A merged base's is the 64-bit result of hashing the old base's stamp with every new word in turn.
- Each table draws its 16-byte hash key from `Random`, and its bases and layers keep that key.
- Interning and merging always end, and the package doesn't panic, short of running out of memory.

## Where the proofs stop
They show how stamps are made, and what follows if they differ, but unrelated stamps differ only by chance. Two given tables or layers match about once in 2^64. For two branches of a base, it's at most about once in 2^64 for each word that they've added since they parted. If stamps did match, a foreign symbol could be read as another word, or a foreign layer merged.

Those odds, and the defense against words that are chosen to collide, rely on SipHash-1-3 and on `Random` being unpredictable. A provider of `Random` that repeats its bytes defeats both with no warning, so don't give two jobs providers with the same seed. The proofs also take it that Stet's standard library keeps its claims, and that parallel work has a plain loop's result.

## What's only tested
- Separate tables, layers and branches do get different stamps, and so reject each other's symbols and layers. That includes generated trees of merges.
- A word's hash depends on the whole key and the whole word, and uses all of its 32 bits.
- A program that copies a table or a layer, or alters a symbol, doesn't compile.
- A job costs about the same however many words or merges its base has.
- Words sit end to end in chunks, the limit is 2^31 words, and symbols take 12 bytes and sort by their numbers.

The tests also compare generated jobs with plain lists, and run eight jobs on real threads. Nothing checks the other figures for speed and memory, which were measured by hand.
