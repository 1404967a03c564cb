# interner
A Stet package that stores each distinct word once, and gives you a small symbol to pass around in its place. A word is any sequence of bytes. Separate jobs add words to private layers on a shared, frozen base, with no locks. Merging the layers gives the same numbering whichever job finished first.

Add it with `stet add PATH_TO_THIS_FOLDER local/interner`, and put `may use Random` below its entry in package.stet, since `Table.new` and `new_layer` need that.

```stet
import local/interner { Table }

fn main() {
  var names = Table.new()
  keyword = names.intern("let")
  base = names.freeze()

  var first = base.new_layer(), second = base.new_layer()
  width = first.intern("width")
  scratch = first.intern_temporary("tmp1")
  _ = second.intern("height")
  Console.print("{width} {second.has(width)}")  // #1 false

  merged = base.merge([first, second])
  for symbol in [keyword, width, scratch] {
    match merged.translations[0].translate(symbol) {
      some(kept) => Console.print("{kept} {merged.base.text(kept)}")  // #0 let, then #2 width
      none => Console.print("left out")
    }
  }
}
```

demo/main.stet runs its jobs on several cores. Build it with `stet build demo/main.stet -o tmp/demo`.

## Calls
| Call | What it does |
|-|-|
| `Table.new()` | Starts an empty table. |
| `intern(word)` | Returns the word's symbol in a table or a layer, and stores the word if it's new. |
| `table.freeze()` | Turns a table into a base, which never changes and is free to copy. |
| `base.new_layer()` | Starts a job's layer. Make the layers before a parallel loop, which can't use `Random`. |
| `layer.intern_temporary(word)` | Interns a word without asking a merge to keep it. |
| `base.merge(layers)` | Returns a new `base`, and `translations` in the layers' order. It fails with `ForeignLayer` if one was started on another base. |
| `translation.translate(symbol)` | Returns the new base's symbol, or none for a temporary word. Base symbols need no translating. |

Tables, bases and layers are all read in the same way.

| Call | What it returns |
|-|-|
| `word(symbol)`, `text(symbol)` | The bytes or the text, without a copy. Like `translate`, they fail with `ForeignSymbol` for a symbol from somewhere else. `text` fails with `NotText` if the word isn't UTF-8. |
| `find(word)` | The word's symbol, if it has one. |
| `has(symbol)` | Whether the symbol belongs here. |
| `size()` | The number of words. Their numbers run from 0, with no gaps. |
| `symbol_at(number)` | The symbol that has this number, if there is one. |

A symbol takes 12 bytes: its `number`, and a stamp that says where it came from. For bulk data you can store just the 4-byte number, and use `symbol_at` and `translation.translate_number`, which fails with `UnknownNumber` if it's out of range. Nothing can then tell that a number in range is from the wrong layer. Stamps differ between runs, and numbers don't.

There's room for 2^31 words of any size, and after that adding one fails with `Full`.

## Speed and memory
Words sit end to end in 64 KB chunks, and each costs 19 to 30 bytes besides its own. Ten million short words peaked at 321 MB, where a `Map<Text, u32>` took 667 MB. In bench/main.stet, interning a word takes about 120 ns, against 50 to 90 for a Map, and merging four million new words takes 1.1 s on four cores. Each merge that adds a word copies the base's index (12 ms for five million words), so merge many layers at a time.

## What's proved
- A symbol gives back the word that was interned, whatever is interned later. Interning fails only for a new word when there's no room.
- Within a table, a base, or a layer and its base, two symbols are equal exactly when their words are.
- Base symbols stay valid through a merge, with the same numbers and words.
- If two merges of the same layers succeed, they give the same base, whatever the order. A merge of a base's own layers does succeed if all of their words, counting repeats, would fit.
- The new base has the old base's words and those that a layer kept, and no others.
- A translated symbol means the same word, and only a temporary word's symbol translates to none.
- A base or a layer rejects any symbol whose stamp is neither its own nor in its list of ancestors. Two layers of a base that have different stamps share only the base's symbols, and a translation accepts only its layer's.
- The package doesn't panic, short of running out of memory.

## What isn't proved
- Unrelated tables, layers and merges get different stamps only by chance. Stamps have 64 random or hashed bits, so two given layers match about once in 2^64.
- These are only tested: `text`, `translate_number`, that new words are numbered in byte order, that a temporary word always translates to none, that a merge refuses another base's layer, and that separate tables, and separate branches of a base, reject each other's symbols. The tests also compare generated jobs with plain lists, and run eight jobs on real threads.
