# interner
This Stet package stores each distinct word once, and gives you a small symbol to pass around in its place. A word is any sequence of bytes. It's for parsers and data loaders that split their work into jobs: each job adds words without taking a lock, and the final numbering doesn't depend on which job finished first.

## Getting started
Run `stet add PATH_TO_THIS_FOLDER local/interner`, and put `may use Random` below the new entry in package.stet.

You fill a *table* with the words that every job needs, and freeze it into a *base*, which never changes and is free to copy. Each job adds its words to a private *layer* on that base. Merging the layers gives a new base, and a *translation* for each job's symbols.

```stet
import local/interner { Table }

fn main() {
  var names = Table.new()
  keyword = names.intern("let")
  base = names.freeze()

  var first = base.new_layer(), second = base.new_layer()
  width = first.intern("width")
  scratch = first.intern_temporary("tmp1")  // A merge leaves this out.
  _ = second.intern("height")

  merged = base.merge([first, second])
  for symbol in [keyword, width, scratch] {
    match merged.translations[0].translate(symbol) {
      some(kept) => Console.print("{symbol} is now {kept}, {merged.base.text(kept)}")
      none => Console.print("{symbol} was left out")
    }
  }
}
```

It prints:

```text
#0 is now #0, let
#1 is now #2, width
#2 was left out
```

Tables and layers number words as they arrive, from 0 with no gaps. A merge numbers its new words in the order of their bytes, and base symbols stay as they are. It refuses a layer of any other base, even an earlier one. It leaves the old base and the layers usable, so pass it a list that you keep if you need them again.

demo/main.stet runs its jobs on several cores. As it does, make the layers before a parallel loop, which can't use `Random`.

## Reading symbols
Tables, bases and layers are all read in the same way. `word(symbol)` and `text(symbol)` return the word without copying it, `find(word)` looks one up without adding it, and `size()` counts the words. A symbol that doesn't belong there fails with `ForeignSymbol`, and `has(symbol)` asks first. `stet doc interner.stet`, in this folder, lists every call and its errors.

A symbol takes 12 bytes. For bulk data you can store just its 4-byte `number`, and use `symbol_at` and `translate_number`. **A bare number that's in range is never checked, so one from another layer, or for a word that you've cut, can be read as the wrong word.**

## Cutting a layer back
To undo a bad record's words, note `layer.size()` before the record, and pass that to `layer.cut_back`. This works in a parallel job too. Any size from the base's to the layer's own is allowed, and others fail with `SizeOutOfRange`.

New words take the dropped words' numbers, but the dropped symbols stay rejected, even if you intern the same word again. The words that stay are untouched, so a temporary one that the bad record kept stays kept.

## Saving and loading
A base, a layer and a symbol each have a `save()`, which returns bytes for you to store. `Base.load(bytes)`, `base.load_layer(bytes)` and `Symbol.load(bytes)` read them back in any process, on any machine. So a job can load the base elsewhere, and send back its layer and symbols. Save a layer after its last word, since the original and each loaded copy reject each other's later symbols.

Loading fails with `WrongKind`, `UnknownVersion` or `Damaged` if the bytes are bad, and with `WrongBase` for another base's layer.

## Speed and memory
There's room for 2^31 words of any size, and each costs 19 to 30 bytes besides its own. Ten million short words peaked at 321 MB, where a `Map<Text, u32>` took 667 MB. A base of that size saves in 0.2 s, and loads in 0.7 s.

In bench/main.stet, interning a word takes about 120 ns, against 50 to 90 for a Map. Each merge that adds a word copies the base's index (12 ms for five million words), so merge many layers at a time. A cut takes about 130 ns for each short word that it drops. Many cuts slow a layer's reads: with one after each of a million words, a random read took 500 to 900 ns, against 40.

Two calls cost more inside `tasks.isolated` or a pool's task, where Stet copies whatever it freezes. There `freeze` takes 30 to 40 ms for five million words, against a constant 2 µs elsewhere. A cut near the end of one of the 64 KB chunks that hold the words copies that chunk, which takes 5 µs, against 0.1 µs.

## Stamps and keys
Besides its number, a symbol has a 64-bit *stamp*, which is how a foreign one is rejected. A table, a new layer and a loaded layer each draw a stamp from `Random`, and a cut steps to another. A merge hashes its stamp from the old base's and the new words, with a *stamp key* that the table drew. Words are found by a separate *hash key*, which is never saved, so nobody can choose words that collide and slow you down.

**Keep a saved base from anyone who mustn't read its words, or who might want one of your symbols read as the wrong word.** It holds the stamp key, with which a minute's search finds two words whose merges get the same stamp. If the searcher also writes your input, those two bases accept each other's symbols and layers. The same trust goes for whoever sends you bytes to load, since the checksum doesn't stop a forger from copying stamps into them.

**A provider of `Random` that repeats its bytes defeats both stamps and keys, with no warning.** Don't give two jobs providers with the same seed.

## What's proved
A symbol gives back the word that was interned, whatever is interned later, until a cut drops it. Within a table, a base, or a layer and its base, two symbols are equal exactly when their words are. Interning fails only for a new word when there's no room.

Merging a base's own layers gives the same base in any order, and fails only if the words don't fit. It keeps the base's symbols, and adds exactly the words that the layers kept. A translation accepts just the symbols that its layer had at the merge. Each translates to the same word, or to none exactly when it was temporary in that layer.

A cut leaves every earlier word as it was, and one that fails changes nothing. A dropped word reaches a later merge only if it's kept again, or another merged layer keeps it.

A saved symbol loads back equal. A saved base always loads, and so does a saved layer on its base, with the same symbols, words and temporary words. A base and its loaded copy take each other's layers. Any other bytes either fail to load, or give a base or a layer in which each word has one symbol.

Stamps and keys are made as described above, and a layer's cuts repeat no stamp until there have been 2^64 of them. No symbol or saved byte depends on the hash key.

Interning, cutting, merging, and writing or reading saved bytes always end. The package doesn't panic, short of running out of memory.

### What the proofs assume
Three more rules are proved on the assumption that unrelated stamps differ:
- A symbol is rejected everywhere but in what made it, and what came from that.
- A merge or a load refuses a layer whose base doesn't have exactly the same symbols and words.
- However often a layer is saved, loaded and cut, no symbol is read as two different words, and a layer goes on rejecting one that it dropped.

By chance, two given tables or layers match about once in 2^64, and once more for each cut that either has had. For two branches of a base, it's at most about once in 2^64 for each word that they've added since they parted. The exact assumptions are `no_stamps_clash` in laws/stamps.stet and `is_history` in laws/layer_history.stet.

Those odds, and the defense against colliding words, rely on SipHash-1-3 and on `Random` being unpredictable. All of the proofs take it that Stet's standard library keeps its claims, and that parallel work has a plain loop's result.

## What's only tested
Tests show that separate tables, layers and branches do get different stamps, and that words chosen from a saved base cost no more than others. They check that a word's hash depends on all of the word and the key, that accidental damage to saved bytes is caught, and that saved bytes keep their format and size limits and load in other processes. They also compare generated jobs, cuts, saves and loads with plain lists, and run jobs on real threads.

Other tests check a symbol's size and order, that words sit end to end, and that a program doesn't compile if it copies a table or a layer, or alters a symbol. Libraries that pass this package's errors on to eight other languages are built, but not run.

No limit on time or memory is proved. Scripts check that a job's cost doesn't grow with its base, nor a cut's with its layer, and that a base's history loads in linear time. The timings and memory use above were measured by hand, as was the memory that forged bytes can make a load use.

NOTES.md has the finer rules, and AGENTS.md says where the proofs and tests are.
