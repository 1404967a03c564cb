# Notes

## Open questions
None.

## Rules that must always hold
1. No symbol is ever read as any word but the one that I interned, however often its layer is saved, loaded and cut back. It gives that word back until I cut the word from a layer, and from then on that layer rejects it. An unrelated table, layer or branch always rejects it.
2. Within a layer and its base, two symbols are equal exactly when their words are.
3. My base symbols keep their numbers and their words through every merge.
4. Merging the same layers in any order gives the same numbering.
5. A merge loses no word that a job kept, and adds no other, so it adds a dropped word only if I kept it again or another merged layer keeps it. A translated symbol means the same word as before.
6. A merge refuses a layer whose base doesn't have exactly its symbols.
7. When I cut a layer back, every word below the size that I give keeps its symbol, and stays kept or temporary as it was.
8. Saving and loading changes no answer: every symbol means the same word afterward, and one that was rejected is still rejected.
9. Whatever bytes I load, I get an error, or a base or layer in which rule 2 holds. No bytes cause a panic, a hang, or memory use out of proportion to their length.
10. Nobody can choose words that collide in a table, base, layer or merge of mine, even if they write my input and have all of my saved bases, layers and symbols.

The rules that rest on stamps needn't hold if stamps match by chance or forgery, or against someone who uses my saved bytes to make them match. Rules 9 and 10 hold even then.

## Other rules
These are the ones that neither SPEC.md nor README.md gives.

Words and symbols:
- The empty word is a word like any other. A word that isn't UTF-8 fails as text with `NotText`, and a new word that doesn't fit fails with `Full`.
- If a word is both temporary and kept, keeping wins, in one layer or across several, in either order. A base word can't be made temporary.
- Symbols sort by their numbers. A table's or a layer's numbers are the same in every run, though its stamps aren't.
- A rejected symbol's error always has the same text, with its number. That lists every possible cause, since the real one can't always be known.
- A caller's `export fn` can fail with any of the errors except `ForeignSymbol` and `NotText`, which hold a symbol.

Merging:
- Merges that add the same words to the same base, or to its loaded copy, give the same base, and one that adds nothing gives the old base. Merges that add different words reject each other's new symbols.
- Translating a new symbol a second time is rejected. A bare number translates as its symbol does, and fails with `UnknownNumber` if it's out of range.

Cutting:
- A cut affects no other layer, earlier translation or saved bytes, and one that drops nothing changes nothing.
- A dropped word that's interned again is kept or temporary as then asked.
- A cut's time goes with the words that it drops, plus at most a copy of one chunk.

Saving and loading:
- Keeping a temporary word in a layer doesn't affect its loaded copies, or the layer that it was loaded from.
- The same base always saves to the same bytes, whatever order its layers were merged in, and whether or not it was loaded.
- For words under 64 KB, saved bytes take at most 6 bytes a word besides its own, 24 for each merge behind a base or each load or cut behind a layer, and 128 more. Cuts with no surviving word between them count as one.
- A saved layer holds none of its base's words, and not the stamp key. Saving and loading take time in proportion to the bytes, however large a layer's base is.
- Bytes that were saved in version 1 of the format always load, save again and merge in the same way, whichever release saved them.
- Loading checks the kind, then the version, then the checksum, and only then a layer's base. So damage to the first four bytes is reported as the wrong kind, a changed fifth byte as an unknown version, and no accident as another base's layer.
- A symbol saves as 12 bytes. Any 12 bytes load as one, and any other length is the wrong kind. A symbol with a flipped bit loads, and is rejected where it's used.
