# Notes

## Open questions
None.

## Rules that must always hold
1. No symbol is ever read as any word but the one that I interned, however often its layer is saved, loaded and cut back. It gives that word back until I cut the word from a layer, and from then on that layer rejects it. An unrelated table, layer or branch always rejects it.
2. Within a layer and its base, two symbols are equal exactly when their words are.
3. My base symbols keep their numbers and their words through every merge.
4. Merging the same layers in any order gives the same numbering.
5. A merge loses no word that a job kept, and adds no other, so it adds a dropped word only if I kept it again or another merged layer keeps it. A translated symbol means the same word as before.
6. A merge refuses a layer whose base doesn't have exactly its symbols.
7. When I cut a layer back, every word below the size that I give keeps its symbol, and stays kept or temporary as it was.
8. Saving and loading changes no answer: every symbol means the same word afterward, and one that was rejected is still rejected.
9. Whatever bytes I load, I get an error, or a base or layer in which rule 2 holds. No bytes cause a panic, a hang, or memory use out of proportion to their length.
10. Nobody can choose words that collide in a table, base, layer or merge of mine, even if they write my input and have all of my saved bases, layers and symbols.

The rules that rest on stamps needn't hold if stamps match by chance or forgery, or against someone who uses my saved bytes to make them match. Rules 9 and 10 hold even then.

## Other rules
These are the ones that neither SPEC.md nor README.md gives.

- The empty word is a word like any other.
- If a word is both temporary and kept, keeping wins, in one layer or across several, in either order. A base word can't be made temporary.
- Keeping a temporary word in a layer doesn't affect its loaded copies, or the layer that it was loaded from.
- Merges that add the same words to the same base give the same base, and one that adds nothing gives the old base.
- Translating a new symbol a second time is rejected.
- A rejected symbol's error always has the same text, with its number. That lists every possible cause, since the real one can't always be known.
- A cut that drops nothing changes nothing. A dropped word that's interned again is kept or temporary as then asked.
- The same base always saves to the same bytes, whatever order its layers were merged in.
- Saving and loading take time in proportion to the bytes.
- Bytes that were saved in version 1 of the format always load, save again and merge in the same way, whichever release saved them.
- Loading checks the kind, then the version, then the checksum, and only then a layer's base. So damage to the first four bytes is reported as the wrong kind, a changed fifth byte as an unknown version, and no accident as another base's layer.
