# Notes

## Open questions
None.

## Rules that must always hold
1. My symbol always gives back the word that I interned. Once I've cut that word from a layer, the layer rejects the symbol, and never reads it as the word that takes its number.
2. Within a layer and its base, two symbols are equal exactly when their words are.
3. My base symbols keep their numbers and their words through every merge.
4. Merging the same layers in any order gives the same numbering.
5. A merge loses no word that a job kept, and adds no other. A translated symbol means the same word as before.
6. A symbol from an unrelated table, layer or branch is rejected, and never read as some other word.
7. Nobody can choose words that collide in a table, base, layer or merge of mine, even if they write my input and have all of my saved bases, layers and symbols.
8. Saving and loading changes no answer: every symbol means the same word afterward, and one that was rejected is still rejected.
9. However often a layer is saved, loaded and cut back, no symbol is ever read as two different words.
10. Whatever bytes I load, I get an error, or a base or layer in which two symbols are equal exactly when their words are. No bytes cause a panic, a hang, or memory use out of proportion to their length.
11. A merge refuses a layer whose base doesn't have exactly its symbols, unless stamps match by chance or forgery.
12. When I cut a layer back, every word below the size that I give keeps its symbol, and stays kept or temporary as it was.
13. A dropped word reaches a later merge's base only if I keep it again, or another merged layer keeps it.

The rules that rest on stamps needn't hold against someone who uses my saved bytes to make stamps match. Rules 7 and 10 hold even then.

## Other rules
- If a word is both temporary and kept, keeping wins, in one layer or across several, in either order.
- A layer is merged into, or loaded onto, only its own base or a loaded copy of that. Even a later base refuses it.
- A table and a layer number their words in the order that they arrive. The empty word is a word like any other.
- A job's temporary symbol translates to none even if another job kept the word, so that its mistakes don't depend on other jobs' input.
- A base word can't be made temporary.
- A merge leaves the old base and the layers usable. A word that a layer adds afterward isn't in its translation.
- Merges that add the same words to the same base give the same base, and one that adds nothing gives the old base. Merges that add different words reject each other's new symbols.
- Translating a new symbol a second time is rejected.
- A rejected symbol's error always has the same text, with its number. That lists every possible cause, since the real one can't always be known.
- The same base always saves to the same bytes, whatever order its layers were merged in, and whether or not it was loaded.
- A layer can be cut back to any size from its base's to its own, even below the size at which it was loaded. Any other size fails, and changes nothing. A cut affects no other layer, earlier translation or saved bytes.
- A cut needs no `Random`, and its time goes with the words that it drops, plus at most a copy of one chunk. One that drops nothing changes nothing.
- A bare number is never checked, even after a cut has given it to another word.
- The next new word after a cut takes the first freed number. A dropped word that's interned again is new: it's kept or temporary as then asked, and its old symbol stays rejected even if it gets its old number.
- A layer and each of its loaded copies share the symbols from before the save, until a cut drops them, and reject each other's later ones. Keeping a temporary word in one doesn't affect the others.
- For words under 64 KB, saved bytes take at most 6 bytes a word besides its own, 24 for each merge behind a base or each load or cut behind a layer, and 128 more. Cuts with no surviving word between them count as one. Saving and loading take time in proportion to the bytes, however large a layer's base is.
- Bytes that were saved in version 1 of the format always load, save again and merge in the same way, whichever release saved them.
- Loading checks the kind, then the version, then the checksum, and only then a layer's base. So damage to the first four bytes is reported as the wrong kind, a changed fifth byte as an unknown version, and no accident as another base's layer.
- Any 12 bytes load as a symbol, and any other length is the wrong kind. A symbol with a flipped bit loads, and is rejected where it's used.
