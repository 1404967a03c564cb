# Notes

## Open questions
- **What is a "sequence"?** It's taken to be bytes, which covers text. Other items have to be encoded first.
- **What if a word is both temporary and kept?** Keeping wins, in one layer or across several, in either order. Losing a word that someone needs is worse than storing one that nobody does.
- **May a layer be merged into a later base than its own?** It's refused. Otherwise jobs could be merged one by one as they finish, and the numbering would depend on which came first.
- **Must a foreign symbol be rejected even if `Random` repeats itself?** It isn't. If a program's own provider gives two layers the same bytes, one's symbol for "cat" reads as the other's "dog". The alternative is to make every layer through one owner that counts them, and not from any copy of a base.
- **May a bare number go unchecked?** It does: `symbol_at` and `translate_number` take any number in range, so one from another job gives a wrong word with no warning. The alternative is to offer only symbols, at 12 bytes each and not 4.
- **Will a base be merged tens of thousands of times?** It's taken that it won't be, unless it's small. Each merge that adds a word copies the whole index, so 80,000 merges of one word each take about 20 s. The alternative is an index in several shared parts, which would slow every search.

## Rules that must always hold
1. My symbol always gives back the word that I interned.
2. Within a layer and its base, two symbols are equal exactly when their words are.
3. My base symbols keep their numbers and their words through every merge.
4. Merging the same layers in any order gives the same numbering.
5. A merge loses no word that a job kept, and adds no other. A translated symbol means the same word as before.
6. A symbol from an unrelated table, layer or branch is rejected, and never read as some other word.
7. Whoever writes my input can't choose words that collide, since each table has its own random hash key.

## Other rules
- A table and a layer number their words in the order that they arrive. The empty word is a word like any other.
- A job's temporary symbol translates to none even if another job kept the word, so that its mistakes don't depend on other jobs' input.
- A base word can't be made temporary.
- A merge leaves the old base and the layers usable. A word that a layer adds afterward isn't in its translation.
- Merges that add the same words to the same base give the same base, and one that adds nothing gives the old base. Merges that add different words reject each other's new symbols.
- Translating a new symbol a second time is rejected.
