# Reviews

## 2027-01-08, at cc59828
**No bug found.**

### What I tried
I read all of the package's code and claims, and called it from programs that aren't committed.

- README.md's three examples, in a new project that adds the package as it says.
- 3,000 random histories of interning, cutting, saving, loading and merging, against plain lists. Their words included the empty one, the bytes 00 and ff, and sizes around 8, 56, 64 and 128 KB. At each merge, every symbol ever made was offered to every layer and translation.
- Merges of two million words in three orders, 30,000 words that are prefixes of each other, words that share their first 4 MB, 4,000 layers with the same words, and 500,000 small layers. None took over 6 s. Eight merges in parallel jobs on one base gave the same bytes.
- From 100,000 to a million cuts in a row, of short and long words, at the edges of a chunk and after a 100 MB word. The time went with the bytes dropped, and the memory with the words that stayed.
- A word of 4.4 GB, through a saved layer, a merge and a saved base.
- Five million changed bases and layers with forged checksums. The 246,000 that loaded were then cut, added to, saved and merged, with no panic and no word that had two numbers.
- Eight indirect ways to copy a layer, such as `List.filled` and `Frozen`. None compiled.

I didn't try the limit of 2^31 words, for lack of memory.

### For the owner to decide
README.md or NOTES.md already names each of these gaps. I saw each happen.

1. **Should rule 10, that no bytes cause a hang, hold against someone who has the saved base?** With the key from a saved base, I chose 190,000 words that collide, and saved a layer of them in 1.7 MB. Loading it onto the original base took 64 s, against 25 ms onto a loaded copy. README.md says to keep a saved base from whoever writes the input, but every job in another process needs one.
2. **May cuts make a saved layer several times larger?** This is the open question in NOTES.md. The words "0" to "999999" save in 7.9 MB. With a cut after each they take 26.8 MB, where the ticket on saving allowed 11.9 MB.
3. **May a bare number go unchecked, now that a layer reuses its own numbers?** Intern "height", cut it, and intern "area". The number that was stored for "height" now reads as "area" through `symbol_at`, with no warning. You accepted unchecked numbers before there were cuts, when only another interner's number could be misread.

I also tried the gaps that you've already settled, and they're as README.md describes. With a forged layer, or a provider of `Random` that repeats itself, the symbol for "cat" read as "dog". A temporary word that a bad record kept was still merged after that record was cut.
