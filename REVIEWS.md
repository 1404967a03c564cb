# Reviews

## 2027-01-08, at cc59828
**No bug found.**

### What I tried
I read all of the package's code and claims, and called it from programs that aren't committed.

- README.md's three examples, in a new project that adds the package as it says.
- 3,000 random histories of interning, cutting, saving, loading and merging, against plain lists. Their words included the empty one, the bytes 00 and ff, and sizes around 8, 56, 64 and 128 KB. At each merge, every symbol ever made was offered to every layer and translation.
- Merges of two million words in three orders, 30,000 words that are prefixes of each other, words that share their first 4 MB, 4,000 layers with the same words, and 500,000 small layers. None took over 6 s. Eight merges in parallel jobs on one base gave the same bytes.
- From 100,000 to a million cuts in a row, of short and long words, at the edges of a chunk and after a 100 MB word. The time went with the bytes dropped, and the memory with the words that stayed.
- A word of 4.4 GB, through a saved layer, a merge and a saved base.
- Five million changed bases and layers with forged checksums. The 246,000 that loaded were then cut, added to, saved and merged, with no panic and no word that had two numbers.
- Eight indirect ways to copy a layer, such as `List.filled` and `Frozen`. None compiled.

I didn't try the limit of 2^31 words, for lack of memory.

### For the owner to decide
README.md or NOTES.md already names each of these gaps. I saw each happen.

1. **Should rule 10, that no bytes cause a hang, hold against someone who has the saved base?** With the key from a saved base, I chose 190,000 words that collide, and saved a layer of them in 1.7 MB. Loading it onto the original base took 64 s, against 25 ms onto a loaded copy. README.md says to keep a saved base from whoever writes the input, but every job in another process needs one.
2. **May cuts make a saved layer several times larger?** This is the open question in NOTES.md. The words "0" to "999999" save in 7.9 MB. With a cut after each they take 26.8 MB, where the ticket on saving allowed 11.9 MB.
3. **May a bare number go unchecked, now that a layer reuses its own numbers?** Intern "height", cut it, and intern "area". The number that was stored for "height" now reads as "area" through `symbol_at`, with no warning. You accepted unchecked numbers before there were cuts, when only another interner's number could be misread.

I also tried the gaps that you've already settled, and they're as README.md describes. With a forged layer, or a provider of `Random` that repeats itself, the symbol for "cat" read as "dog". A temporary word that a bad record kept was still merged after that record was cut.

## 2027-01-08, a second review, at a25fd83
**No bug found.**

### What I tried
I read the code and claims again, and looked where the review above didn't, from callers that aren't committed.

- Other targets. The 96 tests pass as JavaScript, as Wasm and optimized. Layers that native and JavaScript jobs had cut and saved gave the same base and translations, byte for byte, whichever of the two merged them.
- Sixteen jobs forked from one Python process that had already made a layer. Each rejected the others' symbols.
- Jobs in tasks, a base returned from `tasks.isolated`, and ten merges stopped partway by a limit on time or memory. The base and layers then merged to the same bytes as before.
- 210 million words, through a saved base, a cut, a saved layer and a merge. With the limit lowered to 8 words in a scratch copy, I filled a layer and a merge, and made room again by a cut. The real limit of 2^31 is still untried.
- 34 bases written by hand with right checksums: counts up to 2^64 - 1, three million levels of nesting, 60,000 unknown fields, and 200,000 empty merges. None panicked or took over 0.3 s, and the most memory was 108 MB, for 5 MB of empty words.
- Saved bases and layers as words, eight deep, and two saves joined end to end.
- 50,000 short words, each followed by a dropped word of 60 to 70 KB, which stayed under 12 MB. Two million words cut back one at a time, and cuts to sizes past 2^32 and at both ends of Int.
- Merges of four million words that rise, fall, rise and then fall, or saw up and down, and of "b", "ab", "aab" and so on.
- Symbols as Map keys in another project, and the package used inside another package. Reading a borrowed word after a cut doesn't compile.

### For the owner to decide
The three questions above are still open. These are smaller, and none breaks a rule in SPEC.md, README.md or NOTES.md.

1. **Should a caller be able to pass `Full` on to Python or Rust?** An `export fn` that interns a word and says `fails Full` builds for C and JavaScript. With `--lib python` or `--lib rust` it's refused: "It fails with a type that isn't pub, or that's in a private module." The four loading errors do pass to Python. A caller has to catch `Full` first.
2. **Should the message for a dropped symbol mention the cut?** Intern "height", cut it, and read its symbol in the same layer. It rightly fails with `ForeignSymbol`, but says "symbol #0 is from an unrelated table, layer or merge", which sends its reader after the wrong mistake.
3. **Should README.md say that two calls cost more inside `tasks.isolated`?** `freeze`, whose comment says constant time, took 10 ms there for 500,000 words and 65 ms for five million, against about a microsecond outside. Cutting one word near the end of a full chunk took 6 µs, against 130 ns. One job of the ticket's case 8 was no slower.
