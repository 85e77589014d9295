# Reviews

## 2027-01-09, at 3737974
**No bug found.** All of this was tried from built programs that import the package:
- 4.5 million random steps against a Map, with keys and values of Text. They mixed every call, copies of the ladder, failing queries, and new settings that included a buffer of 1, limits of 0 and 100, and the largest Int. The answers, the rungs' levels, the dead limit and the report's counts of keys and changes were all right.
- Other types: optional keys, values and indexes, records, tuples and lists as keys, empty records, ladders as values, and values, indexes and answers that can't be copied. Two importers proved claims of their own, one with records as keys and one with floats as values.
- Eight patterns of change on half a million keys, each with 16 settings: random keys, a sliding window, draining, a stack, recent keys, a few busy keys (after a load, and after single puts), and a count after each change. Only those that README.md warns of, with a dead limit of 0, were slow.

### For the owner to decide
README.md or NOTES.md names each of these gaps, so none counts as a bug. The settings are the defaults unless given.

1. **A float sum can be far out, with no warning.** Put 64 keys with the value 1.0. Set one to 1e18, `compact`, and set it back to 1.0. A subtracting sum gives 1, where the live values add up to 64. With infinity in place of 1e18 it gives NaN. That lasts until the rung is rebuilt, so correcting one bad reading doesn't correct the total. README.md warns of it. Is a warning enough?
2. **Trying a setting can rebuild nearly everything** (the open question in NOTES.md). Put a million keys one at a time, and switch to the settings of the ticket's case 7. That call builds 917,504 entries, and switching back doesn't undo it. Case 7 builds nothing because its keys are loaded by one call. The ladder had only 7 rungs, so it's the stricter "one rung on each level" that calls for this, more than rule 4.
3. **A new growth frees indexes of the dead that rule 11 would let it keep.** Load a million keys, remove 131,072, count them by a subtracting query, remove 65,536 more, and count again. Set the growth to 4 and straight back to 2. The next count builds 65,536 entries again, and charges them to the indexes of the dead. The rung had 2 such indexes, where rule 11 allows 10, and the ticket says that the ladder "keeps the indexes that it has wherever it can".
4. **"As few entries as it can" only weighs merging neighbors,** as NOTES.md says. Put 224 keys one at a time, for rungs of 128, 64 and 32, and set the buffer size to 75. It builds 192 entries, where merging the first and the last would build 160.

## 2027-01-09, second review, at 7464992
**Two bugs, both met through `change_settings`.** Neither loses a key or gives a query a wrong answer. This was tried from programs that import the package, where the first review hadn't looked:
- Releases of importers that have claims of their own, with values of Text, bytes, records, unique types and files, and one under `must only panic explicitly`.
- 2 million random steps, with batches, purges of the oldest keys and new settings. They were checked for wasted builds, against a twin that never subtracts, and against a search of every way to fit new settings. JavaScript and Wasm builds gave the same answers as a native one on 40,000 of them.
- Eight tasks sharing a ladder, a constant ladder and a frozen one. Values with a `cleanup`, each of which ran once, when its entry was dropped.
- The time of calls whose arguments borrow from the ladder, of a `build` with a large bound argument, and of keys that differ only in their high bits. The demo's k-d tree, with many ties and at the map's corners.

### Bugs
1. **A program that calls `change_settings` can't be released if its values have a `cleanup` and a claim.** Add the package to a new tool, as test/importer.sh does, and run `stet release` on this:

   ```stet
   import me/ladder { Entry, Ladder, Settings }

   unique type Handle { id: Int } cleanup close(id)
     claim @id > 0

   fn close(id: Int) { Log.line("closed {id}") }
   type Handles = Ladder<Int, Handle, Int>

   fn build(entries: [Entry<Int, Handle>]) -> Int { entries.size }

   fn tune(edit handles: Handles, settings: Settings) { handles.change_settings(settings) }

   fn main() {
     var handles = Handles.new(build)
     handles.put(1, Handle { id: 1 })
     tune(edit handles, Settings { buffer_size: 1 })
   }
   ```

   It should be released. The claim is true, and the ticket says that the call "works for any values, including those that can't be copied". But the release fails with "3 claims aren't proved". Two are the package's own, at src/rebuilding.stet:427 and 432, where an importer can't add a step. With `compact` in place of `change_settings`, it's released.

   It also fails if the only claim is `claim handles.size() == (old handles).size()` on `tune`, even with `--fresh`, and so does that version with `io.File` as its values. That version is released if Handle has no `cleanup`, and so is a program with no claim at all.

2. **A lower dead limit rebuilds a large rung that has nothing dead and needn't be merged.** With a dead limit of 100, load 1,000,000 keys by one `put_all`, and 400,000 more by another. Remove all but 10 of the first million, and change to the default settings.

   It should build 10 entries, and leave rungs of 400,000 and 10, which are on different levels. README.md says that it "builds as few entries as it can by rebuilding rungs alone or with their neighbors, and every other rung keeps its index". NOTES.md says that a rung that's rebuilt for its dead "doesn't take in the smaller ones unless it has to". It built 400,010, and left one rung. With a limit of 90 and 200,000 keys left, it built 600,000 where 200,000 would do. For a small test, load 300 and 128, and leave 10 of the 300: it builds 138.

   This isn't the first review's gap 4, since the cheaper way merges nothing. In the random steps, 921 of 49,626 calls that built something, with a buffer that wasn't full, had a cheaper way that merges only neighbors.

### For the owner to decide
5. **A dead limit of 0 doesn't suit a few busy keys while the ladder is growing,** though README.md says that it suits "the same few again and again". With the demo's k-d tree, put a million new keys, and after each one replace one of 30 busy keys in turn. That builds 270 million entries in 23 s, and with 100 busy keys 806 million in 71 s. With a limit of 25, each takes about 1 s, as do the 30 with a limit of 0 if their changes all come after the new keys. Rule 8 allows these builds. Should README.md warn of it?
6. **Taking the minimum again and again is quadratic.** README.md sends a minimum to `query`, with a check of the view. Load a million random values with a sorted index, and find and remove the smallest until none is left. That takes 39 s, where 250,000 take 2 s, since each query passes over the dead at the front. With a dead limit of 1 it takes 4.6 s, but the report makes that look 25 times worse, as it only counts builds. README.md says just that a higher limit leaves more dead to pass over. Is that enough?
