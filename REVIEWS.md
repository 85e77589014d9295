# Reviews

## 2027-01-09, at 3737974
**No bug found.** All of this was tried from built programs that import the package:
- 4.5 million random steps against a Map, with keys and values of Text. They mixed every call, copies of the ladder, failing queries, and new settings that included a buffer of 1, limits of 0 and 100, and the largest Int. The answers, the rungs' levels, the dead limit and the report's counts of keys and changes were all right.
- Other types: optional keys, values and indexes, records, tuples and lists as keys, empty records, ladders as values, and values, indexes and answers that can't be copied. Two importers proved claims of their own, one with records as keys and one with floats as values.
- Eight patterns of change on half a million keys, each with 16 settings: random keys, a sliding window, draining, a stack, recent keys, a few busy keys (after a load, and after single puts), and a count after each change. Only those that README.md warns of, with a dead limit of 0, were slow.

### For the owner to decide
README.md or NOTES.md names each of these gaps, so none counts as a bug. The settings are the defaults unless given.

1. **A float sum can be far out, with no warning.** Put 64 keys with the value 1.0. Set one to 1e18, `compact`, and set it back to 1.0. A subtracting sum gives 1, where the live values add up to 64. With infinity in place of 1e18 it gives NaN. That lasts until the rung is rebuilt, so correcting one bad reading doesn't correct the total. README.md warns of it. Is a warning enough?
2. **Trying a setting can rebuild nearly everything** (the open question in NOTES.md). Put a million keys one at a time, and switch to the settings of the ticket's case 7. That call builds 917,504 entries, and switching back doesn't undo it. Case 7 builds nothing because its keys are loaded by one call. The ladder had only 7 rungs, so it's the stricter "one rung on each level" that calls for this, more than rule 4.
3. **A new growth frees indexes of the dead that rule 11 would let it keep.** Load a million keys, remove 131,072, count them by a subtracting query, remove 65,536 more, and count again. Set the growth to 4 and straight back to 2. The next count builds 65,536 entries again, and charges them to the indexes of the dead. The rung had 2 such indexes, where rule 11 allows 10, and the ticket says that the ladder "keeps the indexes that it has wherever it can".
4. **"As few entries as it can" only weighs merging neighbors,** as NOTES.md says. Put 224 keys one at a time, for rungs of 128, 64 and 32, and set the buffer size to 75. It builds 192 entries, where merging the first and the last would build 160.
