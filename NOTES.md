# Notes

## Open questions about the spec
None.

## Rules that must always hold
1. An ordinary query sees each of my keys exactly once, with the value that I put last.
2. An ordinary query never sees an entry that I removed or replaced as live.
3. Putting or removing one key, and any rebuilding that follows, changes no other key.
4. The number of rungs stays logarithmic in the number of stored entries.
5. When a call returns, no rung has a larger share of dead entries than my limit.
6. An index is only ever searched beside the very entries that it was built from.
7. The report counts every build, once.
8. With a dead limit of 0, changing a key rebuilds only the rung that held it, and what has to be merged for a full buffer or to keep one rung on each level.
9. No call indexes the same entry twice, or builds an index that it then throws away.
10. What a subtracting query adds, less what it subtracts, is each of my keys exactly once, with its newest value. It never subtracts an entry that it hasn't added.
11. A rung with d dead entries has at most 2 + log d indexes of them, with the growth as the base.
12. Only a subtracting query builds or shows an index of the dead. Using it never alters what a change builds or charges.
13. Changing the settings changes no key and no value.
14. When `change_settings` returns, each rung is on a higher level than the next, and none is past the dead limit, even where that takes a build.
15. A program can be released with no proof steps for the package, whatever its values, even if they have a cleanup.

## Other rules that a user would notice
- A change does all of its builds before it returns. Nothing is rebuilt in the background.
- A rung at exactly the dead limit is left alone. With a limit of 100, only merges, `compact` and `change_settings` drop dead entries.
- With a dead limit above 0, a change that rebuilds a rung for its dead also merges in the smaller rungs and the buffer, and a larger rung too if the result reaches its level, but no other. All of that is charged to `max_dead_percent`.
- With a dead limit of 0, a rung that has nothing live just goes, with no build. One that shrinks to the level of the next smaller one, or below, is built as one with it. In a `put` or a `remove`, that whole build is charged to `max_dead_percent`, even if it takes in a full buffer.
- With a dead limit of 0, a change's merges are worked out from the buffer and the smallest rung upward. With levels that begin at 8 and 16, take rungs of 8 and 4, and a put that shrinks the first to 7 and fills a buffer of 4. That's one build of 15, and not builds of 11 and 4.
- With a dead limit of 0, if a put empties a rung and fills the buffer, the buffer's build is charged as if nothing had died. That's to `growth` if it would have been merged with that rung.
- `build` is never given an empty list or a key twice, and the list is in no particular order.
- `build` can't fail or use a port. An index that may not be buildable has to say so in its own type, as an optional does.
- Putting a key's current value again still counts as replacing it. Removing a key that isn't there isn't a change.
- `put` and `remove` don't return the old value, and `get` can't edit one, since an index may still read it. A dead value is freed when its rung is rebuilt.
- Answers are combined in order, from the largest rung to the buffer. A ladder with no keys returns `empty` without asking anything, even if it still has dead entries.
- A subtracting query takes each index of a rung's dead away from that rung's answer, largest first, and only then combines what's left. It doesn't ask a rung with nothing live, or index its dead.
- A subtracting query does all of its builds before it asks anything, so they're kept and counted even if one of my functions fails. It builds at most one index for each rung, and one for the buffer.
- Indexes of the dead are kept, so asking again with no change, and the same settings, builds nothing. They're freed, with their copies of dead values, when their own rung is rebuilt or goes, and no sooner unless they're merged or a new growth puts two on one level.
- The report is about the three settings of one ladder, and charges every build to the one that called for it. Indexes of the dead have a row of their own, which counts in the total and is only printed once it has a build. Its counts run on through `change_settings`, which isn't counted as a change, and whose builds are all charged to "put_all and compact".
- `query` builds a small index of the buffer, and keeps it until the buffer changes. That's why `query` edits the ladder. A subtracting query shares that index, and charges it in the same way. `visit` only reads it, and takes a function that scans the buffer.
- `change_settings` builds nothing if the buffer isn't full by the new size, no rung is past the new dead limit, and each rung is still on a higher level than the next. Giving it the settings that the ladder has does nothing.
- A buffer that's full by the new size takes in the rungs that a full buffer always does. One that isn't full is left alone, with its index.
- Apart from that, `change_settings` weighs the rungs in two orders: as they stand, and by their live entries, most first, with ties as they stand. A full buffer, with what it takes in, counts as one rung, which stands last. In each order it finds the fewest entries that it can build by rebuilding rungs alone or with their neighbors, and of the ways that tie, one that leaves the most rungs. It only takes the second order if that builds fewer entries. It doesn't look for a way that's cheaper than both.
- If a new growth puts two of a rung's indexes of the dead on one level, the smaller one and those after it are freed. The next subtracting query indexes their entries again, and pays for that as usual.
