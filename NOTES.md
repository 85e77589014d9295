# Notes

## Open questions about the spec
Both are about a dead limit of 0.
- **Which merge comes first, when a rung could be merged on either side?** Here merges are worked out from the buffer and the smallest rung upward. With levels that begin at 8 and 16, take rungs of 8 and 4, and a put that shrinks the first to 7 and fills a buffer of 4. The buffer merges with the 4 as usual, and the 7 has to join them, in one build of 15. Starting from the largest rung would give builds of 11 and 4. That sometimes builds less, but the buffer's build would no longer be the one that it gets when nothing has died.
- **Who pays when a put empties a rung and fills the buffer?** The rung just goes, and the buffer is built by itself. Here that's charged to `growth`, since it would have been merged with that rung if nothing had died. It could be `buffer_size`, since nothing is merged.

## Rules that must always hold
1. A query sees each of my keys exactly once, with the value that I put last.
2. A query never sees an entry that I removed or replaced as live.
3. Putting or removing one key, and any rebuilding that follows, changes no other key.
4. The number of rungs stays logarithmic in the number of stored entries.
5. When a call returns, no rung has a larger share of dead entries than my limit.
6. An index is only ever searched beside the very entries that it was built from.
7. The report counts every build, once.
8. With a dead limit of 0, changing a key rebuilds only the rung that held it, and what has to be merged for a full buffer or to keep one rung on each level.
9. No call indexes the same entry twice, or builds an index that it then throws away.

## Other rules that a user would notice
- A change does all of its builds before it returns. Nothing is rebuilt in the background.
- A rung at exactly the dead limit is left alone. With a limit of 100, only merges and `compact` drop dead entries.
- With a dead limit above 0, rebuilding a rung for its dead also merges in the smaller rungs and the buffer, and a larger rung too if the result reaches its level, but no other. All of that is charged to `max_dead_percent`.
- With a dead limit of 0, a rung that has nothing live just goes, with no build. One that shrinks to the level of the next smaller one, or below, is built as one with it. In a `put` or a `remove`, that whole build is charged to `max_dead_percent`, even if it takes in a full buffer.
- `build` is never given an empty list or a key twice, and the list is in no particular order.
- `build` can't fail or use a port. An index that may not be buildable has to say so in its own type, as an optional does.
- Putting a key's current value again still counts as replacing it. Removing a key that isn't there isn't a change.
- `put` and `remove` don't return the old value, and `get` can't edit one, since an index may still read it. A dead value is freed when its rung is rebuilt.
- Answers are combined in order, from the largest rung to the buffer. A ladder with no keys returns `empty` without asking anything, even if it still has dead entries.
- The report is about the three settings of one ladder, and charges every build to the one that called for it. To compare two choices of settings, run the same changes through two ladders.
- `query` builds a small index of the buffer, and keeps it until the buffer changes. That's why `query` edits the ladder. `visit` only reads it, and takes a function that scans the buffer.
- A ladder's settings are fixed when it's made.
