# Notes

## Open questions about the spec
- **Should rebuilding a rung for its dead take in the smaller rungs and the buffer?** Here it does, so that a call needs at most one build. With a dead limit of 0, that can make every change rebuild everything: moving one of the demo's scooters 1,000 times in a fleet of 100,000 builds 100 million entries, where a limit of 1 or 25 builds none. The alternative is to rebuild that rung alone, which keeps recent keys in small rungs, but a call could then need several builds. Removing an old key at that limit is costly either way.

## Rules that must always hold
1. A query sees each of my keys exactly once, with the value that I put last.
2. A query never sees an entry that I removed or replaced as live.
3. Putting or removing one key, and any rebuilding that follows, changes no other key.
4. The number of rungs stays logarithmic in the number of stored entries.
5. When a call returns, no rung has a larger share of dead entries than my limit.
6. An index is only ever searched beside the very entries that it was built from.
7. The report counts every build, once.

## Other rules that a user would notice
- A change does at most one build, before it returns. Nothing is rebuilt in the background.
- A rung at exactly the dead limit is left alone. With a limit of 100, only merges and `compact` drop dead entries.
- Rebuilding a rung for its dead also merges in the smaller rungs and the buffer, and a larger rung too if the result reaches its level, but no other. All of that is charged to `max_dead_percent`.
- `build` is never given an empty list or a key twice, and the list is in no particular order.
- `build` can't fail or use a port. An index that may not be buildable has to say so in its own type, as an optional does.
- Putting a key's current value again still counts as replacing it. Removing a key that isn't there isn't a change.
- `put` and `remove` don't return the old value, and `get` can't edit one, since an index may still read it. A dead value is freed when its rung is rebuilt.
- Answers are combined in order, from the largest rung to the buffer. A ladder with no keys returns `empty` without asking anything, even if it still has dead entries.
- The report is about the three settings of one ladder, and charges every build to the one that called for it. To compare two choices of settings, run the same changes through two ladders.
- `query` builds a small index of the buffer, and keeps it until the buffer changes. That's why `query` edits the ladder. `visit` only reads it, and takes a function that scans the buffer.
- A ladder's settings are fixed when it's made.
