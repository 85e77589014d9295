# Notes

## Open questions about the spec
None.

## Rules that must always hold
1. An ordinary query sees each of my keys exactly once, with the value that I put last, and sees no other entry as live.
2. What a subtracting query adds, less what it subtracts, is each of my keys exactly once, with its newest value. It never subtracts an entry that it hasn't added.
3. A call changes only the keys that I put or remove in it, whatever it rebuilds. So changing the settings changes no key and no value.
4. When any call returns, even one that changes the settings, no rung is past my dead limit and each is on a higher level than the next. So the number of rungs stays logarithmic in the number of stored entries.
5. A rung with d dead entries has at most 1 + log d indexes of them, with the growth as the base.
6. An index is only ever searched beside the very entries that it was built from.
7. The report counts every build, once.
8. No call indexes the same entry twice, or builds an index that it then throws away.
9. With a dead limit of 0, changing a key rebuilds only the rung that held it, and what has to be merged for a full buffer or to keep one rung on each level.
10. Only a subtracting query builds or shows an index of the dead. Using it never alters what a change builds or charges.
11. A program can be released with no proof steps for the package, whatever its values, even if they have a cleanup.

## Other rules that a user would notice
- A change does all of its builds before it returns. Nothing is rebuilt in the background.
- Putting a key's current value again still counts as replacing it. Removing a key that isn't there isn't a change.
- `put` and `remove` don't return the old value, and `get` can't edit one, since an index may still read it. A dead value is freed when its rung is rebuilt, or at once if it was in the buffer.
- With a dead limit of 100, only merges, `compact` and `change_settings` drop a rung's dead entries.
- With a dead limit above 0, a change that rebuilds a rung for its dead also merges in the smaller rungs and the buffer, and a larger rung too if the result reaches its level, but no other.
- With a dead limit of 0, a rung that has nothing live just goes, with no build. If the put that emptied it also fills the buffer, the buffer's build is charged to `growth` if it would have been merged with that rung.
- With a dead limit of 0, a change's merges are worked out from the buffer and the smallest rung upward. With levels that begin at 8 and 16, take rungs of 8 and 4, and a put that shrinks the first to 7 and fills a buffer of 4. That's one build of 15, and not builds of 11 and 4. It's all charged to `max_dead_percent`, though it takes in a full buffer.
- A query of a ladder with no keys returns `empty` without asking anything, even if the ladder still has dead entries.
- A subtracting query does all of its builds before it asks anything, so they're kept and counted even if one of my functions fails. It builds at most one index for each rung, and none for a rung with nothing live. It subtracts a rung's indexes of the dead largest first.
- When `change_settings` weighs the rungs as they stand, a full buffer stands last. Of the ways in one order that build equally few entries, it takes one that leaves the most rungs.
