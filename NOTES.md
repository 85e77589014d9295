# Notes

## Open questions about the spec
- **What is "each setting" in the report?** Here it means each of the three settings of one ladder, so every build is charged to the setting that called for it. To compare two choices of settings, run the same changes through two ladders.
- **How is the buffer searched?** The spec's three functions only know how to search an index. So `query` builds a small index of the buffer, and keeps it until the buffer changes. That's why `query` edits the ladder. `visit` only reads it, and takes a function that scans the buffer.

## Rules that must always hold
1. A query sees each of my keys exactly once, with the value that I put last.
2. A query never sees an entry that I removed or replaced as live.
3. Putting or removing one key, and any rebuilding that follows, changes no other key.
4. The number of rungs stays logarithmic in the number of stored entries.
5. When a call returns, no rung has a larger share of dead entries than my limit.
6. An index is only ever searched beside the very entries that it was built from.
7. The report counts every build, once.
