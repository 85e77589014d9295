# ladder
Turns an index that can only be built once, such as a k-d tree, a sorted array or a suffix array, into a keyed collection that you can add to and remove from. You supply three functions: one to build the index, one to query it, and one to combine two answers.

A ladder keeps new entries in a small buffer, and the rest in ever larger indexes, its *rungs*, which it merges as they fill. An entry that you remove or replace is *dead*: it stays in its rung, hidden, until that's rebuilt. This suits any question whose answer can be put together from the answers for parts of the data.

## Start here
Add the package with `stet add PATH/TO/ladder me/ladder`. This program keeps a sorted list of prices up to date:

```stet
import me/ladder { Entry, Ladder, View }

// The index is each price with its entry's position, in order of price.
type ByPrice = List<(Int, Int)>

fn build(entries: [Entry<Text, Int>]) -> ByPrice {
  List.filled_by(entries.size, position => (entries[position].value, position)).sorted()
}

// view.get returns none for an entry that has been removed or replaced.
fn within_budget(index: ByPrice, view: View<Text, Int>, budget: Int) -> List<Text> {
  end = index.partition_point(((price, _)) => price <= budget)
  index[..end].filter_map(((_, position)) => view.get(position)?.key)
}

fn main() {
  var shop = Ladder<Text, Int, ByPrice>.new(build)
  shop.put_all([("tea", 3), ("cake", 5), ("soup", 9), ("pie", 12)])
  shop.put("soup", 4)
  shop.remove("tea")

  names = shop.query([], (index, view) => within_budget(index, view, 6), (a, b) => a + b)
  Console.print(names.sorted().join(", "))  // cake, soup
}
```

**Your query has to check the view before it lets an entry count.** In a search for the best or the first few, check inside the search, or a dead entry can crowd out a live one. If your index can't pass over entries, as one that stores totals can't, set `max_dead_percent` to 0. Each removal or replacement then rebuilds the rung that held the key, so that suits data whose old keys seldom change.

demo/ does the same for a k-d tree, and compares three choices of settings. Start from demo/fleet.stet, and run it with `stet run demo/main.stet`.

## Calls
| Call | What it does |
|-|-|
| `Ladder<K, V, Index>.new(build, settings)` | Makes an empty ladder. `build` is a named function, or a call with `_` such as `build(_, options)`. The settings are optional. |
| `put(key, value)` | Adds a key or replaces its value. Returns true if it's new. |
| `put_all(pairs)` | Does the same for many, and only rebuilds after the last. |
| `remove(key)` | Returns true if the key was there. |
| `get(key)`, `has(key)`, `size()`, `each(action)` | Read it as you would a Map. |
| `query(empty, ask, combine)` | Asks each rung and the buffer, and combines the answers. It edits the ladder, only to keep an index of the buffer. |
| `visit(edit state, search, scan)` | Searches each rung, and scans the buffer's entries. Use it if you can only read the ladder, or to prune by the best answer so far. |
| `compact()` | Puts everything in one rung with nothing dead, and frees spare memory. |
| `report()` | Returns the rungs' sizes and what rebuilding has cost, as data that you can also print. |

A `View` takes positions in the list that its index was built from. It has `is_live(position)`, `get(position)`, `size()`, and `even_if_dead(position)` for an index that reads entries to find its way.

## Settings and their cost
Pass them as in `Settings { growth: 8 }`.

| Setting | Default | What it says | A larger value gives |
|-|-|-|-|
| `buffer_size` | 32 | The buffer becomes a rung at this many entries. At least 1. | Fewer builds, but more for a query to index or scan |
| `growth` | 2 | Each level of the ladder is this many times as large as the last. At least 2. | Fewer rungs to query, but more merging |
| `max_dead_percent` | 25 | A rung is rebuilt when more than this share of it is dead. From 0 to 100. | Less rebuilding, but more dead entries to keep and pass over |

The report charges each build to the setting that called for it. It counts the entries passed to `build`, so it's the same on any machine. This is from the demo:

```text
4,000 keys after 19,563 changes
rungs: 4,019 (467 dead) + 339 (15 dead) + 64 + 32
buffer: 28
cause                builds  entries  largest  per change
buffer_size 32          251    8,023       32        0.41
growth 2                272   48,536    4,096        2.48
max_dead_percent 25      10   42,596    4,767        2.18
put_all and compact       0        0        0        0.00
total                   533   99,155    4,767        5.07
```

Changes are cheap on average, but now and then one of them rebuilds everything, as `largest` shows.

**With `max_dead_percent` at 0, removing or replacing a key costs a build of the rung that held it.** That rung is rebuilt by itself, and only merged if it would no longer be on a higher level than the next. The other rungs and the buffer keep their indexes.
- It suits data where the keys that change are recent ones, or the same few again and again, since those are usually in the buffer or a small rung. Replacing one key 1,000 times among 100,000 builds 99,999 entries, once. Putting 100,000 orders, and canceling one in ten soon after, builds 3.6 million.
- It doesn't suit dropping the oldest keys, or changing keys at random. Most keys are in the largest rungs, so each such change rebuilds much of the ladder. The keys of a large `put_all`, and those from before a `compact`, count as old. Replacing many keys by one `put_all` rebuilds each rung that it hits just once.
- A `put` may do two builds, one for the key's old rung and one for a full buffer, and a `put_all` may do several. With any other limit, a call does at most one.

bench/main.stet times a million entries (`stet build bench/main.stet -o tmp/bench && tmp/bench`). On one machine, a put took about 0.2 µs of the ladder's own time, and 1.1 µs with the demo's k-d tree. Finding the nearest point took about 5 µs by `query` and 3 µs by `visit`, where a scan took 1,200 µs.

## What's proved
- `get` returns the value that was put last, or none after a removal. No `put`, `put_all`, `remove` or `compact` changes any other key, whatever it rebuilds.
- Between them, the views and buffered entries that `query` or `visit` shows you have each key live exactly once, with its newest value, and no other key live.
- `query` starts from `empty`, and combines each of your answers into its result once, in the order that it asked for them.
- The number of rungs is logarithmic. If there are r of them, and r > 1, the first alone stores at least buffer_size × growth^(r − 1) entries.
- Between calls, no rung has more than `max_dead_percent` of its entries dead, and the buffer has fewer than `buffer_size` entries.
- Each index that `query` or `visit` hands you is what `build` returned for the very entries in the view that comes with it, at the same positions.
- A call runs `build` at most once, except that with a dead limit of 0 a `put` may run it twice, and a `put_all` more. No call runs it on an empty list or one that has a key twice. `new`, and the calls that only read a ladder, never run it.
- The report counts each run of `build` once, with the number of entries that it was given, and counts nothing else. Its totals add up, it counts each change, and it has each rung's true size and number of dead.
- The right setting pays. `put_all` and `compact` charge their own row, and `query` charges `buffer_size`. A `put` or a `remove` charges `max_dead_percent` if it takes a rung past that limit, or else `buffer_size` if it adds a rung, or else `growth`. With a limit of 0, a `put` that replaces an entry in a rung charges `max_dead_percent` for one build, unless that rung had no other entry. Any other build needs a full buffer, and is charged as if nothing had died.
- The step that rebuilds after a change does nothing until the buffer is full or a rung has too many dead. It leaves a rung alone, unless that rung or a larger one has too many dead, or the live entries after it have reached its level. That a change rebuilds only by this step is tested.
- With a dead limit of 0, that step leaves a buffer that isn't full alone, with its index. A rung with nothing dead keeps its index too, unless a larger rung has shrunk to its level or below, or the live entries after it have reached that level.

The proofs are about calls that return, and hold for any settings. They're checked for keys and values of Int, and an index that's a list of entries. Those that watch `build`, or compare an index with its view, use a `build` that copies its list, and the one about combining joins lists. Other types and functions run the same code.

These are only tested:
- `each`, that rungs are asked largest first, and that a failure of your own function ends the call and reaches you.
- That with a dead limit of 0 no call gives an entry to `build` twice or throws away an index that it built, and that every merge was needed.
- That a query keeps the buffer's index until the buffer changes, and that rebuilding is cheap on average, which is tried with a `growth` of 2 and dead limits of 20 and 25, and with 0 for the two examples above.
- The rest of the report: its settings, its counts of keys and buffered entries, and its printed form.
- That `compact` frees spare memory, and that a rebuild frees dead values. test/memory.stet measures those in a built program.
- Keys and values that own memory, as Text does.
- The demo, and the example above, which test/readme.sh runs from a new project.

Most of the tests compare a ladder with a Map, and its report with a slow model of the schedule, as it grows, churns and shrinks.

A setting's range and a position that you pass to a view are checked at run time, and a bad one panics. The package isn't proved free of other panics, so its own positions and counters are checked at run time too. Nothing checks that your own query uses its view.
