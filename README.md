# ladder
Some indexes, such as a k-d tree, a sorted array or a suffix array, can be built from a list but can't be changed afterward. This package turns one into a *ladder*, a keyed collection that you can add to and remove from. It suits any question whose answer can be put together from the answers for parts of the data.

You supply three functions: one to build the index, one to query it, and one to combine two answers. The ladder keeps several indexes of different sizes, and decides when to rebuild them.

## Start here
Add the package with `stet add PATH/TO/ladder me/ladder`. This program keeps a sorted list of prices up to date:

```stet
import me/ladder { Entry, Ladder, View }

// The index is each price with its entry's position, in order of price.
type ByPrice = List<(Int, Int)>

fn build(entries: [Entry<Text, Int>]) -> ByPrice {
  List.filled_by(entries.size, position => (entries[position].value, position)).sorted()
}

// view.get returns none for an entry that has been removed or replaced.
fn within_budget(index: ByPrice, view: View<Text, Int>, budget: Int) -> List<Text> {
  end = index.partition_point(((price, _)) => price <= budget)
  index[..end].filter_map(((_, position)) => view.get(position)?.key)
}

fn main() {
  var shop = Ladder<Text, Int, ByPrice>.new(build)
  shop.put_all([("tea", 3), ("cake", 5), ("soup", 9), ("pie", 12)])
  shop.put("soup", 4)
  shop.remove("tea")

  names = shop.query([], (index, view) => within_budget(index, view, 6), (a, b) => a + b)
  Console.print(names.sorted().join(", "))  // cake, soup
}
```

**Your query has to check the view before it lets an entry count,** since an index may still hold entries that you have removed or replaced. In a search for the best or the first few, check inside the search, or one of those can crowd out an entry that should count. If your index can't pass over entries, as one that stores totals can't, use a [subtracting query](#counts-sums-and-ranks). If you'll remove the smallest entry again and again, read [the warning about that](#taking-the-minimum-again-and-again).

The program in demo/ does the same for a k-d tree, and compares three choices of settings. Start from demo/fleet.stet, and run it with `stet run demo/main.stet`.

## How it works
- New entries wait in a small *buffer*. When that's full, it's built into an index, called a *rung*.
- Each rung is on a *level*, which goes by how many entries it stores. With the default settings, level 0 is for rungs of under 64 entries, level 1 begins at 64, level 2 at 128, and so on. A ladder has at most one rung on each level, so a new rung is merged with any that it catches up with.
- A *change* is a `put`, a `put_all` or a `remove`. An entry that a change removes or replaces is *dead*, and the others are *live*. A dead entry in a rung stays there, and counts toward its level, until that rung is rebuilt. That happens when its share of dead entries passes the *dead limit*, if not before.
- A query asks each rung, largest first, and then the buffer, and combines their answers in that order.

## Calls
| Call | What it does |
|-|-|
| `Ladder<K, V, Index>.new(build, settings)` | Makes an empty ladder. The settings are optional. |
| `put(key, value)` | Adds a key or replaces its value. Returns true if it's new. |
| `put_all(pairs)` | Does the same for many, and only rebuilds after the last. |
| `remove(key)` | Returns true if the key was there. |
| `get(key)`, `has(key)`, `size()`, `each(action)` | Read it as you would a Map. |
| `query(empty, ask, combine)` | Asks each rung and the buffer, and combines the answers. It edits the ladder, only to keep an index of the buffer until that changes. |
| `subtracting_query(empty, ask, combine, subtract)` | Asks each rung and the buffer, and subtracts the answers for the dead. It edits the ladder, only to keep indexes of the buffer and of the dead. |
| `visit(edit state, search, scan)` | Searches each rung, and scans the buffer's entries. Use it if you can only read the ladder, or to prune by the best answer so far. |
| `compact()` | Puts everything in one rung with nothing dead, and frees spare memory. |
| `change_settings(settings)` | Replaces the settings, and keeps the indexes wherever it can. The current ones are in the field `settings`. |
| `report()` | Returns the rungs' sizes and what rebuilding has cost, as data that you can also print. |

Your `build` is a named function, or a call with `_` such as `build(_, options)`. The list that it's given is never empty, has no key twice, and is in no particular order. It can't fail or use a port, so an index that may not be buildable has to say so in its own type, as an optional does.

A `View` takes positions in the list that its index was built from. It has `is_live(position)`, `get(position)`, `size()`, and `even_if_dead(position)` for an index that reads entries to find its way. A position that the list didn't have panics.

## Settings and their cost
Pass `new` the settings that you want to differ from the defaults, as in `Settings { growth: 8 }`.

| Setting | Default | What it says | A larger value gives |
|-|-|-|-|
| `buffer_size` | 32 | The buffer becomes a rung at this many entries. It's at least 1. | Fewer builds, but more for a query to index or scan |
| `growth` | 2 | Each level of the ladder is this many times as large as the last. It's at least 2. | Fewer rungs to query, but more merging |
| `max_dead_percent` | 25 | This is the dead limit, from 0 to 100. A rung is rebuilt when more than this share of it is dead. | Less rebuilding, but more dead entries to keep and pass over |

Level n begins at buffer_size × growth^n entries, and level 0 also takes anything smaller.

The report charges each build to the setting that called for it, except that `put_all`, `compact` and `change_settings` share a row of their own. It counts the entries passed to `build`, so it's the same on any machine. It leaves out the time that queries take, including what they spend [passing over the dead](#taking-the-minimum-again-and-again). This is from the demo:

```text
4,000 keys after 19,563 changes
rungs: 4,019 (467 dead) + 339 (15 dead) + 64 + 32
buffer: 28
cause                builds  entries  largest  per change
buffer_size 32          251    8,023       32        0.41
growth 2                272   48,536    4,096        2.48
max_dead_percent 25      10   42,596    4,767        2.18
put_all and compact       0        0        0        0.00
total                   533   99,155    4,767        5.07
```

Changes are cheap on average, but now and then one of them rebuilds everything, as `largest` shows.

The program bench/main.stet times a million entries (`stet build bench/main.stet -o tmp/bench && tmp/bench`). On one machine, a put took about 0.2 µs of the ladder's own time, and 1.1 µs with the demo's k-d tree. Finding the nearest point took about 5 µs by `query` and 3 µs by `visit`, where a scan took 1,200 µs.

### A dead limit of 0
**With `max_dead_percent` at 0, removing or replacing a key costs a build of the rung that held it.** That rung is rebuilt by itself, and only merged if it would no longer be on a higher level than the next. The other rungs and the buffer keep their indexes. Totals don't need this limit, since a subtracting query answers them.
- It suits data where the keys that change are recent ones, since those are usually in the buffer or a small rung. Putting 100,000 orders, and canceling one in ten soon after, builds 3.6 million entries. With no other change in between, replacing one key 1,000 times among 100,000 builds 99,999, once.
- **It doesn't suit a few busy keys while the ladder grows. Use the default limit of 25 for that.** New keys fill the buffer, each merge carries the busy keys into a larger rung, and then each of them rebuilds it. Putting a million new keys, and replacing one of 100 busy keys in turn after each, builds 806 million entries with a limit of 0, and 12 million with 25.
- It doesn't suit dropping the oldest keys, or changing keys at random. Most keys are in the largest rungs, so each such change rebuilds much of the ladder. The keys of a large `put_all`, and those from before a `compact`, count as old. Replacing many keys by one `put_all` rebuilds each rung that it hits just once.
- A `put` may do two builds, one for the key's old rung and one for a full buffer, and a `put_all` may do several. With any other limit, a change does at most one.

## Counts, sums and ranks
A sorted array counts without looking at each entry, so it can't pass over the dead. But counts, sums and histograms can be subtracted. `subtracting_query` indexes each rung's dead entries too, with your usual `build`, and takes their answers away. It works on any ladder whose values can be copied. This program keeps a leaderboard:

```stet
import me/ladder { Entry, Ladder }

// The index is the scores, in order.
type Leaderboard = Ladder<Text, Int, List<Int>>

fn build(entries: [Entry<Text, Int>]) -> List<Int> { entries.map(entry => entry.value).sorted() }

// A score's rank is one more than the number of higher scores.
fn rank(edit board: Leaderboard, score: Int) -> Int {
  higher = board.subtracting_query(
    0,
    (scores, _) => scores.size - scores.partition_point(other => other <= score),
    (a, b) => a + b,
    (a, b) => a - b,
  )

  higher + 1
}

fn main() {
  var board = Leaderboard.new(build)
  board.put_all(List.filled_by(100, n => ("player {n}", n * 10)))
  board.remove("player 99")
  board.put("player 98", 5)
  board.put("Ada", 965)

  Console.print("Ada is number {rank(edit board, 965)} of {board.size()}")  // Ada is number 2 of 100
}
```

Your asking function gets an index, and the list of entries that it was built from. It counts them all, and isn't told which are dead. The answers for a rung's dead are subtracted from that rung's own answer, and what's left is combined into `empty`, largest rung first and the buffer last. So a count never dips below zero on the way. A rung with nothing live isn't asked.

- **A minimum can't be subtracted,** and nor can a maximum or a nearest point. Use `query` and check the view, but beware that [taking the minimum again and again](#taking-the-minimum-again-and-again) that way is quadratic. If the index can neither pass over entries nor be subtracted, set `max_dead_percent` to 0, which suits data whose old keys seldom change.
- **Floating-point sums may be far out.** Until its rung is rebuilt, a huge value that has died can wipe out the small ones beside it, and an infinite one makes the sum NaN. Add up whole numbers, such as cents, if you need an exact total.
- **An answer includes the dead until they're subtracted,** so its type needs room for them.

With a million scores, a change and a rank took about 2.0 µs on one machine, where a change and a plain search took 1.3 µs. Each change added about 9 entries to the builds for the dead. To measure it, run `stet build test/leaderboard.stet -o tmp/leaderboard && tmp/leaderboard`.

Indexes of the dead are only built by this query, and are kept, so asking again with no change builds nothing. They merge as rungs do, with at most one on each level, though their level n begins at growth^n entries. They hold a copy of each dead entry, and are freed when their rung is rebuilt or goes, or when a [new `growth`](#changing-the-settings) leaves them no level. The report charges them to `costs.dead_indexes`, and prints that as "indexes of the dead" once it has a build. The buffer's index is shared with `query`, and charged in the same way. Changes build and charge the same whether or not you use this query.

## Changing the settings
`change_settings` gives new settings to a ladder that's in use, even if its values can't be copied. It replaces all three, so start from `ladder.settings` to keep the others. **The report's counts run on from where they were,** and the call isn't counted as a change. To see what new settings cost, take the difference of two reports:

```stet
import me/ladder { Entry, Ladder, Settings }

fn build(entries: [Entry<Int, Int>]) -> List<Int> { entries.map(entry => entry.value).sorted() }

fn main() {
  var scores = Ladder<Int, Int, List<Int>>.new(build)
  scores.put_all(List.filled_by(1000, player => (player, 0)))
  scores.change_settings(Settings { ..scores.settings, max_dead_percent: 50 })

  before = scores.report()
  for player in 0..400 { scores.put(player, 1) }
  after = scores.report()

  entries = after.costs.total().entries - before.costs.total().entries
  Console.print("{entries} entries for {after.changes - before.changes} changes")  // 896 entries for 400 changes
}
```

The printed report labels each row with the setting's current value, but its numbers cover the ladder's whole life.

The ladder fits the new settings by the time the call returns. If it already does, nothing is built, and the call only looks at each rung and its indexes of the dead. With a million keys in one rung, 10,000 switches there and back took under a millisecond. Otherwise:
- **A buffer that's full by the new size** becomes a rung, and merges as a full buffer always does.
- **A rung that's past a lower dead limit** is rebuilt.
- **Rungs that a new `growth` or `buffer_size` puts on one level** are merged, or shed their dead, until each has its own. Changing back doesn't split them.

For those last two, it finds the fewest entries that it can build by rebuilding rungs alone or with their neighbors. It does that for two orders: the rungs as they stand, and the rungs by their live entries, most first, with ties as they stand. A full buffer, with what it takes in, counts as one rung. It takes the second order if that builds fewer entries, so a rung that shrinks may come after rungs that used to follow it. **It doesn't look for a way that's cheaper than both,** though there may be one.

A rung that isn't rebuilt keeps its index, even if it moves, and rungs are still asked and reported largest first. At worst the call builds each key once, as `compact` does. It's all charged to `costs.bulk`, the row printed as "put_all and compact".

If a new `growth` puts two of a rung's indexes of the dead on one level, the smaller one and those after it are freed, and the next subtracting query indexes their entries again.

## Taking the minimum again and again
**Finding and removing the smallest until none is left takes quadratic time.** The dead gather at the front of a sorted index, and each search passes over them all. On one machine, a million random values took 40 s, where 250,000 took 2 s. The same goes for the largest. There are two remedies:
- **Start each search at the last minimum,** as the program below does. The million then took under a second. If you put something smaller in between, move the start back to it, or it will be missed.
- **Set `max_dead_percent` to 1,** which leaves fewer dead to pass over. The million then took 5 s, though that still grows quadratically.

**The report counts only builds, and not the time spent passing over the dead.** So it makes that limit of 1 look 25 times worse than the default, when it's 8 times faster.

```stet
import me/ladder { Entry, Ladder, View }

// A job is its due time and its id. No two are equal, so a search can also skip the dead that tie.
type Job = (Int, Int)

// The index is each job with its entry's position, in order.
type ByTime = List<(Job, Int)>

fn build(entries: [Entry<Int, Int>]) -> ByTime {
  List.filled_by(entries.size, at => ((entries[at].value, entries[at].key), at)).sorted()
}

// The first live job from `start` on, if there is one.
fn first_from(index: ByTime, view: View<Int, Int>, start: Job) -> List<Job> {
  skipped = index.partition_point(((job, _)) => job < start)
  (job, _) = index[skipped..].first_where(((_, at)) => view.is_live(at)) else return []
  [job]
}

fn main() {
  var jobs = Ladder<Int, Int, ByTime>.new(build), done = List<Int>()
  jobs.put_all(List.filled_by(100, id => (id, id % 10)))

  var start = (Int.min_value(), Int.min_value())
  loop {
    firsts = jobs.query([], (index, view) => first_from(index, view, start), (a, b) => a + b)
    start = firsts.min() else break
    jobs.remove(start.1)
    done.push(start.1)
  }

  Console.print("{done.size} jobs, beginning with {done[..3]}")  // 100 jobs, beginning with [0, 10, 20]
}
```

## What's proved
**It's proved that a ladder never loses a key, and never shows a query a stale entry as live.** Each key is seen exactly once, with its newest value, whatever the settings. It's also proved that the number of rungs is logarithmic, that no rung is left past the dead limit, and that the report counts every build once.

**Speed and memory are only tested.** So are the order in which rungs are asked, the report's printed form, and that `change_settings` picks the cheapest of the ways that it weighs.

**Nothing checks that your own query uses its view,** and the package isn't proved free of panics.

The rest of this page says exactly what's covered.

### The limits of the proofs
The proofs hold for any settings, and are about calls that return. A setting's range and a position that you pass to a view are checked at run time, and a bad one panics. The package's own positions and counters are checked at run time too.

The proofs are checked for keys and values of Int, with stand-ins for your functions: a `build` that copies its list, a `combine` that joins lists, and a subtracting query that counts any one entry. Other types and functions run the same code. The claims in ladder.stet are also checked for values that have a cleanup, apart from those on `subtracting_query`, which can't take such values. The laws in proved.stet, about what your own functions see, aren't checked for those values.

### Proved
**Your keys and answers**
- `get` returns the value that was put last, or none after a removal. A change alters no other key, and `compact` and `change_settings` alter none, whatever they rebuild.
- `query` and `visit` show you each key live exactly once, with its newest value, and show nothing else as live.
- `query` starts from `empty`, and combines each of your answers once, in the order that it asked for them.
- What `subtracting_query` adds, less what it subtracts, is each key exactly once, with its newest value, and nothing else. It never subtracts an entry from an answer that doesn't have it. Your total is only exact if your subtraction is, and one of floats may not be.
- Each index that you're handed is what `build` returned for the very entries that come with it, at the same positions.

**The ladder's shape, between calls**
- The number of rungs is logarithmic. If there are r of them, and r > 1, the first alone stores at least buffer_size × growth^(r − 1) entries.
- No rung is past the dead limit, and the buffer has fewer than `buffer_size` entries.
- A rung with d dead entries has at most 1 + log d indexes of them, with `growth` as the base.

**When `build` runs**
- It's never given an empty list, or one that has a key twice.
- `new`, and the calls that only read a ladder, never run it.
- `subtracting_query` and `change_settings` run it at most once more than there were rungs. Repeating a subtracting query, with nothing in between, doesn't run it at all.
- Any other call runs it at most once, except that with a dead limit of 0 a `put` may run it twice, and a `put_all` more.

**What a change leaves alone.** These three are proved of the code that rebuilds after a change. That a change rebuilds in no other way is only tested.
- Nothing is rebuilt until the buffer is full or a rung is past the dead limit.
- A rung keeps its index, and its indexes of the dead, unless it or a larger rung is past the dead limit, or the live entries in the smaller rungs and the buffer add up to its level.
- With a dead limit of 0, a buffer that isn't full keeps its index. So does a rung with nothing dead, unless a larger rung has shrunk to its level or below, or those live entries add up to its level.

**The report**
- It counts each run of `build` once, with the number of entries that it was given, and counts nothing else as a build. Its totals add up.
- It counts each key that's put or removed as a change, and has each rung's true size and number of dead.
- It charges each build to the right row:

| A build by | Is charged to |
|-|-|
| `put_all`, `compact` or `change_settings` | "put_all and compact" |
| `query` | `buffer_size` |
| `subtracting_query` | "indexes of the dead", except that one build may go to `buffer_size` |
| A `put` or a `remove` that takes a rung past the dead limit | `max_dead_percent` |
| Any other `put` or `remove` | `buffer_size` if it adds a rung, or else `growth` |

With a dead limit of 0, a `put` that replaces an entry in a rung charges `max_dead_percent` for just one build, or for none if that was the rung's only entry. Any other build in that call needs a full buffer, and is charged as if nothing had died.

**`change_settings`**
- Afterward the ladder has the new settings, and the limits on its shape go by them.
- It isn't counted as a change, builds no more entries than are live, and does nothing if the settings are the same.
- It empties a buffer that's full by the new size. Any other buffer is left alone, with its index.
- If the buffer isn't full, no rung is past the new dead limit and each has its own level, it builds nothing and every rung keeps its index. If the growth is the same too, they keep their indexes of the dead.

### Only tested
Most of the tests compare a ladder with a Map, and its report with a slow model of when to rebuild, as it grows, churns and shrinks, and as its settings change. The rules below are tested, and not proved.

**Queries**
- `each` lists every key once, rungs are asked largest first, and a failure of your own function ends the call and reaches you.
- A query keeps the buffer's index until the buffer changes. A subtracting query shares that index, and charges it in the same way.
- A subtracting query skips a rung with nothing live, and makes its calls in the order given above. It indexes no entry twice in a call, throws no index away, and doesn't alter what a change builds or charges.

**Builds**
- With a dead limit of 0, no call gives an entry to `build` twice or throws away an index that it built, and every merge was needed.
- When `change_settings` has to build, it picks the cheapest way that merges only neighbors in either of its two orders. It indexes no entry twice, keeps the other indexes, and merges a full buffer as usual. A new growth frees just the indexes of the dead that are described above.
- The report has the right settings, counts of keys and buffered entries, and printed form.

**Speed and memory**
- Rebuilding is cheap on average. That's tried with a `growth` of 2 and dead limits of 20 and 25, and with the cases under [A dead limit of 0](#a-dead-limit-of-0).
- Keeping up the indexes of the dead is cheap on average. That's tried with a `growth` of 2, 4 and 16, and test/leaderboard.stet checks that a change and a rank take under ten times as long as a change and a plain search.
- With a million keys, 10,000 switches of settings take under a second, which test/switching.stet checks.
- `compact` frees spare memory, and a rebuild frees dead values and their copies, which test/memory.stet measures in a built program. A value's cleanup runs once, when its entry is dropped.

**Programs that use the package**
- Keys and values may own memory, as Text does.
- The demo works, and so do the four programs above, which test/readme.sh runs from a new project.
- A program with claims of its own can be proved, which test/importer.sh tries, and released. The script slow/releases.sh releases three, with handles or open files as values.
