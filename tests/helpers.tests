// The kinds of ladder that several test files use, and ways to fill them and check them.
import ladder { Cost, Costs, Entry, Ladder, Settings }
import random

// Levels begin at 8, 16 and 32 entries.
pub const usual = Settings { buffer_size: 4, growth: 2, max_dead_percent: 25 }

pub fn random_settings(edit rng: random.Rng) -> Settings {
  Settings {
    buffer_size: 1 + rng.below(8),
    growth: 2 + rng.below(4),
    max_dead_percent: [0, 10, 25, 50, 90, 100][rng.below(6)],
  }
}

// The index is a copy of the entries, so that a test can see what it was built from.
pub type Copies<T> = Ladder<T, T, List<Entry<T, T>>>

pub fn copy_entries<T: Copy + Owned>(entries: [Entry<T, T>]) -> List<Entry<T, T>> { copy entries }

// The index is the values that it was built from. If no value is put twice, no two are alike.
pub type Values = Ladder<Int, Int, List<Int>>

pub fn values(entries: [Entry<Int, Int>]) -> List<Int> { entries.map(entry => entry.value) }

pub fn rung_indexes(ladder: Values) -> List<List<Int>> {
  var indexes = List<List<Int>>()
  ladder.visit(edit indexes, (edit found, index, _) => found.push(index), (edit _, _) => {})
  indexes
}

// The index is the number of entries, which costs nothing to build.
pub type Counts<V> = Ladder<Int, V, Size>

pub fn count_entries<V>(entries: [Entry<Int, V>]) -> Size { entries.size }

// A value that can't be copied.
pub unique type Voucher { pub cents: Int }

// The index is the sum of the values, so it has no way to pass over a dead one.
pub type Sums = Ladder<Int, Int, Int>

pub fn add_up(entries: [Entry<Int, Int>]) -> Int { entries.sum(entry => entry.value) }

pub fn sum(edit ladder: Sums) -> Int {
  ladder.subtracting_query(0, (total, _) => total, (a, b) => a + b, (a, b) => a - b)
}

// Puts the keys from first to last in one call, each with itself as its value.
pub fn load(edit ladder: Sums, first: Int, last: Int) {
  ladder.put_all(List.filled_by(last - first + 1, n => (first + n, first + n)))
}

// A ladder with a rung for each range of keys.
pub fn loaded(ranges: [(Int, Int)], settings: Settings = usual) -> Sums {
  var ladder = Sums.new(add_up, settings)
  for (first, last) in ranges {
    expect_builds(
      edit ladder,
      Builds { bulk: [last - first + 1] },
      (edit it) => load(edit it, first, last),
    )
  }

  ladder
}

pub fn put_each(edit ladder: Sums, first: Int, last: Int) {
  for key in first..=last { ladder.put(key, key) }
}

pub fn remove_each(edit ladder: Sums, first: Int, last: Int) {
  for key in first..=last { ladder.remove(key) }
}

// An ordinary query, for a test that only cares what it builds.
pub fn query<Index: Owned>(edit ladder: Ladder<Int, Int, Index>) {
  _ = ladder.query(0, (_, _) => 0, max)
}

// The rungs' sizes, and the buffer's.
pub fn shape(ladder: Sums) -> (List<Size>, Size) {
  report = ladder.report()
  (report.rungs.map(rung => rung.size), report.buffered)
}

// The sizes of the builds that are charged to each row of the report.
pub data Builds {
  buffer_size: List<Int> = [],
  growth: List<Int> = [],
  max_dead_percent: List<Int> = [],
  bulk: List<Int> = [],
  dead_indexes: List<Int> = [],
}

// Expects `step` to add just these builds to the report.
pub fn expect_builds<Index: Owned>(
  edit ladder: Ladder<Int, Int, Index>,
  builds: Builds,
  step: fn(edit Ladder<Int, Int, Index>),
) {
  before = ladder.report().costs
  step(edit ladder)
  expect ladder.report().costs == Costs {
    buffer_size: with_builds(before.buffer_size, builds.buffer_size),
    growth: with_builds(before.growth, builds.growth),
    max_dead_percent: with_builds(before.max_dead_percent, builds.max_dead_percent),
    bulk: with_builds(before.bulk, builds.bulk),
    dead_indexes: with_builds(before.dead_indexes, builds.dead_indexes),
  }
}

fn with_builds(cost: Cost, sizes: [Int]) -> Cost {
  Cost {
    builds: cost.builds + sizes.size,
    entries: cost.entries + sizes.sum(),
    largest: max(cost.largest, sizes.max() else 0),
  }
}
