// Compares a ladder with a Map, through the public calls alone.
import ladder { Entry, Ladder, Settings, View }
import random

// The index is a copy of the entries, so that a test can see what it was built from.
type Copies = Ladder<Int, Int, List<Entry<Int, Int>>>

fn copy_entries(entries: [Entry<Int, Int>]) -> List<Entry<Int, Int>> { copy entries }

// With few keys, steps often name the same one.
type FewKeys = Int where 0 <= it < 12
type Step = put(FewKeys, Int) | remove(FewKeys) | put_all(List<(FewKeys, Int)>) | compact | query

type Pair { ladder: Copies, model: Map<Int, Int> = Map() }

fn Pair.put(edit self, key: Int, value: Int) {
  expect @ladder.put(key, value) == (@model.put(key, value) is none)
}

fn Pair.put_all(edit self, pairs: [(Int, Int)]) {
  @ladder.put_all(pairs)
  for (key, value) in pairs { @model[key] = value }
}

fn Pair.remove(edit self, key: Int) {
  expect @ladder.remove(key) == (@model.swap_remove(key) is not none)
}

// This is a step of its own, so that any number of changes can come between two queries.
fn Pair.query(edit self) {
  seen = @ladder.query([], live_entries, (a, b) => a + b)
  @expect_once_each(seen)
}

fn Pair.check(self, key_count: Size) {
  expect @ladder.size() == @model.size
  for key in 0..key_count {
    expect @ladder.get(key) == @model.get(key) and @ladder.has(key) == @model.has(key)
  }

  var listed = List<Entry<Int, Int>>()
  @ladder.each((key, value) => listed.push(Entry { key, value }))
  @expect_once_each(listed)
  @check_rungs()
}

fn Pair.expect_once_each(self, seen: [Entry<Int, Int>]) {
  expect seen.size == @model.size and Map.of(seen, entry => (entry.key, entry.value)) == @model
}

// Checks the spec's three rules against what a visit is really shown.
fn Pair.check_rungs(self) {
  settings = @ladder.settings
  var seen = List<Entry<Int, Int>>(), buffered = 0, sizes = List<Size>()
  @ladder.visit(
    edit seen,
    (edit found, index, view) => {
      live = live_entries(index, view)
      expect (index.size - live.size) * 100 <= index.size * settings.max_dead_percent
      found.extend(live)
      sizes.push(index.size)
    },
    (edit found, entry) => {
      found.push(entry)
      buffered += 1
    },
  )

  @expect_once_each(seen)
  expect buffered < settings.buffer_size
  expect sizes.reversed().is_sorted()
  if sizes.size > 1 {
    expect settings.buffer_size * settings.growth.pow(sizes.size - 1) <= sizes[0]
  }
}

fn live_entries(index: [Entry<Int, Int>], view: View<Int, Int>) -> List<Entry<Int, Int>> {
  expect not index.is_empty() and view.size() == index.size
  expect Set.of(index.map(entry => entry.key)).size == index.size
  var live = List<Entry<Int, Int>>()
  for position, entry in index {
    expect view.even_if_dead(position) == entry
    expect view.is_live(position) == (view.get(position) is not none)
    if view.get(position) is some(found) { live.push(found) }
  }

  live
}

fn Pair.follow(edit self, steps: [Step]) {
  for step in steps {
    match step {
      :put(key, value) => @put(key, value)
      :remove(key) => @remove(key)
      :put_all(pairs) => @put_all(pairs.map(((key, value)) => (Int(key), value)))
      :compact => @ladder.compact()
      :query => @query()
    }

    @check(12)
  }
}

test "a ladder agrees with a Map, whatever its settings" (settings: Settings, steps: List<Step>) {
  var pair = Pair { ladder: Copies.new(copy_entries, settings) }
  pair.follow(steps)
}

// Generated lists of steps are too short to make a tall ladder.
test "a ladder agrees with a Map as it grows, churns and shrinks" {
  settings = Settings {
    buffer_size: each(1, 3, 8),
    growth: each(2, 3, 10),
    max_dead_percent: each(0, 25, 90, 100),
  }

  var pair = Pair { ladder: Copies.new(copy_entries, settings) }, rng = random.new(1)
  for chance_of_put in [0.95, 0.5, 0.05] {
    for value in 0..400 {
      key = rng.below(150)
      if rng.chance(chance_of_put) { pair.put(key, value) } else { pair.remove(key) }
      if rng.chance(0.01) {
        pair.put_all(List.filled_by(rng.below(60), n => (rng.below(150), n)))
      }

      if rng.chance(0.005) { pair.ladder.compact() }
      if rng.chance(0.5) { pair.query() }
      pair.check(150)
    }
  }
}
