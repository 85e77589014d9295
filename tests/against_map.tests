// Compares a ladder with a Map, through the public calls alone.
import ladder { Entry, Settings, View }
import random
import ./helpers { Copies, copy_entries, random_settings }

// With few keys, steps often name the same one.
type FewKeys = Int where 0 <= it < 12

type Step =
  | put(FewKeys, Int)
  | remove(FewKeys)
  | put_all(List<(FewKeys, Int)>)
  | compact
  | query
  | subtracting_query
  | change_settings(Settings)

// Steps give keys and values as numbers, which `item` turns into the type that's being tested.
type Pair<T: Key + Copy + Owned> { ladder: Copies<T>, item: fn(Int) -> T, model: Map<T, T> = Map() }

fn Pair.new(take item: fn(Int) -> T, settings: Settings) -> Pair<T> {
  Pair { ladder: Copies<T>.new(copy_entries<T>, settings), item }
}

fn as_int(number: Int) -> Int { number }

// These own memory, and differ in size, so that one that's moved or freed wrongly will show.
fn as_text(number: Int) -> Text { "{number} ".repeat(1 + number.floor_mod(20)) }

fn Pair.put(edit self, key: Int, value: Int) {
  is_new = @model.put(@item(key), @item(value)) is none
  expect @ladder.put(@item(key), @item(value)) == is_new
}

fn Pair.put_all(edit self, numbers: [(Int, Int)]) {
  pairs = numbers.map(((key, value)) => (@item(key), @item(value)))
  @ladder.put_all(pairs)
  for (key, value) in pairs { @model[key] = value }
}

fn Pair.remove(edit self, key: Int) {
  expect @ladder.remove(@item(key)) == (@model.swap_remove(@item(key)) is not none)
}

fn Pair.change_settings(edit self, settings: Settings) {
  @ladder.change_settings(settings)
  expect @ladder.settings == settings
}

// This is a step of its own, so that any number of changes can come between two queries.
fn Pair.query(edit self) {
  seen = @ladder.query([], live_entries, (a, b) => a + b)
  @expect_once_each(seen)
}

// The entries that have been added and not subtracted, and how many went in each subtraction.
type Tally<T: Key + Copy + Owned> { entries: List<Entry<T, T>>, subtracted: List<Size> = [] }

fn Pair.subtracting_query(edit self) {
  growth = @ladder.settings.growth
  seen = @ladder.subtracting_query(
    Tally<T> { entries: [] },
    (index, entries) => {
      expect index == entries and not index.is_empty()
      expect Set.of(index.map(entry => entry.key)).size == index.size
      Tally { entries }
    },
    (so_far, rung) => {
      expect not rung.entries.is_empty()

      // For d dead entries, there are at most 1 + log d indexes.
      expect growth.pow(max(rung.subtracted.size - 1, 0)) <= max(rung.subtracted.sum(), 1)
      Tally { entries: so_far.entries + rung.entries }
    },
    take_away,
  )

  @expect_once_each(seen.entries)
}

fn take_away<T: Key + Copy + Owned>(take from: Tally<T>, take dead: Tally<T>) -> Tally<T> {
  for entry in dead.entries {
    expect from.entries.has(entry)
    from.entries.retain(other => other != entry)
  }

  from.subtracted.push(dead.entries.size)
  from
}

fn Pair.check(self, key_count: Size) {
  expect @ladder.size() == @model.size
  for number in 0..key_count {
    key = @item(number)
    expect @ladder.get(key) == @model.get(key) and @ladder.has(key) == @model.has(key)
  }

  var listed = List<Entry<T, T>>()
  @ladder.each((key, value) => listed.push(Entry { key, value }))
  @expect_once_each(listed)
  @check_rungs()
}

fn Pair.expect_once_each(self, seen: [Entry<T, T>]) {
  expect seen.size == @model.size and Map.of(seen, entry => (entry.key, entry.value)) == @model
}

// Checks the spec's three rules against what a visit is really shown.
fn Pair.check_rungs(self) {
  settings = @ladder.settings
  var seen = List<Entry<T, T>>(), buffered = 0, sizes = List<Size>()
  @ladder.visit(
    edit seen,
    (edit found, index, view) => {
      live = live_entries(index, view)
      expect (index.size - live.size) * 100 <= index.size * settings.max_dead_percent
      found.extend(live)
      sizes.push(index.size)
    },
    (edit found, entry) => {
      found.push(entry)
      buffered += 1
    },
  )

  @expect_once_each(seen)
  expect buffered < settings.buffer_size
  expect sizes.reversed().is_sorted()
  if sizes.size > 1 {
    expect settings.buffer_size * settings.growth.pow(sizes.size - 1) <= sizes[0]
  }
}

fn live_entries<T: Key + Copy + Owned>(
  index: [Entry<T, T>],
  view: View<T, T>,
) -> List<Entry<T, T>> {
  expect not index.is_empty() and view.size() == index.size
  expect Set.of(index.map(entry => entry.key)).size == index.size
  var live = List<Entry<T, T>>()
  for position, entry in index {
    expect view.even_if_dead(position) == entry
    expect view.is_live(position) == (view.get(position) is not none)
    if view.get(position) is some(found) { live.push(found) }
  }

  live
}

fn Pair.follow(edit self, steps: [Step]) {
  for step in steps {
    match step {
      :put(key, value) => @put(key, value)
      :remove(key) => @remove(key)
      :put_all(pairs) => @put_all(pairs.map(((key, value)) => (Int(key), value)))
      :compact => @ladder.compact()
      :query => @query()
      :subtracting_query => @subtracting_query()
      :change_settings(settings) => @change_settings(settings)
    }

    @check(12)
  }
}

test "a ladder agrees with a Map, whatever its settings" (settings: Settings, steps: List<Step>) {
  var numbers = Pair<Int>.new(as_int, settings), texts = Pair<Text>.new(as_text, settings)
  numbers.follow(steps)
  texts.follow(steps)
}

// Generated lists of steps are too short to make a tall ladder.
fn Pair.grow_churn_and_shrink(edit self, chance_of_new_settings: F64 = 0.0) {
  var rng = random.new(1), subtractions = random.new(7), tuning = random.new(10)
  for chance_of_put in [0.95, 0.5, 0.05] {
    for value in 0..400 {
      key = rng.below(150)
      if rng.chance(chance_of_put) { @put(key, value) } else { @remove(key) }
      if rng.chance(0.01) {
        @put_all(List.filled_by(rng.below(60), n => (rng.below(150), n)))
      }

      if rng.chance(0.005) { @ladder.compact() }
      if tuning.chance(chance_of_new_settings) { @change_settings(random_settings(edit tuning)) }
      if rng.chance(0.5) { @query() }
      if subtractions.chance(0.3) { @subtracting_query() }
      @check(150)
    }
  }
}

test "a ladder agrees with a Map as it grows, churns and shrinks" {
  settings = Settings {
    buffer_size: each(1, 3, 8),
    growth: each(2, 3, 10),
    max_dead_percent: each(0, 25, 90, 100),
  }

  var pair = Pair<Int>.new(as_int, settings)
  pair.grow_churn_and_shrink()
}

test "so does a ladder whose keys and values own memory" {
  settings = Settings { buffer_size: each(1, 8), max_dead_percent: each(0, 25, 100) }
  var pair = Pair<Text>.new(as_text, settings)
  pair.grow_churn_and_shrink()
}

test "so does a ladder whose settings keep changing" {
  chance = each(0.02, 0.1, 0.5)
  var numbers = Pair<Int>.new(as_int, Settings {}), texts = Pair<Text>.new(as_text, Settings {})
  numbers.grow_churn_and_shrink(chance)
  texts.grow_churn_and_shrink(chance)
}

// Each rung keeps its own share of its keys, so any of them, or a full buffer, may have the most.
test "so does one whose rungs have shrunk past each other when its settings change" {
  var rng = random.new(each(0..300))
  var pair = Pair<Text>.new(as_text, Settings { buffer_size: 4, max_dead_percent: 100 })
  for size in [64, 32, 16, 8] { pair.put_all(List.filled_by(size, n => (size + n, n))) }
  for size in [64, 32, 16, 8] {
    for key in size..size + rng.below(size + 1) { pair.remove(key) }
  }

  for value in 0..3 { pair.put(rng.below(128), value) }
  pair.subtracting_query()
  pair.change_settings(random_settings(edit rng))
  for value in 0..5 {
    pair.check(128)
    pair.query()
    pair.subtracting_query()
    pair.put(rng.below(128), value)
    pair.remove(rng.below(128))
  }
}
