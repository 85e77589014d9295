// Compares a ladder with a Map, through the public calls alone.
import ladder { Entry, Ladder, Settings }
import random

// The index is a copy of the entries, so that a test can see what it was built from.
type Copies = Ladder<Int, Int, List<Entry<Int, Int>>>

fn copy_entries(entries: [Entry<Int, Int>]) -> List<Entry<Int, Int>> { copy entries }

// With few keys, steps often name the same one.
type FewKeys = Int where 0 <= it < 12
type Step = put(FewKeys, Int) | remove(FewKeys)

type Pair { ladder: Copies, model: Map<Int, Int> = Map() }

fn Pair.put(edit self, key: Int, value: Int) {
  expect @ladder.put(key, value) == (@model.put(key, value) is none)
}

fn Pair.remove(edit self, key: Int) {
  expect @ladder.remove(key) == (@model.swap_remove(key) is not none)
}

fn Pair.check(edit self, key_count: Size) {
  expect @ladder.size() == @model.size
  for key in 0..key_count {
    expect @ladder.get(key) == @model.get(key) and @ladder.has(key) == @model.has(key)
  }
}

fn Pair.follow(edit self, steps: [Step]) {
  for step in steps {
    match step {
      :put(key, value) => @put(key, value)
      :remove(key) => @remove(key)
    }

    @check(12)
  }
}

test "a ladder agrees with a Map, whatever its settings" (settings: Settings, steps: List<Step>) {
  var pair = Pair { ladder: Copies.new(copy_entries, settings) }
  pair.follow(steps)
}

// Generated lists of steps are too short to make a tall ladder.
test "a ladder agrees with a Map as it grows, churns and shrinks" {
  settings = Settings {
    buffer_size: each(1, 3, 8),
    growth: each(2, 3, 10),
    max_dead_percent: each(0, 25, 90, 100),
  }

  var pair = Pair { ladder: Copies.new(copy_entries, settings) }, rng = random.new(1)
  for chance_of_put in [0.95, 0.5, 0.05] {
    for value in 0..400 {
      key = rng.below(150)
      if rng.chance(chance_of_put) { pair.put(key, value) } else { pair.remove(key) }
      pair.check(150)
    }
  }
}
