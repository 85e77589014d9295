// Watches which indexes a ladder with a dead limit of 0 replaces, and asks why each one had to go.
// It doesn't predict the rungs, as the model in schedule.tests does, so it can't share that one's
// mistakes.
import ladder { Entry, Ladder, Settings }
import random

// No value is put twice, so a value names an entry, and an index is the values that it was given.
type Values = Ladder<Int, Int, List<Int>>

fn values(entries: [Entry<Int, Int>]) -> List<Int> { entries.map(entry => entry.value) }

fn indexes(ladder: Values) -> List<List<Int>> {
  var found = List<List<Int>>()
  ladder.visit(edit found, (edit so_far, index, _) => so_far.push(index), (edit _, _) => {})
  found
}

type SomeKey = Int where 0 <= it < 100
type Change = put(SomeKey) | remove(SomeKey) | put_all(List<SomeKey>)

fn apply(edit ladder: Values, change: Change) {
  value = ladder.report().changes
  match change {
    :put(key) => ladder.put(key, value)
    :remove(key) => ladder.remove(key)
    :put_all(keys) => ladder.put_all(List.filled_by(keys.size, n => (Int(keys[n]), value + n)))
  }
}

fn expect_only_needed_builds(edit ladder: Values, change: Change) {
  settings = ladder.settings
  old_indexes = indexes(ladder)
  old_total = ladder.report().costs.total()
  apply(edit ladder, change)
  new_indexes = indexes(ladder).filter(index => not old_indexes.has(index))

  // An index that was thrown away, or built again just as it was, would be counted but not seen.
  total = ladder.report().costs.total()
  expect total.builds - old_total.builds == new_indexes.size
  expect total.entries - old_total.entries == new_indexes.sum(index => index.size)

  for index in new_indexes {
    // How many of its entries came from each old rung, largest first, and then from the buffer.
    given = Set.of(index)
    var parts = old_indexes.map(source => source.count(value => given.has(value)))
    buffered = index.size - parts.sum()
    expect buffered == 0 or buffered >= settings.buffer_size
    parts.push(buffered)
    parts.retain(size => size > 0)

    // No part could have stayed on a higher level than the ones after it.
    for cut in 1..parts.size {
      expect settings.level(parts[cut - 1]) <= settings.level(parts[cut..].sum())
    }
  }
}

test "a change only builds what it has to" (settings: Settings, changes: List<Change>) {
  var ladder = Values.new(values, Settings { ..settings, max_dead_percent: 0 })
  for change in changes { expect_only_needed_builds(edit ladder, change) }
}

// Generated lists of changes are too short to make a tall ladder.
test "so does each change as a ladder grows, churns and shrinks" {
  settings = Settings { buffer_size: each(1, 2, 5), growth: each(2, 3), max_dead_percent: 0 }
  var ladder = Values.new(values, settings), rng = random.new(6)
  for chance_of_put in [0.95, 0.5, 0.1] {
    for _ in 0..500 {
      change: Change = if rng.chance(0.1) {
        :put_all(List.filled_by(rng.below(25), _ => rng.below(100)))
      } else if rng.chance(chance_of_put) {
        :put(rng.below(100))
      } else {
        :remove(rng.below(100))
      }

      expect_only_needed_builds(edit ladder, change)
    }
  }
}
