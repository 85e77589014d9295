// Watches which indexes a ladder replaces, with a dead limit of 0 or for new settings, and asks why
// they had to go. It doesn't predict the rungs, as slow_model.tests does, so it can't share that
// model's mistakes. No value is put twice, so a value names an entry.
import ladder { Settings }
import random
import ./helpers { Values, rung_indexes, values }

type SomeKey = Int where 0 <= it < 100
type Change = put(SomeKey) | remove(SomeKey) | put_all(List<SomeKey>)

fn apply(edit ladder: Values, change: Change) {
  value = ladder.report().changes
  match change {
    :put(key) => ladder.put(key, value)
    :remove(key) => ladder.remove(key)
    :put_all(keys) => ladder.put_all(List.filled_by(keys.size, n => (Int(keys[n]), value + n)))
  }
}

// Returns the indexes that a call built.
fn expect_no_waste(edit ladder: Values, call: fn(edit Values)) -> List<List<Int>> {
  old_indexes = rung_indexes(ladder)
  old_total = ladder.report().costs.total()
  call(edit ladder)
  new_indexes = rung_indexes(ladder).filter(index => not old_indexes.has(index))

  // An index that was thrown away, or built again just as it was, would be counted but not seen.
  total = ladder.report().costs.total()
  expect total.builds - old_total.builds == new_indexes.size
  expect total.entries - old_total.entries == new_indexes.sum(index => index.size)
  new_indexes
}

fn expect_only_needed_builds(edit ladder: Values, change: Change) {
  settings = ladder.settings
  old_indexes = rung_indexes(ladder)
  for index in expect_no_waste(edit ladder, (edit it) => apply(edit it, change)) {
    // How many of its entries came from each old rung, largest first, and then from the buffer.
    given = Set.of(index)
    var parts = old_indexes.map(source => source.count(value => given.has(value)))
    buffered = index.size - parts.sum()
    expect buffered == 0 or buffered >= settings.buffer_size
    parts.push(buffered)
    parts.retain(size => size > 0)

    // No part could have stayed on a higher level than the ones after it.
    for cut in 1..parts.size {
      expect settings.level(parts[cut - 1]) <= settings.level(parts[cut..].sum())
    }
  }
}

test "a change only builds what it has to" (settings: Settings, changes: List<Change>) {
  var ladder = Values.new(values, Settings { ..settings, max_dead_percent: 0 })
  for change in changes { expect_only_needed_builds(edit ladder, change) }
}

// Generated lists of changes are too short to make a tall ladder.
test "so does each change as a ladder grows, churns and shrinks" {
  settings = Settings { buffer_size: each(1, 2, 5), growth: each(2, 3), max_dead_percent: 0 }
  var ladder = Values.new(values, settings), rng = random.new(6)
  for chance_of_put in [0.95, 0.5, 0.1] {
    for _ in 0..500 {
      change: Change = if rng.chance(0.1) {
        :put_all(List.filled_by(rng.below(25), _ => rng.below(100)))
      } else if rng.chance(chance_of_put) {
        :put(rng.below(100))
      } else {
        :remove(rng.below(100))
      }

      expect_only_needed_builds(edit ladder, change)
    }
  }
}

test "new settings cost no more than shedding the dead, if that leaves each rung its own level" {
  var rng = random.new(each(0..1000))
  var ladder = Values.new(values, Settings { buffer_size: 2, max_dead_percent: 100 })
  count = 2 + rng.below(250)
  for key in 0..count { ladder.put(key, key) }
  for _ in 0..1 + rng.below(3) {
    first = rng.below(count)
    for key in first..first + rng.below(count - first + 1) { ladder.remove(key) }
  }

  rungs = ladder.report().rungs
  settings = Settings {
    buffer_size: 1 + rng.below(4),
    growth: 2 + rng.below(2),
    max_dead_percent: rng.below(101),
  }

  is_full = ladder.report().buffered >= settings.buffer_size
  built = expect_no_waste(edit ladder, (edit it) => it.change_settings(settings))
  live = rungs.map(rung => rung.size - rung.dead).filter(size => size > 0)
  if not is_full and Set.of(live.map(size => settings.level(size))).size == live.size {
    shedding = rungs.sum(rung => if rung.dead > 0 { rung.size - rung.dead } else { 0 })
    expect built.sum(index => index.size) <= shedding
  }
}
