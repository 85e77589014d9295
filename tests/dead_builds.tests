// Watches which indexes a subtracting query is shown, and checks its builds against those. It
// doesn't predict them, as slow_model.tests does, so it can't share that model's mistakes.
// No value is put twice, so a value names an entry.
import ladder { Costs, Report, Settings }
import random
import ./helpers { Values, query, values }

// The indexes that an answer has added, and those that it has subtracted.
type Shown { added: List<List<Int>> = [], dead: List<List<Int>> = [] }

fn indexes_of_the_dead(edit ladder: Values) -> List<List<Int>> {
  shown = ladder.subtracting_query(
    Shown {},
    (index, _) => Shown { added: [index] },
    (a, b) => Shown { added: a.added + b.added, dead: a.dead + b.dead },
    (a, b) => Shown { added: a.added, dead: a.dead + b.added },
  )

  shown.dead
}

fn apart_from_the_dead(report: Report) -> Report {
  Report { ..report, costs: Costs { ..report.costs, dead_indexes: Costs {}.dead_indexes } }
}

test "a query builds just the indexes that appear, and changes go as they would without it" {
  settings = Settings {
    buffer_size: each(1, 5),
    growth: each(2, 3, 10),
    max_dead_percent: each(0, 25, 100),
  }

  var asked = Values.new(values, settings), unasked = Values.new(values, settings)
  var rng = random.new(9), known = List<List<Int>>()
  for value in 0..1500 {
    key = rng.below(200)
    if rng.chance(if value < 1000 { 0.8 } else { 0.1 }) {
      asked.put(key, value)
      unasked.put(key, value)
    } else {
      asked.remove(key)
      unasked.remove(key)
    }

    if rng.chance(0.6) { continue }
    before = asked.report().costs.dead_indexes
    shown = indexes_of_the_dead(edit asked)
    appeared = shown.filter(index => not known.has(index))
    known = shown

    // An index that was thrown away, or built again just as it was, would be counted but not seen.
    report = asked.report()
    expect report.costs.dead_indexes.builds - before.builds == appeared.size
    expect report.costs.dead_indexes.entries - before.entries == appeared.sum(index => index.size)
    expect Set.of(shown.flat_map(index => index)).size == shown.sum(index => index.size)
    expect indexes_of_the_dead(edit asked) == shown and asked.report() == report

    query(edit unasked)
    expect apart_from_the_dead(report) == unasked.report()
  }
}

// An entry is indexed at most growth - 1 times on each level, and 4,096 dead have this many levels.
test "an entry that dies is indexed a few times on each level" {
  (growth, levels) = each((2, 13), (4, 7), (16, 4))
  var ladder = Values.new(values, Settings { growth, max_dead_percent: 100 })
  ladder.put_all(List.filled_by(5000, key => (key, key)))
  for key in 0..4096 {
    ladder.remove(key)
    _ = ladder.subtracting_query(0, (_, _) => 0, max, max)
  }

  expect ladder.report().costs.dead_indexes.entries <= 4096 * (growth - 1) * levels
}
