import ladder { Cost, Costs, RungReport, Settings }
import random
import ./helpers {
  Builds, Values, expect_builds, loaded, put_each, query, remove_each, rung_indexes, shape, usual,
  values,
}

test "each build is charged to the setting that called for it" {
  var ladder = Values.new(values, Settings { buffer_size: 4 })
  for key in 0..16 { ladder.put(key, key) }  // This builds 4, 8, 4 and 16.
  for key in 0..7 { ladder.remove(key) }     // The fifth leaves 11 to rebuild.
  ladder.remove(99)
  ladder.put(20, 20)
  query(edit ladder)
  expect "{ladder.report()}" == """
    10 keys after 24 changes
    rungs: 11 (2 dead)
    buffer: 1
    cause                builds  entries  largest  per change
    buffer_size 4             3        9        4        0.38
    growth 2                  2       24       16        1.00
    max_dead_percent 25       1       11       11        0.46
    put_all and compact       0        0        0        0.00
    total                     6       44       16        1.83
    """
}

test "indexes of the dead get a row once they have a build, and count in the total" {
  var ladder = Values.new(values, Settings { buffer_size: 4 })
  for key in 0..4 { ladder.put(key, key) }
  var report = ladder.report()
  expect not "{report}".contains("indexes of the dead")
  report.costs.dead_indexes = Cost { builds: 2, entries: 6, largest: 5 }
  expect "{report}" == """
    4 keys after 4 changes
    rungs: 4
    buffer: 0
    cause                builds  entries  largest  per change
    buffer_size 4             1        4        4        1.00
    growth 2                  0        0        0        0.00
    max_dead_percent 25       0        0        0        0.00
    put_all and compact       0        0        0        0.00
    indexes of the dead       2        6        5        1.50
    total                     3       10        5        2.50
    """
}

test "a new ladder has cost nothing, even after a query" {
  var ladder = Values.new(values)
  query(edit ladder)
  expect ladder.report().costs == Costs {}
  expect "{ladder.report()}".starts_with("0 keys after 0 changes\nrungs: none\n")
}

test "a new ladder has no cost per change to print" {
  rows = "{Values.new(values, usual).report()}".lines()[4..].map(row => copy row)
  expect rows.size == 5 and rows.all(row => row.ends_with(" -"))
}

test "a full buffer doesn't take in a rung whose dead keep it on a higher level" {
  var ladder = loaded([(1, 8)], Settings { ..usual, max_dead_percent: 50 })
  expect_builds(edit ladder, Builds { buffer_size: [4] }, (edit it) => {
    remove_each(edit it, 1, 3)
    put_each(edit it, 9, 12)
  })

  expect ladder.report().rungs == [RungReport { size: 8, dead: 3 }, RungReport { size: 4, dead: 0 }]
}

test "putting the value that a key already has is a change, and replaces its entry" {
  var ladder = loaded([(1, 8)])
  expect_builds(edit ladder, Builds {}, (edit it) => put_each(edit it, 1, 2))
  expect ladder.report().rungs == [RungReport { size: 8, dead: 2 }] and shape(ladder) == ([8], 2)
  expect_builds(edit ladder, Builds { max_dead_percent: [8] }, (edit it) => it.put(3, 3))
  expect ladder.report().changes == 11
}

test "a rung that's all dead outlasts calls that change nothing, and compacting it is no build" {
  var ladder = loaded([(1, 8)], Settings { ..usual, max_dead_percent: 100 })
  remove_each(edit ladder, 1, 8)
  report = ladder.report()
  expect report.changes == 16 and report.rungs == [RungReport { size: 8, dead: 8 }]
  ladder.put_all([])
  ladder.remove(1)
  expect ladder.report() == report
  expect_builds(edit ladder, Builds {}, (edit it) => it.compact())
  expect shape(ladder) == ([], 0)
}

test "queries index the buffer once for each time that it has changed" {
  var ladder = Values.new(values, Settings { buffer_size: 8 })
  for key in 0..11 { ladder.put(key, key) }
  query(edit ladder)
  ladder.remove(0)  // This is in a rung.
  query(edit ladder)
  expect ladder.report().costs.buffer_size == Cost { builds: 2, entries: 8 + 3, largest: 8 }
  ladder.remove(10)
  query(edit ladder)
  expect ladder.report().costs.buffer_size == Cost { builds: 3, entries: 8 + 3 + 2, largest: 8 }
}

test "a batch is one build, and compacting twice is one more" {
  var ladder = Values.new(values, Settings { buffer_size: 4 })
  ladder.put_all(List.filled_by(100, n => (n % 90, n)))
  expect ladder.size() == 90 and ladder.get(3) == 93
  ladder.remove(0)
  ladder.compact()
  ladder.compact()
  report = ladder.report()
  expect report.costs == Costs { bulk: Cost { builds: 2, entries: 90 + 89, largest: 90 } }
  expect report.changes == 101 and report.rungs.map(rung => (rung.size, rung.dead)) == [(89, 0)]
}

test "compacting is one build, from no rung, one or several" {
  var ladder = Values.new(values, Settings { buffer_size: 4 })
  count = each(3, 5, 12, 29)
  for key in 0..count { ladder.put(key, key) }
  expect_builds(edit ladder, Builds { bulk: [count] }, (edit it) => it.compact())
}

test "a batch pays for the merge or the rebuild for the dead that it sets off" {
  var ladder = Values.new(values, Settings { buffer_size: 4 })
  for key in 0..4 { ladder.put(key, key) }
  expect_builds(edit ladder, Builds { bulk: [8, 8] }, (edit it) => {
    it.put_all([(4, 0), (5, 0), (6, 0), (7, 0)])
    it.put_all([(0, 0), (1, 0), (2, 0)])
  })
}

test "a rebuild for the dead is charged to them, even if it takes in a larger rung" {
  var ladder = Values.new(values, Settings { buffer_size: 4, max_dead_percent: 1 })
  ladder.put_all(List.filled_by(8, n => (n, n)))
  ladder.put_all(List.filled_by(7, n => (8 + n, n)))
  ladder.put_all([(15, 0), (16, 0)])

  // With the buffer, this leaves 8 to rebuild, which is the first rung's level.
  expect_builds(edit ladder, Builds { max_dead_percent: [16] }, (edit it) => it.remove(8))
}

test "the dead of a small rung don't cost a rebuild of a large one, whatever the limit" {
  limit = each(0, 25, 26, 50, 79)
  var ladder = Values.new(values, Settings { buffer_size: 4, max_dead_percent: limit })
  ladder.put_all(List.filled_by(1000, n => (n, n)))
  ladder.put_all(List.filled_by(10, n => (1000 + n, n)))
  deaths = limit / 10 + 1
  for n in 0..deaths { ladder.remove(1000 + n) }
  left = 10 - deaths
  expect ladder.report().costs.max_dead_percent == Cost { builds: 1, entries: left, largest: left }
}

// No value is put twice, so an index that wasn't there before a change has just been built.
test "the report adds up to the indexes that appeared" {
  settings = Settings { buffer_size: each(1, 5), growth: each(2, 4), max_dead_percent: each(0, 30) }
  var ladder = Values.new(values, settings), rng = random.new(2), built = List<Int>()
  for value in 0..500 {
    before = rung_indexes(ladder)
    key = rng.below(80)
    if rng.chance(0.7) { ladder.put(key, value) } else { ladder.remove(key) }
    for index in rung_indexes(ladder) {
      if not before.has(index) { built.push(index.size) }
    }
  }

  expect ladder.report().costs.total()
    == Cost { builds: built.size, entries: built.sum(), largest: try built.max() }
}

test "an entry that's only put is indexed at most once on each level" {
  var ladder = Values.new(values, Settings { buffer_size: 16 })
  for key in 0..4096 { ladder.put(key, key) }
  expect ladder.report().costs.total().entries <= ladder.size() * 9
}

// A schedule that went by size alone would merge and split the same rungs again and again.
test "changes on the edge of a large merge stay cheap" {
  var ladder = Values.new(values, Settings { buffer_size: 4 })
  for key in 0..1023 { ladder.put(key, key) }
  before = ladder.report().costs.total().entries
  for _ in 0..1000 {
    ladder.put(-1, 0)
    ladder.remove(-1)
  }

  expect ladder.report().costs.total().entries - before == 1024
}

// There are about 10 levels for a put to climb. A rebuild for deaths needs a fifth of its rung to
// have died, and the smaller rungs about double it, so each removal pays for 10 entries too.
test "a sliding window of keys costs a few entries for each change" {
  var ladder = Values.new(values, Settings { buffer_size: 4, max_dead_percent: 20 })
  drops_oldest = each(true, false)
  for key in 0..2048 { ladder.put(key, key) }
  var keys = List.filled_by(2048, key => key), rng = random.new(4)
  for key in 2048..12_000 {
    slot = if drops_oldest { key % 2048 } else { rng.below(2048) }
    ladder.remove(replace(edit keys[slot], key))
    ladder.put(key, key)
  }

  costs = ladder.report().costs
  expect costs.buffer_size.entries + costs.growth.entries <= 12_000 * 10
  expect costs.max_dead_percent.entries <= (12_000 - 2048) * 10
}
