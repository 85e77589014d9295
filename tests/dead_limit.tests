// With a dead limit of 0, a change rebuilds the rung that it hits and little else.
import ladder { Settings }
import ./helpers { Builds, Counts, count_entries, expect_builds, loaded, query, shape, usual }

const no_dead = Settings { ..usual, max_dead_percent: 0 }

test "a removal rebuilds its own rung, and the others and the buffer keep their indexes" {
  var ladder = loaded([(1, 20), (21, 25)], no_dead)
  ladder.put(26, 0)
  query(edit ladder)
  expect_builds(edit ladder, Builds { max_dead_percent: [19] }, (edit it) => it.remove(1))
  expect shape(ladder) == ([19, 5], 1)
  expect_builds(edit ladder, Builds {}, (edit it) => query(edit it))
}

test "a rung that shrinks to the next one's level is built as one with it" {
  var ladder = loaded([(1, 16), (17, 24), (25, 28)], no_dead)
  ladder.put(29, 0)
  expect_builds(edit ladder, Builds { max_dead_percent: [23] }, (edit it) => it.remove(1))
  expect shape(ladder) == ([23, 4], 1)
}

test "a put that also fills the buffer does two builds, and each setting pays for its own" {
  var ladder = loaded([(1, 20), (21, 25)], no_dead)
  for key in 26..=28 { ladder.put(key, 0) }
  expect_builds(
    edit ladder,
    Builds { max_dead_percent: [19], growth: [9] },
    (edit it) => it.put(1, 7),
  )
  expect shape(ladder) == ([19, 9], 0) and ladder.get(1) == 7
}

test "a rung that shrinks to a full buffer's level is built as one with it" {
  var ladder = loaded([(1, 8)], no_dead)
  for key in 9..=11 { ladder.put(key, 0) }
  expect_builds(edit ladder, Builds { max_dead_percent: [11] }, (edit it) => it.put(1, 7))
  expect shape(ladder) == ([11], 0)
}

test "a batch rebuilds each rung that it hits, and leaves the one between them" {
  var ladder = loaded([(1, 40), (41, 60), (61, 70)], no_dead)
  expect_builds(edit ladder, Builds { bulk: [39, 9] }, (edit it) => it.put_all([(1, 7), (61, 7)]))
  expect shape(ladder) == ([39, 20, 9], 2)
}

test "a rung with nothing live just goes" {
  var ladder = loaded([(1, 8), (9, 12)], no_dead)
  for key in 9..=11 { ladder.remove(key) }
  expect_builds(edit ladder, Builds {}, (edit it) => it.put(12, 7))
  expect shape(ladder) == ([8], 1)
}

test "if that put fills the buffer, it's charged as the merge that it would have been" {
  var ladder = loaded([(1, 8), (9, 12)], no_dead)
  for key in 9..=11 { ladder.remove(key) }
  for key in 13..=15 { ladder.put(key, 0) }
  expect_builds(edit ladder, Builds { growth: [4] }, (edit it) => it.put(12, 7))
  expect shape(ladder) == ([8, 4], 0)
}

test "a rung that both a shrunken rung and a full buffer need is built once, with both" {
  var ladder = loaded([(1, 8), (9, 12)], no_dead)
  for key in 13..=15 { ladder.put(key, 0) }
  expect_builds(edit ladder, Builds { max_dead_percent: [15] }, (edit it) => it.put(1, 7))
  expect shape(ladder) == ([15], 0)
}

test "with any other limit, one build takes in the smaller rungs and the buffer" {
  var ladder = loaded([(1, 20), (21, 25)])
  ladder.put(26, 0)
  for key in 1..=5 { ladder.remove(key) }
  expect_builds(edit ladder, Builds { max_dead_percent: [20] }, (edit it) => it.remove(6))
  expect shape(ladder) == ([20], 0)
}

test "replacing one key again and again rebuilds its rung once" {
  var ladder = Counts<Int>.new(count_entries<Int>, Settings { max_dead_percent: 0 })
  ladder.put_all(List.filled_by(100_000, key => (key, 0)))
  expect_builds(edit ladder, Builds { max_dead_percent: [99_999] }, (edit it) => {
    for value in 0..1000 { it.put(7, value) }
  })
}

test "canceling recent orders seldom rebuilds the old ones" {
  var ladder = Counts<Int>.new(count_entries<Int>, Settings { max_dead_percent: 0 })
  for n in 0..100_000 {
    ladder.put(n, 0)
    if n % 10 == 0 and n >= 50 { ladder.remove(n - 50) }
  }

  expect ladder.size() == 90_005
  expect ladder.report().costs.total().entries < 4_000_000
}

fn entries_built_for_busy_keys(max_dead_percent: Int) -> Int {
  var ladder = Counts<Int>.new(count_entries<Int>, Settings { max_dead_percent })
  for n in 0..1_000_000 {
    ladder.put(100 + n, 0)
    ladder.put(n % 100, n)
  }

  ladder.report().costs.total().entries
}

test "a few busy keys in a ladder that's growing are cheap with a limit of 25, but not of 0" {
  set_time_limit(120s)
  expect entries_built_for_busy_keys(25) == 11_653_224
  expect entries_built_for_busy_keys(0) == 805_878_346
}
