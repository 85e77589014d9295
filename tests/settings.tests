// Worked examples of changing a ladder's settings.
import ladder { RungReport, Settings }
import ./helpers {
  Builds, Counts, Sums, Voucher, count_entries, expect_builds, loaded, put_each, remove_each, shape,
  sum, usual,
}

test "a higher dead limit puts off a rebuild" {
  var ladder = loaded([(1, 20)])
  expect_builds(edit ladder, Builds {}, (edit it) => {
    remove_each(edit it, 1, 5)
    it.change_settings(Settings { ..it.settings, max_dead_percent: 50 })
    expect it.settings == Settings { ..usual, max_dead_percent: 50 }
    remove_each(edit it, 6, 10)
  })

  expect ladder.report().rungs == [RungReport { size: 20, dead: 10 }]
  expect_builds(edit ladder, Builds { max_dead_percent: [9] }, (edit it) => it.remove(11))
  expect ladder.report().rungs == [RungReport { size: 9, dead: 0 }]
  expect "{ladder.report()}".lines().any(line => {
    line.words().list().starts_with(["max_dead_percent", "50", "1", "9", "9"])
  })
}

test "a larger buffer fills later" {
  var ladder = loaded([(1, 20)])
  expect_builds(edit ladder, Builds {}, (edit it) => {
    put_each(edit it, 21, 23)
    it.change_settings(Settings { ..usual, buffer_size: 8 })
    put_each(edit it, 24, 27)
  })

  expect shape(ladder) == ([20], 7)
  expect_builds(edit ladder, Builds { buffer_size: [8] }, (edit it) => it.put(28, 28))
  expect shape(ladder) == ([20, 8], 0)
}

test "a buffer that's full by the new size becomes a rung, and the call isn't a change" {
  var ladder = loaded([(1, 20)])
  expect_builds(edit ladder, Builds { bulk: [3] }, (edit it) => {
    put_each(edit it, 21, 23)
    it.change_settings(Settings { ..usual, buffer_size: 2 })
  })

  expect shape(ladder) == ([20, 3], 0)
  expect "{ladder.report()}".starts_with("23 keys after 23 changes\n")
}

test "a new growth decides the later merges" {
  var ladder = loaded([(1, 20)])
  expect_builds(edit ladder, Builds { buffer_size: [4], growth: [8, 12] }, (edit it) => {
    it.change_settings(Settings { ..usual, growth: 4 })
    put_each(edit it, 21, 32)
  })

  expect shape(ladder) == ([20, 12], 0)
}

test "the indexes of the buffer and of the dead are kept" {
  var ladder = loaded([(1, 20)])
  ladder.remove(3)
  ladder.put(5, 100)
  expect sum(edit ladder) == 302
  report = ladder.report()
  ladder.change_settings(usual)
  expect ladder.report() == report
  ladder.change_settings(Settings { ..usual, buffer_size: 8, max_dead_percent: 50 })
  expect sum(edit ladder) == 302 and ladder.report().costs == report.costs
}

test "an empty ladder with new settings acts as one that was made with them" {
  settings = Settings { buffer_size: 2, growth: 3, max_dead_percent: 0 }
  var ladders = [loaded([]), loaded([], settings)]
  ladders[0].change_settings(settings)
  for edit ladder in ladders {
    put_each(edit ladder, 1, 30)
    ladder.remove(4)
    ladder.remove(29)
  }

  expect ladders[0].report() == ladders[1].report()
}

test "a full buffer takes in the rungs that it always would" {
  var ladder = loaded([(1, 40), (41, 48), (49, 52)])
  expect_builds(edit ladder, Builds { bulk: [15] }, (edit it) => {
    put_each(edit it, 53, 55)
    it.change_settings(Settings { ..usual, buffer_size: 3 })
  })

  expect shape(ladder) == ([40, 15], 0)
}

test "a lower dead limit rebuilds just the rungs that are past it" {
  var ladder = loaded([(1, 40), (41, 60), (61, 70)])
  ladder.put(71, 71)
  for key in [1, 2, 3, 41, 61] { ladder.remove(key) }
  expect sum(edit ladder) == 2448
  expect_builds(edit ladder, Builds { bulk: [37, 9] }, (edit it) => {
    it.change_settings(Settings { ..usual, max_dead_percent: 5 })
    expect shape(it) == ([37, 20, 9], 1) and sum(edit it) == 2448
  })
}

test "rungs that come to share a level are merged, and the others are kept" {
  var ladder = loaded([(1, 100), (101, 140), (141, 160), (161, 164)])
  expect_builds(edit ladder, Builds { bulk: [60] }, (edit it) => {
    it.change_settings(Settings { ..usual, growth: 4 })
  })

  expect shape(ladder) == ([100, 60, 4], 0)
  expect_builds(edit ladder, Builds {}, (edit it) => it.change_settings(usual))
}

test "indexes of the dead that come to share a level are left for the next sum to build" {
  var ladder = loaded([(1, 100)])
  for key in 1..=15 {
    ladder.remove(key)
    _ = sum(edit ladder)
  }

  // They have 8, 4, 2 and 1 entries, and levels now begin at 8 and 64.
  expect_builds(edit ladder, Builds {}, (edit it) => {
    it.change_settings(Settings { ..usual, growth: 8 })
  })

  expect_builds(edit ladder, Builds { dead_indexes: [7] }, (edit it) => {
    expect sum(edit it) == 4930
  })
}

// Levels begin at 64, 128 and 256, and no rung is rebuilt for its dead until the settings change.
const lenient = Settings { max_dead_percent: 100 }

// Changes the settings, and expects every key from 1 to `last` to be as it was.
fn retune(edit ladder: Sums, last: Int, settings: Settings = Settings {}) {
  values = List.filled_by(last, n => copy ladder.get(n + 1))
  ladder.change_settings(settings)
  for n, value in values { expect ladder.get(n + 1) == value }
}

test "a rung that shrinks moves after a larger one, and later merges find it there" {
  var ladder = loaded([(1, 300), (301, 428)], lenient)
  remove_each(edit ladder, 11, 300)
  expect_builds(edit ladder, Builds { bulk: [10] }, (edit it) => retune(edit it, last: 428))
  expect shape(ladder) == ([128, 10], 0)
  expect_builds(edit ladder, Builds { growth: [42] }, (edit it) => put_each(edit it, 501, 532))
  expect shape(ladder) == ([128, 42], 0)
}

test "a rung that shrinks is merged with the one on its new level" {
  var ladder = loaded([(1, 300), (301, 428), (429, 468)], lenient)
  remove_each(edit ladder, 11, 300)
  expect_builds(edit ladder, Builds { bulk: [50] }, (edit it) => retune(edit it, last: 468))
  expect shape(ladder) == ([128, 50], 0)
}

test "a rung that shrinks can go between two others" {
  var ladder = loaded([(1, 300), (301, 428), (429, 468)], lenient)
  remove_each(edit ladder, 101, 300)
  expect_builds(edit ladder, Builds { bulk: [100] }, (edit it) => retune(edit it, last: 468))
  expect shape(ladder) == ([128, 100, 40], 0)
}

test "a rung can shed its dead and move down for a new growth too" {
  var ladder = loaded([(1, 1000), (1001, 1400)], lenient)
  remove_each(edit ladder, 11, 1000)
  expect_builds(edit ladder, Builds { bulk: [10] }, (edit it) => {
    retune(edit it, last: 1400, settings: Settings { ..lenient, growth: 8 })
  })

  expect shape(ladder) == ([400, 10], 0)
}

test "a rung that's passed keeps its indexes of the dead, and the buffer keeps its index" {
  var ladder = loaded([(1, 300), (301, 428)], lenient)
  remove_each(edit ladder, 11, 302)
  ladder.put(500, 500)
  expect sum(edit ladder) == 46_608
  expect_builds(edit ladder, Builds { bulk: [10] }, (edit it) => retune(edit it, last: 500))
  report = ladder.report()
  expect report.rungs == [RungReport { size: 128, dead: 2 }, RungReport { size: 10, dead: 0 }]
  expect report.buffered == 1
  expect sum(edit ladder) == 46_608 and ladder.report() == report
  ladder.remove(5)
  ladder.remove(400)
  expect sum(edit ladder) == 46_203
}

test "a rung that has moved for a dead limit of 0 is rebuilt in its new place" {
  var ladder = loaded([(1, 40), (41, 60), (61, 70)], Settings { ..usual, max_dead_percent: 100 })
  remove_each(edit ladder, 6, 40)
  ladder.put(71, 71)
  expect_builds(edit ladder, Builds { bulk: [5] }, (edit it) => {
    it.change_settings(Settings { ..usual, max_dead_percent: 0 })
  })

  expect shape(ladder) == ([20, 10, 5], 1)
  expect_builds(edit ladder, Builds { max_dead_percent: [4] }, (edit it) => it.remove(1))
  expect_builds(edit ladder, Builds { max_dead_percent: [19] }, (edit it) => it.remove(41))
  expect shape(ladder) == ([19, 10, 4], 1)
}

test "a full buffer counts as one rung, which a rung that shrinks can pass" {
  var ladder = loaded([(1, 300)], lenient)
  remove_each(edit ladder, 4, 300)
  put_each(edit ladder, 301, 320)
  ladder.change_settings(usual)
  expect shape(ladder) == ([23], 0)  // Building them apart would be no cheaper.

  ladder = loaded([(1, 600), (601, 800), (801, 864)], lenient)
  remove_each(edit ladder, 13, 600)
  remove_each(edit ladder, 604, 800)
  put_each(edit ladder, 865, 884)
  expect_builds(edit ladder, Builds { bulk: [20, 12, 3] }, (edit it) => it.change_settings(usual))
  expect shape(ladder) == ([64, 20, 12, 3], 0) and sum(edit ladder) == 72_654
}

test "a full buffer is merged with a rung that has shrunk to its level" {
  var ladder = loaded([(1, 600), (601, 800), (801, 864)], lenient)
  remove_each(edit ladder, 19, 600)
  remove_each(edit ladder, 604, 800)
  put_each(edit ladder, 865, 884)
  expect_builds(edit ladder, Builds { bulk: [38, 3] }, (edit it) => it.change_settings(usual))
  expect shape(ladder) == ([64, 38, 3], 0) and sum(edit ladder) == 72_747
}

test "a million keys that shrink to 10 don't take 400,000 others with them" {
  var ladder = loaded([(1, 1_000_000), (1_000_001, 1_400_000)], lenient)
  remove_each(edit ladder, 11, 1_000_000)
  expect_builds(edit ladder, Builds { bulk: [10] }, (edit it) => retune(edit it, last: 1_400_000))
  expect shape(ladder) == ([400_000, 10], 0) and ladder.size() == 400_010
}

test "values that can't be copied come through every kind of rebuild" {
  var ladder = Counts<Voucher>.new(count_entries<Voucher>, usual)
  for key in 0..63 { ladder.put(key, Voucher { cents: key }) }
  ladder.remove(0)
  ladder.change_settings(Settings { buffer_size: 1, growth: 4, max_dead_percent: 0 })
  expect ladder.size() == 62 and ladder.report().costs.bulk.builds > 1
  for key in 1..63 { expect ladder.get(key)?.cents == key }
}
