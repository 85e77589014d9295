// The index is a copy of the entries, so that a test can see what it was built from.
type Copies = Ladder<Int, Int, List<Entry<Int, Int>>>

fn copy_entries(entries: [Entry<Int, Int>]) -> List<Entry<Int, Int>> { copy entries }

// Has the keys 0..count, each with itself as its value.
fn numbers(count: Size, settings: Settings) -> Copies {
  var ladder = Copies.new(copy_entries, settings)
  for key in 0..count { ladder.put(key, key) }
  ladder
}

fn sizes_and_dead(ladder: Copies) -> List<(Size, Size)> {
  ladder.layout.rungs.map(rung => (rung.size(), rung.dead))
}

test "rungs fill like the digits of a counter" {
  expect sizes_and_dead(numbers(3, Settings { buffer_size: 4 })).is_empty()
  expect sizes_and_dead(numbers(4, Settings { buffer_size: 4 })) == [(4, 0)]
  expect sizes_and_dead(numbers(47, Settings { buffer_size: 4 })) == [(32, 0), (8, 0), (4, 0)]
  expect sizes_and_dead(numbers(48, Settings { buffer_size: 4 })) == [(32, 0), (16, 0)]
  expect sizes_and_dead(numbers(305, Settings { buffer_size: 1, growth: 10 })) == [(300, 0), (5, 0)]
}

test "a rung is rebuilt by the death that passes the limit, and no sooner" {
  var ladder = numbers(24, Settings { buffer_size: 4, max_dead_percent: 25 })
  ladder.remove(16)
  ladder.remove(17)
  expect sizes_and_dead(ladder) == [(16, 0), (8, 2)]
  ladder.put(18, -1)
  expect sizes_and_dead(ladder) == [(16, 0), (6, 0)] and ladder.get(18) == -1
}

test "removing every key leaves no rung" {
  var ladder = numbers(100, Settings { buffer_size: 4 })
  for key in 0..100 { expect ladder.remove(key) }
  expect ladder.size() == 0 and sizes_and_dead(ladder).is_empty()
}

test "replacing the same keys forever doesn't fill memory, even with no dead limit" {
  var ladder = numbers(0, Settings { buffer_size: 2, max_dead_percent: 100 })
  for round in 0..2000 {
    ladder.put(round % 10, round)
    expect ladder.layout.store.entries.size <= 20
  }
}

data Stop { key: Int }

test "a visit and a listing end at the first failure" {
  ladder = numbers(7, Settings { buffer_size: 2 })
  var calls = 0
  expect ladder.visit(
    edit calls,
    (edit count, index, _) => {
      count += 1
      fail Stop { key: index[0].key }
    },
    (edit count, _) => count += 1,
  ) fails Stop { key: 0 }

  expect calls == 1
  expect ladder.each((key, _) => if key >= 5 { fail Stop { key } }) fails Stop { key: 5 }
}
