import ./tests/helpers { Copies, copy_entries }

// Has the keys 0..count, each with itself as its value.
fn numbers(count: Size, settings: Settings) -> Copies<Int> {
  var ladder = Copies<Int>.new(copy_entries<Int>, settings)
  for key in 0..count { ladder.put(key, key) }
  ladder
}

fn sizes_and_dead(ladder: Copies<Int>) -> List<(Size, Size)> {
  ladder.layout.rungs.map(rung => (rung.size(), rung.dead))
}

test "rungs fill like the digits of a counter" {
  expect sizes_and_dead(numbers(3, Settings { buffer_size: 4 })).is_empty()
  expect sizes_and_dead(numbers(4, Settings { buffer_size: 4 })) == [(4, 0)]
  expect sizes_and_dead(numbers(47, Settings { buffer_size: 4 })) == [(32, 0), (8, 0), (4, 0)]
  expect sizes_and_dead(numbers(48, Settings { buffer_size: 4 })) == [(32, 0), (16, 0)]
  expect sizes_and_dead(numbers(305, Settings { buffer_size: 1, growth: 10 })) == [(300, 0), (5, 0)]
}

test "a rung is rebuilt by the death that passes the limit, and no sooner" {
  var ladder = numbers(24, Settings { buffer_size: 4, max_dead_percent: 25 })
  ladder.remove(16)
  ladder.remove(17)
  expect sizes_and_dead(ladder) == [(16, 0), (8, 2)]
  ladder.put(18, -1)
  expect sizes_and_dead(ladder) == [(16, 0), (6, 0)] and ladder.get(18) == -1
}

test "removing every key leaves no rung" {
  var ladder = numbers(100, Settings { buffer_size: 4 })
  for key in 0..100 { expect ladder.remove(key) }
  expect ladder.size() == 0 and sizes_and_dead(ladder).is_empty()
}

test "replacing the same keys forever doesn't fill memory, even with no dead limit" {
  var ladder = numbers(0, Settings { buffer_size: 2, max_dead_percent: 100 })
  for round in 0..2000 {
    ladder.put(round % 10, round)
    expect ladder.layout.store.entries.size <= 20
  }
}

data Stop { key: Int }

test "a visit and a listing end at the first failure" {
  ladder = numbers(7, Settings { buffer_size: 2 })
  var calls = 0
  expect ladder.visit(
    edit calls,
    (edit count, index, _) => {
      count += 1
      fail Stop { key: index[0].key }
    },
    (edit count, _) => count += 1,
  ) fails Stop { key: 0 }

  expect calls == 1
  expect ladder.each((key, _) => if key >= 5 { fail Stop { key } }) fails Stop { key: 5 }
}

test "a visit ends at the first failure of its scan" {
  ladder = numbers(7, Settings { buffer_size: 4 })
  last = each(4, 5, 6)
  var scanned = List<Int>()
  expect ladder.visit(
    edit scanned,
    (edit _, _, _) => {},
    (edit keys, entry) => {
      keys.push(entry.key)
      if entry.key >= last { fail Stop { key: entry.key } }
    },
  ) fails Stop { key: last }

  expect scanned == List.filled_by(last - 3, n => 4 + n)
}

fn live_sum(index: [Entry<Int, Int>], view: View<Int, Int>) -> Int {
  var sum = 0
  for position, entry in index {
    if view.is_live(position) { sum += entry.value }
  }

  sum
}

fn total(edit ladder: Copies<Int>) -> Int { ladder.query(0, live_sum, (a, b) => a + b) }

test "a query sees each change to the buffer" {
  var ladder = numbers(0, Settings {})
  expect total(edit ladder) == 0
  ladder.put(1, 10)
  ladder.put(2, 5)
  expect total(edit ladder) == 15
  ladder.put(1, 20)
  expect total(edit ladder) == 25
  ladder.remove(1)
  expect total(edit ladder) == 5
}

test "answers are combined from the largest rung down to the buffer" {
  var ladder = numbers(15, Settings { buffer_size: 2 })
  expect ladder.query<Text>("", (index, _) => "{index.size}", (a, b) => a + b) == "8421"
}

test "a query that fails leaves the ladder usable" {
  var ladder = numbers(5, Settings { buffer_size: 2 })
  expect ladder.query(0, (index, _) => fail Stop { key: index[0].key }, max) fails Stop { key: 0 }
  expect total(edit ladder) == 10
}

// The rungs have 8, 4 and 2 entries and the buffer has 1, and each takes two calls.
test "a query ends at the first failure, whichever call that's in" {
  var ladder = numbers(15, Settings { buffer_size: 2 }), asked = 0, combined = 0
  failing = each(1..=8)
  expect ladder.query(
    0,
    (_, _) => {
      asked += 1
      if 2 * asked - 1 >= failing { fail Stop { key: 2 * asked - 1 } }
      0
    },
    (_, _) => {
      combined += 1
      if 2 * combined >= failing { fail Stop { key: 2 * combined } }
      0
    },
  ) fails Stop { key: failing }

  expect asked + combined == failing
}

test "a ladder with no keys asks nothing, even if it still has a rung of dead entries" {
  var ladder = numbers(4, Settings { buffer_size: 4, max_dead_percent: 100 })
  for key in 0..4 { ladder.remove(key) }
  expect sizes_and_dead(ladder) == [(4, 4)]
  expect ladder.query<Text>("empty", (_, _) => "asked", (a, b) => a + b) == "empty"
}
