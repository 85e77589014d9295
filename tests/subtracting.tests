// Worked examples of the subtracting query.
import ladder { Cost, Settings }
import ./helpers { Counts, Sums, Voucher, add_up, count_entries, load, loaded, sum, usual }

// Spells out the calls that a query makes, with each index as its number of entries.
fn formula(edit ladder: Sums) -> Text {
  ladder.subtracting_query<Text>(
    "0",
    (_, entries) => "{entries.size}",
    (a, b) => "({a}+{b})",
    (a, b) => "({a}-{b})",
  )
}

fn sum_without_building(edit ladder: Sums) -> Int {
  before = ladder.report()
  total = sum(edit ladder)
  expect ladder.report() == before
  total
}

fn with_two_deaths() -> Sums {
  var ladder = loaded([(1, 20)])
  ladder.remove(3)
  ladder.put(5, 100)
  ladder
}

const one_build_of_1 = Cost { builds: 1, entries: 1, largest: 1 }

test "the dead are indexed once, and an ordinary query never shows them" {
  var ladder = with_two_deaths()
  expect not "{ladder.report()}".contains("indexes of the dead")
  expect sum(edit ladder) == 302
  report = ladder.report()
  expect "{report}".contains("indexes of the dead")
  expect report.costs.dead_indexes.entries == 2 and report.costs.buffer_size == one_build_of_1
  expect sum_without_building(edit ladder) == 302

  shown = ladder.query(
    (0, 0),
    (_, view) => (1, List.filled_by(view.size(), at => Int(view.is_live(at))).sum()),
    (a, b) => (a.0 + b.0, a.1 + b.1),
  )

  expect shown == (2, 19) and ladder.report() == report
}

test "entries that die in the buffer just go" {
  var ladder = with_two_deaths()
  expect sum(edit ladder) == 302
  ladder.put(5, 7)
  ladder.put(21, 21)
  ladder.remove(21)
  expect sum(edit ladder) == 209 and ladder.report().costs.dead_indexes.entries == 2
}

test "each rung's dead are subtracted from its own answer, before that's combined" {
  var ladder = loaded([(1, 20)])
  load(edit ladder, 21, 25)
  ladder.put(26, 26)
  ladder.remove(2)
  ladder.remove(22)
  expect formula(edit ladder) == "(((0+(20-1))+(5-1))+1)"
}

test "a key can be dead in two rungs, and rebuilding one leaves the other's index of it alone" {
  var ladder = loaded([(1, 20)])
  ladder.put(1, 50)
  for key in 21..=23 { ladder.put(key, key) }
  ladder.put(1, 70)
  expect sum(edit ladder) == 345
  expect ladder.report().costs.dead_indexes == Cost { builds: 2, entries: 2, largest: 1 }
  for key in 24..=26 { ladder.put(key, key) }
  expect ladder.report().rungs.map(rung => rung.size) == [20, 7]
  expect sum_without_building(edit ladder) == 420
}

test "a rung that has been rebuilt has nothing to subtract" {
  var ladder = loaded([(1, 20)])
  for key in 1..=5 { ladder.remove(key) }
  expect sum(edit ladder) == 195
  ladder.remove(6)
  expect ladder.report().costs.max_dead_percent == Cost { builds: 1, entries: 14, largest: 14 }
  expect sum_without_building(edit ladder) == 189 and formula(edit ladder) == "(0+14)"
  ladder.remove(7)
  expect sum(edit ladder) == 182
  ladder.compact()
  expect sum_without_building(edit ladder) == 182 and formula(edit ladder) == "(0+13)"
}

test "a rung with nothing live isn't asked, and a ladder with no keys asks nothing" {
  var ladder = loaded([(1, 8)], Settings { ..usual, max_dead_percent: 100 })
  load(edit ladder, 9, 12)
  for key in 9..=12 { ladder.remove(key) }
  expect sum_without_building(edit ladder) == 36 and formula(edit ladder) == "(0+8)"
  for key in 1..=8 { ladder.remove(key) }
  expect sum_without_building(edit ladder) == 0 and formula(edit ladder) == "0"
}

test "a copy of a ladder shares nothing with the original" {
  var original = loaded([(1, 20)])
  original.remove(3)
  expect sum(edit original) == 207
  report = original.report()
  var other = copy original
  other.remove(4)
  other.put(21, 21)
  other.compact()
  expect sum(edit other) == 224
  expect sum(edit original) == 207 and original.report() == report
}

data Stop { call: Int }

test "a query that fails keeps and counts what it built" {
  var ladder = with_two_deaths()
  expect ladder.subtracting_query(
    0,
    (total, _) => total,
    (a, b) => a + b,
    (_, _) => fail Stop { call: 1 },
  ) fails Stop { call: 1 }

  expect sum(edit ladder) == 302
  costs = ladder.report().costs
  expect costs.dead_indexes.entries == 2 and costs.buffer_size == one_build_of_1
}

// Counts a call of the function that `letter` stands for, and fails if it's the last of `calls`.
fn count_call(edit count: Int, letter: Str, calls: Str) -> Int {
  count += 1
  if calls.ends_with(letter) and count >= calls.count(letter) { fail Stop { call: calls.size } }
  0
}

test "a query ends at the first failure, whichever call that's in" {
  var ladder = with_two_deaths()
  load(edit ladder, 21, 25)
  expect sum(edit ladder) == 417
  ladder.remove(22)
  ladder.put(4, 0)

  // The calls that the formula below takes, up to the one that fails: ask, subtract or combine.
  calls = "aasascaascac"[..each(1..=12)]
  var asked = 0, combined = 0, subtracted = 0
  expect ladder.subtracting_query(
    0,
    (_, _) => count_call(edit asked, "a", calls),
    (_, _) => count_call(edit combined, "c", calls),
    (_, _) => count_call(edit subtracted, "s", calls),
  ) fails Stop { call: calls.size }

  expect (asked, combined, subtracted) == (calls.count("a"), calls.count("c"), calls.count("s"))
  expect sum_without_building(edit ladder) == 391
  expect formula(edit ladder) == "(((0+((20-2)-1))+(6-1))+1)"
}

test "a sum after each of 100,000 changes is cheap, and doesn't alter what the changes build" {
  set_time_limit(120s)
  var asked = Sums.new(add_up), unasked = Sums.new(add_up)
  load(edit asked, 0, 99_999)
  load(edit unasked, 0, 99_999)
  for n in 0..100_000 {
    key = n * 7919 % 100_000
    value = (try asked.get(key)) + 1
    asked.put(key, value)
    unasked.put(key, value)
    expect sum(edit asked) == 4_999_950_001 + n
  }

  costs = asked.report().costs
  expect costs.dead_indexes.entries < 5_000_000
  expect costs.growth == unasked.report().costs.growth
  expect costs.max_dead_percent == unasked.report().costs.max_dead_percent
}

test "the other calls still take values that can't be copied" {
  var ladder = Counts<Voucher>.new(count_entries<Voucher>, usual)
  for key in 0..10 { ladder.put(key % 8, Voucher { cents: key }) }
  ladder.put_all([(8, Voucher { cents: 10 })])
  ladder.remove(2)
  ladder.compact()
  expect ladder.get(1)?.cents == 9 and ladder.query(0, (size, _) => size, max) == 8
}
