fn clean(size: Size) -> Part { Part { size, live: size, can_stay: true } }
fn too_dead(size: Size, live: Size) -> Part { Part { size, live, can_stay: false } }

// Spells out the rungs that are left, with brackets around those that are built.
fn outcome(parts: [Part], growth: Int) -> Text {
  cheapest_groups(parts, Settings { buffer_size: 4, growth })
    .filter(group => group.size > 0)
    .map(group => if group.is_kept { "{group.size}" } else { "[{group.size}]" })
    .join(" ")
}

test "rungs that each have their own level are kept" {
  expect outcome([], growth: 2) == ""
  expect outcome([clean(40), clean(12), clean(4)], growth: 3) == "40 12 4"
}

// With a growth of 8, levels begin at 32 and 256.
test "a clash is settled by whichever merge builds least" {
  expect outcome([clean(40), clean(12), clean(4)], growth: 8) == "40 [16]"
  expect outcome([clean(24), clean(12), clean(4)], growth: 8) == "[36] 4"
  expect outcome([clean(40), clean(24), clean(12)], growth: 8) == "[64] 12"
}

test "a rung can make room by shedding its dead" {
  expect outcome([clean(200), Part { size: 40, live: 30, can_stay: true }], growth: 8) == "200 [30]"
  expect outcome([Part { size: 200, live: 0, can_stay: true }, clean(40)], growth: 8) == "40"
}

test "a rung with nothing live is kept if it's in nothing's way" {
  expect outcome([Part { size: 40, live: 0, can_stay: true }, clean(4)], growth: 8) == "40 4"
}

// With a growth of 2, levels begin at 8, 16, 32 and 64.
test "rungs with too many dead are built apart, unless they shrink out of order" {
  expect outcome([too_dead(40, 39), clean(20), too_dead(10, 9)], growth: 2) == "[39] 20 [9]"
  expect outcome([too_dead(40, 39), too_dead(10, 9)], growth: 2) == "[39] [9]"
  expect outcome([too_dead(40, 3), clean(20), clean(10)], growth: 2) == "[23] 10"
  expect outcome([clean(64), too_dead(40, 0), clean(10)], growth: 2) == "64 10"
}

test "parts are put in order of their live entries, with ties as they stand, only if that's cheaper" {
  settings = Settings { buffer_size: 4 }
  expect cheaper_order([too_dead(80, 3), clean(20), clean(10)], settings) == [1, 2, 0]
  expect cheaper_order([too_dead(80, 3), too_dead(40, 3), clean(20)], settings) == [2, 0, 1]
  expect cheaper_order([too_dead(80, 3), too_dead(40, 20)], settings) is none
  expect cheaper_order([clean(40), clean(20)], settings) is none
}

test "the tallest ladder there could be is planned" {
  parts = List.filled_by(54, n => clean(1 << (55 - n)))
  expect cheapest_groups(parts, Settings { buffer_size: 4 }).all(group => group.is_kept)
  expect outcome(parts, growth: Int.max_value()) == "[{(1 << 56) - 4}]"
}

// With a growth of 5, levels begin at 20 and 100. The cheapest way to fit the first three is to
// shed the 41 to 6, but then the last couldn't stay.
test "the rungs on both sides of one that goes are planned together" {
  sparse = Part { size: 41, live: 6, can_stay: true }
  parts = [clean(176), clean(98), sparse, too_dead(17, 0), clean(15)]
  expect outcome(parts, growth: 5) == "[274] 41 15"
}

test "a run of rungs with nothing live doesn't multiply the plans" {
  parts = List.filled_by(40, n => Part { size: 1 << (42 - n), live: 0, can_stay: true })
  expect outcome(parts, growth: Int.max_value()).words().count() == 1
}
