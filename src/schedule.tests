test "each level begins at growth times the size of the one below" {
  settings = Settings { buffer_size: 10, growth: 3 }
  expect [0, 1, 29, 30, 89, 90, 270].map(size => settings.level(size)) == [0, 0, 0, 1, 1, 2, 3]
}

test "the largest settings don't overflow" {
  expect Settings { buffer_size: Int.max_value(), growth: Int.max_value() }.level(1 << 56) == 0
  expect Settings { buffer_size: 1, growth: 2 }.level(1 << 56) == 56
  expect not Settings { max_dead_percent: 100 }.has_too_many_dead(1 << 56, 1 << 56)
}

test "a rung may reach the dead limit, but not pass it" {
  settings = Settings { max_dead_percent: 25 }
  expect not settings.has_too_many_dead(25, 100) and settings.has_too_many_dead(26, 100)
  expect not settings.has_too_many_dead(1, 4) and settings.has_too_many_dead(1, 3)
  expect Settings { max_dead_percent: 0 }.has_too_many_dead(1, 1_000_000)
}
