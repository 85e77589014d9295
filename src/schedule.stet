// The user's settings, and the rules that they set for a single rung.

pub type BufferSize = Int where it >= 1
pub type Growth = Int where it >= 2
pub type Percent = Int where 0 <= it <= 100

pub data Settings {
  // The buffer becomes a rung when it holds this many entries.
  buffer_size: BufferSize = 32,
  // Each level is for rungs this many times as large as the level below.
  growth: Growth = 2,
  // A rung is rebuilt when more than this percentage of its entries are dead.
  max_dead_percent: Percent = 25,
}

// A ladder has at most one rung on each level. Level n begins at buffer_size * growth^n entries,
// except that level 0 also takes anything smaller.
pub fn Settings.level(self, size: Size) -> Int {
  claim never panics
  claim terminates
  claim result >= 0
  claim result == 0 or @level_start(result) <= size
  claim size < @level_start(result + 1)

  // This divides, because multiplying could overflow with large settings.
  var level = 0, rest = size / @buffer_size
  while rest >= @growth {
    invariant level >= 0 and rest >= 0 and level + rest <= size
    invariant rest * @level_start(level) <= size < (rest + 1) * @level_start(level)
    decreases rest

    rest /= @growth
    level += 1
  }

  level
}

pub spec fn Settings.level_start(self, level: Int) -> Int { @buffer_size * @growth.power(level) }

pub proof fn levels_grow_with_size(settings: Settings, smaller: Size, larger: Size) {
  claim if smaller <= larger { settings.level(smaller) <= settings.level(larger) }

  if settings.level(smaller) > settings.level(larger) {
    power_grows_with_exponent(settings.growth, settings.level(larger) + 1, settings.level(smaller))
  }
}

pub fn Settings.has_too_many_dead(self, dead: Size, size: Size) -> Bool {
  dead * 100 > size * @max_dead_percent
}
