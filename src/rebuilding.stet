// What all rebuilding has in common: which rungs a new one takes in, the shape that has to be left,
// and that every build is counted. settling.stet rebuilds after a change, and refitting.stet for
// new settings.

import ./built { Built }
import ./layout { Layout, Rung }
import ./report { Costs }
import ./schedule { Settings, levels_grow_with_size }

// What an earlier rung's level goes by, when a new rung may take it in. Usually the earlier rung
// could stay as it is, dead and all, so that's its `size`. After a change with a dead limit of 0,
// it has to lose its dead anyway, so it will end up on the level of its `live` entries.
pub type Measure = size | live

pub fn measure_of<K: Owned, V: Owned, Index: Owned>(
  rung: Rung<K, V, Index>,
  measure: Measure,
) -> Int {
  match measure {
    :size => rung.size()
    :live => rung.live()
  }
}

// A new rung is to be made of the live entries from rung `from` on, but for the last `spared` of
// them. It takes in each earlier rung that wouldn't be on a higher level, and this returns where
// those begin. That's worked out before anything is built, so no index is made to be thrown away.
pub fn first_to_merge<K: Key + Copy + Owned, V: Owned, Index: Owned>(
  layout: Layout<K, V, Index>,
  settings: Settings,
  from: Size,
  measure: Measure,
  spared: Size = 0,
) -> Size {
  require from <= layout.rungs.size
  claim result <= from
  claim result == 0
    or (spared <= layout.live_from(result)
      and settings.level(measure_of(layout.rungs[result - 1], measure))
        > settings.level(layout.live_from(result) - spared))
  claim every number in result..from {
    settings.level(measure_of(layout.rungs[number], measure))
      <= settings.level(layout.live_from(number + 1))
  }

  var first = from, live = layout.live_from(from)
  while first > 0
      and settings.level(measure_of(layout.rungs[first - 1], measure))
        <= settings.level(live - spared) {
    invariant live == layout.live_from(first)

    proof levels_grow_with_size(settings, live - spared, live)
    first -= 1
    live += layout.rungs[first].live()
  }

  first
}

pub spec fn levels_descend<K: Owned, V: Owned, Index: Owned>(
  rungs: [Rung<K, V, Index>],
  settings: Settings,
) -> Bool {
  every i in 1..rungs.size {
    settings.level(rungs[i - 1].size()) > settings.level(rungs[i].size())
  }
}

pub spec fn any_too_dead<K: Owned, V: Owned, Index: Owned>(
  rungs: [Rung<K, V, Index>],
  settings: Settings,
) -> Bool {
  any rung in rungs { rung.dead * 100 > rung.size() * settings.max_dead_percent }
}

// Whether the costs have grown by just the builds that this call has done, however many there are.
pub spec fn counts_each_build<K: Key + Copy + Owned, V: Owned, Index: Owned>(
  before: Layout<K, V, Index>,
  after: Layout<K, V, Index>,
  old_costs: Costs,
  costs: Costs,
) -> Bool {
  builds = Built<K, V, Index>.new.calls.size
  entries = after.built_sizes.sum() - before.built_sizes.sum()
  identical(after.builder, before.builder)
    and (builds > 0 or costs == old_costs)
    and costs.builds_in_all() == old_costs.builds_in_all() + builds
    and costs.entries_in_all() == old_costs.entries_in_all() + entries
}
