// The lemmas behind the claims in src/layout.stet.
part of layout

// The rung that had this number is still intact, if its entries and their flags have moved with it.
proof fn a_moved_rung_is_intact<K: Key + Copy + Owned, V: Owned, Index: Owned>(
  before: Layout<K, V, Index>,
  number: Int,
  rung: Rung<K, V, Index>,
  store: Store<K, V>,
) {
  require 0 <= number < before.rungs.size and rung.end <= store.live.size

  spec was = before.rungs[number]

  require is_moved(rung, was)
  require store.live[rung.start..rung.end] == before.store.live[was.start..was.end]
  require identical(store.entries[rung.start..rung.end], before.store.entries[was.start..was.end])

  claim is_intact(rung, store, before.builder, before.growth)
}

proof fn a_cut_rung_knows_its_dead<K: Key + Owned, V: Owned, Index: Owned>(
  was: Rung<K, V, Index>,
  old_growth: Growth,
  rung: Rung<K, V, Index>,
  growth: Growth,
  live: [Bool],
  builder: Builder<K, V, Index>,
) {
  require knows_its_dead(was, live, builder, old_growth)
  require rung.start == was.start and rung.end == was.end and identical(rung.built, was.built)
  require rung.dead_indexes.is_cut_from(was.dead_indexes)
  require has_one_on_each_level(rung.dead_indexes.indexes, growth)
  claim knows_its_dead(rung, live, builder, growth)
  claim has_one_on_each_level(was.dead_indexes.indexes, old_growth)
}

// Each rung still knows its dead, once the one that held the entry at `at` has noted its death.
proof fn a_death_is_known<K: Key + Copy + Owned, V: Owned, Index: Owned>(
  before: Layout<K, V, Index>,
  rungs: [Rung<K, V, Index>],
  live: [Bool],
  at: Int,
) {
  require 0 <= at < before.store.live.size and before.store.live[at]
  require differ_only_in_dead(rungs, before.rungs) and before.buffer_start() <= live.size
  require every i in 0..before.buffer_start() { live[i] == (before.store.live[i] and i != at) }
  require every number, rung in rungs {
    was = before.rungs[number].dead_indexes
    if rung.start <= at < rung.end {
      rung.dead_indexes.has_noted(was, at - rung.start)
    } else {
      identical(rung.dead_indexes, was)
    }
  }

  claim every number, rung in rungs {
    knows_its_dead(rung, live, before.builder, before.growth)
  } by {
    was_live = before.store.live[rung.start..rung.end]
    prove knows_its_dead(before.rungs[number], before.store.live, before.builder, before.growth)
    if rung.start <= at < rung.end {
      noting_a_death_keeps_it_true(
        before.rungs[number].dead_indexes,
        rung.dead_indexes,
        rung.built.source,
        was_live,
        at - rung.start,
        before.builder,
        before.growth,
      )
    }
  }
}
