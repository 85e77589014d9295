// Brings every rung's indexes of the dead up to date for a subtracting query, and charges for them.

import ./layout { Layout, differ_only_in_dead_indexes, is_ready_to_subtract }
import ./rebuilding { counts_each_build }
import ./report { Costs, charge, spares_others }

// Does the builds that a subtracting query needs, apart from the buffer's.
pub fn index_all_dead<K: Key + Copy + Owned, V: Copy + Owned, Index: Owned>(
  edit layout: Layout<K, V, Index>,
  edit costs: Costs,
) {
  spec before = old layout
  claim identical(layout.store, before.store)
    and identical(layout.buffer_index, before.buffer_index)
  claim differ_only_in_dead_indexes(layout.rungs, before.rungs)
  claim every rung in layout.rungs { is_ready_to_subtract(rung) }
  claim if every rung in before.rungs { is_ready_to_subtract(rung) } { costs == old costs }
  claim counts_each_build(before, layout, old costs, costs)
  claim spares_others(old costs, costs, :dead_indexes)
  claim costs.dead_indexes.builds <= (old costs).dead_indexes.builds + layout.rungs.size

  spec start = layout
  spec was_ready = every rung in layout.rungs { is_ready_to_subtract(rung) }
  for number in 0..layout.rungs.size {
    invariant identical(layout.store, start.store)
      and identical(layout.buffer_index, start.buffer_index)
    invariant differ_only_in_dead_indexes(layout.rungs, start.rungs)
    invariant every n, rung in layout.rungs {
      if n < number or was_ready { is_ready_to_subtract(rung) }
    }

    invariant if was_ready { costs == old costs }
    invariant counts_each_build(start, layout, old costs, costs)
    invariant spares_others(old costs, costs, :dead_indexes)
    invariant costs.dead_indexes.builds <= (old costs).dead_indexes.builds + number

    charge(edit costs, :dead_indexes, layout.index_dead(number))
  }
}
