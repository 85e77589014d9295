// Decides what to rebuild after a change, and which setting pays.

import ./built { Built }
import ./layout { Layout, Rung, built_once }
import ./report { Cause, Costs, cause_of, charge, is_charged_once, spares_others }
import ./schedule { Settings, levels_grow_with_size }
import ./zero_limit {
  any_partly_dead, buffer_payer, has_one_death_at_most, has_rung, is_charged_apart, is_left_alone,
  rebuild_buffer, rebuild_hit_rungs,
}

// Does the rebuilding that the settings call for after a change, if any. Each build is charged to
// its own cause, unless there's one payer for them all.
pub inline fn settle<K: Key + Copy + Owned, V: Owned, Index: Owned>(
  edit layout: Layout<K, V, Index>,
  edit costs: Costs,
  settings: Settings,
  sole_payer: Cause? = none,
) {
  claim layout.store.has_same_contents(old layout.store)
  claim layout.buffer().size < settings.buffer_size
  claim counts_each_build(old layout, layout, old costs, costs)
  claim if levels_descend(old layout.rungs, settings) { levels_descend(layout.rungs, settings) }
  claim every rung in layout.rungs { not settings.has_too_many_dead(rung.dead, rung.size()) }

  // It does no more than it has to. A rung is left alone, unless it or a larger one has too many
  // dead entries, or the live entries after it have reached its level.
  claim every number, rung in old layout.rungs {
    if not any_too_dead((old layout.rungs)[..=number], settings)
        and settings.level((old layout).live_from(number + 1)) < settings.level(rung.size()) {
      number < layout.rungs.size and identical(layout.rungs[number], rung)
    }
  }

  claim if not any_too_dead(old layout.rungs, settings)
      and (old layout).buffer().size < settings.buffer_size {
    identical(layout, old layout)
  }

  // With a dead limit of 0, a buffer that isn't full is left alone, with its index. So is a rung
  // with nothing dead, unless a larger one has shrunk to its level or the live entries after it
  // have reached that.
  claim if settings.max_dead_percent == 0 and (old layout).buffer().size < settings.buffer_size {
    identical(layout.buffer(), (old layout).buffer())
      and identical(layout.buffer_index, old layout.buffer_index)
  }

  claim if settings.max_dead_percent == 0 {
    every number, rung in old layout.rungs {
      if is_left_alone(old layout, number, settings) { has_rung(layout.rungs, rung) }
    }
  }

  // Who pays. One put or removal leaves dead entries in at most one rung, if the limit is 0.
  claim if sole_payer is some(cause) { spares_others(old costs, costs, cause) }
  claim if settings.max_dead_percent > 0 or not any_too_dead(old layout.rungs, settings) {
    cause: Cause = if any_too_dead(old layout.rungs, settings) {
      :max_dead_percent
    } else if layout.rungs.size > (old layout.rungs).size {
      :buffer_size
    } else {
      :growth
    }

    costs == old costs or is_charged_once(old costs, costs, sole_payer else cause)
  }

  claim if settings.max_dead_percent == 0
      and sole_payer is none
      and has_one_death_at_most(old layout.rungs) {
    is_charged_apart(
      old costs,
      costs,
      any_partly_dead(old layout.rungs),
      buffer_payer(old layout.rungs, (old layout).buffer().size, settings),
    )
  }

  if settings.max_dead_percent > 0 {
    (cause, built) = rebuild_together(edit layout, settings)
    charge(edit costs, sole_payer else cause, built)
    return
  }

  // This goes from the smallest to the largest, and each build takes in what it has to of the
  // larger rungs. So nothing that comes later can need its entries again.
  if layout.buffer().size >= settings.buffer_size {
    (cause, built) = rebuild_buffer(edit layout, settings)
    charge(edit costs, sole_payer else cause, built)
  }

  rebuild_hit_rungs(edit layout, edit costs, settings, sole_payer else :max_dead_percent)
}

// How a rung's level is judged when a new rung after it may take it in. Its dead count if it may
// keep them, since it then stays on the level of its `size`. They don't if this call is sure to
// drop them, as a change does with a dead limit of 0, since it ends up on the level of its `live`
// entries.
pub type Measure = size | live

pub fn measure_of<K: Owned, V: Owned, Index: Owned>(
  rung: Rung<K, V, Index>,
  measure: Measure,
) -> Int {
  match measure {
    :size => rung.size()
    :live => rung.live()
  }
}

// A new rung is to be made of the live entries from rung `from` on, but for the last `spared` of
// them. It takes in each earlier rung that wouldn't be on a higher level, and this returns where
// those begin. That's worked out before anything is built, so no index is made to be thrown away.
pub fn first_to_merge<K: Key + Copy + Owned, V: Owned, Index: Owned>(
  layout: Layout<K, V, Index>,
  settings: Settings,
  from: Size,
  measure: Measure,
  spared: Size = 0,
) -> Size {
  require from <= layout.rungs.size
  claim result <= from
  claim result == 0
    or (spared <= layout.live_from(result)
      and settings.level(measure_of(layout.rungs[result - 1], measure))
        > settings.level(layout.live_from(result) - spared))
  claim every number in result..from {
    settings.level(measure_of(layout.rungs[number], measure))
      <= settings.level(layout.live_from(number + 1))
  }

  var first = from
  while first > 0
      and settings.level(measure_of(layout.rungs[first - 1], measure))
        <= settings.level(layout.live_from(first) - spared) {
    proof levels_grow_with_size(settings, layout.live_from(first) - spared, layout.live_from(first))
    first -= 1
  }

  first
}

// Does the one rebuild that a dead limit above 0 calls for after a change, if any. Returns its
// cause and its size, which is 0 if nothing was built.
fn rebuild_together<K: Key + Copy + Owned, V: Owned, Index: Owned>(
  edit layout: Layout<K, V, Index>,
  settings: Settings,
) -> (Cause, Size) {
  claim layout.store.has_same_contents(old layout.store)
  claim layout.buffer().size < settings.buffer_size
  claim built_once(old layout, layout, result.1)
  claim if levels_descend(old layout.rungs, settings) { levels_descend(layout.rungs, settings) }
  claim every rung in layout.rungs { not settings.has_too_many_dead(rung.dead, rung.size()) }

  // It does no more than it has to. A rung is left alone, unless it or a larger one has too many
  // dead entries, or the live entries after it have reached its level.
  claim every number, rung in old layout.rungs {
    if not any_too_dead((old layout.rungs)[..=number], settings)
        and settings.level((old layout).live_from(number + 1)) < settings.level(rung.size()) {
      number < layout.rungs.size and identical(layout.rungs[number], rung)
    }
  }

  claim if not any_too_dead(old layout.rungs, settings)
      and (old layout).buffer().size < settings.buffer_size {
    identical(layout, old layout)
  }

  // Any rung that it makes is the last, and the others are as they were.
  claim every number in 0..layout.rungs.size - Int(result.1 > 0) {
    number < (old layout.rungs).size and identical(layout.rungs[number], (old layout.rungs)[number])
  }

  claim (result.0 is :max_dead_percent) == any_too_dead(old layout.rungs, settings)
  claim result.0 is :buffer_size | :growth | :max_dead_percent
  claim if result.1 > 0 and result.0 is not :max_dead_percent {
    (result.0 is :buffer_size) == (layout.rungs.size > (old layout.rungs).size)
  }

  overdue = layout.rungs.find_where(rung => settings.has_too_many_dead(rung.dead, rung.size()))
  if overdue is none and layout.buffer().size < settings.buffer_size { return (:buffer_size, 0) }

  // The smaller rungs always go in too, which leaves fewer to search. Since they're on lower
  // levels, they only add a constant factor to the work.
  first = first_to_merge(layout, settings, overdue else layout.rungs.size, :size)
  cause = cause_of(is_for_dead: overdue is not none, is_merge: first < layout.rungs.size)
  (cause, layout.rebuild_from(first))
}

pub spec fn levels_descend<K: Owned, V: Owned, Index: Owned>(
  rungs: [Rung<K, V, Index>],
  settings: Settings,
) -> Bool {
  every i in 1..rungs.size {
    settings.level(rungs[i - 1].size()) > settings.level(rungs[i].size())
  }
}

pub spec fn any_too_dead<K: Owned, V: Owned, Index: Owned>(
  rungs: [Rung<K, V, Index>],
  settings: Settings,
) -> Bool {
  any rung in rungs { rung.dead * 100 > rung.size() * settings.max_dead_percent }
}

// Whether the costs have grown by just the builds that this call has done, however many there are.
pub spec fn counts_each_build<K: Key + Copy + Owned, V: Owned, Index: Owned>(
  before: Layout<K, V, Index>,
  after: Layout<K, V, Index>,
  old_costs: Costs,
  costs: Costs,
) -> Bool {
  builds = Built<K, V, Index>.new.calls.size
  entries = after.built_sizes.sum() - before.built_sizes.sum()
  identical(after.builder, before.builder)
    and (builds > 0 or costs == old_costs)
    and costs.builds_in_all() == old_costs.builds_in_all() + builds
    and costs.entries_in_all() == old_costs.entries_in_all() + entries
}
