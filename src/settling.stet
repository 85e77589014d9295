// Decides what to rebuild after a change, and which setting pays. zero_limit.stet has the builds
// for a dead limit of 0.

import ./layout { Layout, built_once }
import ./rebuilding { any_too_dead, counts_each_build, first_to_merge, levels_descend }
import ./report { Cause, Costs, cause_of, charge, is_charged_once, spares_others }
import ./schedule { Settings }
import ./zero_limit {
  any_partly_dead, buffer_payer, has_one_death_at_most, has_rung, is_charged_apart, is_left_alone,
  rebuild_buffer, rebuild_hit_rungs,
}

// Does the rebuilding that the settings call for after a change, if any. Each build is charged to
// its own cause, unless there's one payer for them all.
pub inline fn settle<K: Key + Copy + Owned, V: Owned, Index: Owned>(
  edit layout: Layout<K, V, Index>,
  edit costs: Costs,
  settings: Settings,
  sole_payer: Cause? = none,
) {
  claim layout.store.has_same_contents(old layout.store)
  claim layout.buffer().size < settings.buffer_size
  claim counts_each_build(old layout, layout, old costs, costs)
  claim if levels_descend(old layout.rungs, settings) { levels_descend(layout.rungs, settings) }
  claim every rung in layout.rungs { not settings.has_too_many_dead(rung.dead, rung.size()) }

  // It does no more than it has to. A rung is left alone, unless it or a larger one has too many
  // dead entries, or the live entries after it have reached its level.
  claim every number, rung in old layout.rungs {
    if not any_too_dead((old layout.rungs)[..=number], settings)
        and settings.level((old layout).live_from(number + 1)) < settings.level(rung.size()) {
      number < layout.rungs.size and identical(layout.rungs[number], rung)
    }
  }

  claim if not any_too_dead(old layout.rungs, settings)
      and (old layout).buffer().size < settings.buffer_size {
    identical(layout, old layout)
  }

  // With a dead limit of 0, a buffer that isn't full is left alone, with its index. So is a rung
  // with nothing dead, unless a larger one has shrunk to its level or the live entries after it
  // have reached that.
  claim if settings.max_dead_percent == 0 and (old layout).buffer().size < settings.buffer_size {
    identical(layout.buffer(), (old layout).buffer())
      and identical(layout.buffer_index, old layout.buffer_index)
  }

  claim if settings.max_dead_percent == 0 {
    every number, rung in old layout.rungs {
      if is_left_alone(old layout, number, settings) { has_rung(layout.rungs, rung) }
    }
  }

  // Who pays. One put or removal leaves dead entries in at most one rung, if the limit is 0.
  claim if sole_payer is some(cause) { spares_others(old costs, costs, cause) }
  claim if settings.max_dead_percent > 0 or not any_too_dead(old layout.rungs, settings) {
    cause: Cause = if any_too_dead(old layout.rungs, settings) {
      :max_dead_percent
    } else if layout.rungs.size > (old layout.rungs).size {
      :buffer_size
    } else {
      :growth
    }

    costs == old costs or is_charged_once(old costs, costs, sole_payer else cause)
  }

  claim if settings.max_dead_percent == 0
      and sole_payer is none
      and has_one_death_at_most(old layout.rungs) {
    is_charged_apart(
      old costs,
      costs,
      any_partly_dead(old layout.rungs),
      buffer_payer(old layout.rungs, (old layout).buffer().size, settings),
    )
  }

  if settings.max_dead_percent > 0 {
    (cause, built) = rebuild_together(edit layout, settings)
    charge(edit costs, sole_payer else cause, built)
    return
  }

  // With a dead limit of 0, the builds go from the smallest to the largest, and each takes in what
  // it has to of the larger rungs. So nothing that comes later can need its entries again.
  if layout.buffer().size >= settings.buffer_size {
    (cause, built) = rebuild_buffer(edit layout, settings)
    charge(edit costs, sole_payer else cause, built)
  }

  rebuild_hit_rungs(edit layout, edit costs, settings, sole_payer else :max_dead_percent)
}

// Does the one rebuild that a dead limit above 0 calls for after a change, if any. Returns its
// cause and its size, which is 0 if nothing was built.
fn rebuild_together<K: Key + Copy + Owned, V: Owned, Index: Owned>(
  edit layout: Layout<K, V, Index>,
  settings: Settings,
) -> (Cause, Size) {
  claim layout.store.has_same_contents(old layout.store)
  claim layout.buffer().size < settings.buffer_size
  claim built_once(old layout, layout, result.1)
  claim if levels_descend(old layout.rungs, settings) { levels_descend(layout.rungs, settings) }
  claim every rung in layout.rungs { not settings.has_too_many_dead(rung.dead, rung.size()) }

  // It does no more than it has to. A rung is left alone, unless it or a larger one has too many
  // dead entries, or the live entries after it have reached its level.
  claim every number, rung in old layout.rungs {
    if not any_too_dead((old layout.rungs)[..=number], settings)
        and settings.level((old layout).live_from(number + 1)) < settings.level(rung.size()) {
      number < layout.rungs.size and identical(layout.rungs[number], rung)
    }
  }

  claim if not any_too_dead(old layout.rungs, settings)
      and (old layout).buffer().size < settings.buffer_size {
    identical(layout, old layout)
  }

  // Any rung that it makes is the last, and the others are as they were.
  claim every number in 0..layout.rungs.size - Int(result.1 > 0) {
    number < (old layout.rungs).size and identical(layout.rungs[number], (old layout.rungs)[number])
  }

  claim (result.0 is :max_dead_percent) == any_too_dead(old layout.rungs, settings)
  claim result.0 is :buffer_size | :growth | :max_dead_percent
  claim if result.1 > 0 and result.0 is not :max_dead_percent {
    (result.0 is :buffer_size) == (layout.rungs.size > (old layout.rungs).size)
  }

  overdue = layout.rungs.find_where(rung => settings.has_too_many_dead(rung.dead, rung.size()))
  if overdue is none and layout.buffer().size < settings.buffer_size { return (:buffer_size, 0) }

  // The smaller rungs always go in too, which leaves fewer to search. Since they're on lower
  // levels, they only add a constant factor to the work.
  first = first_to_merge(layout, settings, overdue else layout.rungs.size, :size)
  cause = cause_of(is_for_dead: overdue is not none, is_merge: first < layout.rungs.size)
  (cause, layout.rebuild_from(first))
}
