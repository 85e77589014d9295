// Rebuilds after a change when the dead limit is 0.
//
// At this limit every death costs a rebuild. If that took in the newer entries too, they'd be in a
// large rung when they died in turn, so each rung is rebuilt apart from the rest.

import ./layout { Layout, Rung, built_once, is_moved }
import ./rebuilding { counts_each_build, first_to_merge, levels_descend }
import ./report { Cause, Costs, cause_of, charge, is_charged_once, spares_others }
import ./schedule { Settings, levels_grow_with_size }

// Makes a rung of the buffer, for a dead limit of 0. Returns the build's cause and its size.
pub fn rebuild_buffer<K: Key + Copy + Owned, V: Owned, Index: Owned>(
  edit layout: Layout<K, V, Index>,
  settings: Settings,
) -> (Cause, Size) {
  require layout.buffer().size >= settings.buffer_size
  spec before = old layout
  claim layout.store.has_same_contents(before.store) and layout.buffer().is_empty()
  claim built_once(before, layout, result.1) and result.1 > 0
  claim if levels_descend(before.rungs, settings) { levels_descend(layout.rungs, settings) }

  // The new rung is the last, and those before it are as they were.
  claim 0 < layout.rungs.size <= before.rungs.size + 1
  claim {
    kept = layout.rungs.size - 1
    identical(layout.rungs[..kept], before.rungs[..kept])
      and layout.rungs[kept].dead == 0
      and (result.0 is :max_dead_percent) == any_partly_dead(before.rungs[kept..])
  }

  claim every number in 0..layout.rungs.size {
    layout.live_from(number) == before.live_from(number)
  }

  claim every number in layout.rungs.size - 1..before.rungs.size {
    not is_out_of_reach(before, number, settings)
  }

  claim result.0 is :buffer_size | :growth | :max_dead_percent
  claim if result.0 is not :max_dead_percent {
    (result.0 is :buffer_size) == (layout.rungs.size > before.rungs.size)
  }

  claim if result.0 is not :max_dead_percent and has_one_death_at_most(before.rungs) {
    result.0 == buffer_payer(before.rungs, before.buffer().size, settings)
  }

  first = first_to_merge(layout, settings, layout.rungs.size, :live)
  prove layout.live_from(first) >= layout.live_from(layout.rungs.size)
  prove layout.live_from(first) > 0
  prove if layout.rungs.last() is some(last) and last.dead == 1 and last.live() == 0 {
    settings.level(last.size()) == 0
  }

  proof if first > 0 {
    levels_grow_with_size(settings, layout.rungs[first - 1].live(), layout.rungs[first - 1].size())
  }

  prove layout.live_from(layout.rungs.size) == layout.buffer().size

  // A rung with nothing live needs no build, so its dead don't pay for this one.
  is_for_dead = layout.rungs[first..].any(rung => 0 < rung.dead < rung.size())
  cause = cause_of(is_for_dead, is_merge: first < layout.rungs.size)
  (cause, layout.rebuild_from(first))
}

// Rebuilds each rung that has a dead entry, for a dead limit of 0.
pub fn rebuild_hit_rungs<K: Key + Copy + Owned, V: Owned, Index: Owned>(
  edit layout: Layout<K, V, Index>,
  edit costs: Costs,
  settings: Settings,
  cause: Cause,
) {
  spec before = old layout
  claim layout.store.has_same_contents(before.store)
  claim identical(layout.buffer(), before.buffer())
    and identical(layout.buffer_index, before.buffer_index)
  claim every rung in layout.rungs { rung.dead == 0 }
  claim if levels_descend(before.rungs, settings) { levels_descend(layout.rungs, settings) }
  claim every number, rung in before.rungs {
    if is_clean(before.rungs[..=number]) and is_out_of_reach(before, number, settings) {
      number < layout.rungs.size and identical(layout.rungs[number], rung)
    }
  }

  claim every number, rung in before.rungs {
    if is_left_alone(before, number, settings) { has_rung(layout.rungs, rung) }
  }

  claim if is_clean(before.rungs) { identical(layout, before) and costs == old costs }
  claim counts_each_build(before, layout, old costs, costs)
  claim spares_others(old costs, costs, cause)
  claim if has_one_death_at_most(before.rungs) {
    if any_partly_dead(before.rungs) {
      is_charged_once(old costs, costs, cause)
    } else {
      costs == old costs
    }
  }

  spec start = layout
  spec var kept = layout.rungs.size
  while layout.rungs.find_last_where(rung => rung.dead > 0) is some(number) {
    invariant layout.store.has_same_contents(start.store)
    invariant identical(layout.buffer(), start.buffer())
      and identical(layout.buffer_index, start.buffer_index)
    invariant 0 <= kept <= layout.rungs.size and kept <= start.rungs.size
    invariant identical(layout.rungs[..kept], start.rungs[..kept])
      and is_clean(layout.rungs[kept..])
    invariant every n in 0..=kept { layout.live_from(n) == start.live_from(n) }
    invariant if levels_descend(start.rungs, settings) { levels_descend(layout.rungs, settings) }
    invariant every n in kept..start.rungs.size {
      not (is_clean(start.rungs[..=n]) and is_out_of_reach(start, n, settings))
    }

    invariant every n in kept..start.rungs.size {
      if is_left_alone(start, n, settings) { has_rung(layout.rungs[kept..], start.rungs[n]) }
    }

    invariant counts_each_build(start, layout, old costs, costs)
    invariant spares_others(old costs, costs, cause)
    invariant if kept == start.rungs.size {
      identical(layout, start) and costs == old costs
    } else {
      not is_clean(start.rungs[kept..])
    }

    invariant if has_one_death_at_most(start.rungs) and kept < start.rungs.size {
      if any_partly_dead(start.rungs) {
        is_charged_once(old costs, costs, cause)
      } else {
        costs == old costs
      }
    }

    (first, end) = rungs_to_rebuild(layout, settings, number)
    spec previous = layout.rungs
    prove number < kept
    prove every n in first..start.rungs.size {
      if is_left_alone(start, n, settings) { has_rung(previous[end..], start.rungs[n]) }
    } by {
      prove if is_left_alone(start, n, settings) and n < kept {
        end <= n and is_moved(previous[end..][n - end], start.rungs[n])
      }

      prove if is_left_alone(start, n, settings) and n >= kept and kept < end {
        not is_moved(previous[kept], start.rungs[n])
      }
    }

    charge(edit costs, cause, layout.rebuild_between(first, end))
    spec moved = layout.rungs.size - (previous.size - end)
    prove every n in first..start.rungs.size {
      if is_left_alone(start, n, settings) { has_rung(layout.rungs[first..], start.rungs[n]) }
    } by {
      moved_rungs_are_kept(previous[end..], layout.rungs[first..], start.rungs[n])
    }

    prove if levels_descend(previous, settings) { levels_descend(layout.rungs, settings) } by {
      prove levels_descend(layout.rungs[..moved], settings)
      prove levels_descend(layout.rungs[moved..], settings)
      prove if 0 < moved < layout.rungs.size {
        settings.level(layout.rungs[moved - 1].size()) > settings.level(layout.rungs[moved].size())
      }
    }

    spec kept = first
  }
}

// The range of rungs that has to be built as one, if this is the last that has a dead entry.
fn rungs_to_rebuild<K: Key + Copy + Owned, V: Owned, Index: Owned>(
  layout: Layout<K, V, Index>,
  settings: Settings,
  number: Size,
) -> (Size, Size) {
  require number < layout.rungs.size
  spec rungs = layout.rungs
  claim result.0 <= number < result.1 <= rungs.size
  claim every n in result.0..number { not is_out_of_reach(layout, n, settings) }
  claim every n in number + 1..result.1 {
    rungs[number].live() > 0
      and settings.level(rungs[number].live()) <= settings.level(rungs[n].size())
  }

  claim {
    size = layout.live_from(result.0) - layout.live_from(result.1)
    if rungs[number].live() == 0 {
      result == (number, number + 1) and size == 0
    } else {
      size > 0
        and (result.0 == 0 or settings.level(rungs[result.0 - 1].size()) > settings.level(size))
        and if levels_descend(rungs, settings)
            and is_clean(rungs[number + 1..])
            and result.1 < rungs.size {
              settings.level(size) > settings.level(rungs[result.1].size())
            }
    }
  }

  live = layout.rungs[number].live()
  if live == 0 { return (number, number + 1) }  // It just goes.

  joins_next = layout.rungs.get(number + 1) is some(next)
    and settings.level(live) <= settings.level(next.size())
  end = number + 1 + Int(joins_next)
  first = first_to_merge(layout, settings, number, :live, spared: layout.live_from(end))
  spec size = layout.live_from(first) - layout.live_from(end)
  prove layout.live_from(first) >= layout.live_from(number)
  prove layout.live_from(number) == live + layout.live_from(number + 1)
  prove if joins_next {
    layout.live_from(number + 1) == layout.rungs[number + 1].live() + layout.live_from(end)
  }

  proof levels_grow_with_size(settings, live, size)
  proof if joins_next {
    levels_grow_with_size(settings, layout.rungs[number + 1].live(), size)
  }

  proof if first > 0 {
    levels_grow_with_size(settings, layout.rungs[first - 1].live(), layout.rungs[first - 1].size())
  }

  (first, end)
}

spec fn is_clean<K: Owned, V: Owned, Index: Owned>(rungs: [Rung<K, V, Index>]) -> Bool {
  every rung in rungs { rung.dead == 0 }
}

pub spec fn any_partly_dead<K: Owned, V: Owned, Index: Owned>(rungs: [Rung<K, V, Index>]) -> Bool {
  any rung in rungs { 0 < rung.dead < rung.size() }
}

pub spec fn has_one_death_at_most<K: Owned, V: Owned, Index: Owned>(
  rungs: [Rung<K, V, Index>],
) -> Bool {
  every j in 0..rungs.size {
    rungs[j].dead <= 1 and every i in 0..j { rungs[i].dead == 0 or rungs[j].dead == 0 }
  }
}

// Whether the live entries after a rung are on a lower level than its own live entries.
spec fn is_out_of_reach<K: Key + Copy + Owned, V: Owned, Index: Owned>(
  layout: Layout<K, V, Index>,
  number: Int,
  settings: Settings,
) -> Bool {
  0 <= number < layout.rungs.size
    and settings.level(layout.live_from(number + 1)) < settings.level(layout.rungs[number].live())
}

// Whether a change has no reason to rebuild this rung. It has nothing dead, the entries after it
// can't reach its level, and no larger rung has shrunk to that.
pub spec fn is_left_alone<K: Key + Copy + Owned, V: Owned, Index: Owned>(
  layout: Layout<K, V, Index>,
  number: Int,
  settings: Settings,
) -> Bool {
  is_out_of_reach(layout, number, settings)
    and layout.rungs[number].dead == 0
    and every larger in layout.rungs[..number] {
      larger.live() == 0
        or settings.level(larger.live()) > settings.level(layout.rungs[number].size())
    }
}

pub spec fn has_rung<K: Owned, V: Owned, Index: Owned>(
  rungs: [Rung<K, V, Index>],
  wanted: Rung<K, V, Index>,
) -> Bool {
  any rung in rungs { is_moved(rung, wanted) }
}

// Whether the dead limit has paid for one build or for none, as `dead_pay` says, and the only other
// charge, if there is one, is one build for the buffer.
pub spec fn is_charged_apart(
  before: Costs,
  after: Costs,
  dead_pay: Bool,
  for_buffer: Cause?,
) -> Bool {
  between = Costs { ..after, max_dead_percent: before.max_dead_percent }
  (between == before or (for_buffer is some(cause) and is_charged_once(before, between, cause)))
    and if dead_pay { is_charged_once(between, after, :max_dead_percent) } else { after == between }
}

// The setting that pays for a buffer of this size when nothing has died, or none if it isn't full.
pub spec fn buffer_payer<K: Owned, V: Owned, Index: Owned>(
  rungs: [Rung<K, V, Index>],
  size: Int,
  settings: Settings,
) -> Cause? {
  if not (settings.buffer_size <= size <= 1 << 56) { return none }
  last = rungs.last() else return :buffer_size
  if settings.level(last.size()) <= settings.level(size) { :growth } else { :buffer_size }
}

proof fn moved_rungs_are_kept<K: Owned, V: Owned, Index: Owned>(
  before: [Rung<K, V, Index>],
  after: [Rung<K, V, Index>],
  wanted: Rung<K, V, Index>,
) {
  require before.size <= after.size
  require every i in 0..before.size { is_moved(after[after.size - before.size + i], before[i]) }
  claim if has_rung(before, wanted) { has_rung(after, wanted) }
}
