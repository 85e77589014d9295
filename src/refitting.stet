// Makes a ladder fit new settings. plan.stet works out what to rebuild, and this carries that out.

part proofs/refitting

import ./layout { Layout, Rung, built_once, is_moved }
import ./plan { Group, Part, cheaper_order, cheapest_groups, end_of, is_above, is_made_of }
import ./rebuilding { any_too_dead, counts_each_build, first_to_merge, levels_descend }
import ./report { Costs, charge, spares_others }
import ./schedule { Settings }

// Makes the rungs and the buffer fit new settings, in the cheapest way that plan.stet finds.
pub fn refit<K: Key + Copy + Owned, V: Owned, Index: Owned>(
  edit layout: Layout<K, V, Index>,
  edit costs: Costs,
  settings: Settings,
) {
  spec before = old layout
  claim layout.store.has_same_contents(before.store)
  claim layout.buffer().size < settings.buffer_size
  claim levels_descend(layout.rungs, settings) and not any_too_dead(layout.rungs, settings)
  claim counts_each_build(before, layout, old costs, costs)
  claim spares_others(old costs, costs, :bulk)
  claim costs.bulk.builds <= (old costs).bulk.builds + before.rungs.size + 1
  claim costs.bulk.entries <= (old costs).bulk.entries + before.live_from(0)
  claim if before.buffer().size < settings.buffer_size {
    identical(layout.buffer(), before.buffer())
      and identical(layout.buffer_index, before.buffer_index)
  } else {
    layout.buffer().is_empty()
  }

  claim if before.buffer().size < settings.buffer_size
      and levels_descend(before.rungs, settings)
      and not any_too_dead(before.rungs, settings) {
    identical(layout, before) and costs == old costs
  }

  is_full = layout.buffer().size >= settings.buffer_size
  if not is_full and rungs_fit(layout.rungs, settings) { return }

  // What a full buffer takes in is settled first, so from here on it counts as one rung.
  if is_full {
    layout.spill(first_to_merge(layout, settings, layout.rungs.size, :size))
  }

  prove layout.buffer().size >= before.buffer().size
  rebuild_to_fit(edit layout, edit costs, settings)
}

// Fits the settings by rebuilding rungs alone or with their neighbors, once they're lined up. A
// buffer that isn't full is left alone.
fn rebuild_to_fit<K: Key + Copy + Owned, V: Owned, Index: Owned>(
  edit layout: Layout<K, V, Index>,
  edit costs: Costs,
  settings: Settings,
) {
  spec before = old layout
  claim layout.store.has_same_contents(before.store)
  claim levels_descend(layout.rungs, settings) and not any_too_dead(layout.rungs, settings)
  claim counts_each_build(before, layout, old costs, costs)
  claim spares_others(old costs, costs, :bulk)
  claim costs.bulk.builds <= (old costs).bulk.builds + before.rungs.size + 1
  claim costs.bulk.entries <= (old costs).bulk.entries + before.live_from(0)
  claim if before.buffer().size < settings.buffer_size {
    identical(layout.buffer(), before.buffer())
      and identical(layout.buffer_index, before.buffer_index)
  } else {
    layout.buffer().is_empty()
  }

  parts = line_up(edit layout, settings)
  groups = cheapest_groups(parts, settings)
  prove parts.size == layout.rungs.size + Int(layout.buffer().size >= settings.buffer_size)
    and rungs_in(parts) == layout.rungs.size

  // Going from the smallest to the largest means that no build renumbers the rungs still to do.
  spec start = layout
  spec var left = layout.rungs.size
  for at, group in reverse groups {
    invariant layout.store.has_same_contents(before.store)
    invariant counts_each_build(before, layout, old costs, costs)
    invariant spares_others(old costs, costs, :bulk)
    invariant costs.bulk.builds <= (old costs).bulk.builds + parts.size - end_of(groups, at)
    invariant if has_buffer(parts[end_of(groups, at)..]) {
      layout.buffer().is_empty()
    } else {
      identical(layout.buffer(), start.buffer())
        and identical(layout.buffer_index, start.buffer_index)
    }

    invariant left == rungs_in(parts[..end_of(groups, at)])
    invariant 0 <= left <= layout.rungs.size and left <= start.rungs.size
    invariant identical(layout.rungs[..left], start.rungs[..left])
    invariant every n in 0..=left { layout.live_from(n) == start.live_from(n) }
    invariant costs.bulk.entries
      <= (old costs).bulk.entries + start.live_from(left) - layout.buffer().size
    invariant fit_below(groups[..at], layout.rungs[left..], settings)

    first = rungs_in(parts[..group.first])
    end = rungs_in(parts[..group.end])
    prove group.first == end_of(groups, at) and group.end == end_of(groups, at + 1)
    prove is_made_of(group, parts) and every i in 0..at { is_above(groups[i], group, settings) }
    proof what_a_group_holds(start, parts, settings, group)
    prove end == left
    prove layout.live_from(first) == start.live_from(first)
      and layout.live_from(end) == start.live_from(end)
    prove start.live_from(first) >= start.live_from(end)
    prove if has_buffer(parts[group.first..group.end]) {
      layout.buffer().size == start.buffer().size
    }

    spec later = layout.rungs[end..]
    if has_buffer(parts[group.first..group.end]) {
      charge(edit costs, :bulk, rebuild_with_buffer(edit layout, first, end))
    } else if not group.is_kept {
      charge(edit costs, :bulk, layout.rebuild_between(first, end))
    }

    proof one_more_fits(groups, at, later, layout.rungs[first..], settings)
    spec left = first
  }
}

// Moves the rungs into the cheaper order, if there is one, and returns the parts as they then
// stand. The claims hold whichever order that is, so they don't depend on the sort.
fn line_up<K: Key + Copy + Owned, V: Owned, Index: Owned>(
  edit layout: Layout<K, V, Index>,
  settings: Settings,
) -> List<Part> {
  claim is_reordered(old layout, layout)
  claim are_parts_of(result, layout, settings)

  standing = parts_of(layout, settings)
  order = cheaper_order(standing, settings) else return standing
  put_in_order(edit layout, order.filter(number => not standing[number].is_buffer))

  // A full buffer's entries have to stay at the end of the store, so only its part moves.
  var parts = parts_of(layout, settings)
  if order.find_where(number => standing[number].is_buffer) is some(place) {
    spec was = parts
    parts[place..].rotate_right(1)
    proof the_buffer_can_stand_anywhere(layout, settings, was, parts, place)
  }

  parts
}

// Moves the rungs into the order in which their numbers are listed.
fn put_in_order<K: Key + Copy + Owned, V: Owned, Index: Owned>(
  edit layout: Layout<K, V, Index>,
  order: [Size],
) {
  claim is_reordered(old layout, layout)

  // The rungs after this one are already in order, so it passes those that are listed before it.
  for number in reverse 0..layout.rungs.size {
    place = order.find(number) else panic("every rung is listed")
    passed = order[..place].count(other => other > number)
    layout.rotate(number, number + 1, number + 1 + passed)
  }
}

// Replaces the rungs in first..end, and the buffer, with one rung of their live entries. The later
// rungs make way while it's built, since only neighbors can be merged. Returns its size.
fn rebuild_with_buffer<K: Key + Copy + Owned, V: Owned, Index: Owned>(
  edit layout: Layout<K, V, Index>,
  first: Size,
  end: Size,
) -> Size {
  require first <= end <= layout.rungs.size and not layout.buffer().is_empty()
  spec before = old layout
  claim result == before.live_from(first) - before.live_from(end) + before.buffer().size
  claim built_once(before, layout, result) and result > 0
  claim layout.store.has_same_contents(before.store) and layout.buffer().is_empty()
  claim every number in 0..=first { layout.live_from(number) == before.live_from(number) }
  claim layout.rungs.size == before.rungs.size - (end - first) + 1
  claim identical(layout.rungs[..first], before.rungs[..first])
  claim layout.rungs[first].dead == 0 and layout.rungs[first].size() == result
  claim every number in first + 1..layout.rungs.size {
    is_moved(layout.rungs[number], before.rungs[number + end - first - 1])
  }

  last = first + layout.rungs.size - end
  prove layout.live_from(layout.rungs.size) == layout.buffer().size
  prove layout.live_from(first) >= layout.live_from(end)
  layout.rotate(first, end, layout.rungs.size)
  size = layout.rebuild_from(last)
  prove size == before.live_from(first) - before.live_from(end) + before.buffer().size
  prove every number in first..last {
    is_moved(layout.rungs[number], before.rungs[number + end - first])
  }

  layout.rotate(first, last, last + 1)
  size
}

// A part for each rung, and then one for the buffer if that's full.
fn parts_of<K: Key + Copy + Owned, V: Owned, Index: Owned>(
  layout: Layout<K, V, Index>,
  settings: Settings,
) -> List<Part> {
  claim are_parts_of(result, layout, settings)
  claim every number, part in result { part.is_buffer == (number == layout.rungs.size) }

  var parts = layout.rungs.map(rung => Part {
    size: rung.size(),
    live: rung.live(),
    can_stay: not settings.has_too_many_dead(rung.dead, rung.size()),
  })

  size = layout.buffer().size
  if size >= settings.buffer_size {
    parts.push(Part { size, live: size, can_stay: false, is_buffer: true })
  }

  parts
}

fn rungs_in(parts: [Part]) -> Size { parts.count(part => not part.is_buffer) }
fn has_buffer(parts: [Part]) -> Bool { rungs_in(parts) < parts.size }

fn rungs_fit<K: Owned, V: Owned, Index: Owned>(
  rungs: [Rung<K, V, Index>],
  settings: Settings,
) -> Bool {
  claim result == (levels_descend(rungs, settings) and not any_too_dead(rungs, settings))

  for number, rung in rungs {
    if settings.has_too_many_dead(rung.dead, rung.size()) { return false }
    if number > 0 and settings.level(rungs[number - 1].size()) <= settings.level(rung.size()) {
      return false
    }
  }

  true
}

// Whether a call has at most moved rungs. It has built nothing, and left the keys and the buffer.
spec fn is_reordered<K: Key + Copy + Owned, V: Owned, Index: Owned>(
  before: Layout<K, V, Index>,
  after: Layout<K, V, Index>,
) -> Bool {
  built_once(before, after, 0)
    and after.store.has_same_contents(before.store)
    and identical(after.buffer(), before.buffer())
    and identical(after.buffer_index, before.buffer_index)
    and after.rungs.size == before.rungs.size
    and after.live_from(0) == before.live_from(0)
}

// Whether the parts are the rungs, in order, with the buffer anywhere among them if it's full.
spec fn are_parts_of<K: Key + Copy + Owned, V: Owned, Index: Owned>(
  parts: [Part],
  layout: Layout<K, V, Index>,
  settings: Settings,
) -> Bool {
  opaque
  parts.size <= 1 << 48
    and parts.size == layout.rungs.size + Int(layout.buffer().size >= settings.buffer_size)
    and rungs_in(parts) == layout.rungs.size
    and every n, part in parts {
      if part.is_buffer {
        part.live == layout.buffer().size and not part.can_stay
      } else {
        number = rungs_in(parts[..n])
        number < layout.rungs.size
          and part.size == layout.rungs[number].size()
          and part.live == layout.rungs[number].live()
          and part.can_stay == not settings.has_too_many_dead(layout.rungs[number].dead, part.size)
      }
    }
}

// Whether these rungs fit the settings, and would go on fitting with the groups' rungs before them.
spec fn fit_below<K: Owned, V: Owned, Index: Owned>(
  groups: [Group],
  rungs: [Rung<K, V, Index>],
  settings: Settings,
) -> Bool {
  opaque
  levels_descend(rungs, settings)
    and not any_too_dead(rungs, settings)
    and (rungs.is_empty() or every group in groups {
      group.size == 0 or settings.level(group.size) > settings.level(rungs[0].size())
    })
}
