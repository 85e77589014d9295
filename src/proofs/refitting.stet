// The lemmas behind the claims in src/refitting.stet.
part of refitting

proof fn one_more_fits<K: Owned, V: Owned, Index: Owned>(
  groups: [Group],
  at: Int,
  later: [Rung<K, V, Index>],
  rungs: [Rung<K, V, Index>],
  settings: Settings,
) {
  require 0 <= at < groups.size and fit_below(groups[..=at], later, settings)
  require every i in 0..at { is_above(groups[i], groups[at], settings) }
  require rungs.size == later.size + Int(groups[at].size > 0)
  require every i, rung in later {
    rungs[rungs.size - later.size + i].size() == rung.size()
      and rungs[rungs.size - later.size + i].dead == rung.dead
  }

  require groups[at].size == 0
    or (rungs[0].size() == groups[at].size
      and not settings.has_too_many_dead(rungs[0].dead, rungs[0].size()))
  claim fit_below(groups[..at], rungs, settings)
}

// Says in terms of the layout what the plan says of a group in terms of its parts.
proof fn what_a_group_holds<K: Key + Copy + Owned, V: Owned, Index: Owned>(
  layout: Layout<K, V, Index>,
  parts: [Part],
  settings: Settings,
  group: Group,
) {
  require parts.size <= 1 << 48
    and are_parts_of(parts, layout, settings)
    and is_made_of(group, parts)

  spec first = rungs_in(parts[..group.first])
  spec end = rungs_in(parts[..group.end])
  spec takes_buffer = has_buffer(parts[group.first..group.end])
  claim end == first + group.end - group.first - Int(takes_buffer)
    and first <= end <= layout.rungs.size
  claim has_buffer(parts[group.first..]) == (takes_buffer or has_buffer(parts[group.end..]))
  claim if takes_buffer {
    layout.buffer().size >= settings.buffer_size and not has_buffer(parts[group.end..])
  }

  claim if group.is_kept {
    not takes_buffer
      and end == first + 1
      and layout.rungs[first].size() == group.size
      and not settings.has_too_many_dead(layout.rungs[first].dead, group.size)
  } else {
    group.size
      == layout.live_from(first)
        - layout.live_from(end)
        + if takes_buffer { layout.buffer().size } else { 0 }
  }

  live_in_parts(layout, parts, settings, group.first, group.end)
  counts_add_up(parts, group.first, group.end)
}

// This goes by several small lemmas, since some importers couldn't prove it in one piece.
proof fn live_in_parts<K: Key + Copy + Owned, V: Owned, Index: Owned>(
  layout: Layout<K, V, Index>,
  parts: [Part],
  settings: Settings,
  first: Size,
  end: Size,
) {
  require first <= end <= parts.size <= 1 << 48 and are_parts_of(parts, layout, settings)
  claim rungs_in(parts[..first]) <= rungs_in(parts[..end]) <= layout.rungs.size
  claim parts[first..end].sum(part => part.live)
    == layout.live_from(rungs_in(parts[..first]))
      - layout.live_from(rungs_in(parts[..end]))
      + if has_buffer(parts[first..end]) { layout.buffer().size } else { 0 }

  prove rungs_in(parts) == layout.rungs.size and parts.size <= layout.rungs.size + 1

  counts_add_up(parts, first, end)
  if first < end {
    live_in_parts(layout, parts, settings, first, end - 1)
    live_in_one_part(layout, parts, settings, end - 1)
    one_more_part(parts, first, end)  // Each side of the claim grows by that part.
  }
}

proof fn live_in_one_part<K: Key + Copy + Owned, V: Owned, Index: Owned>(
  layout: Layout<K, V, Index>,
  parts: [Part],
  settings: Settings,
  n: Size,
) {
  require n < parts.size <= 1 << 48 and are_parts_of(parts, layout, settings)

  spec number = rungs_in(parts[..n])
  claim if parts[n].is_buffer {
    parts[n].live == layout.buffer().size
  } else {
    number < layout.rungs.size
      and parts[n].live == layout.live_from(number) - layout.live_from(number + 1)
  }

  // A rung's part has that rung's live entries, which are what `live_from` loses by passing it.
  if not parts[n].is_buffer {
    prove number < layout.rungs.size and parts[n].live == layout.rungs[number].live()
    live_in_one_rung(layout, number)
  }
}

proof fn live_in_one_rung<K: Key + Copy + Owned, V: Owned, Index: Owned>(
  layout: Layout<K, V, Index>,
  number: Size,
) {
  require number < layout.rungs.size
  claim layout.rungs[number].live() == layout.live_from(number) - layout.live_from(number + 1)
}

// What the last of the parts in first..end adds, if only one part in all is the buffer.
proof fn one_more_part(parts: [Part], first: Size, end: Size) {
  require first < end <= parts.size <= 1 << 48 and parts.size <= rungs_in(parts) + 1

  spec last = parts[end - 1]
  spec others = parts[first..end - 1]
  claim parts[first..end].sum(part => part.live) == others.sum(part => part.live) + last.live
  claim rungs_in(parts[..end]) == rungs_in(parts[..end - 1]) + Int(not last.is_buffer)
  claim Int(has_buffer(parts[first..end])) == Int(has_buffer(others)) + Int(last.is_buffer)

  counts_add_up(parts, first, end)
  counts_add_up(parts, first, end - 1)
}

proof fn counts_add_up(parts: [Part], first: Size, end: Size) {
  require first <= end <= parts.size <= 1 << 48
  claim rungs_in(parts[..end]) == rungs_in(parts[..first]) + rungs_in(parts[first..end])
  claim rungs_in(parts) == rungs_in(parts[..end]) + rungs_in(parts[end..])
  claim rungs_in(parts[..first]) <= first
    and rungs_in(parts[first..end]) <= end - first
    and rungs_in(parts[end..]) <= parts.size - end
}

// The parts still describe the layout once the buffer's has moved from the end to `place`.
proof fn the_buffer_can_stand_anywhere<K: Key + Copy + Owned, V: Owned, Index: Owned>(
  layout: Layout<K, V, Index>,
  settings: Settings,
  was: [Part],
  parts: [Part],
  place: Size,
) {
  spec last = layout.rungs.size

  require are_parts_of(was, layout, settings)
    and place <= last
    and parts.size == was.size == last + 1
  require every n, part in was { part.is_buffer == (n == last) }
  require every n, part in parts {
    part == was[if n == place { last } else { n - Int(n > place) }]
  }

  claim are_parts_of(parts, layout, settings)

  rungs_before_each_part(was, last)
  rungs_before_each_part(parts, place)

  // Each rung's part has as many rungs before it as it had.
  prove every n in 0..parts.size {
    number = n - Int(n > place)
    n == place or (rungs_in(parts[..n]) == number and rungs_in(was[..number]) == number)
  }
}

// The counts, when the buffer's part is at `place`.
proof fn rungs_before_each_part(parts: [Part], place: Size) {
  require parts.size <= 1 << 48
  require every n, part in parts { part.is_buffer == (n == place) }
  claim every n in 0..=parts.size { rungs_in(parts[..n]) == n - Int(n > place) }
}
