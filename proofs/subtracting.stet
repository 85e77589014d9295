// The counting argument behind `Watched.subtracting_query_for`.
part of proved

type Laid = Layout<Int, Int, Listed>

// No rung's indexes of the dead have an entry more often than the rung does. Once every index has
// been built, what's left of the rungs, with the buffer, has just the entries that `get` returns.
proof fn what_is_left_is_live(layout: Laid, wanted: Entry<Int, Int>) {
  require identical(layout.builder, Builder.new(stored_build))
  claim every rung in layout.rungs {
    rung.dead_indexes.indexes.sum(dead => times(dead.built.index, wanted))
      <= times(rung.built.index, wanted)
  }

  claim if (layout.buffer().is_empty() or layout.buffer_index is not none)
      and every rung in layout.rungs { is_ready_to_subtract(rung) } {
    layout.rungs.sum(rung => if rung.live() == 0 {
      0
    } else {
      times(rung.built.index, wanted)
        - rung.dead_indexes.indexes.sum(dead => times(dead.built.index, wanted))
    }) + (if layout.buffer_index is some(built) { times(built.index, wanted) } else { 0 })
      == live_before(layout, wanted, layout.store.entries.size)
  }

  prove every number, rung in layout.rungs {
    left = times(rung.built.index, wanted)
      - rung.dead_indexes.indexes.sum(dead => times(dead.built.index, wanted))
    here = live_before(layout, wanted, rung.end) - live_before(layout, wanted, rung.start)
    left >= 0
      and if is_ready_to_subtract(rung) {
        here == if rung.live() == 0 { 0 } else { left }
      }
  } by {
    what_is_left_of_a_rung(layout, number, wanted)
  }

  prove if every rung in layout.rungs { is_ready_to_subtract(rung) } {
    every count in 0..=layout.rungs.size {
      layout.rungs[..count].sum(rung => if rung.live() == 0 {
        0
      } else {
        times(rung.built.index, wanted)
          - rung.dead_indexes.indexes.sum(dead => times(dead.built.index, wanted))
      }) == live_before(layout, wanted, if count == 0 { 0 } else { layout.rungs[count - 1].end })
    }
  }

  all_live(layout, layout.buffer_start(), layout.store.entries.size, wanted)
}

// 1 if the entry is live at a position before `end`, and otherwise 0.
spec fn live_before(layout: Laid, wanted: Entry<Int, Int>, end: Int) -> Int {
  at = layout.store.positions.get(wanted.key) else return 0
  Int(at < end and layout.store.entries[at] == wanted)
}

proof fn all_live(layout: Laid, start: Int, end: Int, wanted: Entry<Int, Int>) {
  require 0 <= start <= end <= layout.store.entries.size
  require every at in start..end { layout.store.live[at] }
  claim layout.store.entries[start..end].count_of(wanted)
    == live_before(layout, wanted, end) - live_before(layout, wanted, start)

  if start < end { all_live(layout, start, end - 1, wanted) }
}

proof fn what_is_left_of_a_rung(layout: Laid, number: Int, wanted: Entry<Int, Int>) {
  require identical(layout.builder, Builder.new(stored_build)) and 0 <= number < layout.rungs.size
  claim {
    rung = layout.rungs[number]
    left = times(rung.built.index, wanted)
      - rung.dead_indexes.indexes.sum(dead => times(dead.built.index, wanted))
    here = live_before(layout, wanted, rung.end) - live_before(layout, wanted, rung.start)
    left >= 0
      and if is_ready_to_subtract(rung) {
        here == if rung.live() == 0 { 0 } else { left }
      }
  }

  rung = layout.rungs[number]
  entries = layout.store.entries[rung.start..rung.end]
  live = layout.store.live[rung.start..rung.end]
  prove rung.built.index == entries
  prove rung.dead_indexes.is_true_to(entries, live, layout.builder, layout.growth)
  prove every dead in rung.dead_indexes.indexes {
    dead.built.index == rung.dead_indexes.copies[dead.start..dead.end]
  }

  indexes_cover_the_copies(rung.dead_indexes, rung.dead_indexes.indexes.size, wanted)
  copies_are_the_dead(rung.dead_indexes, entries, live, layout.builder, layout.growth, wanted)
  prove live_before(layout, wanted, rung.end) - live_before(layout, wanted, rung.start)
    == Int(is_live_in(entries, live, wanted))
}

spec fn is_live_in(entries: [Entry<Int, Int>], live: [Bool], wanted: Entry<Int, Int>) -> Bool {
  any at, entry in entries { entry == wanted and live.get(at) == true }
}

proof fn indexes_cover_the_copies(
  dead: DeadIndexes<Int, Int, Listed>,
  count: Int,
  wanted: Entry<Int, Int>,
) {
  require 0 <= count <= dead.indexes.size
  require every index in dead.indexes { index.built.index == dead.copies[index.start..index.end] }
  claim dead.indexes[..count].sum(index => times(index.built.index, wanted))
    == dead.copies[..end_of(dead.indexes, count)].count_of(wanted)

  if count > 0 { indexes_cover_the_copies(dead, count - 1, wanted) }
}

proof fn copies_are_the_dead(
  dead: DeadIndexes<Int, Int, Listed>,
  entries: [Entry<Int, Int>],
  live: [Bool],
  builder: Builder<Int, Int, Listed>,
  growth: Growth,
  wanted: Entry<Int, Int>,
) {
  require dead.is_true_to(entries, live, builder, growth) and live.size == entries.size
  claim dead.copies.count_of(wanted) <= entries.count_of(wanted)
  claim if dead.has_caught_up() or live_count(live) == live.size {
    entries.count_of(wanted) - dead.copies.count_of(wanted)
      == Int(is_live_in(entries, live, wanted))
  }

  at_most_once(entries, wanted)
  at_most_once(dead.copies, wanted)
}

proof fn at_most_once(entries: [Entry<Int, Int>], wanted: Entry<Int, Int>) {
  require entries.is_empty() or is_fit_to_build(entries)
  claim entries.count_of(wanted) == Int(entries.has(wanted))
}
