// Indexes one rung's dead entries, so that their answers can be subtracted from the rung's.
//
//     positions  [ 17  3 40  8 | 21  5 | 12 | 30  9 ]
//     copies     [ index 0     | 1     | 2  ]
//
// An entry never comes back to life, so `positions` only grows. The indexes make a small ladder of
// their own, with at most one on each level, and merging two moves nothing.

import ./built { Builder, Built, is_fit_to_build }
import ./schedule { Growth, Settings }
import ./store { Entry, live_count }

// The copies in start..end, and the index that was built from them.
pub data DeadIndex<K: Owned, V: Owned, Index: Owned> {
  start: Size,
  end: Size,
  built: Built<K, V, Index>,
} where start < end

pub fn DeadIndex.size(self) -> Size { @end - @start }

pub type DeadIndexes<K: Owned, V: Owned, Index: Owned> {
  // Where each dead entry is in the rung. This stays empty until the first index is built, so a
  // ladder that's never asked to subtract keeps nothing here.
  pub readonly positions: List<Size> = [],
  // The entries at those positions, as far as they've been indexed. `build` needs them in one list.
  pub readonly copies: List<Entry<K, V>> = [],
  // The largest is first.
  pub readonly indexes: List<DeadIndex<K, V, Index>> = [],
}
  claim @copies.size <= @positions.size
  // The indexes cover the copies, with no gap and no overlap, and none is out of date.
  claim @copies.size == end_of(@indexes, @indexes.size)
  claim every number, index in @indexes {
    index.start == end_of(@indexes, number) and index.end <= @copies.size
  }
  claim every index in @indexes {
    identical(index.built.source, @copies[index.start..index.end])
  }

pub fn DeadIndexes.new() -> DeadIndexes<K, V, Index> { DeadIndexes {} }

pub fn DeadIndexes.note_death(edit self, position: Size) {
  claim @has_noted(old self, position)

  if not @positions.is_empty() { @positions.push(position) }
}

// Indexes every dead entry that has no index yet, in one build. It's given the rung's entries, and
// which of them are live. Returns how many entries it indexed.
pub fn DeadIndexes.catch_up<K: Key + Copy + Owned, V: Copy + Owned, Index: Owned>(
  edit self,
  entries: [Entry<K, V>],
  live: [Bool],
  builder: Builder<K, V, Index>,
  growth: Growth,
) -> Size {
  spec was_true = (old self).is_true_to(entries, live, builder, growth)
  claim if was_true { @is_true_to(entries, live, builder, growth) }
  claim live.all(is_live => is_live) or @has_caught_up()
  claim if (old self).has_caught_up() { result == 0 }
  claim Built<K, V, Index>.new.calls.size == Int(result > 0)
  claim every Built<K, V, Index>.new(given, _) returned _ { given.size == result }
  claim before Built<K, V, Index>.new(given, _) {
    if was_true { is_fit_to_build(given) }
  }

  // This search happens once in a rung's life, and costs less than the rung's own build did.
  if @positions.is_empty() { @positions = dead_positions(live) }
  if @copies.size == @positions.size { return 0 }

  var start = @copies.size
  for done, position in @positions[start..] {
    invariant @copies.size == start + done and identical(@copies[..start], old @copies)
    invariant every i in start..@copies.size {
      @positions[i] < entries.size and identical(@copies[i], entries[@positions[i]])
    }

    @copies.push(entries[position])
  }

  end = @copies.size

  // The new index absorbs each one that isn't on a higher level. Those are freed before it's built.
  while @indexes.last() is some(last) and level(last.size(), growth) <= level(end - start, growth) {
    invariant @indexes.size <= (old @indexes).size
      and identical(@indexes, (old @indexes)[..@indexes.size])
    invariant start == end_of(@indexes, @indexes.size) and start <= (old @copies).size

    start = last.start
    _ = @indexes.pop()
  }

  @indexes.push(DeadIndex { start, end, built: Built.new(@copies[start..end], builder) })
  end - start
}

// Frees the first index that isn't on a lower level than the one before it, and those after it.
// Their entries wait for the next `catch_up`, since only a subtracting query may index them.
pub fn DeadIndexes.fit_to(edit self, growth: Growth) {
  claim @is_cut_from(old self) and has_one_on_each_level(@indexes, growth)
  claim if has_one_on_each_level(old @indexes, growth) { identical(self, old self) }

  for number in 1..@indexes.size {
    if level(@indexes[number - 1].size(), growth) <= level(@indexes[number].size(), growth) {
      @copies.truncate(@indexes[number].start)
      @indexes.truncate(number)
      return
    }
  }
}

fn dead_positions(live: [Bool]) -> List<Size> {
  claim lists_the_dead(result, live)

  var positions = List<Size>()
  for position, is_live in live {
    if not is_live { positions.push(position) }
  }

  positions
}

// The dead have no buffer, so level n begins at growth^n entries.
fn level(size: Size, growth: Growth) -> Int { Settings { buffer_size: 1, growth }.level(size) }

// Where the first `count` indexes end.
pub spec fn end_of<K: Owned, V: Owned, Index: Owned>(
  indexes: [DeadIndex<K, V, Index>],
  count: Int,
) -> Int {
  if 0 < count <= indexes.size { indexes[count - 1].end } else { 0 }
}

pub spec fn DeadIndexes.has_caught_up(self) -> Bool { 0 < @copies.size == @positions.size }

// Whether all of this is right for a rung with these entries and flags, which has no key twice.
pub spec fn DeadIndexes.is_true_to<K: Key + Owned, V: Owned, Index: Owned>(
  self,
  entries: [Entry<K, V>],
  live: [Bool],
  builder: Builder<K, V, Index>,
  growth: Growth,
) -> Bool {
  opaque
  if not is_fit_to_build(entries) { return false }
  if @positions.is_empty() { return true }
  lists_the_dead(@positions, live)
    and (every i, entry in @copies {
      @positions[i] < entries.size and identical(entry, entries[@positions[i]])
    })
    and (every index in @indexes { builder.has_made(index.built) })
    and has_one_on_each_level(@indexes, growth)
}

pub spec fn has_one_on_each_level<K: Owned, V: Owned, Index: Owned>(
  indexes: [DeadIndex<K, V, Index>],
  growth: Growth,
) -> Bool {
  every i in 1..indexes.size {
    level(indexes[i - 1].size(), growth) > level(indexes[i].size(), growth)
  }
}

// Whether this is `before`, less any number of its last indexes and their copies.
pub spec fn DeadIndexes.is_cut_from(self, before: DeadIndexes<K, V, Index>) -> Bool {
  @positions == before.positions
    and @copies.size <= before.copies.size
    and identical(@copies, before.copies[..@copies.size])
    and @indexes.size <= before.indexes.size
    and identical(@indexes, before.indexes[..@indexes.size])
}

pub spec fn DeadIndexes.has_noted(self, before: DeadIndexes<K, V, Index>, position: Int) -> Bool {
  identical(@copies, before.copies)
    and identical(@indexes, before.indexes)
    and if before.positions.is_empty() {
      @positions.is_empty()
    } else {
      @positions == before.positions + [position]
    }
}

pub proof fn noting_a_death_keeps_it_true<K: Key + Owned, V: Owned, Index: Owned>(
  before: DeadIndexes<K, V, Index>,
  after: DeadIndexes<K, V, Index>,
  entries: [Entry<K, V>],
  live: [Bool],
  position: Int,
  builder: Builder<K, V, Index>,
  growth: Growth,
) {
  require before.is_true_to(entries, live, builder, growth)
  require 0 <= position < live.size and live[position] and after.has_noted(before, position)
  claim after.is_true_to(entries, live.with_item_at(position, false), builder, growth)
}

// With d dead entries, there are at most 1 + log d indexes.
pub proof fn indexes_are_few<K: Key + Owned, V: Owned, Index: Owned>(
  dead: DeadIndexes<K, V, Index>,
  entries: [Entry<K, V>],
  live: [Bool],
  builder: Builder<K, V, Index>,
  growth: Growth,
) {
  require dead.is_true_to(entries, live, builder, growth)
  claim dead.indexes.is_empty()
    or growth.power(dead.indexes.size - 1) <= live.size - live_count(live)

  if not dead.indexes.is_empty() {
    // Each index is at least one level below the last, and no level is below 0.
    top = level(dead.indexes[0].size(), growth)
    prove every i in 0..dead.indexes.size { level(dead.indexes[i].size(), growth) + i <= top }
    power_grows_with_exponent(growth, dead.indexes.size - 1, top)
  }
}

// Whether a list has the position of each dead entry once, and nothing else.
spec fn lists_the_dead(positions: [Size], live: [Bool]) -> Bool {
  positions.size == live.size - live_count(live)
    and (every position in positions { position < live.size and not live[position] })
    and (every position in 0..live.size {
      live[position] or any listed in positions { listed == position }
    })
    and every j in 0..positions.size {
      every i in 0..j { positions[i] != positions[j] }
    }
}
