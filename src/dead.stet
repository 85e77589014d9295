// Indexes one rung's dead entries, so that their answers can be subtracted from the rung's.
//
//     positions  [ 17  3 40  8 | 21  5 | 12 | 30  9 ]
//     copies     [ index 0     | 1     | 2  ]
//
// An entry never comes back to life, so these lists only grow. The indexes make a small ladder of
// their own, with at most one on each level, and merging two moves nothing.

import ./built { Builder, Built }
import ./schedule { Growth, Settings }
import ./store { Entry }

// The copies in start..end, and the index that was built from them.
pub data DeadIndex<K: Owned, V: Owned, Index: Owned> {
  start: Size,
  end: Size,
  built: Built<K, V, Index>,
} where start < end

pub fn DeadIndex.size(self) -> Size { @end - @start }

pub type DeadIndexes<K: Owned, V: Owned, Index: Owned> {
  // Where each dead entry is in the rung. This stays empty until the first index is built, so a
  // ladder that's never asked to subtract keeps nothing here.
  pub readonly positions: List<Size> = [],
  // The entries at those positions, as far as they've been indexed. `build` needs them in one list.
  pub readonly copies: List<Entry<K, V>> = [],
  // The largest is first.
  pub readonly indexes: List<DeadIndex<K, V, Index>> = [],
}

pub fn DeadIndexes.new() -> DeadIndexes<K, V, Index> { DeadIndexes {} }

pub fn DeadIndexes.note_death(edit self, position: Size) {
  if not @positions.is_empty() { @positions.push(position) }
}

// Indexes every dead entry that has no index yet, in one build. It's given the rung's entries, of
// which at least one is dead. Returns how many entries it indexed.
pub fn DeadIndexes.catch_up<K: Copy + Owned, V: Copy + Owned, Index: Owned>(
  edit self,
  entries: [Entry<K, V>],
  live: [Bool],
  builder: Builder<K, V, Index>,
  growth: Growth,
) -> Size {
  // This search happens once in a rung's life, and costs less than the rung's own build did.
  if @positions.is_empty() { @positions = dead_positions(live) }
  if @copies.size == @positions.size { return 0 }

  var start = @copies.size
  for position in @positions[start..] { @copies.push(entries[position]) }
  end = @copies.size

  // The new index absorbs each one that isn't on a higher level. Those are freed before it's built.
  while @indexes.last() is some(last) and level(last.size(), growth) <= level(end - start, growth) {
    start = last.start
    _ = @indexes.pop()
  }

  @indexes.push(DeadIndex { start, end, built: Built.new(@copies[start..end], builder) })
  end - start
}

fn dead_positions(live: [Bool]) -> List<Size> {
  var positions = List<Size>()
  for position, is_live in live {
    if not is_live { positions.push(position) }
  }

  positions
}

// The dead have no buffer, so level n begins at growth^n entries.
fn level(size: Size, growth: Growth) -> Int { Settings { buffer_size: 1, growth }.level(size) }
