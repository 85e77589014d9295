// Divides the store's list into rungs and a buffer, and keeps each rung's index true to it.
//
//     [ rung 0                      | rung 1       | rung 2 | buffer ]
//
// Since they're neighbors in one list, merging rungs moves nothing but the entries that fill the
// gaps of dead ones. An index's positions count from its rung's start, so a whole rung can move
// and keep its index. This module can rebuild, but doesn't decide when to.

part proofs/layout

import ./built { Builder, Built, is_fit_to_build }
import ./dead { DeadIndexes, has_one_on_each_level, noting_a_death_keeps_it_true }
import ./schedule { Growth }
import ./store { Entry, Store, live_count, rotated }
import ./view { View }

// The entries in start..end, and the index that was built from them.
pub data Rung<K: Owned, V: Owned, Index: Owned> {
  start: Size,
  end: Size,
  dead: Size,
  built: Built<K, V, Index>,
  dead_indexes: DeadIndexes<K, V, Index> = DeadIndexes.new(),
} where start < end

pub fn Rung.size(self) -> Size { @end - @start }
pub fn Rung.live(self) -> Int { @size() - @dead }

pub type Layout<K: Key + Copy + Owned, V: Owned, Index: Owned> {
  pub readonly builder: Builder<K, V, Index>,
  // Each rung's indexes of the dead have their levels by this. The ladder's settings have it too,
  // since users read those, but the last claim below can only name a field of this type. Ladder
  // claims that the two agree.
  pub readonly growth: Growth,
  pub readonly store: Store<K, V>,
  pub readonly rungs: List<Rung<K, V, Index>>,
  // This is only built on demand, so a run of changes with no query doesn't pay for it.
  pub readonly buffer_index: Built<K, V, Index>? = none,
  // The size of each build so far, since a claim can't add up the arguments of several calls.
  pub readonly built_sizes: ProofOnly<List<Size>> = proof_only([]),
}
  // The rungs cover the list up to the buffer, with no gap and no overlap.
  claim every rung in @rungs { rung.end <= @store.entries.size }
  claim every number, rung in @rungs { rung.start == start_of(@rungs, number) }
  claim every j in 0..@rungs.size {
    every i in 0..j { @rungs[i].end <= @rungs[j].start }
  }
  // Each rung knows how many of its entries are dead, and the buffer has none.
  claim every rung in @rungs {
    rung.size() - rung.dead == live_count(@store.live[rung.start..rung.end])
  }
  claim every at in start_of(@rungs, @rungs.size)..@store.live.size { @store.live[at] }
  // No index is out of date.
  claim every rung in @rungs {
    identical(rung.built.source, @store.entries[rung.start..rung.end])
  }
  claim if @buffer_index is some(built) {
    identical(built.source, @store.entries[start_of(@rungs, @rungs.size)..])
  }
  // Each is what `build` returned for those entries.
  claim every rung in @rungs { @builder.has_made(rung.built) }
  claim if @buffer_index is some(built) { @builder.has_made(built) }
  // No rung has a key twice, even among its dead, and its indexes of the dead are true to it.
  claim every rung in @rungs { knows_its_dead(rung, @store.live, @builder, @growth) }

pub fn Layout.new(take build: fn([Entry<K, V>]) -> Index, growth: Growth) -> Layout<K, V, Index> {
  Layout { builder: Builder.new(build), growth, store: Store.new(), rungs: [] }
}

pub fn Layout.buffer_start(self) -> Size { start_of(@rungs, @rungs.size) }
pub fn Layout.buffer(self) -> [Entry<K, V>] { @store.entries[@buffer_start()..] }

pub fn Layout.view(self, start: Size, end: Size) -> View<K, V> {
  require start <= end <= @store.entries.size

  view.of(@store.entries[start..end], @store.live[start..end])
}

// Puts an entry in the buffer. Returns true if the key is new.
pub fn Layout.put(edit self, take key: K, take value: V) -> Bool {
  claim result == ((old @store).get(old key) is none)
  claim identical(@store.get(old key), some(old value))
  claim every other: K {
    other == old key or identical(@store.get(other), (old @store).get(other))
  }

  claim @store.positions.size == (old @store).positions.size + Int(result)
  claim differ_only_in_dead(@rungs, old @rungs)

  // The entry that it replaces either dies in its rung, or leaves the buffer.
  spec was_at = (old @store).positions.get(old key)
  claim every number, rung in old @rungs {
    @rungs[number].dead == rung.dead + Int(was_at is some(at) and rung.start <= at < rung.end)
  }

  claim @buffer().size
    == (old self).buffer().size + 1 - Int(was_at is some(at) and at >= @buffer_start())

  @buffer_index = none
  replaced = @store.put(key, value) else return true
  record_death(edit @store, edit @rungs, replaced)
  proof a_death_is_known(old self, @rungs, @store.live, replaced)
  false
}

// Returns true if the key was there.
pub fn Layout.remove(edit self, key: K) -> Bool {
  claim result == ((old @store).get(key) is not none)
  claim @store.get(key) is none
  claim every other: K {
    other == key or identical(@store.get(other), (old @store).get(other))
  }

  claim differ_only_in_dead(@rungs, old @rungs)

  removed = @store.hide(key) else return false
  if removed >= start_of(@rungs, @rungs.size) { @buffer_index = none }
  record_death(edit @store, edit @rungs, removed)
  proof a_death_is_known(old self, @rungs, @store.live, removed)
  true
}

// Counts a dead entry against its rung. No rung's index refers to one in the buffer, so that can
// go.
fn record_death<K: Key + Copy + Owned, V: Owned, Index: Owned>(
  edit store: Store<K, V>,
  edit rungs: List<Rung<K, V, Index>>,
  at: Size,
) {
  match rungs.find_where(rung => at < rung.end) {
    some(number) => {
      edit rung = rungs[number]
      rung.dead += 1
      rung.dead_indexes.note_death(at - rung.start)
    }
    none => store.discard(at)
  }
}

// Gives the buffer an index, unless it has one or is empty. Returns how many entries it indexed.
pub fn Layout.index_buffer(edit self) -> Size {
  claim @buffer().is_empty() or @buffer_index is not none
  claim identical(@store, old @store) and identical(@rungs, old @rungs)
  claim if old @buffer_index is not none or @buffer().is_empty() { result == 0 }
  claim built_once(old self, self, result)
  claim before Built<K, V, Index>.new(entries, _) { is_fit_to_build(entries) }

  if @buffer_index is not none or @buffer().is_empty() { return 0 }
  @buffer_index = Built.new(@buffer(), @builder)
  @built_sizes = proof_only(@built_sizes + [@buffer().size])
  @buffer().size
}

// Brings a rung's indexes of the dead up to date, unless it has nothing live and so won't be asked.
// Returns how many entries it indexed.
pub fn Layout.index_dead<K: Key + Copy + Owned, V: Copy + Owned, Index: Owned>(
  edit self,
  number: Size,
) -> Size {
  require number < @rungs.size
  claim identical(@store, old @store) and identical(@buffer_index, old @buffer_index)
  claim differ_only_in_dead_indexes(@rungs, old @rungs)
  claim every n, rung in @rungs {
    if n == number or is_ready_to_subtract((old @rungs)[n]) { is_ready_to_subtract(rung) }
  }

  claim if is_ready_to_subtract((old @rungs)[number]) { result == 0 }
  claim built_once(old self, self, result)
  claim before Built<K, V, Index>.new(entries, _) { is_fit_to_build(entries) }

  edit rung = @rungs[number]
  if rung.dead == 0 or rung.live() == 0 { return 0 }
  prove rung.dead_indexes.is_true_to(
    @store.entries[rung.start..rung.end],
    @store.live[rung.start..rung.end],
    @builder,
    @growth,
  )
  size = rung.dead_indexes.catch_up(
    @store.entries[rung.start..rung.end],
    @store.live[rung.start..rung.end],
    @builder,
    @growth,
  )

  prove identical(rung.built.source, @store.entries[rung.start..rung.end])
  prove knows_its_dead(rung, @store.live, @builder, @growth)
  prove rung.dead_indexes.has_caught_up()
  if size > 0 { @built_sizes = proof_only(@built_sizes + [size]) }
  size
}

// Frees the indexes of the dead that don't fit the new growth's levels. It builds nothing.
pub fn Layout.set_growth(edit self, growth: Growth) {
  claim @growth == growth
  claim identical(@store, old @store) and identical(@buffer_index, old @buffer_index)
  claim identical(@builder, old @builder) and identical(@built_sizes, old @built_sizes)
  claim differ_only_in_dead_indexes(@rungs, old @rungs)
  claim every number, rung in old @rungs {
    if growth == old @growth or has_one_on_each_level(rung.dead_indexes.indexes, growth) {
      identical(@rungs[number], rung)
    }
  }

  spec before = self
  for number in 0..@rungs.size {
    invariant differ_only_in_dead_indexes(@rungs, before.rungs)
    invariant every n, rung in @rungs {
      was = before.rungs[n]
      (if n < number { knows_its_dead(rung, @store.live, @builder, growth) })
        and if n >= number
            or growth == @growth
            or has_one_on_each_level(was.dead_indexes.indexes, growth) {
              identical(rung, was)
            }
    }

    @rungs[number].dead_indexes.fit_to(growth)
    proof a_cut_rung_knows_its_dead(
      before.rungs[number],
      @growth,
      @rungs[number],
      growth,
      @store.live,
      @builder,
    )
  }

  @growth = growth
}

// The size of the rung that `rebuild_from(first)` would make.
pub fn Layout.live_from(self, first: Size) -> Size {
  require first <= @rungs.size
  claim result == live_count(@store.live[start_of(@rungs, first)..])

  var live = @buffer().size
  for number in reverse first..@rungs.size {
    invariant live == live_count(@store.live[start_of(@rungs, number)..])

    live += @rungs[number].size() - @rungs[number].dead
  }

  live
}

// Frees the rungs from `first` on, and leaves their live entries in the buffer.
pub fn Layout.spill(edit self, first: Size) {
  require first <= @rungs.size
  claim built_once(old self, self, 0)
  claim @store.has_same_contents(old @store)
  claim identical(@rungs, old @rungs[..first]) and @buffer_index is none
  claim @buffer().size == (old self).live_from(first)
  claim every number in 0..=first { @live_from(number) == (old self).live_from(number) }

  start = start_of(@rungs, first)
  @rungs.truncate(first)
  @buffer_index = none
  _ = @store.sweep(start, @store.entries.size)
  prove every number in 0..=first {
    start_of(@rungs, number) == start_of(old @rungs, number) and start_of(@rungs, number) <= start
  }
}

// Replaces the rungs from `first` on, and the buffer, with one rung of their live entries. If they
// have none, it makes no rung. Returns how many entries it indexed.
pub fn Layout.rebuild_from(edit self, first: Size) -> ignorable Size {
  require first <= @rungs.size
  claim result == (old self).live_from(first)
  claim @store.has_same_contents(old @store)
  claim @buffer().is_empty()
  claim identical(@rungs[..first], old @rungs[..first])
  claim @rungs.size == first + Int((old self).live_from(first) > 0)
  claim every rung in @rungs[first..] {
    rung.dead == 0 and rung.size() == (old self).live_from(first)
  }

  claim every number in 0..=first { @live_from(number) == (old self).live_from(number) }
  claim built_once(old self, self, result)
  claim before Built<K, V, Index>.new(entries, _) { is_fit_to_build(entries) }

  @spill(first)  // The old indexes are freed before the new one is built.
  start = @buffer_start()
  end = @store.entries.size
  if start < end {
    @rungs.push(build_rung(@store, start, end, @builder, edit @built_sizes))
  }

  end - start
}

// Replaces the rungs in first..end with one rung of their live entries, or with none if they have
// none. The other rungs and the buffer keep their indexes. Returns how many entries it indexed.
pub fn Layout.rebuild_between(edit self, first: Size, end: Size) -> ignorable Size {
  require first < end <= @rungs.size
  claim result == (old self).live_from(first) - (old self).live_from(end)
  claim every number in 0..=first { @live_from(number) == (old self).live_from(number) }
  claim built_once(old self, self, result)
  claim before Built<K, V, Index>.new(entries, _) { is_fit_to_build(entries) }
  claim @store.has_same_contents(old @store)
  claim identical(@buffer(), (old self).buffer()) and identical(@buffer_index, old @buffer_index)
  claim @rungs.size == old @rungs.size - (end - first) + Int(result > 0)
  claim identical(@rungs[..first], old @rungs[..first])
  claim if result > 0 { @rungs[first].dead == 0 and @rungs[first].size() == result }
  claim every number in first + Int(result > 0)..@rungs.size {
    is_moved(@rungs[number], (old @rungs)[number + old @rungs.size - @rungs.size])
  }

  start = @rungs[first].start
  old_end = @rungs[end - 1].end
  prove @live_from(first) - @live_from(end) == live_count(@store.live[start..old_end])
  @rungs.remove_range(first, end)  // The old indexes are freed before the new one is built.
  dropped = @store.sweep(start, old_end)
  shift(edit @rungs[first..], -dropped)

  prove every number, rung in @rungs { is_intact(rung, @store, @builder, @growth) } by {
    was = if number < first { number } else { number + end - first }
    a_moved_rung_is_intact(old self, was, rung, @store)
  }

  new_end = old_end - dropped
  if start < new_end {
    @rungs.insert(first, build_rung(@store, start, new_end, @builder, edit @built_sizes))

    // For some types, the step after this one isn't found without it.
    prove is_intact(@rungs[first], @store, @builder, @growth)
  }

  // With the new rung in place, this is all that the type's claims ask of each one.
  prove every rung in @rungs { is_intact(rung, @store, @builder, @growth) }
  prove every number in 0..=first {
    start_of(@rungs, number) == start_of(old @rungs, number) and start_of(@rungs, number) <= start
  }

  new_end - start
}

// Makes a rung of the entries in start..end, which are all live, and records its build.
fn build_rung<K: Key + Copy + Owned, V: Owned, Index: Owned>(
  store: Store<K, V>,
  start: Size,
  end: Size,
  builder: Builder<K, V, Index>,
  edit built_sizes: ProofOnly<List<Size>>,
) -> Rung<K, V, Index> {
  require start < end <= store.entries.size
  claim result.start == start and result.end == end and result.dead == 0
  claim if every at in start..end { store.live[at] } {
    every growth: Growth { is_intact(result, store, builder, growth) }
  }

  built_sizes = proof_only(built_sizes + [end - start])
  Rung { start, end, dead: 0, built: Built.new(store.entries[start..end], builder) }
}

// Puts the rungs in middle..end before those in first..middle. They all keep their indexes.
pub fn Layout.rotate(edit self, first: Size, middle: Size, end: Size) {
  require first <= middle <= end <= @rungs.size
  spec before = old self
  spec turn = first + end - middle  // This is where the rung at `first` ends up.
  claim built_once(before, self, 0)
  claim @store.has_same_contents(before.store)
  claim identical(@buffer(), before.buffer()) and identical(@buffer_index, before.buffer_index)
  claim @rungs.size == before.rungs.size and identical(@rungs[..first], before.rungs[..first])
  claim every number, rung in @rungs {
    is_moved(rung, before.rungs[rotated(number, first, turn, end)])
  }

  claim every number in 0..=first { @live_from(number) == before.live_from(number) }
  claim @live_from(turn)
    == before.live_from(first) - before.live_from(middle) + before.live_from(end)

  start = start_of(@rungs, first)
  split = start_of(@rungs, middle)
  stop = start_of(@rungs, end)
  @store.rotate(start, split, stop)
  shift(edit @rungs[first..middle], stop - split)
  shift(edit @rungs[middle..end], start - split)
  @rungs[first..end].rotate_left(middle - first)

  prove every number, rung in @rungs {
    was = before.rungs[rotated(number, first, turn, end)]
    is_moved(rung, was) and rung.start == rotated(was.start, start, split, stop)
  }

  prove every number, rung in @rungs { rung.start == start_of(@rungs, number) }
  prove every number, rung in @rungs { is_intact(rung, @store, @builder, @growth) } by {
    a_moved_rung_is_intact(before, rotated(number, first, turn, end), rung, @store)
  }

  prove every number in 0..=first {
    start_of(@rungs, number) == start_of(before.rungs, number) and start_of(@rungs, number) <= start
  }

  prove start_of(@rungs, turn) == start + stop - split
}

// Records that these rungs' entries have moved up the store, or down it if `distance` is negative.
fn shift<K: Owned, V: Owned, Index: Owned>(edit rungs: [Rung<K, V, Index>], distance: Int) {
  claim every number, rung in rungs {
    is_moved(rung, (old rungs)[number]) and rung.start == (old rungs)[number].start + distance
  }

  for edit rung in rungs {
    (rung.start, rung.end) = (rung.start + distance, rung.end + distance)
  }
}

pub fn Layout.shrink_to_fit(edit self) { @store.shrink_to_fit() }

// Where a rung begins. The number after the last rung's stands for the buffer.
fn start_of<K: Owned, V: Owned, Index: Owned>(rungs: [Rung<K, V, Index>], number: Size) -> Size {
  require number <= rungs.size

  if number == 0 { 0 } else { rungs[number - 1].end }
}

// Whether a call has built one index of this size, or none if that's 0, and has recorded it.
pub spec fn built_once<K: Key + Copy + Owned, V: Owned, Index: Owned>(
  before: Layout<K, V, Index>,
  after: Layout<K, V, Index>,
  size: Int,
) -> Bool {
  identical(after.builder, before.builder)
    and after.growth == before.growth
    and Built<K, V, Index>.new.calls.size == Int(size > 0)
    and (every Built<K, V, Index>.new(entries, _) returned _ { entries.size == size })
    and after.built_sizes.sum() == before.built_sizes.sum() + size
}

// Whether two rungs differ only in where they are in the store.
pub spec fn is_moved<K: Owned, V: Owned, Index: Owned>(
  a: Rung<K, V, Index>,
  b: Rung<K, V, Index>,
) -> Bool {
  a.size() == b.size()
    and a.dead == b.dead
    and identical(a.built, b.built)
    and identical(a.dead_indexes, b.dead_indexes)
}

pub spec fn differ_only_in_dead<K: Owned, V: Owned, Index: Owned>(
  a: [Rung<K, V, Index>],
  b: [Rung<K, V, Index>],
) -> Bool {
  a.size == b.size and every i in 0..a.size {
    a[i].start == b[i].start and a[i].end == b[i].end and identical(a[i].built, b[i].built)
  }
}

pub spec fn differ_only_in_dead_indexes<K: Owned, V: Owned, Index: Owned>(
  a: [Rung<K, V, Index>],
  b: [Rung<K, V, Index>],
) -> Bool {
  differ_only_in_dead(a, b) and every i in 0..a.size { a[i].dead == b[i].dead }
}

// Whether each of a rung's dead entries has been indexed, or else the rung won't be asked.
pub spec fn is_ready_to_subtract<K: Owned, V: Owned, Index: Owned>(
  rung: Rung<K, V, Index>,
) -> Bool {
  opaque
  rung.dead == 0 or rung.live() == 0 or rung.dead_indexes.has_caught_up()
}

pub spec fn knows_its_dead<K: Key + Owned, V: Owned, Index: Owned>(
  rung: Rung<K, V, Index>,
  live: [Bool],
  builder: Builder<K, V, Index>,
  growth: Growth,
) -> Bool {
  opaque
  rung.end <= live.size
    and rung.dead_indexes.is_true_to(rung.built.source, live[rung.start..rung.end], builder, growth)
}

// Whether a rung's count of its dead, its index and its indexes of the dead are true to the store.
spec fn is_intact<K: Key + Copy + Owned, V: Owned, Index: Owned>(
  rung: Rung<K, V, Index>,
  store: Store<K, V>,
  builder: Builder<K, V, Index>,
  growth: Growth,
) -> Bool {
  opaque
  rung.end <= store.live.size
    and rung.size() - rung.dead == live_count(store.live[rung.start..rung.end])
    and identical(rung.built.source, store.entries[rung.start..rung.end])
    and builder.has_made(rung.built)
    and knows_its_dead(rung, store.live, builder, growth)
}

// The laws in proved.stet need this in the middle of a query, where they can't cite it.
pub proof fn dead_indexes_were_built<K: Key + Owned, V: Owned, Index: Owned>(
  rung: Rung<K, V, Index>,
  live: [Bool],
  builder: Builder<K, V, Index>,
  growth: Growth,
  number: Int,
) {
  about knows_its_dead(rung, live, builder, growth), rung.dead_indexes.indexes[number]
  claim if knows_its_dead(rung, live, builder, growth)
      and 0 <= number < rung.dead_indexes.indexes.size {
    builder.has_made(rung.dead_indexes.indexes[number].built)
  }
}
