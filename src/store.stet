// Holds all of a ladder's entries in one list, and knows which of them are live.
//
// An index refers to entries by position, so an entry that's removed or replaced can't just go.
// It's marked dead, and stays where it is until it's discarded or swept.

pub data Entry<K, V> { key: K, value: V }

pub type Store<K: Key + Copy + Owned, V: Owned> {
  pub readonly entries: List<Entry<K, V>> = [],
  pub readonly live: List<Bool> = [],
  pub readonly positions: Map<K, Size> = Map(),
}
  claim @live.size == @entries.size
  // The map and the live entries match one to one, so no key is live in two places.
  claim every key, at in @positions { at < @entries.size and @live[at] and @entries[at].key == key }
  claim every at, entry in @entries {
    if @live[at] { @positions.get(entry.key) == at }
  }

pub fn Store.new() -> Store<K, V> { Store {} }

pub fn Store.get(self, key: K) -> read V? {
  at = try @positions.get(key)
  @entries[at].value
}

// Adds a live entry at the end. If it replaces one, that one dies and its position is returned.
pub fn Store.put(edit self, take key: K, take value: V) -> Size? {
  claim result == (old @positions).get(old key)
  claim identical(@entries, old @entries + [Entry { key: old key, value: old value }])
  claim @live == hidden(old @live, result) + [true]
  claim identical(@get(old key), some(old value))
  claim every other: K {
    other == old key or identical(@get(other), (old self).get(other))
  }

  replaced = @positions.put(key, @entries.size)
  if replaced is some(at) { @live[at] = false }
  @entries.push(Entry { key, value })
  @live.push(true)
  replaced
}

// Marks the key's entry as dead, and returns its position.
pub fn Store.hide(edit self, key: K) -> Size? {
  claim result == (old @positions).get(key)
  claim identical(@entries, old @entries)
  claim @live == hidden(old @live, result)
  claim @get(key) is none
  claim every other: K {
    other == key or identical(@get(other), (old self).get(other))
  }

  at = try @positions.swap_remove(key)
  @live[at] = false
  at
}

// Drops a dead entry. The last entry fills the gap, so at most one key has to be looked up.
pub fn Store.discard(edit self, at: Size) {
  require at < @live.size and not @live[at]
  claim @entries.size == old @entries.size - 1
  claim identical(@entries[..at], old @entries[..at]) and @live[..at] == old @live[..at]
  claim at == @live.size
    or @live == (old @live).with_item_at(at, (old @live)[@live.size])[..@live.size]
  claim @has_same_contents(old self)

  _ = @entries.swap_remove(at)
  @live.swap_remove(at)
  if at < @entries.size and @live[at] { @positions[@entries[at].key] = at }
}

// Drops every dead entry in start..end, and returns how many there were. The entries before those
// stay where they are, and the ones after them move down and keep their order.
pub fn Store.sweep(edit self, start: Size, end: Size) -> Size {
  require start <= end <= @live.size
  claim result == end - start - live_count((old @live)[start..end])
  claim @entries.size == old @entries.size - result
  claim identical(@entries[..start], old @entries[..start]) and @live[..start] == old @live[..start]
  claim every at in start..end - result { @live[at] }
  claim identical(@entries[end - result..], old @entries[end..])
  claim @live[end - result..] == old @live[end..]
  claim every at in 0..=start { live_count(@live[at..]) == live_count((old @live)[at..]) }
  claim @has_same_contents(old self)

  var live_end = end
  for at in reverse start..end {
    invariant live_end == at + live_count((old @live)[at..end])
    invariant identical(@entries[..at], old @entries[..at]) and @live[..at] == old @live[..at]

    // In the part that's done, the live entries come before the dead.
    invariant every i in at..end { @live[i] == (i < live_end) }
    invariant identical(@entries[end..], old @entries[end..]) and @live[end..] == old @live[end..]

    if not @live[at] {
      live_end -= 1
      @swap(at, live_end)
    }
  }

  // allow(slow-guard): it only reads a flag for each entry that's dropped.
  if live_end < end { @cut(live_end, end) }
  prove live_count(@live[start..live_end]) == live_end - start
  prove live_count(@live[start..]) == live_count((old @live)[start..])
  end - live_end
}

fn Store.swap(edit self, a: Size, b: Size) {
  require a < @live.size and b < @live.size
  claim @live.size == old @live.size
  claim @live[a] == (old @live)[b] and @live[b] == (old @live)[a]
  claim every at in 0..@live.size {
    at == a
      or at == b
      or (@live[at] == (old @live)[at] and identical(@entries[at], (old @entries)[at]))
  }

  claim @has_same_contents(old self)

  @entries.swap(a, b)
  @live.swap(a, b)
  if @live[a] { @positions[@entries[a].key] = a }
  if @live[b] { @positions[@entries[b].key] = b }
}

// Drops a run of dead entries. The later ones move down.
fn Store.cut(edit self, start: Size, end: Size) {
  require start <= end <= @live.size
  require @live[start..end].all(is_live => not is_live)
  claim identical(@entries, old @entries[..start] + old @entries[end..])
  claim @live == old @live[..start] + old @live[end..]
  claim @has_same_contents(old self)

  @entries.remove_range(start, end)
  @live.remove_range(start, end)

  // Looking up one key takes about as long as stepping through 16, so the faster way depends on how
  // many have moved.
  if (@entries.size - start) * 16 < @positions.size {
    for at in start..@entries.size {
      invariant every key: K {
        @positions.get(key)
          == moved_down((old @positions).get(key), end, at + end - start, end - start)
      }

      if @live[at] { @positions[@entries[at].key] = at }
    }
  } else {
    for _, edit at in @positions {
      if at >= end { at -= end - start }
    }
  }
}

// Where a position is, once those in from..to have moved down by `distance`.
spec fn moved_down(position: Int?, from: Int, to: Int, distance: Int) -> Int? {
  at = try position
  if from <= at < to { at - distance } else { at }
}

// Puts the entries in middle..end before those in start..middle. Each run keeps its order.
pub fn Store.rotate(edit self, start: Size, middle: Size, end: Size) {
  require start <= middle <= end <= @live.size
  claim @live.size == old @live.size
  claim is_rotated(@entries, old @entries, start, middle, end)
  claim is_rotated(@live, old @live, start, middle, end)
  claim every at in 0..=start { live_count(@live[at..]) == live_count((old @live)[at..]) }
  claim live_count(@live[start + end - middle..])
    == live_count((old @live)[start..middle]) + live_count((old @live)[end..])
  claim @has_same_contents(old self)

  if start == middle or middle == end { return }
  @entries[start..end].rotate_left(middle - start)
  @live[start..end].rotate_left(middle - start)
  for at in start..end {
    invariant every key: K {
      @positions.get(key) == rotated_so_far((old @positions).get(key), start, middle, end, at)
    }

    if @live[at] { @positions[@entries[at].key] = at }
  }
}

// Whether a list is `was`, with the items in middle..end put before those in start..middle.
pub spec fn is_rotated<T>(items: [T], was: [T], start: Int, middle: Int, end: Int) -> Bool {
  0 <= start <= middle <= end <= was.size
    and identical(items, was[..start] + was[middle..end] + was[start..middle] + was[end..])
}

// Where a position is, once those in middle..end have been put before those in start..middle.
pub spec fn rotated(at: Int, start: Int, middle: Int, end: Int) -> Int {
  if start <= at < middle { return at + end - middle }
  if middle <= at < end { at - (middle - start) } else { at }
}

// The same, but only for those that end up before `done`.
spec fn rotated_so_far(position: Int?, start: Int, middle: Int, end: Int, done: Int) -> Int? {
  at = try position
  if rotated(at, start, middle, end) < done { rotated(at, start, middle, end) } else { at }
}

pub fn Store.shrink_to_fit(edit self) {
  @entries.shrink_to_fit()
  @live.shrink_to_fit()
  @positions.shrink_to_fit()
}

// Whether two stores have the same keys, with the same values.
pub spec fn Store.has_same_contents(self, other: Store<K, V>) -> Bool {
  @positions.size == other.positions.size and every key: K { identical(@get(key), other.get(key)) }
}

// The flags after the entry at `position`, if there is one, has died.
pub spec fn hidden(live: [Bool], position: Size?) -> [Bool] {
  if position is some(at) and at < live.size { live.with_item_at(at, false) } else { live }
}

pub spec fn live_count(live: [Bool]) -> Int { live.count(is_live => is_live) }
