// The liveness check that a query is given with each index.

import ./store { Entry }

// The entries that one index was built from, at the same positions. Some may have died since.
// Passing a method a position that the index's list didn't have is a bug, and panics.
pub type View<K, V> { entries: [Entry<K, V>], live: [Bool] } where live.size == entries.size

pub fn of<K, V>(entries: [Entry<K, V>], live: [Bool]) -> View<K, V> {
  require live.size == entries.size

  View { entries, live }
}

// The number of entries, live or dead.
pub fn View.size(self) -> Size { @entries.size }

// Returns false if the entry has been removed or replaced.
pub fn View.is_live(self, position: Int) -> Bool {
  require 0 <= position < @size()

  @live[position]
}

// Returns the entry, or none if it has been removed or replaced.
pub fn View.get(self, position: Int) -> read Entry<K, V>? {
  require 0 <= position < @size()
  claim identical(result, if @is_live(position) { some(@even_if_dead(position)) } else { none })

  if @live[position] { @entries[position] } else { none }
}

// For an index that finds its way by reading entries, as a search tree does. What this returns
// mustn't go into an answer unless it's live.
pub fn View.even_if_dead(self, position: Int) -> read Entry<K, V> {
  require 0 <= position < @size()

  @entries[position]
}
