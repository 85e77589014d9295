// Ties an index to the entries that it was built from, so that claims can say it isn't stale.

import ./store { Entry }

pub type Built<K: Owned, V: Owned, Index: Owned> {
  pub readonly index: Index,
  pub readonly source: ProofOnly<List<Entry<K, V>>>,
}

// Keeps the user's `build` where only `Built.new` can call it, so to count those calls is to count
// the builds.
pub type Builder<K: Owned, V: Owned, Index: Owned> { build: fn([Entry<K, V>]) -> Index }

pub fn Builder.new(take build: fn([Entry<K, V>]) -> Index) -> Builder<K, V, Index> {
  Builder { build }
}

pub fn Built.new(entries: [Entry<K, V>], builder: Builder<K, V, Index>) -> Built<K, V, Index> {
  claim builder.has_made(result)

  Built { index: builder.build(entries), source: proof_only(entries) }
}

// Whether an index is what `build` returns for its entries. This only asks about a call that
// returns, or every program that uses the package would have to prove that its own `build` does.
pub spec fn Builder.has_made(self, built: Built<K, V, Index>) -> Bool {
  if built.source.size <= 1 << 48 and @build(built.source) returns index {
    identical(index, built.index)
  }
}

// Whether a list isn't empty and has no key twice.
pub spec fn is_fit_to_build<K: Key, V>(entries: [Entry<K, V>]) -> Bool {
  not entries.is_empty() and every j in 0..entries.size {
    every i in 0..j { entries[i].key != entries[j].key }
  }
}
