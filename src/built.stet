// Ties an index to the entries that it was built from, so that claims can say it isn't stale.
//
// They could call `build` instead, but then every program that uses the package would have to prove
// that its own `build` ends and never panics.

import ./store { Entry }

pub type Built<K: Owned, V: Owned, Index: Owned> {
  pub readonly index: Index,
  pub readonly source: ProofOnly<List<Entry<K, V>>>,
}

// This is the only place where the user's `build` is called.
pub fn Built.new(entries: [Entry<K, V>], build: fn([Entry<K, V>]) -> Index) -> Built<K, V, Index> {
  Built { index: build(entries), source: proof_only(entries) }
}
