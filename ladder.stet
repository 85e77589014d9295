// Turns an index that can only be built once into a keyed collection that can be edited.

pub module

import ./src/store

// A key and its value. An index is built from a list of these.
pub type Entry<K, V> = store.Entry<K, V>
