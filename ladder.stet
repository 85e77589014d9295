// Turns an index that can only be built once into a keyed collection that can be edited.

pub module

import ./src/schedule
import ./src/store

pub type Percent = schedule.Percent

pub type Growth = schedule.Growth

pub type BufferSize = schedule.BufferSize

// A key and its value. An index is built from a list of these.
pub type Entry<K, V> = store.Entry<K, V>

pub type Settings = schedule.Settings
