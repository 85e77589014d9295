// Turns an index that can only be built once into a keyed collection that can be edited.
//
// New entries wait in a small buffer. When that fills, it's merged with the smallest of a ladder of
// ever larger indexes, the rungs. An entry that's removed or replaced stays in its rung, marked as
// dead, until that rung is rebuilt. This is Bentley and Saxe's logarithmic method.

pub module

part proofs/ladder

import ./src/indexing_dead { index_all_dead }
import ./src/layout {
  Layout, Rung, differ_only_in_dead, differ_only_in_dead_indexes, is_ready_to_subtract,
}
import ./src/rebuilding { any_too_dead, counts_each_build, levels_descend }
import ./src/refitting { refit }
import ./src/report { Cause, charge, is_charged_once, spares_others }
import ./src/schedule
import ./src/settling { settle }
import ./src/store { live_count }
import ./src/view
import ./src/zero_limit { any_partly_dead, buffer_payer, has_one_death_at_most, is_charged_apart }

// A key and its value. An index is built from a list of these.
pub type Entry<K, V> = store.Entry<K, V>

// The entries that an index was built from, and which of them are still live.
pub type View<K, V> = view.View<K, V>

pub type Settings = schedule.Settings
pub type BufferSize = schedule.BufferSize
pub type Growth = schedule.Growth
pub type Percent = schedule.Percent

pub type Report = report.Report
pub type RungReport = report.RungReport
pub type Costs = report.Costs
pub type Cost = report.Cost

pub type Ladder<K: Key + Copy + Owned, V: Owned, Index: Owned> {
  pub readonly settings: Settings,
  internal readonly layout: Layout<K, V, Index>,
  changes: Int = 0,
  internal readonly costs: Costs = Costs {},
}
  claim @layout.buffer().size < @settings.buffer_size
  claim @layout.growth == @settings.growth
  claim levels_descend(@layout.rungs, @settings)
  claim every rung in @layout.rungs { rung.dead * 100 <= rung.size() * @settings.max_dead_percent }

// Makes an empty ladder. `build` makes an index that refers to entries by their positions in the
// list that it's given. That list is never empty, has no key twice, and is in no particular order.
pub fn Ladder.new(
  take build: fn([Entry<K, V>]) -> Index,
  settings: Settings = Settings {},
) -> Ladder<K, V, Index> {
  claim result.settings == settings and result.size() == 0
  claim result.changes == 0 and result.costs == Costs {}
  claim every key: K { result.get(key) is none }

  Ladder { settings, layout: Layout.new(build, settings.growth) }
}

// The number of keys.
pub fn Ladder.size(self) -> Size { @layout.store.positions.size }

// Returns the key's newest value. It can't be changed in place, since an index may depend on it.
pub fn Ladder.get(self, key: K) -> read V? { @layout.store.get(key) }

pub fn Ladder.has(self, key: K) -> Bool {
  claim result == (@get(key) is not none)

  @layout.store.positions.has(key)
}

// Adds a key, or replaces its value. Returns true if the key is new.
pub fn Ladder.put(edit self, take key: K, take value: V) -> ignorable Bool {
  claim result == not (old self).has(old key)
  claim identical(@get(old key), some(old value))
  claim every other: K {
    other == old key or identical(@get(other), (old self).get(other))
  }

  claim @size() == (old self).size() + Int(result)
  claim @settings == old @settings
  claim @changes == old @changes + 1
  claim counts_each_build(old @layout, @layout, old @costs, @costs)
  claim if @settings.max_dead_percent == 0 and death_passes_limit(old self, old key) {
    charges_apart(old self, old key, self)
  } else {
    charges_only(old self, self, payer(old self, old key, self))
  }

  is_new = @layout.put(key, value)
  proof a_put_kills_just_the_old_entry(old self, old key, @layout)
  @changes += 1
  settle(edit @layout, edit @costs, @settings)
  is_new
}

// Puts each pair in turn, so a key's last value wins, but only rebuilds after the last.
pub fn Ladder.put_all(edit self, take pairs: List<(K, V)>) {
  claim every key: K {
    identical(@get(key), last_value(old pairs, key, (old self).get(key)))
  }

  claim @settings == old @settings
  claim @changes == old @changes + (old pairs).size
  claim counts_each_build(old @layout, @layout, old @costs, @costs)
  claim spares_others(old @costs, @costs, :bulk)
  claim @settings.max_dead_percent == 0 or charges_only(old self, self, :bulk)

  @changes += pairs.size
  for done, (key, value) in take pairs {
    invariant differ_only_in_dead(@layout.rungs, old @layout.rungs)
    invariant every other: K {
      identical(
        @layout.store.get(other),
        last_value((old pairs)[..done], other, (old self).get(other)),
      )
    }

    _ = @layout.put(key, value)
  }

  settle(edit @layout, edit @costs, @settings, sole_payer: :bulk)
}

// Removes a key. Returns true if it was there.
pub fn Ladder.remove(edit self, key: K) -> ignorable Bool {
  claim result == (old self).has(key)
  claim @get(key) is none
  claim every other: K {
    other == key or identical(@get(other), (old self).get(other))
  }

  claim @size() == (old self).size() - Int(result)
  claim @settings == old @settings
  claim @changes == old @changes + Int(result)
  claim counts_each_build(old @layout, @layout, old @costs, @costs)
  claim charges_only(old self, self, payer(old self, key, self))

  if not @layout.remove(key) { return false }
  @changes += 1
  settle(edit @layout, edit @costs, @settings)
  true
}

// Puts every live entry in one rung, and frees the memory of the rest. Until the next change, a
// query then searches just one index, with nothing dead in it.
pub fn Ladder.compact(edit self) {
  claim every key: K { identical(@get(key), (old self).get(key)) }
  claim @size() == (old self).size()
  claim @layout.rungs.size <= 1 and @layout.buffer().is_empty()
  claim every rung in @layout.rungs { rung.dead == 0 }
  claim @settings == old @settings and @changes == old @changes
  claim counts_each_build(old @layout, @layout, old @costs, @costs)
  claim charges_only(old self, self, :bulk)

  is_compact = @layout.rungs is [only] and only.dead == 0 and @layout.buffer().is_empty()
  if not is_compact { charge(edit @costs, :bulk, @layout.rebuild_from(0)) }
  @layout.shrink_to_fit()
}

// Replaces all three settings from now on. To change just one, pass something like
// `Settings { ..ladder.settings, growth: 8 }`.
//
// It builds nothing unless the buffer is now full, a rung now has too many dead, or two rungs are
// now on one level. Then it takes the cheapest way to rebuild rungs alone or with their neighbors,
// either as they stand or in order of their live entries.
//
// What it builds is charged to `costs.bulk`. This isn't counted as a change, and the report's
// counts run on, so take the difference of two reports to see what new settings cost.
pub fn Ladder.change_settings(edit self, settings: Settings) {
  claim every key: K { identical(@get(key), (old self).get(key)) }
  claim @size() == (old self).size()
  claim @settings == settings and @changes == old @changes
  claim if settings == old @settings { identical(self, old self) }
  claim counts_each_build(old @layout, @layout, old @costs, @costs)
  claim spares_others(old @costs, @costs, :bulk)
  claim @costs.bulk.builds <= (old @costs).bulk.builds + (old @layout.rungs).size + 1
  claim @costs.bulk.entries <= (old @costs).bulk.entries + (old @layout).live_from(0)

  // A full buffer becomes a rung, and any other is left alone, with its index.
  claim if (old @layout).buffer().size >= settings.buffer_size {
    @layout.buffer().is_empty()
  } else {
    identical(@layout.buffer(), (old @layout).buffer())
      and identical(@layout.buffer_index, old @layout.buffer_index)
  }

  // If the ladder already fits, it keeps every rung's index, and with the same growth, those of the
  // dead.
  claim if (old @layout).buffer().size < settings.buffer_size
      and levels_descend(old @layout.rungs, settings)
      and not any_too_dead(old @layout.rungs, settings) {
    @costs == old @costs
      and differ_only_in_dead_indexes(@layout.rungs, old @layout.rungs)
      and (settings.growth != old @settings.growth or identical(@layout.rungs, old @layout.rungs))
  }

  if settings == @settings { return }
  @settings = settings
  @layout.set_growth(settings.growth)
  refit(edit @layout, edit @costs, settings)
}

// Asks each rung, largest first, and then the buffer, and combines their answers into `empty`.
// `ask` has to leave out the entries that its view says are dead.
//
// Finding and removing the minimum again and again is quadratic, since each search passes over the
// dead before it. Start each search at the last minimum, or lower `max_dead_percent` to 1.
//
// This edits the ladder only to keep an index of the buffer, which it builds if the buffer has
// changed since the last query. `visit` needs no such index.
pub fn Ladder.query<K: Key + Copy + Owned, V: Owned, Index: Owned, Answer: Owned, E>(
  edit self,
  take empty: Answer,
  ask: fn(Index, View<K, V>) -> Answer fails E,
  combine: fn(take Answer, take Answer) -> Answer fails E,
) -> Answer fails E {
  claim identical(@layout.store, old @layout.store)
  claim @settings == old @settings and @changes == old @changes
  claim counts_each_build(old @layout, @layout, old @costs, @costs)
  claim charges_only(old self, self, :buffer_size)

  if @size() == 0 { return empty }  // There may still be rungs, with nothing live in them.
  charge(edit @costs, :buffer_size, @layout.index_buffer())
  var answer = empty
  for rung in @layout.rungs {
    answer = combine(answer, ask(rung.built.index, @layout.view(rung.start, rung.end)))
  }

  index = @layout.buffer_index?.index else return answer
  combine(answer, ask(index, @layout.view(@layout.buffer_start(), @layout.store.entries.size)))
}

// A query for answers that can be subtracted, such as counts and sums, from an index that can't
// pass over dead entries. `ask` is given an index and the entries that it was built from, and
// counts them all. `subtract` takes its second answer away from its first.
//
// The answers for a rung's dead entries are subtracted from that rung's answer. What's left is
// combined into `empty`, largest rung first, and then so is the buffer's answer.
//
// This edits the ladder only to keep indexes of the buffer and of the dead. Those of the dead are
// built from copies of their entries.
pub fn Ladder.subtracting_query<K: Key + Copy + Owned, V: Copy + Owned, Index: Owned, Answer: Owned, E>(
  edit self,
  take empty: Answer,
  ask: fn(Index, [Entry<K, V>]) -> Answer fails E,
  combine: fn(take Answer, take Answer) -> Answer fails E,
  subtract: fn(take Answer, take Answer) -> Answer fails E,
) -> Answer fails E {
  claim identical(@layout.store, old @layout.store)
  claim differ_only_in_dead_indexes(@layout.rungs, old @layout.rungs)
  claim @settings == old @settings and @changes == old @changes
  claim counts_each_build(old @layout, @layout, old @costs, @costs)

  // Apart from the dead, it only charges for the buffer's index, as `query` does.
  claim {
    between = Costs { ..@costs, dead_indexes: (old @costs).dead_indexes }
    between == old @costs or is_charged_once(old @costs, between, :buffer_size)
  }

  claim @costs.dead_indexes.builds <= (old @costs).dead_indexes.builds + @layout.rungs.size

  // It keeps what it builds, even if it fails, so asking again builds nothing.
  claim has_every_index(self)
  claim if has_every_index(old self) { @costs == old @costs }

  if @size() == 0 { return empty }
  index_all_dead(edit @layout, edit @costs)
  charge(edit @costs, :buffer_size, @layout.index_buffer())
  var answer = empty
  for rung in @layout.rungs {
    if rung.live() == 0 { continue }
    var part = ask(rung.built.index, @layout.store.entries[rung.start..rung.end])
    for dead in rung.dead_indexes.indexes {
      part = subtract(part, ask(dead.built.index, rung.dead_indexes.copies[dead.start..dead.end]))
    }

    answer = combine(answer, part)
  }

  index = @layout.buffer_index?.index else return answer
  combine(answer, ask(index, @layout.buffer()))
}

// Calls `search` with each rung, largest first, and then `scan` with each entry in the buffer. Both
// can edit `state`, such as a best answer so far to prune by, and can end the visit by failing.
pub fn Ladder.visit<K: Key + Copy + Owned, V: Owned, Index: Owned, State: Any, E>(
  self,
  edit state: State,
  search: fn(edit State, Index, View<K, V>) fails E,
  scan: fn(edit State, Entry<K, V>) fails E,
) fails E {
  for rung in @layout.rungs {
    search(edit state, rung.built.index, @layout.view(rung.start, rung.end))
  }

  for entry in @layout.buffer() { scan(edit state, entry) }
}

// Calls `action` with each key and its value, in no particular order, until a call fails.
pub fn Ladder.each<K: Key + Copy + Owned, V: Owned, Index: Owned, E>(self, action: fn(K, V) fails E)
    fails E {
  for at, entry in @layout.store.entries {
    if @layout.store.live[at] { action(entry.key, entry.value) }
  }
}

// Returns the ladder's shape, and what each setting has cost in rebuilding so far. It counts only
// builds, and not the time that queries spend passing over the dead.
pub fn Ladder.report(self) -> Report {
  claim result.changes == @changes and result.costs == @costs

  // Each rung's line says how many entries it stores, and how many of those are dead.
  claim result.rungs.size == @layout.rungs.size
  claim every number, rung in @layout.rungs {
    result.rungs[number].size == rung.end - rung.start
      and result.rungs[number].size - result.rungs[number].dead
        == live_count(@layout.store.live[rung.start..rung.end])
  }

  // The number of rungs is logarithmic: the largest is at least buffer_size * growth^(rungs - 1).
  claim result.rungs.size <= 1
      or @settings.buffer_size * @settings.growth.power(result.rungs.size - 1)
        <= result.rungs[0].size by {
    levels_bound_height(@layout.rungs, @settings)
  }

  Report {
    settings: @settings,
    keys: @size(),
    buffered: @layout.buffer().size,
    rungs: @layout.rungs.map(rung => RungReport { size: rung.size(), dead: rung.dead }),
    changes: @changes,
    costs: @costs,
  }
}

// Whether a subtracting query would find nothing left to build.
spec fn has_every_index<K: Key + Copy + Owned, V: Owned, Index: Owned>(
  ladder: Ladder<K, V, Index>,
) -> Bool {
  if ladder.size() == 0 { return true }
  (ladder.layout.buffer().is_empty() or ladder.layout.buffer_index is not none)
    and every rung in ladder.layout.rungs { is_ready_to_subtract(rung) }
}

// Whether a call has either charged nothing, or charged one build to this cause and no other.
spec fn charges_only<K: Key + Copy + Owned, V: Owned, Index: Owned>(
  before: Ladder<K, V, Index>,
  after: Ladder<K, V, Index>,
  cause: Cause,
) -> Bool {
  after.costs == before.costs or is_charged_once(before.costs, after.costs, cause)
}

// Who pays, with a dead limit of 0, for a put that replaces an entry in a rung. That limit pays for
// one build, unless the rung had no other entry. Only a put that fills the buffer can do another.
spec fn charges_apart<K: Key + Copy + Owned, V: Owned, Index: Owned>(
  before: Ladder<K, V, Index>,
  key: K,
  after: Ladder<K, V, Index>,
) -> Bool {
  is_charged_apart(
    before.costs,
    after.costs,
    shares_its_rung(before, key),
    buffer_payer(before.layout.rungs, before.layout.buffer().size + 1, before.settings),
  )
}

spec fn shares_its_rung<K: Key + Copy + Owned, V: Owned, Index: Owned>(
  ladder: Ladder<K, V, Index>,
  key: K,
) -> Bool {
  at = ladder.layout.store.positions.get(key) else return false
  any rung in ladder.layout.rungs { rung.start <= at < rung.end and rung.size() > 1 }
}

// The setting that pays if putting or removing this key sets off a build.
spec fn payer<K: Key + Copy + Owned, V: Owned, Index: Owned>(
  before: Ladder<K, V, Index>,
  key: K,
  after: Ladder<K, V, Index>,
) -> Cause {
  if death_passes_limit(before, key) { return :max_dead_percent }
  if after.layout.rungs.size > before.layout.rungs.size { :buffer_size } else { :growth }
}

spec fn death_passes_limit<K: Key + Copy + Owned, V: Owned, Index: Owned>(
  ladder: Ladder<K, V, Index>,
  key: K,
) -> Bool {
  at = ladder.layout.store.positions.get(key) else return false
  any rung in ladder.layout.rungs {
    rung.start <= at < rung.end
      and (rung.dead + 1) * 100 > rung.size() * ladder.settings.max_dead_percent
  }
}

// The value in the last pair that has this key, or else the one that it had before.
spec fn last_value<K: Key, V>(pairs: [(K, V)], key: K, before: V?) -> V? {
  last = pairs.last() else return before
  if last.0 == key { some(last.1) } else { last_value(pairs[..pairs.size - 1], key, before) }
}
