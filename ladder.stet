// Turns an index that can only be built once into a keyed collection that can be edited.
//
// New entries wait in a small buffer. When that fills, it's merged with the smallest of a ladder of
// ever larger indexes, the rungs. An entry that's removed or replaced stays in its rung, marked as
// dead, until that rung is rebuilt. This is Bentley and Saxe's logarithmic method.

pub module

import ./src/layout { Layout, Rung, differ_only_in_dead }
import ./src/report { Cause, charge, is_charged }
import ./src/schedule
import ./src/store { live_count }
import ./src/view

// A key and its value. An index is built from a list of these.
pub type Entry<K, V> = store.Entry<K, V>

// The entries that an index was built from, and which of them are still live.
pub type View<K, V> = view.View<K, V>

pub type Settings = schedule.Settings
pub type BufferSize = schedule.BufferSize
pub type Growth = schedule.Growth
pub type Percent = schedule.Percent

pub type Report = report.Report
pub type RungReport = report.RungReport
pub type Costs = report.Costs
pub type Cost = report.Cost

pub type Ladder<K: Key + Copy + Owned, V: Owned, Index: Owned> {
  pub readonly settings: Settings,
  internal readonly layout: Layout<K, V, Index>,
  changes: Int = 0,
  internal readonly costs: Costs = Costs {},
}
  claim @layout.buffer().size < @settings.buffer_size
  claim levels_descend(@layout.rungs, @settings)
  claim every rung in @layout.rungs { rung.dead * 100 <= rung.size() * @settings.max_dead_percent }

// Makes an empty ladder. `build` makes an index that refers to entries by their positions in the
// list that it's given. That list is never empty, has no key twice, and is in no particular order.
pub fn Ladder.new(
  take build: fn([Entry<K, V>]) -> Index,
  settings: Settings = Settings {},
) -> Ladder<K, V, Index> {
  claim result.settings == settings and result.size() == 0
  claim result.changes == 0 and result.costs == Costs {}
  claim every key: K { result.get(key) is none }

  Ladder { settings, layout: Layout.new(build) }
}

// The number of keys.
pub fn Ladder.size(self) -> Size { @layout.store.positions.size }

// Returns the key's newest value. It can't be changed in place, since an index may depend on it.
pub fn Ladder.get(self, key: K) -> read V? { @layout.store.get(key) }

pub fn Ladder.has(self, key: K) -> Bool {
  claim result == (@get(key) is not none)

  @layout.store.positions.has(key)
}

// Adds a key, or replaces its value. Returns true if the key is new.
pub fn Ladder.put(edit self, take key: K, take value: V) -> ignorable Bool {
  claim result == not (old self).has(old key)
  claim identical(@get(old key), some(old value))
  claim every other: K {
    other == old key or identical(@get(other), (old self).get(other))
  }

  claim @size() == (old self).size() + Int(result)
  claim @settings == old @settings
  claim @changes == old @changes + 1
  claim charges_only(old self, self, payer(old self, old key, self))

  is_new = @layout.put(key, value)
  @changes += 1
  settle(edit @layout, edit @costs, @settings)
  is_new
}

// Puts each pair in turn, so a key's last value wins, but only rebuilds after the last.
pub fn Ladder.put_all(edit self, take pairs: List<(K, V)>) {
  claim every key: K {
    identical(@get(key), last_value(old pairs, key, (old self).get(key)))
  }

  claim @settings == old @settings
  claim @changes == old @changes + (old pairs).size
  claim charges_only(old self, self, :bulk)

  @changes += pairs.size
  for done, (key, value) in take pairs {
    invariant differ_only_in_dead(@layout.rungs, old @layout.rungs)
    invariant every other: K {
      identical(
        @layout.store.get(other),
        last_value((old pairs)[..done], other, (old self).get(other)),
      )
    }

    _ = @layout.put(key, value)
  }

  settle(edit @layout, edit @costs, @settings, sole_payer: :bulk)
}

// Removes a key. Returns true if it was there.
pub fn Ladder.remove(edit self, key: K) -> ignorable Bool {
  claim result == (old self).has(key)
  claim @get(key) is none
  claim every other: K {
    other == key or identical(@get(other), (old self).get(other))
  }

  claim @size() == (old self).size() - Int(result)
  claim @settings == old @settings
  claim @changes == old @changes + Int(result)
  claim charges_only(old self, self, payer(old self, key, self))

  if not @layout.remove(key) { return false }
  @changes += 1
  settle(edit @layout, edit @costs, @settings)
  true
}

// Puts every live entry in one rung, and frees the memory of the rest. Until the next change, a
// query then searches just one index, with nothing dead in it.
pub fn Ladder.compact(edit self) {
  claim every key: K { identical(@get(key), (old self).get(key)) }
  claim @size() == (old self).size()
  claim @layout.rungs.size <= 1 and @layout.buffer().is_empty()
  claim every rung in @layout.rungs { rung.dead == 0 }
  claim @settings == old @settings and @changes == old @changes
  claim charges_only(old self, self, :bulk)

  is_compact = @layout.rungs is [only] and only.dead == 0 and @layout.buffer().is_empty()
  if not is_compact { charge(edit @costs, :bulk, @layout.rebuild_from(0)) }
  @layout.shrink_to_fit()
}

// Asks each rung, largest first, and then the buffer, and combines their answers into `empty`.
// `ask` has to leave out the entries that its view says are dead.
//
// This edits the ladder only to keep an index of the buffer, which it builds if the buffer has
// changed since the last query. `visit` needs no such index.
pub fn Ladder.query<K: Key + Copy + Owned, V: Owned, Index: Owned, Answer: Owned, E>(
  edit self,
  take empty: Answer,
  ask: fn(Index, View<K, V>) -> Answer fails E,
  combine: fn(take Answer, take Answer) -> Answer fails E,
) -> Answer fails E {
  claim identical(@layout.store, old @layout.store)
  claim @settings == old @settings and @changes == old @changes
  claim charges_only(old self, self, :buffer)

  if @size() == 0 { return empty }  // There may still be rungs, with nothing live in them.
  charge(edit @costs, :buffer, @layout.index_buffer())
  var answer = empty
  for rung in @layout.rungs {
    answer = combine(answer, ask(rung.built.index, @layout.view(rung.start, rung.end)))
  }

  index = @layout.buffer_index?.index else return answer
  combine(answer, ask(index, @layout.view(@layout.buffer_start(), @layout.store.entries.size)))
}

// Calls `search` with each rung, largest first, and then `scan` with each entry in the buffer. Both
// can edit `state`, such as a best answer so far to prune by, and can end the visit by failing.
pub fn Ladder.visit<K: Key + Copy + Owned, V: Owned, Index: Owned, State: Any, E>(
  self,
  edit state: State,
  search: fn(edit State, Index, View<K, V>) fails E,
  scan: fn(edit State, Entry<K, V>) fails E,
) fails E {
  for rung in @layout.rungs {
    search(edit state, rung.built.index, @layout.view(rung.start, rung.end))
  }

  for entry in @layout.buffer() { scan(edit state, entry) }
}

// Calls `action` with each key and its value, in no particular order, until a call fails.
pub fn Ladder.each<K: Key + Copy + Owned, V: Owned, Index: Owned, E>(self, action: fn(K, V) fails E)
    fails E {
  for at, entry in @layout.store.entries {
    if @layout.store.live[at] { action(entry.key, entry.value) }
  }
}

// Returns the ladder's shape, and what each setting has cost in rebuilding so far.
pub fn Ladder.report(self) -> Report {
  claim result.changes == @changes and result.costs == @costs

  // Each rung's line says how many entries it stores, and how many of those are dead.
  claim result.rungs.size == @layout.rungs.size
  claim every number, rung in @layout.rungs {
    result.rungs[number].size == rung.end - rung.start
      and result.rungs[number].size - result.rungs[number].dead
        == live_count(@layout.store.live[rung.start..rung.end])
  }

  // The number of rungs is logarithmic: the largest is at least buffer_size * growth^(rungs - 1).
  claim result.rungs.size <= 1
      or @settings.buffer_size * @settings.growth.power(result.rungs.size - 1)
        <= result.rungs[0].size by {
    levels_bound_height(@layout.rungs, @settings)
  }

  Report {
    settings: @settings,
    keys: @size(),
    buffered: @layout.buffer().size,
    rungs: @layout.rungs.map(rung => RungReport { size: rung.size(), dead: rung.dead }),
    changes: @changes,
    costs: @costs,
  }
}

// Does the rebuilding that the settings call for after a change, if any. Each build is charged to
// its own cause, unless there's one payer for them all.
fn settle<K: Key + Copy + Owned, V: Owned, Index: Owned>(
  edit layout: Layout<K, V, Index>,
  edit costs: Costs,
  settings: Settings,
  sole_payer: Cause? = none,
) {
  claim layout.store.has_same_contents(old layout.store)
  claim layout.buffer().size < settings.buffer_size
  claim if levels_descend(old layout.rungs, settings) { levels_descend(layout.rungs, settings) }
  claim every rung in layout.rungs { not settings.has_too_many_dead(rung.dead, rung.size()) }

  // It does no more than it has to. A rung is left alone, unless it or a larger one has too many
  // dead entries, or the live entries after it have reached its level.
  claim every number, rung in old layout.rungs {
    if not any_too_dead((old layout.rungs)[..=number], settings)
        and settings.level((old layout).live_from(number + 1)) < settings.level(rung.size()) {
      number < layout.rungs.size and identical(layout.rungs[number], rung)
    }
  }

  claim if not any_too_dead(old layout.rungs, settings)
      and (old layout).buffer().size < settings.buffer_size {
    identical(layout, old layout)
  }

  // With a dead limit of 0, a buffer that isn't full is left alone, with its index. So is a rung
  // with nothing dead, unless a larger one has shrunk to its level or the live entries after it
  // have reached that.
  claim if settings.max_dead_percent == 0 and (old layout).buffer().size < settings.buffer_size {
    identical(layout.buffer(), (old layout).buffer())
      and identical(layout.buffer_index, old layout.buffer_index)
  }

  claim if settings.max_dead_percent == 0 {
    every number, rung in old layout.rungs {
      if can_stay(old layout, number, settings) { has_index(layout.rungs, rung) }
    }
  }

  if settings.max_dead_percent > 0 {
    (cause, built) = rebuild_together(edit layout, settings)
    charge(edit costs, sole_payer else cause, built)
    return
  }

  // At this limit every death costs a rebuild. If that took in the newer entries too, they'd be in
  // a large rung when they died in turn, so each rung is rebuilt apart from the rest.
  //
  // This goes from the smallest to the largest, and each build takes in what it has to of the
  // larger rungs. So nothing that comes later can need its entries again.
  if layout.buffer().size >= settings.buffer_size {
    (cause, built) = rebuild_buffer(edit layout, settings)
    charge(edit costs, sole_payer else cause, built)
  }

  while layout.rungs.find_last_where(rung => rung.dead > 0) is some(number) {
    charge(edit costs, sole_payer else :too_many_dead, rebuild_rung(edit layout, settings, number))
  }
}

// Makes a rung of the buffer, for a dead limit of 0. Returns the build's cause and its size.
fn rebuild_buffer<K: Key + Copy + Owned, V: Owned, Index: Owned>(
  edit layout: Layout<K, V, Index>,
  settings: Settings,
) -> (Cause, Size) {
  first = first_to_merge(layout.rungs, layout.buffer().size, settings)

  // A rung with nothing live needs no build, so its dead don't pay for this one.
  cause: Cause = if layout.rungs[first..].any(rung => 0 < rung.dead < rung.size()) {
    :too_many_dead
  } else if first < layout.rungs.size {
    :merge
  } else {
    :buffer
  }

  (cause, layout.rebuild_from(first))
}

// Rebuilds the last rung that has any dead, for a dead limit of 0. Returns the build's size, which
// is 0 if the rung had nothing live, and just went.
fn rebuild_rung<K: Key + Copy + Owned, V: Owned, Index: Owned>(
  edit layout: Layout<K, V, Index>,
  settings: Settings,
  number: Size,
) -> Size {
  var live = layout.rungs[number].live(), end = number + 1
  if live == 0 { return layout.rebuild_between(number, end) }

  if end < layout.rungs.size and settings.level(live) <= settings.level(layout.rungs[end].size()) {
    live += layout.rungs[end].size()
    end += 1
  }

  layout.rebuild_between(first_to_merge(layout.rungs[..number], live, settings), end)
}

// A new rung of `size` entries is to follow these, and absorbs each one whose live entries aren't
// on a higher level. Returns where those begin.
fn first_to_merge<K: Owned, V: Owned, Index: Owned>(
  rungs: [Rung<K, V, Index>],
  size: Size,
  settings: Settings,
) -> Size {
  var first = rungs.size, merged = size
  while first > 0 and settings.level(rungs[first - 1].live()) <= settings.level(merged) {
    first -= 1
    merged += rungs[first].live()
  }

  first
}

// Does the one rebuild that a dead limit above 0 calls for after a change, if any. Returns its
// cause and its size, which is 0 if nothing was built.
fn rebuild_together<K: Key + Copy + Owned, V: Owned, Index: Owned>(
  edit layout: Layout<K, V, Index>,
  settings: Settings,
) -> (Cause, Size) {
  claim layout.store.has_same_contents(old layout.store)
  claim layout.buffer().size < settings.buffer_size
  claim if levels_descend(old layout.rungs, settings) { levels_descend(layout.rungs, settings) }
  claim every rung in layout.rungs { not settings.has_too_many_dead(rung.dead, rung.size()) }

  // It does no more than it has to. A rung is left alone, unless it or a larger one has too many
  // dead entries, or the live entries after it have reached its level.
  claim every number, rung in old layout.rungs {
    if not any_too_dead((old layout.rungs)[..=number], settings)
        and settings.level((old layout).live_from(number + 1)) < settings.level(rung.size()) {
      number < layout.rungs.size and identical(layout.rungs[number], rung)
    }
  }

  claim if not any_too_dead(old layout.rungs, settings)
      and (old layout).buffer().size < settings.buffer_size {
    identical(layout, old layout)
  }

  // Any rung that it makes is the last, and the others are as they were.
  claim every number in 0..layout.rungs.size - Int(result.1 > 0) {
    number < (old layout.rungs).size and identical(layout.rungs[number], (old layout.rungs)[number])
  }

  claim (result.0 is :too_many_dead) == any_too_dead(old layout.rungs, settings)
  claim result.0 is not :bulk
  claim if result.1 > 0 and result.0 is not :too_many_dead {
    (result.0 is :buffer) == (layout.rungs.size > (old layout.rungs).size)
  }

  overdue = layout.rungs.find_where(rung => settings.has_too_many_dead(rung.dead, rung.size()))
  if overdue is none and layout.buffer().size < settings.buffer_size { return (:buffer, 0) }

  // The smaller rungs always go in too, which leaves fewer to search. Since they're on lower
  // levels, they only add a constant factor to the work.
  var first = overdue else layout.rungs.size

  // The new rung absorbs each one that isn't on a higher level. That's all worked out before
  // anything is built, so that no index is made just to be thrown away.
  while first > 0
      and settings.level(layout.rungs[first - 1].size())
        <= settings.level(layout.live_from(first)) {
    first -= 1
  }

  is_merge = first < layout.rungs.size
  cause: Cause = if overdue is not none {
    :too_many_dead
  } else if is_merge {
    :merge
  } else {
    :buffer
  }

  (cause, layout.rebuild_from(first))
}

spec fn levels_descend<K: Owned, V: Owned, Index: Owned>(
  rungs: [Rung<K, V, Index>],
  settings: Settings,
) -> Bool {
  every i in 1..rungs.size {
    settings.level(rungs[i - 1].size()) > settings.level(rungs[i].size())
  }
}

spec fn any_too_dead<K: Owned, V: Owned, Index: Owned>(
  rungs: [Rung<K, V, Index>],
  settings: Settings,
) -> Bool {
  any rung in rungs { rung.dead * 100 > rung.size() * settings.max_dead_percent }
}

spec fn can_stay<K: Key + Copy + Owned, V: Owned, Index: Owned>(
  layout: Layout<K, V, Index>,
  number: Int,
  settings: Settings,
) -> Bool {
  if not (0 <= number < layout.rungs.size) { return false }
  level = settings.level(layout.rungs[number].size())
  layout.rungs[number].dead == 0
    and settings.level(layout.live_from(number + 1)) < level
    and every larger in layout.rungs[..number] {
      larger.dead >= larger.size() or settings.level(larger.size() - larger.dead) > level
    }
}

spec fn has_index<K: Owned, V: Owned, Index: Owned>(
  rungs: [Rung<K, V, Index>],
  wanted: Rung<K, V, Index>,
) -> Bool {
  any rung in rungs { identical(rung.built, wanted.built) }
}

// Whether a call has either charged nothing, or charged one build to this cause and no other.
spec fn charges_only<K: Key + Copy + Owned, V: Owned, Index: Owned>(
  before: Ladder<K, V, Index>,
  after: Ladder<K, V, Index>,
  cause: Cause,
) -> Bool {
  size = after.costs.entries_in_all() - before.costs.entries_in_all()
  after.costs == before.costs or is_charged(before.costs, after.costs, cause, size)
}

// The setting that pays if putting or removing this key sets off a build.
spec fn payer<K: Key + Copy + Owned, V: Owned, Index: Owned>(
  before: Ladder<K, V, Index>,
  key: K,
  after: Ladder<K, V, Index>,
) -> Cause {
  if death_passes_limit(before, key) { return :too_many_dead }
  if after.layout.rungs.size > before.layout.rungs.size { :buffer } else { :merge }
}

spec fn death_passes_limit<K: Key + Copy + Owned, V: Owned, Index: Owned>(
  ladder: Ladder<K, V, Index>,
  key: K,
) -> Bool {
  at = ladder.layout.store.positions.get(key) else return false
  any rung in ladder.layout.rungs {
    rung.start <= at < rung.end
      and (rung.dead + 1) * 100 > rung.size() * ladder.settings.max_dead_percent
  }
}

// The value in the last pair that has this key, or else the one that it had before.
spec fn last_value<K: Key, V>(pairs: [(K, V)], key: K, before: V?) -> V? {
  last = pairs.last() else return before
  if last.0 == key { some(last.1) } else { last_value(pairs[..pairs.size - 1], key, before) }
}

proof fn levels_bound_height<K: Owned, V: Owned, Index: Owned>(
  rungs: [Rung<K, V, Index>],
  settings: Settings,
) {
  require levels_descend(rungs, settings)
  claim rungs.size <= 1 or settings.level_start(rungs.size - 1) <= rungs[0].size()

  if rungs.size > 1 {
    // Each rung is at least one level below the last, and no level is below 0.
    prove every i in 0..rungs.size {
      settings.level(rungs[i].size()) + i <= settings.level(rungs[0].size())
    }

    prove settings.level(rungs[rungs.size - 1].size()) >= 0
    power_grows_with_exponent(settings.growth, rungs.size - 1, settings.level(rungs[0].size()))
  }
}
