// Laws about what a user's own functions see. This file is only here for its proofs, and the
// package's users can't import it.
part proofs/subtracting

import ./ladder { Entry, Growth, Ladder, Settings, View }
import ./src/built { Builder, Built, is_fit_to_build }
import ./src/dead { DeadIndexes, end_of, indexes_are_few }
import ./src/layout { Layout, is_ready_to_subtract }
import ./src/store { live_count }

// The index's type is a list of entries, so that it can show what it was built from.
type Listed = List<Entry<Int, Int>>
type Copies = Ladder<Int, Int, Listed>

// A query finds a key once, with its newest value, or not at all if it isn't in the ladder.
pub fn query_for(edit ladder: Copies, key: Int) -> List<Int> {
  claim result == if (old ladder).get(key) is some(value) { [value] } else { [] }

  spec before = ladder
  spec var asked = 0
  var found = List<Int>()
  _ = ladder.query(0, (_, view) => {
    invariant found == values_before(before, key, end_of_rungs(before, asked))

    spec start = end_of_rungs(before, asked)
    for position in 0..view.size() {
      invariant found == values_before(before, key, start + position)

      if view.get(position) is some(entry) and entry.key == key { found.push(entry.value) }
    }

    spec asked += 1
    0
  }, max)

  found
}

// So does a visit.
pub fn visit_for(ladder: Copies, key: Int) -> List<Int> {
  claim result == if ladder.get(key) is some(value) { [value] } else { [] }

  spec var searched = 0
  spec var scanned = 0
  var found = List<Int>()
  ladder.visit(
    edit found,
    (edit values, _, view) => {
      invariant found == values_before(ladder, key, end_of_rungs(ladder, searched))
      invariant scanned == 0

      spec start = end_of_rungs(ladder, searched)
      for position in 0..view.size() {
        invariant values == values_before(ladder, key, start + position)

        entry = view.even_if_dead(position)
        if entry.key == key and view.is_live(position) { values.push(entry.value) }
      }

      spec searched += 1
    },
    (edit values, entry) => {
      invariant found == values_before(ladder, key, ladder.layout.buffer_start() + scanned)

      prove identical(entry, ladder.layout.store.entries[ladder.layout.buffer_start() + scanned])
      if entry.key == key { values.push(entry.value) }
      spec scanned += 1
    },
  )

  found
}

// A query's result is `empty` and then each answer that it was given, once each and in that order.
// The answers are all different and are joined as lists, so a lost or misplaced one would show.
pub fn query_keeps_every_answer(edit ladder: Copies) -> Bool {
  claim result

  var given: List<Int> = [0]
  combined = ladder.query<List<Int>>(
    [0],
    (_, _) => {
      number = given.size
      given.push(number)
      [number]
    },
    (a, b) => a + b,
  )

  combined == given
}

// A rung with d dead entries has at most 1 + log d indexes of them, with the growth as the base.
pub proof fn indexes_of_the_dead_are_few(ladder: Copies) {
  claim every rung in ladder.layout.rungs {
    count = rung.dead_indexes.indexes.size
    count == 0 or ladder.settings.growth.power(count - 1) <= rung.dead
  } by {
    indexes_are_few(
      rung.dead_indexes,
      rung.built.source,
      ladder.layout.store.live[rung.start..rung.end],
      ladder.layout.builder,
      ladder.settings.growth,
    )
  }
}

// What a search for the key should have found among the first `end` entries of the store.
spec fn values_before(ladder: Copies, key: Int, end: Int) -> [Int] {
  at = ladder.layout.store.positions.get(key) else return []
  if at < end and ladder.get(key) is some(value) { [value] } else { [] }
}

spec fn end_of_rungs(ladder: Copies, count: Int) -> Int {
  if 0 < count <= ladder.layout.rungs.size { ladder.layout.rungs[count - 1].end } else { 0 }
}

// This stands for the user's `build`. A claim can't name the calls of a stored function, but it can
// name this one's, however the package comes to make them.
fn build(entries: [Entry<Int, Int>]) -> List<Entry<Int, Int>> { copy entries }

const stored_build: fn([Entry<Int, Int>]) -> List<Entry<Int, Int>> = build

// `Built.new` runs it once, and nothing else can reach it, so the laws can count those calls.
pub fn build_once(entries: [Entry<Int, Int>]) {
  claim build.calls.size == 1
  claim before build(given) { given == entries }

  _ = Built.new(entries, Builder.new(build))
}

// A ladder that was made with that `build`.
pub type Watched { ladder: Copies }
  claim identical(@ladder.layout.builder, Builder.new(stored_build))

pub fn Watched.new(settings: Settings) -> Watched {
  claim build never called

  Watched { ladder: Copies.new(build, settings) }
}

// Each call that can edit a ladder.
pub type Edit =
  | put(Int, Int)
  | put_all(List<(Int, Int)>)
  | remove(Int)
  | compact
  | query
  | subtracting_query
  | change_settings(Settings)

pub fn Watched.apply(edit self, call: Edit) {
  // A call does at most one build, except that with a dead limit of 0 a put may do two, and a
  // put_all more. A subtracting query, or a change of settings, may do one for each rung, and one
  // for the buffer. `succeeds` makes these about the count when it returns.
  claim if succeeds
      and @ladder.settings.max_dead_percent > 0
      and call is not :subtracting_query
      and call is not :change_settings(_) {
    Built<Int, Int, Listed>.new.calls.size <= 1
  }

  claim if succeeds
      and call is not :put_all(_)
      and call is not :subtracting_query
      and call is not :change_settings(_) {
    Built<Int, Int, Listed>.new.calls.size <= 1 + Int(call is :put(_, _))
  }

  claim if succeeds and call is :subtracting_query {
    Built<Int, Int, Listed>.new.calls.size <= @ladder.layout.rungs.size + 1
  }

  claim if succeeds and call is :change_settings(_) {
    Built<Int, Int, Listed>.new.calls.size <= (old @ladder.layout.rungs).size + 1
  }

  // Only a subtracting query builds an index of the dead.
  claim call is :subtracting_query or @ladder.costs.dead_indexes == (old @ladder.costs).dead_indexes

  // Each build is of a list that isn't empty and has no key twice.
  claim before Built<Int, Int, Listed>.new(entries, _) { is_fit_to_build(entries) }

  // The report counts each build once, with its size, and nothing else.
  claim Built<Int, Int, Listed>.new called or @ladder.costs == old @ladder.costs
  claim @ladder.costs.builds_in_all()
    == (old @ladder.costs).builds_in_all() + Built<Int, Int, Listed>.new.calls.size
  claim @ladder.costs.entries_in_all() - (old @ladder.costs).entries_in_all()
    == @ladder.layout.built_sizes.sum() - (old @ladder.layout.built_sizes).sum()

  match call {
    :put(key, value) => @ladder.put(key, value)
    :put_all(pairs) => @ladder.put_all(pairs)
    :remove(key) => @ladder.remove(key)
    :compact => @ladder.compact()
    :query => _ = @ladder.query(0, (_, _) => 0, max)
    :subtracting_query => _ = @ladder.subtracting_query(0, (_, _) => 0, max, max)
    :change_settings(settings) => @ladder.change_settings(settings)
  }
}

// The calls that only read a ladder have no way to count a build, so they mustn't do one.
pub fn Watched.read_all(self, key: Int) {
  claim build never called

  var state = 0
  @ladder.visit(edit state, (edit _, _, _) => {}, (edit _, _) => {})
  @ladder.each((_, _) => {})
  _ = (@ladder.get(key), @ladder.has(key), @ladder.size(), @ladder.report())
}

// An index is only ever handed over with a view of the very entries that it was built from.
pub fn Watched.query(edit self) -> Bool {
  claim result

  @ladder.query(true, matches, (a, b) => a and b)
}

pub fn Watched.visit(self) -> Bool {
  claim result

  var all_match = true
  @ladder.visit(
    edit all_match,
    (edit so_far, index, view) => so_far = so_far and matches(index, view),
    (edit _, _) => {},
  )

  all_match
}

// The same goes for a subtracting query, whose indexes of the dead come with their own entries.
pub fn Watched.subtracting_query(edit self) -> Bool {
  claim result

  var all_match = true
  _ = @ladder.subtracting_query(0, (index, entries) => {
    invariant all_match

    all_match = all_match and index == entries
    0
  }, max, max)

  all_match
}

// What a subtracting query adds, less what it subtracts, is each key once, with its newest value.
// This counts any one entry, and returns none if more of it is ever subtracted than was added.
pub fn Watched.subtracting_query_for(edit self, wanted: Entry<Int, Int>) -> Int? {
  claim result == Int((old @ladder).get(wanted.key) == wanted.value)

  count = tally(edit @ladder, wanted) catch _ {
    proof what_is_left_is_live(@ladder.layout, wanted)
    return none
  }

  proof what_is_left_is_live(@ladder.layout, wanted)
  count
}

data NotAdded {}

// The prover works out the invariants of the query's two loops from the sums in these claims, so
// they have to be written out here, in the shape of those loops.
fn tally(edit ladder: Copies, wanted: Entry<Int, Int>) -> Int {
  claim if every rung in ladder.layout.rungs {
    rung.dead_indexes.indexes.sum(dead => times(dead.built.index, wanted))
      <= times(rung.built.index, wanted)
  } {
    succeeds
  }

  claim if succeeds and ladder.size() == 0 { result == 0 }
  claim if succeeds and ladder.size() > 0 {
    result
      == ladder.layout.rungs.sum(rung => if rung.live() == 0 {
        0
      } else {
        times(rung.built.index, wanted)
          - rung.dead_indexes.indexes.sum(dead => times(dead.built.index, wanted))
      }) + if ladder.layout.buffer_index is some(built) { times(built.index, wanted) } else { 0 }
  }

  ladder.subtracting_query(
    0,
    (index, _) => times(index, wanted),
    (a, b) => a + b,
    (a, b) => if b <= a { a - b } else { fail NotAdded {} },
  )
}

fn times(entries: [Entry<Int, Int>], wanted: Entry<Int, Int>) -> Int {
  claim result == entries.count_of(wanted)

  entries.count(entry => entry == wanted)
}

fn matches(index: [Entry<Int, Int>], view: View<Int, Int>) -> Bool {
  view.size() == index.size
    and every position, entry in index { view.even_if_dead(position) == entry }
}
