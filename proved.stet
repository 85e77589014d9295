// Laws about what a user's own searches see. This file is only here for its proofs, and the
// package's users can't import it.
import ./ladder { Ladder }

// These searches read every position of each view, so the index doesn't matter.
type Counts = Ladder<Int, Int, Int>

// A query finds a key once, with its newest value, or not at all if it isn't in the ladder.
pub fn query_for(edit ladder: Counts, key: Int) -> List<Int> {
  claim result == if (old ladder).get(key) is some(value) { [value] } else { [] }

  spec before = ladder
  spec var asked = 0
  var found = List<Int>()
  _ = ladder.query(0, (_, view) => {
    invariant found == values_before(before, key, end_of_rungs(before, asked))

    spec start = end_of_rungs(before, asked)
    for position in 0..view.size() {
      invariant found == values_before(before, key, start + position)

      if view.get(position) is some(entry) and entry.key == key { found.push(entry.value) }
    }

    spec asked += 1
    0
  }, max)

  found
}

// So does a visit.
pub fn visit_for(ladder: Counts, key: Int) -> List<Int> {
  claim result == if ladder.get(key) is some(value) { [value] } else { [] }

  spec var searched = 0
  spec var scanned = 0
  var found = List<Int>()
  ladder.visit(
    edit found,
    (edit values, _, view) => {
      invariant found == values_before(ladder, key, end_of_rungs(ladder, searched))
      invariant scanned == 0

      spec start = end_of_rungs(ladder, searched)
      for position in 0..view.size() {
        invariant values == values_before(ladder, key, start + position)

        entry = view.even_if_dead(position)
        if entry.key == key and view.is_live(position) { values.push(entry.value) }
      }

      spec searched += 1
    },
    (edit values, entry) => {
      invariant found == values_before(ladder, key, ladder.layout.buffer_start() + scanned)

      prove identical(entry, ladder.layout.store.entries[ladder.layout.buffer_start() + scanned])
      if entry.key == key { values.push(entry.value) }
      spec scanned += 1
    },
  )

  found
}

// What a search for the key should have found among the first `end` entries of the store.
spec fn values_before(ladder: Counts, key: Int, end: Int) -> [Int] {
  at = ladder.layout.store.positions.get(key) else return []
  if at < end and ladder.get(key) is some(value) { [value] } else { [] }
}

spec fn end_of_rungs(ladder: Counts, count: Int) -> Int {
  if 0 < count <= ladder.layout.rungs.size { ladder.layout.rungs[count - 1].end } else { 0 }
}
