// When the values that have a cleanup are dropped.
import ./helpers { Counts, count_entries, usual }

port Handles {
  close(id: Int)
}

unique type Handle { id: Int } cleanup Handles.close(id)

type FakeHandles { closed: List<Int> = [] }

FakeHandles is Handles {
  fn close(edit self, id: Int) { @closed.push(id) }
}

test "a value is closed once, when its entry is dropped" with Handles = FakeHandles {} {
  var ladder = Counts<Handle>.new(count_entries<Handle>, usual)
  for id in 1..=5 { ladder.put(id, Handle { id }) }
  ladder.remove(5)  // This one is in the buffer.
  expect Handles.closed == [5]
  ladder.remove(1)
  expect Handles.closed == [5]
  ladder.remove(2)  // This takes the rung past the dead limit.
  expect Handles.closed.sorted() == [1, 2, 5]
  _ = take ladder
  expect Handles.closed.sorted() == [1, 2, 3, 4, 5]
}
