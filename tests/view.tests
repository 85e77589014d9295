import sim
import tasks
import ./helpers { loaded }

// Whether a query's views of this size have a live entry at this position.
fn is_live(view_size: Size, position: Int) -> Bool {
  var ladder = loaded([(1, 20)])
  ladder.put(21, 21)
  ladder.query(
    false,
    (_, view) => view.size() == view_size and view.is_live(position),
    (a, b) => a or b,
  )
}

// The buffer's entry comes right after the rung's, so each view has a neighbor to stray into.
test "a position outside a view panics" {
  sim.allow_panics(1)
  size = each(20, 1)
  expect is_live(size, 0) and is_live(size, size - 1)
  outside = each(-1, size)
  expect tasks.isolated(() => is_live(size, outside)) fails tasks.StopReport { reason: :panic, .. }
}
