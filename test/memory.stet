// Checks that a ladder gives memory back when it says it does. A claim can't see a list's spare
// room, so this measures a built program, in a task whose bytes the runtime counts exactly.
import ladder { Entry, Ladder, Settings }
import runtime
import tasks

const many = 100_000
const few = 50

type Names = Ladder<Int, Text, List<Int>>

fn list_keys(entries: [Entry<Int, Text>]) -> List<Int> { entries.map(entry => entry.key) }

fn memory_left() -> Int {
  runtime.read(:memory_left) else panic("this task has a memory limit")
}

// Returns the bytes that a ladder holds after `work`.
fn bytes_held(settings: Settings, work: fn(edit Names)) -> Int {
  before = memory_left()
  var names = Names.new(list_keys, settings)
  work(edit names)
  held = before - memory_left()

  // This also keeps the ladder from being freed before it's measured.
  if names.size() != few { panic("the ladder has {names.size()} keys") }
  held
}

fn put_keys(edit names: Names, count: Size, value_size: Size = 40) {
  for key in 0..count { names.put(key, "x".repeat(value_size)) }
}

fn shrink_to_few(edit names: Names) {
  put_keys(edit names, many)
  for key in few..many { names.remove(key) }
}

fn check_at_most(what: Str, held: Int, limit: Int) {
  if held > limit { panic("{what} holds {held} bytes, where {limit} should do") }
}

// Asks after each death, so that the dead end up in several indexes.
fn remove_and_subtract(edit names: Names, first: Int, last: Int) {
  for key in first..=last {
    names.remove(key)
    _ = names.subtracting_query(0, (keys, _) => keys.size, (a, b) => a + b, (a, b) => a - b)
  }

  if names.report().costs.dead_indexes.builds == 0 { panic("the dead weren't indexed") }
}

// Makes one rung of a few small values, followed by ten large ones.
fn put_ten_large(edit names: Names) {
  names.put_all(
    List.filled_by(few + 10, key => (key, "x".repeat(if key < few { 40 } else { many })))
  )
}

// Each way to be rid of a rung has to free its copies of dead values. One would pass the limit.
fn check_copies_are_freed(limit: Int) {
  held = bytes_held(Settings { max_dead_percent: 15 }, (edit names) => {
    put_ten_large(edit names)
    remove_and_subtract(edit names, few, few + 9)
  })

  check_at_most("a ladder that was rebuilt for its dead", held, limit)

  merged = bytes_held(Settings { max_dead_percent: 100 }, (edit names) => {
    put_ten_large(edit names)
    remove_and_subtract(edit names, few, few + 9)
    put_keys(edit names, few)
  })

  check_at_most("a ladder whose rung was merged", merged, limit)

  compacted = bytes_held(Settings {}, (edit names) => {
    put_ten_large(edit names)
    remove_and_subtract(edit names, few, few + 9)
    names.compact()
  })

  check_at_most("a ladder that was compacted after subtracting", compacted, limit)
}

fn check_memory() {
  // The smallest thing that compact could forget is a list with a byte for each of the many keys.
  limit = many / 4 + bytes_held(Settings {}, (edit names) => put_keys(edit names, few))
  if bytes_held(Settings {}, shrink_to_few) <= limit { panic("there's no spare memory to free") }

  for max_dead_percent in [25, 100] {
    held = bytes_held(Settings { max_dead_percent }, (edit names) => {
      shrink_to_few(edit names)
      names.compact()
    })

    check_at_most("a compacted ladder", held, limit)
  }

  // Replacing every key at once leaves one rung with nothing dead, so compact has nothing to build.
  held = bytes_held(Settings {}, (edit names) => {
    shrink_to_few(edit names)
    names.put_all(List.filled_by(few, key => (key, "")))
    costs = names.report().costs
    names.compact()
    if names.report().costs != costs { panic("the ladder wasn't already compact") }
  })

  check_at_most("a ladder that was already one rung", held, limit)

  // Replacing every value rebuilds every rung, which has to free the large ones.
  replaced = bytes_held(Settings { buffer_size: 4, max_dead_percent: 0 }, (edit names) => {
    put_keys(edit names, few, value_size: many)
    put_keys(edit names, few)
  })

  check_at_most("a ladder whose large values were replaced", replaced, limit)
  check_copies_are_freed(limit)
}

fn main() {
  tasks.isolated(limits: tasks.Limits { memory: 1 << 30 }, check_memory)
}
