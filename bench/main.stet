// Times a ladder of many entries, a million unless an argument says otherwise, and checks its
// answers at that size.
import ladder { Entry, Ladder }
import random
import ../demo/fleet
import ../demo/kd_tree { Point, squared_distance }

const query_count = 100_000

fn timed(label: Str, count: Size, work: fn()) {
  start = Clock.monotonic()
  work()
  nanoseconds = (Clock.monotonic() - start).micros() * 1000 / count
  Console.print("  {label.pad_end(18)}{nanoseconds.with_commas().pad_start(10)} ns each")
}

// A prime larger than any count, so that multiplying by it visits every key in a scattered order.
fn scattered(n: Int, count: Size) -> Int { Int(i128(n) * 4_294_967_311 % i128(count)) }

fn no_index(entries: [Entry<Int, Int>]) -> Size { entries.size }

// With an index that costs nothing to build, what's left is the ladder's own work.
fn time_overhead(count: Size) {
  Console.print("With an empty index:")
  var map = Map<Int, Int>(), numbers = Ladder<Int, Int, Size>.new(no_index), found = 0
  timed("Map.put, to compare", count, () => for key in 0..count { map.put(key, key) })
  timed("put", count, () => for key in 0..count { numbers.put(key, key) })
  timed("replace", count, () => for n in 0..count { numbers.put(scattered(n, count), -1) })
  timed("get", count, () => for key in 0..count { found += Int(numbers.get(key) == -1) })
  timed("remove", count, () => for n in 0..count { numbers.remove(scattered(n, count)) })
  if found != map.size or numbers.size() != 0 { panic("the ladder lost track of a key") }
}

fn anywhere(edit rng: random.Rng) -> Point {
  Point { x: u16(rng.below(65_536)), y: u16(rng.below(65_536)) }
}

fn time_kd_tree(count: Size) {
  Console.print("With a k-d tree:")
  var scooters = fleet.new(), rng = random.new(1)
  first = List.filled_by(count, _ => anywhere(edit rng))
  moved = List.filled_by(count, _ => anywhere(edit rng))
  riders = List.filled_by(query_count, _ => anywhere(edit rng))
  timed("put", count, () => for key, point in first { scooters.put(key, point) })
  timed("replace", count, () => for n, point in moved { scooters.put(scattered(n, count), point) })
  report = scooters.report()

  var queried = List<Int?>(), visited = List<Int?>(), compacted = List<Int?>()
  timed("query", query_count, () => {
    queried = riders.map(rider => fleet.nearest(edit scooters, rider)?.squared_distance)
  })

  timed("visit", query_count, () => {
    visited = riders.map(rider => fleet.nearest_by_visit(scooters, rider)?.squared_distance)
  })

  timed("compact", count, () => scooters.compact())
  timed("query, compacted", query_count, () => {
    compacted = riders.map(rider => fleet.nearest(edit scooters, rider)?.squared_distance)
  })

  var scanned = List<Int?>()
  timed("scan, to compare", 50, () => {
    scanned = riders[..50].map(rider => {
      moved
        .min_by(point => squared_distance(point, rider))
        .map(point => squared_distance(point, rider))
    })
  })

  if queried != visited or queried != compacted or not queried.starts_with(scanned) {
    panic("the searches disagree")
  }

  Console.print("\n{report}")
}

fn main() -> u8 {
  count = match Env.args() {
    [] => some(1_000_000)
    [arg] => arg.to_int()
    else => none
  }

  if count is some(n) and 1 <= n < 1 << 32 {
    time_overhead(n)
    time_kd_tree(n)
    return 0
  }

  Log.line("usage: bench [ENTRIES]")
  2
}
