// Finds the nearest scooter while the fleet changes, and then compares the cost of three settings.
import ladder { Settings }
import random
import ./fleet { Fleet }
import ./kd_tree { Point }

const rider = Point { x: 5000, y: 5000 }

fn anywhere(edit rng: random.Rng) -> Point {
  Point { x: u16(rng.below(10_000)), y: u16(rng.below(10_000)) }
}

// Parks 5,000 scooters one by one. Then they're moved, withdrawn and brought back.
fn busy_day(settings: Settings) -> Fleet {
  var scooters = fleet.new(settings), rng = random.new(7)
  for scooter in 0..5000 { scooters.put(scooter, anywhere(edit rng)) }
  for _ in 0..15_000 {
    scooter = rng.below(5000)
    if rng.chance(0.8) {
      scooters.put(scooter, anywhere(edit rng))
    } else {
      scooters.remove(scooter)
    }
  }

  scooters
}

fn print_nearest(edit scooters: Fleet) -> Int {
  found = fleet.nearest(edit scooters, rider) else panic("the fleet isn't empty")
  Console.print("The nearest scooter is #{found.scooter}, {found.squared_distance.isqrt()} m away.")
  found.scooter
}

fn main() {
  var scooters = busy_day(Settings {})
  first = print_nearest(edit scooters)

  Console.print("Someone else rides off on it.")
  scooters.remove(first)
  _ = print_nearest(edit scooters)

  Console.print("They change their mind, and park it beside you.")
  scooters.put(first, Point { x: 5003, y: 5004 })
  _ = print_nearest(edit scooters)

  Console.print("\nThe day with the default settings:\n{scooters.report()}")
  for_queries = busy_day(Settings { growth: 8, max_dead_percent: 5 })
  Console.print("\nWith fewer rungs and fewer dead, for faster queries:\n{for_queries.report()}")
  for_changes = busy_day(Settings { buffer_size: 256, max_dead_percent: 60 })
  Console.print("\nWith less rebuilding, for faster changes:\n{for_changes.report()}")
}
