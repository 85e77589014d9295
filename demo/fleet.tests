import random

// The map is small, so that many scooters are in the same spot or equally far away.
test "both searches agree with looking at every scooter" {
  settings = Settings { buffer_size: each(1, 8), max_dead_percent: each(0, 25, 100) }
  var scooters = new(settings), parked = Map<Int, Point>(), rng = random.new(3)
  for step in 0..600 {
    scooter = rng.below(100)
    if rng.chance(if step < 300 { 0.8 } else { 0.02 }) {
      point = Point { x: u16(rng.below(16)), y: u16(rng.below(16)) }
      scooters.put(scooter, point)
      parked[scooter] = point
    } else {
      scooters.remove(scooter)
      parked.swap_remove(scooter)
    }

    rider = Point { x: u16(rng.below(20)), y: u16(rng.below(20)) }
    least = parked.map((_, point) => squared_distance(point, rider)).min()
    for found in [nearest(edit scooters, rider), nearest_by_visit(scooters, rider)] {
      expect found?.squared_distance == least
      if found is some(hit) { expect squared_distance(parked[hit.scooter], rider) == least }
    }
  }
}
