// An ordinary build-once index, for finding the nearest point. It knows nothing about ladders. All
// that a ladder needs of it is that it reports positions, and can be told to pass over some.

// These are meters on a city's map.
pub data Point { x: u16, y: u16 }

pub fn squared_distance(a: Point, b: Point) -> Int {
  dx = Int(a.x) - Int(b.x)
  dy = Int(a.y) - Int(b.y)
  dx * dx + dy * dy
}

pub data Hit { position: Int, squared_distance: Int }

type Node { point: Point, position: Int }

// The middle node of each range splits it, by x and by y in turn.
pub type KdTree { nodes: List<Node> }

pub fn KdTree.new(points: [Point]) -> KdTree {
  var nodes = List.filled_by(points.size, position => Node { point: points[position], position })
  arrange(edit nodes, by_x: true)
  KdTree { nodes }
}

fn arrange(edit nodes: [Node], by_x: Bool) {
  decreases nodes.size

  if nodes.size <= 1 { return }
  nodes.sort_by_int(node => coordinate(node.point, by_x))
  middle = nodes.size / 2
  arrange(edit nodes[..middle], not by_x)
  arrange(edit nodes[middle + 1..], not by_x)
}

// Finds the nearest point that's wanted, and whose squared distance is under `limit`.
pub fn KdTree.nearest(
  self,
  target: Point,
  is_wanted: fn(Int) -> Bool,
  limit: Int = Int.max_value(),
) -> Hit? {
  var search = Search { target, limit }
  search.descend(@nodes, true, is_wanted)
  search.best
}

type Search { target: Point, limit: Int, best: Hit? = none }

fn Search.descend(edit self, nodes: [Node], by_x: Bool, is_wanted: fn(Int) -> Bool) {
  decreases nodes.size

  if nodes.is_empty() { return }
  middle = nodes.size / 2
  node = nodes[middle]
  distance = squared_distance(node.point, @target)
  if distance < @limit and is_wanted(node.position) {
    @best = Hit { position: node.position, squared_distance: distance }
    @limit = distance
  }

  gap = coordinate(@target, by_x) - coordinate(node.point, by_x)
  (low, high) = (nodes[..middle], nodes[middle + 1..])
  @descend(if gap < 0 { low } else { high }, not by_x, is_wanted)
  if gap * gap < @limit {
    @descend(if gap < 0 { high } else { low }, not by_x, is_wanted)
  }
}

fn coordinate(point: Point, by_x: Bool) -> Int {
  if by_x { point.x } else { point.y }
}
