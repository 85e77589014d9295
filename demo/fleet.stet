// Makes the k-d tree editable: a fleet of scooters, by number, that are parked and ridden away.
import ladder { Entry, Ladder, Settings, View }
import ./kd_tree { KdTree, Point, squared_distance }

pub type Fleet = Ladder<Int, Point, KdTree>
pub data Nearest { scooter: Int, squared_distance: Int }

pub fn new(settings: Settings = Settings {}) -> Fleet { Fleet.new(build, settings) }

pub fn nearest(edit fleet: Fleet, rider: Point) -> Nearest? {
  fleet.query(none, (tree, view) => ask(tree, view, rider), closer)
}

// These are the three functions that a ladder needs: one to build an index, one to query it, and
// one to combine two answers.
fn build(entries: [Entry<Int, Point>]) -> KdTree { KdTree.new(entries.map(entry => entry.value)) }

fn ask(
  tree: KdTree,
  view: View<Int, Point>,
  rider: Point,
  limit: Int = Int.max_value(),
) -> Nearest? {
  // The check goes inside the search. If it came after, a dead scooter could hide a live one.
  hit = try tree.nearest(rider, position => view.is_live(position), limit)
  entry = view.get(hit.position) else panic("the tree only finds wanted points")
  Nearest { scooter: entry.key, squared_distance: hit.squared_distance }
}

fn closer(a: Nearest?, b: Nearest?) -> Nearest? {
  if distance_of(b) < distance_of(a) { b } else { a }
}

fn distance_of(found: Nearest?) -> Int { found?.squared_distance else Int.max_value() }

// This finds the same distance as `nearest`, with a fleet that it can only read. It's also faster,
// since each rung is only searched for something nearer than the best so far.
pub fn nearest_by_visit(fleet: Fleet, rider: Point) -> Nearest? {
  var found: Nearest? = none
  fleet.visit(
    edit found,
    (edit best, tree, view) => best = ask(tree, view, rider, distance_of(best)) else best,
    (edit best, entry) => {
      distance = squared_distance(entry.value, rider)
      best = closer(best, Nearest { scooter: entry.key, squared_distance: distance })
    },
  )

  found
}
