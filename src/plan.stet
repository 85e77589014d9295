// Works out a cheap way to have one rung on each level again, once the settings have changed.
//
//     parts    [ 40       | 24    | 12  ]    with levels that begin at 32 and 256
//     groups   [ 64               | 12  ]
//
// Merging each clash as it's found can build more than it has to, since a merge may rise into
// the rung before it or shrink into the one after. There are few rungs, so this weighs every way to
// merge neighbors, both as they stand and in order of their live entries.

import ./schedule { Settings }

// A rung, or a full buffer with the rungs that it takes in.
pub data Part { size: Size, live: Size, can_stay: Bool, is_buffer: Bool = false }

// The parts in first..end become one rung of this size, or none if that's 0. Either it's a single
// part that's kept as it is, or it's built from their live entries.
pub data Group { first: Size, end: Size, size: Size, is_kept: Bool }

// Groups for the parts before `end`.
type Plan { groups: List<Group> = [], end: Size = 0 }

// Returns the parts' numbers in order of their live entries, most first, with ties as they stand.
// It's none unless that order builds fewer entries than the one that they're in.
pub fn cheaper_order(parts: [Part], settings: Settings) -> List<Size>? {
  order =
    List<Size>.filled_by(parts.size, number => number).sorted_by(number => -parts[number].live)
  if order.is_sorted() { return none }
  standing = cheapest_groups(parts, settings)
  sorted = cheapest_groups(order.map(number => parts[number]), settings)
  if entries_built(sorted) < entries_built(standing) { order } else { none }
}

// Returns the groups, in order, that build the fewest entries and then leave the most rungs.
pub fn cheapest_groups(parts: [Part], settings: Settings) -> List<Group> {
  claim is_sound(result, parts.size, parts, settings)

  var plans: List<Plan> = [Plan {}]
  for last, part in parts {
    invariant every plan in plans { is_sound(plan.groups, plan.end, parts, settings) }

    end = last + 1
    if part.can_stay {
      extend(edit plans, Group { first: last, end, size: part.size, is_kept: true }, settings)
    }

    for first in 0..end {
      invariant every plan in plans { is_sound(plan.groups, plan.end, parts, settings) }

      size = parts[first..end].sum(each => each.live)
      if size == 0 and first < last { continue }  // Parts with nothing live can go one at a time.
      extend(edit plans, Group { first, end, size, is_kept: false }, settings)
    }
  }

  plans.retain(plan => plan.end == parts.size)
  best = plans.min_by(cost) else panic("building them all as one always fits")
  best.groups
}

// Adds the plans that end with this group and are worth going on with.
fn extend(edit plans: List<Plan>, group: Group, settings: Settings) {
  var before = plans.filter(plan => {
    plan.end == group.first and plan.groups.all(earlier => is_above(earlier, group, settings))
  })

  // What can follow a plan depends only on its last rung. If this is that, the cheapest will do.
  if group.size > 0 and before.min_by(cost) is some(cheapest) { before = [copy cheapest] }
  plans.append(before.map(plan => Plan { groups: plan.groups + [group], end: group.end }))
}

pub fn is_above(earlier: Group, later: Group, settings: Settings) -> Bool {
  earlier.size == 0 or later.size == 0 or settings.level(earlier.size) > settings.level(later.size)
}

fn cost(plan: Plan) -> (Int, Int) {
  (entries_built(plan.groups), -plan.groups.count(group => group.size > 0))
}

fn entries_built(groups: [Group]) -> Int {
  groups.sum(group => if group.is_kept { 0 } else { group.size })
}

// Whether groups cover the parts before `end`, in order, and leave each rung above the later ones.
pub spec fn is_sound(groups: [Group], end: Int, parts: [Part], settings: Settings) -> Bool {
  end == end_of(groups, groups.size) and every j, group in groups {
    group.first == end_of(groups, j)
      and is_made_of(group, parts)
      and every i in 0..j { is_above(groups[i], group, settings) }
  }
}

pub spec fn is_made_of(group: Group, parts: [Part]) -> Bool {
  group.first < group.end <= parts.size
    and if group.is_kept {
      part = parts[group.first]
      group.end == group.first + 1 and part.can_stay and group.size == part.size
    } else {
      group.size == parts[group.first..group.end].sum(part => part.live)
    }
}

// Where the first `count` groups end.
pub spec fn end_of(groups: [Group], count: Int) -> Int {
  if 0 < count <= groups.size { groups[count - 1].end } else { 0 }
}
