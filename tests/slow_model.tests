// Compares a ladder's whole report with a slow model of when to rebuild, what to take in, and which
// setting pays. The model is written from README.md and NOTES.md, and shares no code with a ladder.
import ladder { Cost, Costs, Report, RungReport, Settings }
import random
import ./helpers { Counts, count_entries, query, random_settings }

// A full buffer counts as a rung while new settings are fitted, but it has no index to keep.
type ModelRung {
  size: Size,
  live: List<Int>,
  dead_index_sizes: List<Size> = [],
  has_index: Bool = true,
}

type Model {
  settings: Settings,
  rungs: List<ModelRung> = [],
  buffer: List<Int> = [],
  is_buffer_indexed: Bool = false,
  changes: Int = 0,
  costs: Costs = Costs {},
}

fn add_build(edit cost: Cost, size: Size) {
  if size == 0 { return }
  cost = Cost {
    builds: cost.builds + 1,
    entries: cost.entries + size,
    largest: max(cost.largest, size),
  }
}

fn Model.level(self, size: Size) -> Int { @level_from(@settings.buffer_size, size) }

fn Model.level_from(self, smallest: Int, size: Size) -> Int {
  var level = 0, next_start = i128(smallest) * @settings.growth
  while next_start <= size {
    level += 1
    next_start *= @settings.growth
  }

  level
}

fn Model.keys(self) -> List<Int> { @rungs.flat_map(rung => rung.live) + @buffer }

fn Model.forget(edit self, key: Int) {
  for edit rung in @rungs { rung.live.retain(other => other != key) }
  if @buffer.has(key) { @is_buffer_indexed = false }
  @buffer.retain(other => other != key)
}

fn Model.add(edit self, key: Int) {
  @forget(key)
  @buffer.push(key)
  @is_buffer_indexed = false
  @changes += 1
}

fn Model.has_overdue_rung(self) -> Bool {
  @rungs.any(rung => (rung.size - rung.live.size) * 100 > rung.size * @settings.max_dead_percent)
}

// Returns the size of the rung that it made, and whether any old rung went into that.
fn Model.settle(edit self) -> (Size, Bool) {
  if not @has_overdue_rung() and @buffer.size < @settings.buffer_size { return (0, false) }
  rungs_before = @rungs.size
  var keys = replace(edit @buffer, [])
  while @rungs.last() is some(last)
      and (@has_overdue_rung() or @level(keys.size) >= @level(last.size)) {
    keys.extend(last.live)
    _ = @rungs.pop()
  }

  is_merge = @rungs.size < rungs_before
  if keys.size > 0 { @rungs.push(ModelRung { size: keys.size, live: keys }) }
  (keys.size, is_merge)
}

// What one rung will be made of, with a dead limit of 0. The counts are of the old rungs in it.
type Group { keys: List<Int>, hit: Size = 0, others: Size = 0, has_buffer: Bool = false }

// Returns the groups that it had to build.
fn Model.settle_at_zero(edit self) -> List<Group> {
  var groups = @rungs.filter(rung => not rung.live.is_empty()).map(rung => {
    is_hit = rung.live.size < rung.size
    Group { keys: rung.live, hit: Int(is_hit), others: Int(not is_hit) }
  })

  if @buffer.size >= @settings.buffer_size {
    groups.push(Group { keys: replace(edit @buffer, []), has_buffer: true })
  }

  while @last_clash(groups) is some(at) {
    smaller = groups.remove(at)
    edit larger = groups[at - 1]
    larger.keys.extend(smaller.keys)
    larger.hit += smaller.hit
    larger.others += smaller.others
    larger.has_buffer = smaller.has_buffer
  }

  @rungs = groups.map(group => ModelRung { size: group.keys.size, live: group.keys })
  groups.filter(group => group.hit > 0 or group.others > 1 or group.has_buffer)
}

// The last group that isn't on a lower level than the one before it.
fn Model.last_clash(self, groups: [Group]) -> Size? {
  for at in reverse 1..groups.size {
    if @level(groups[at].keys.size) >= @level(groups[at - 1].keys.size) { return at }
  }

  none
}

fn Model.settle_and_charge_at_zero(edit self) {
  would_merge = @rungs.last() is some(last) and @level(last.size) <= @level(@buffer.size)
  for group in @settle_at_zero() {
    if group.hit > 0 {
      add_build(edit @costs.max_dead_percent, group.keys.size)
    } else if would_merge {
      add_build(edit @costs.growth, group.keys.size)
    } else {
      add_build(edit @costs.buffer_size, group.keys.size)
    }
  }
}

fn Model.settle_and_charge(edit self) {
  if @settings.max_dead_percent == 0 { return @settle_and_charge_at_zero() }
  is_for_dead = @has_overdue_rung()
  (size, is_merge) = @settle()
  if is_for_dead {
    add_build(edit @costs.max_dead_percent, size)
  } else if is_merge {
    add_build(edit @costs.growth, size)
  } else {
    add_build(edit @costs.buffer_size, size)
  }
}

fn Model.index_buffer(edit self) {
  if not @is_buffer_indexed { add_build(edit @costs.buffer_size, @buffer.size) }
  @is_buffer_indexed = true
}

fn Model.index_dead(edit self) {
  for number in 0..@rungs.size {
    var sizes = copy @rungs[number].dead_index_sizes
    live = @rungs[number].live.size
    var size = @rungs[number].size - live - sizes.sum()
    if live == 0 or size == 0 { continue }
    while sizes.last() is some(last) and @level_from(1, size) >= @level_from(1, last) {
      size += last
      _ = sizes.pop()
    }

    @rungs[number].dead_index_sizes = sizes + [size]
    add_build(edit @costs.dead_indexes, size)
  }
}

// What a ladder's rungs could become for new settings, and the sizes of the builds that takes.
type Way { rungs: List<ModelRung> = [], builds: List<Size> = [] }

// Every way to keep these rungs, or rebuild them alone or with their neighbors, that leaves each
// within the dead limit and on a higher level than the next.
fn Model.ways(self, rungs: [ModelRung]) -> List<Way> {
  last = rungs.last() else return [Way {}]
  var ways = List<Way>()
  if last.has_index
      and (last.size - last.live.size) * 100 <= last.size * @settings.max_dead_percent {
    for way in @ways(rungs[..rungs.size - 1]) {
      ways.push(Way { ..way, rungs: way.rungs + [last] })
    }
  }

  for first in 0..rungs.size {
    live = rungs[first..].flat_map(rung => rung.live)
    for way in @ways(rungs[..first]) {
      ways.push(
        if live.is_empty() {
          way
        } else {
          Way {
            rungs: way.rungs + [ModelRung { size: live.size, live }],
            builds: way.builds + [live.size],
          }
        }
      )
    }
  }

  ways.filter(way => {
    way.rungs is not [.., larger, smaller] or @level(larger.size) > @level(smaller.size)
  })
}

// Ways can tie, so of the best it takes the one that has left the rungs that were seen, if any has.
fn Model.best_way(self, rungs: [ModelRung], seen: [RungReport]) -> Way {
  @ways(rungs).min_by(way => (way.builds.sum(), -way.rungs.size, describe(way.rungs) != seen))
    else panic("they can always be built as one")
}

fn Model.change_settings(edit self, settings: Settings, seen: [RungReport]) {
  @settings = settings
  if @buffer.size >= settings.buffer_size {
    var live = replace(edit @buffer, [])
    while @rungs.last() is some(last) and @level(live.size) >= @level(last.size) {
      live.extend(last.live)
      _ = @rungs.pop()
    }

    @rungs.push(ModelRung { size: live.size, live, has_index: false })
  }

  standing = @best_way(@rungs, seen)
  sorted = @best_way(@rungs.sorted_by(rung => -rung.live.size), seen)
  best = if sorted.builds.sum() < standing.builds.sum() { sorted } else { standing }
  for size in best.builds { add_build(edit @costs.bulk, size) }
  @rungs = best.rungs.map(rung => ModelRung {
    ..rung,
    dead_index_sizes: @while_descending(rung.dead_index_sizes),
  })
}

fn Model.while_descending(self, dead_index_sizes: [Size]) -> List<Size> {
  var kept = List<Size>()
  for size in dead_index_sizes {
    if kept.last() is some(last) and @level_from(1, size) >= @level_from(1, last) { break }
    kept.push(size)
  }

  kept
}

fn describe(rungs: [ModelRung]) -> List<RungReport> {
  rungs.map(rung => RungReport { size: rung.size, dead: rung.size - rung.live.size })
}

fn Model.report(self) -> Report {
  Report {
    settings: @settings,
    keys: @keys().size,
    buffered: @buffer.size,
    rungs: describe(@rungs),
    changes: @changes,
    costs: @costs,
  }
}

type SomeKey = Int where 0 <= it < 150

type Step =
  | put(SomeKey)
  | remove(SomeKey)
  | put_all(List<SomeKey>)
  | compact
  | query
  | subtracting_query
  | change_settings(Settings)

fn Model.follow(edit self, step: Step, seen: [RungReport]) {
  match step {
    :put(key) => {
      @add(key)
      @settle_and_charge()
    }
    :remove(key) => if @keys().has(key) {
      @forget(key)
      @changes += 1
      @settle_and_charge()
    }
    :put_all(keys) => {
      for key in keys { @add(key) }
      if @settings.max_dead_percent == 0 {
        for group in @settle_at_zero() { add_build(edit @costs.bulk, group.keys.size) }
      } else {
        (size, _) = @settle()
        add_build(edit @costs.bulk, size)
      }
    }
    :compact => {
      keys = @keys()
      if @rungs is [only] and only.size == keys.size and @buffer.is_empty() { return }
      @rungs = if keys.is_empty() { [] } else { [ModelRung { size: keys.size, live: keys }] }
      @buffer = []
      add_build(edit @costs.bulk, keys.size)
    }
    :query => @index_buffer()
    :subtracting_query => {
      @index_buffer()
      @index_dead()
    }
    :change_settings(settings) => @change_settings(settings, seen)
  }
}

fn expect_same_reports(settings: Settings, steps: [Step]) {
  var ladder = Counts<Int>.new(count_entries<Int>, settings), model = Model { settings }
  for step in steps {
    match step {
      :put(key) => ladder.put(key, 0)
      :remove(key) => ladder.remove(key)
      :put_all(keys) => ladder.put_all(keys.map(key => (Int(key), 0)))
      :compact => ladder.compact()
      :query => query(edit ladder)
      :subtracting_query => _ = ladder.subtracting_query(0, (size, _) => size, max, max)
      :change_settings(new) => ladder.change_settings(new)
    }

    model.follow(step, ladder.report().rungs)
    expect ladder.report() == model.report()
  }
}

test "the report is the model's, whatever the settings" (settings: Settings, steps: List<Step>) {
  expect_same_reports(settings, steps)
}

fn random_step(edit rng: random.Rng, chance_of_put: F64) -> Step {
  match rng.below(200) {
    0 => :compact
    1..=5 => :put_all(List.filled_by(rng.below(30), _ => rng.below(150)))
    6..=50 => :query
    else => if rng.chance(chance_of_put) { :put(rng.below(150)) } else { :remove(rng.below(150)) }
  }
}

test "the report is the model's as a ladder grows, churns and shrinks" {
  settings = Settings {
    buffer_size: each(1, 3, 8),
    growth: each(2, 3, 10),
    max_dead_percent: each(0, 25, 50, 90, 100),
  }

  var rng = random.new(5), subtractions = random.new(8), steps = List<Step>()
  for chance_of_put in [0.95, 0.5, 0.05] {
    for _ in 0..500 {
      steps.push(random_step(edit rng, chance_of_put))
      if subtractions.chance(0.25) { steps.push(:subtracting_query) }
    }
  }

  expect_same_reports(settings, steps)
}

test "the report is the model's as the settings keep changing" {
  chance = each(0.02, 0.1, 0.5)
  var rng = random.new(each(0..4)), steps = List<Step>()
  for chance_of_put in [0.95, 0.5, 0.05] {
    for _ in 0..500 {
      steps.push(random_step(edit rng, chance_of_put))
      if rng.chance(0.25) { steps.push(:subtracting_query) }
      if rng.chance(chance) { steps.push(:change_settings(random_settings(edit rng))) }
    }
  }

  expect_same_reports(Settings {}, steps)
}

// A ladder whose settings keep changing seldom gets tall, or has many dead in several rungs.
test "the report is the model's when a tall ladder with many dead gets new settings" {
  var rng = random.new(each(0..300)), steps = List<Step>()
  count = 100 + rng.below(50)
  for key in 0..count { steps.push(:put(key)) }
  for _ in 0..rng.below(5) {
    first = rng.below(count)
    for key in first..first + rng.below(count - first + 1) {
      if rng.chance(0.9) { steps.push(:remove(key)) }
      if rng.chance(0.3) { steps.push(:subtracting_query) }
    }
  }

  steps.extend([:query, :change_settings(random_settings(edit rng)), :subtracting_query])
  expect_same_reports(Settings { buffer_size: 1 + rng.below(4), max_dead_percent: 100 }, steps)
}

// Each rung keeps its own share of its keys, so any of them, or a full buffer, may have the most.
test "the report is the model's when new settings find the rungs in any order of live entries" {
  var rng = random.new(each(0..500)), steps = List<Step>(), next = 0
  for size in [64, 32, 16, 8, 1 + rng.below(3)] {
    steps.push(:put_all(List.filled_by(size, n => next + n)))
    next += size
  }

  for (first, end) in [(0, 64), (64, 96), (96, 112), (112, 120)] {
    for key in first..first + rng.below(end - first + 1) { steps.push(:remove(key)) }
  }

  steps.extend([:subtracting_query, :change_settings(random_settings(edit rng))])
  for _ in 0..20 {
    steps.extend([:subtracting_query, random_step(edit rng, 0.5)])
  }

  expect_same_reports(Settings { buffer_size: 4, max_dead_percent: 100 }, steps)
}
