// What a ladder's rebuilding has cost. It's measured in entries passed to `build`, so the same
// changes give the same report on any machine.

import unicode
import ./schedule { Settings }

pub data Cost {
  builds: Int = 0,
  // The sizes of those builds, added up.
  entries: Int = 0,
  // The size of the largest of them.
  largest: Int = 0,
}

// The report's rows. Each build is charged to just one. The first three are named for the setting
// that called for the build, and the last two are for builds that the caller chose.
pub data Costs {
  // Indexing the buffer by itself, because it was full or for a query.
  buffer_size: Cost = Cost {},
  // Merging a full buffer with one or more rungs.
  growth: Cost = Cost {},
  // Rebuilding a rung that had too many dead entries, and whatever was merged with it.
  max_dead_percent: Cost = Cost {},
  // Whatever `put_all`, `compact` and `change_settings` built.
  bulk: Cost = Cost {},
  // Indexing a rung's dead entries, which only a subtracting query does.
  dead_indexes: Cost = Cost {},
}

// Picks the row of `Costs` that has the same name.
pub type Cause = buffer_size | growth | max_dead_percent | bulk | dead_indexes

// Which setting pays for a rung that a put or a removal builds.
pub table cause_of(is_for_dead: Bool, is_merge: Bool) -> Cause {
  true  | _     => :max_dead_percent
  false | true  => :growth
  false | false => :buffer_size
}

pub fn Costs.total(self) -> Cost {
  claim result.builds == @builds_in_all()
  claim result.entries == @entries_in_all()
  claim result.largest == max(
    max(@buffer_size.largest, @growth.largest),
    max(max(@max_dead_percent.largest, @bulk.largest), max(@dead_indexes.largest, 0)),
  )

  parts = [@buffer_size, @growth, @max_dead_percent, @bulk, @dead_indexes]
  var total = Cost {}
  for part in parts {
    total.builds += part.builds
    total.entries += part.entries
    total.largest = max(total.largest, part.largest)
  }

  total
}

pub spec fn Costs.builds_in_all(self) -> Int {
  @buffer_size.builds
    + @growth.builds
    + @max_dead_percent.builds
    + @bulk.builds
    + @dead_indexes.builds
}

pub spec fn Costs.entries_in_all(self) -> Int {
  @buffer_size.entries
    + @growth.entries
    + @max_dead_percent.entries
    + @bulk.entries
    + @dead_indexes.entries
}

// Counts a build. An index is never built from nothing, so a size of 0 means that there was none.
pub fn charge(edit costs: Costs, cause: Cause, size: Size) {
  claim if size == 0 { costs == old costs } else { is_charged(old costs, costs, cause, size) }

  if size == 0 { return }
  edit cost = match cause {
    :buffer_size => costs.buffer_size
    :growth => costs.growth
    :max_dead_percent => costs.max_dead_percent
    :bulk => costs.bulk
    :dead_indexes => costs.dead_indexes
  }

  cost.builds += 1
  cost.entries += size
  cost.largest = max(cost.largest, size)
}

// Whether one build of this size has been added to the cause's cost, and the rest are as they were.
pub spec fn is_charged(before: Costs, after: Costs, cause: Cause, size: Int) -> Bool {
  has_grown(before.buffer_size, after.buffer_size, cause is :buffer_size, size)
    and has_grown(before.growth, after.growth, cause is :growth, size)
    and has_grown(before.max_dead_percent, after.max_dead_percent, cause is :max_dead_percent, size)
    and has_grown(before.bulk, after.bulk, cause is :bulk, size)
    and has_grown(before.dead_indexes, after.dead_indexes, cause is :dead_indexes, size)
}

// The same, for a build of any size.
pub spec fn is_charged_once(before: Costs, after: Costs, cause: Cause) -> Bool {
  is_charged(before, after, cause, after.entries_in_all() - before.entries_in_all())
}

// Whether every other cause's cost is as it was.
pub spec fn spares_others(before: Costs, after: Costs, cause: Cause) -> Bool {
  (cause is :buffer_size or after.buffer_size == before.buffer_size)
    and (cause is :growth or after.growth == before.growth)
    and (cause is :max_dead_percent or after.max_dead_percent == before.max_dead_percent)
    and (cause is :bulk or after.bulk == before.bulk)
    and (cause is :dead_indexes or after.dead_indexes == before.dead_indexes)
}

spec fn has_grown(before: Cost, after: Cost, pays: Bool, size: Int) -> Bool {
  if not pays { return after == before }
  after.builds == before.builds + 1
    and after.entries == before.entries + size
    and after.largest == max(before.largest, size)
}

// A rung's size includes its dead entries.
pub data RungReport { size: Size, dead: Size }

pub data Report {
  settings: Settings,
  keys: Size,
  buffered: Size,
  // The largest is first.
  rungs: List<RungReport>,
  // The puts so far, and the removals that found their key.
  changes: Int,
  costs: Costs,
}

Report is Shown {
  fn text(self) -> Text {
    var rows: List<List<Text>> = [
      ["cause", "builds", "entries", "largest", "per change"],
      @row("buffer_size {@settings.buffer_size}", @costs.buffer_size),
      @row("growth {@settings.growth}", @costs.growth),
      @row("max_dead_percent {@settings.max_dead_percent}", @costs.max_dead_percent),
      @row("put_all and compact", @costs.bulk),
    ]

    if @costs.dead_indexes.builds > 0 {
      rows.push(@row("indexes of the dead", @costs.dead_indexes))
    }

    rows.push(@row("total", @costs.total()))

    rungs = if @rungs.is_empty() { "none" } else { @rungs.map(describe).join(" + ") }
    lines: List<Text> = [
      "{@keys.with_noun("key")} after {@changes.with_noun("change")}",
      "rungs: {rungs}",
      "buffer: {@buffered.with_commas()}",
      unicode.format_table(rows, [:left, :right, :right, :right, :right]).trim_end(),
    ]

    lines.join("\n")
  }
}

fn Report.row(self, cause: Str, cost: Cost) -> List<Text> {
  [
    cause,
    cost.builds.with_commas(),
    cost.entries.with_commas(),
    cost.largest.with_commas(),
    if @changes == 0 { "-" } else { (F64(cost.entries) / F64(@changes)).to_fixed(2) },
  ]
}

fn describe(rung: RungReport) -> Text {
  size = rung.size.with_commas()
  if rung.dead == 0 { size } else { "{size} ({rung.dead.with_commas()} dead)" }
}
