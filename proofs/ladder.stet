// The lemmas behind the claims in ladder.stet.
part of ladder

// `put` says who pays by the key's old entry, and `settle` says it by the layout that it's given,
// once that entry has died. This shows that they mean the same.
proof fn a_put_kills_just_the_old_entry<K: Key + Copy + Owned, V: Owned, Index: Owned>(
  before: Ladder<K, V, Index>,
  key: K,
  after: Layout<K, V, Index>,
) {
  spec was_at = before.layout.store.positions.get(key)

  require differ_only_in_dead(after.rungs, before.layout.rungs)
  require every number, rung in before.layout.rungs {
    after.rungs[number].dead == rung.dead + Int(was_at is some(at) and rung.start <= at < rung.end)
  }

  require after.buffer().size
    == before.layout.buffer().size
      + 1
      - Int(was_at is some(at) and at >= before.layout.buffer_start())

  spec settings = before.settings
  claim any_too_dead(after.rungs, settings) == death_passes_limit(before, key)
  claim if settings.max_dead_percent == 0 and death_passes_limit(before, key) {
    has_one_death_at_most(after.rungs)
      and any_partly_dead(after.rungs) == shares_its_rung(before, key)
      and buffer_payer(after.rungs, after.buffer().size, settings)
        == buffer_payer(before.layout.rungs, before.layout.buffer().size + 1, settings)
  } by {
    prove every rung in before.layout.rungs { rung.dead == 0 }
    prove has_one_death_at_most(after.rungs)
    prove any_partly_dead(after.rungs) == shares_its_rung(before, key)
  }
}

proof fn levels_bound_height<K: Owned, V: Owned, Index: Owned>(
  rungs: [Rung<K, V, Index>],
  settings: Settings,
) {
  require levels_descend(rungs, settings)
  claim rungs.size <= 1 or settings.level_start(rungs.size - 1) <= rungs[0].size()

  if rungs.size > 1 {
    // Each rung is at least one level below the last, and no level is below 0.
    prove every i in 0..rungs.size {
      settings.level(rungs[i].size()) + i <= settings.level(rungs[0].size())
    }

    prove settings.level(rungs[rungs.size - 1].size()) >= 0
    power_grows_with_exponent(settings.growth, rungs.size - 1, settings.level(rungs[0].size()))
  }
}
