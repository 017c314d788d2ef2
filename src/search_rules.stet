// The terms that the claims about a replay are written in.
part of search

// The use is charged to the branch that was being explored, no discarded use feeds it, and it's
// called a repeat only as the uses before it allow.
spec fn adds_use(before: Search, after: Search, line: Int) -> Bool {
  after.uses.size == before.uses.size + 1
    and before.uses.is_prefix_of(after.uses)
    and after.branches.charges == before.branches.charges + [before.branches.current()]
    and after.uses[before.uses.size].line == line
    and every trigger in after.uses[before.uses.size].triggers {
      if trigger.producer is some(producer) { before.branches.is_live(producer) }
    }
    and after.repeats.works.size == before.repeats.works.size + 1
    and before.repeats.works.is_prefix_of(after.repeats.works)
    and before.repeats.is_verdict(
      after.uses[before.uses.size].repeat_of,
      after.repeats.works[before.uses.size],
      before.branches,
    )
}

spec fn keeps_uses(before: Search, after: Search) -> Bool {
  after.uses == before.uses
    and after.branches.charges == before.branches.charges
    and after.repeats.works == before.repeats.works
}

// The identifier stands for a new expression with no ancestry, and all the others are as they were.
spec fn declares(before: Expressions, after: Expressions, id: [u8]) -> Bool {
  after.all.size == before.all.size + 1
    and before.all.is_prefix_of(after.all)
    and after.all[before.all.size].origin is none
    and every name: List<u8> {
      if name == id {
        after.find(name) == before.all.size
      } else {
        after.find(name) == before.find(name)
      }
    }
}

spec fn keeps_names(before: Expressions, after: Expressions) -> Bool {
  after.all.size == before.all.size
    and every name: List<u8> { after.find(name) == before.find(name) }
}

// These two begin from the nearest solver that's at the line's level, but a [push] 0 ends none.
spec fn enters(before: Branches, after: Branches, level: Size) -> Bool {
  kept = if level == 0 { before.path[..] } else { before.path_to_solver(level) }
  after.path == kept + [before.all.size]
}

spec fn leaves(before: Branches, after: Branches, count: Int, level: Size) -> Bool {
  after.path.is_prefix_of(before.path)
    and after.path.size == before.path_to_solver(level).size - count
}

spec fn Search.knows(self, id: [u8]) -> Bool { @expressions.find(id) is not none }

spec fn Search.knows_all(self, ids: [[u8]]) -> Bool {
  every id in ids { @knows(id) }
}

spec fn Search.fits(self, record: Record) -> Bool {
  match record {
    :expression(_, _, _, ids) | :conflict(ids) | :mention(ids) => @knows_all(ids)
    :meaning(id, _) | :produced(id) | :guess(id, _) => @knows(id)
    :matched(found) => @knows_all(found.bindings)
      and @knows_all(found.triggers)
      and match found.source {
        :quantifier(id, some(pattern)) => @knows(id) and @knows(pattern)
        :quantifier(id, none) => @knows(id)
        :theory(_, _) => true
      }
    :begin_use(fingerprint, some(fact)) => @matches.has(fingerprint) and @knows(fact)
    :begin_use(fingerprint, none) => @matches.has(fingerprint)
    :end_use => not @unended.is_empty()
    :open_branch(level) => @branches.has_solver(level) or level == 0
    :retreat(count, level) => @branches.has_solver(level) and count <= level
    :irrelevant | :unknown => true
  }
}

// What `fits` looks at is kept up to date: the uses that are unended, the fingerprints and the
// levels.
spec fn remembers(before: Search, after: Search, record: Record) -> Bool {
  begun = if record is :begin_use(_, _) { 1 } else if record is :end_use { -1 } else { 0 }
  after.unended.size == before.unended.size + begun
    and (every fingerprint: List<u8> {
      after.matches.has(fingerprint)
        == (before.matches.has(fingerprint)
          or record is :matched(found) and found.fingerprint == fingerprint)
    })
    and (if record is :open_branch(level) { after.branches.level() == level + 1 })
    and after.branches.all.size >= before.branches.all.size
    and every id, branch in before.branches.all { after.branches.all[id].level == branch.level }
}
