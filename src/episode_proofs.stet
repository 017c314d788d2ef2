// Why every use that an episode counts is on a runaway chain, and why its side effects are right.
part of episodes

spec fn are_on_chains(is_runaway: [Bool], search: Search, rounds: Rounds) -> Bool {
  every use, is_set in is_runaway {
    if is_set { is_on_runaway_chain(use, search, rounds) }
  }
}

spec fn has_short_chains(
  is_runaway: [Bool],
  max_period: Int,
  search: Search,
  rounds: Rounds,
) -> Bool {
  every chain: Chain {
    if chain.is_runaway(search, rounds) and chain.is_short() and chain.period <= max_period {
      every link in chain.links { link.use < is_runaway.size and is_runaway[link.use] }
    }
  }
}

spec fn Episode.is_uncounted(self) -> Bool {
  @uses.is_empty() and @left_out == 0 and @side_effects == 0
}

// `members` lists each episode's uses, and `owners` says the same from each use's side.
spec fn are_owned(members: [[Int]], owners: [Size?]) -> Bool {
  (every at, uses in members {
    every use in uses { 0 <= use < owners.size and owners[use] == at }
  })
    and every use, owner in owners {
      if owner is some(at) { at < members.size and members[at].has(use) }
    }
}

spec fn are_latest(latest: [Size?], members: [[Int]], search: Search) -> Bool {
  every use, found in latest {
    (if found is some(at) { at < members.size and stems_from(use, members[at], search) })
      and every at, uses in members {
        if stems_from(use, uses, search) { found is some(last) and at <= last }
      }
  }
}

proof fn short_chains_are_owned(
  episodes: [Episode],
  owners: [Size?],
  is_runaway: [Bool],
  search: Search,
  rounds: Rounds,
) {
  require has_short_chains(is_runaway, 3, search, rounds)
  require are_owned(episodes.map(episode => episode.uses), owners), owners.size == is_runaway.size
  require every use, owner in owners { (owner is not none) == is_runaway[use] }
  claim count_short_chains(episodes, search, rounds)

  prove every use, is_set in is_runaway {
    if is_set {
      any episode in episodes { episode.uses.has(use) }
    }
  } by {
    if owners[use] is some(at) { prove episodes[at].uses.has(use) }
  }
}
