// Why every use that an episode counts is on a runaway chain, and why its side effects are right.
part of episodes

spec fn Episode.is_uncounted(self) -> Bool {
  @uses.is_empty() and @left_out == 0 and @side_effects == 0
}

// `members` lists each episode's uses, and `owners` says the same from each use's side.
spec fn are_owned(members: [[Int]], owners: [Size?]) -> Bool {
  (every at, uses in members {
    every use in uses { 0 <= use < owners.size and owners[use] == at }
  })
    and every use, owner in owners {
      if owner is some(at) { at < members.size and members[at].has(use) }
    }
}

spec fn are_latest(latest: [Size?], members: [[Int]], search: Search) -> Bool {
  every use, found in latest {
    (if found is some(at) { at < members.size and stems_from(use, members[at], search) })
      and every at, uses in members {
        if stems_from(use, uses, search) { found is some(last) and at <= last }
      }
  }
}

proof fn short_chains_are_owned(
  episodes: [Episode],
  owners: [Size?],
  feeds: [Feed],
  search: Search,
  rounds: Rounds,
) {
  require every period in 1..=3 { short_chains.are_listed(feeds, period, search, rounds) }
  require are_owned(episodes.map(episode => episode.uses), owners), owners.size == search.uses.size
  require every use, owner in owners { (owner is not none) == findings.is_listed(use, feeds) }
  claim count_short_chains(episodes, search, rounds)

  prove every use, owner in owners {
    if owner is not none {
      any episode in episodes { episode.uses.has(use) }
    }
  } by {
    if owner is some(at) { prove episodes[at].uses.has(use) }
  }
}
