// Why the links that are called runaway are on runaway chains.
part of short_chains

spec fn is_round(links: Links, round: Round, period: Period) -> Bool {
  match period {
    1 => round.newest < links.all.size
      and round.middle == round.newest
      and round.oldest == round.newest
    2 => links.leads_to(round.middle, round.newest) and round.oldest == round.middle
    else =>
      links.leads_to(round.middle, round.newest) and links.leads_to(round.oldest, round.middle)
  }
}

spec fn can_precede(links: Links, link: LinkId, round: Round) -> Bool {
  links.leads_to(link, round.oldest)
    and round.newest < links.all.size
    and links.outgrows(round.newest, link)
}

// A chain that ends with the first round can go on for one link, to end with the second.
spec fn is_step(links: Links, first: Round, second: Round, period: Period) -> Bool {
  can_precede(links, first.oldest, second) and first == second.back(first.oldest, period)
}

// A chain's links, oldest first.
spec data Path { ids: List<LinkId> }

spec fn last_round(ids: [LinkId], period: Period) -> Round {
  if ids.size < period { return Round { newest: 0, middle: 0, oldest: 0 } }

  Round {
    newest: ids[ids.size - 1],
    middle: ids[ids.size - min(period, 2)],
    oldest: ids[ids.size - period],
  }
}

// The chain has at least one round, and repeats and grows.
spec fn is_steady(links: Links, ids: [LinkId], period: Period) -> Bool {
  ids.size >= period
    and (every id in ids { id < links.all.size })
    and (every i in 1..ids.size { links.leads_to(ids[i - 1], ids[i]) })
    and every i in period..ids.size { links.outgrows(ids[i], ids[i - period]) }
}

spec fn ends(links: Links, ids: [LinkId], round: Round, period: Period) -> Bool {
  opaque

  is_steady(links, ids, period) and last_round(ids, period) == round
}

// Some chain of this length ends with the round.
spec fn reaches(links: Links, round: Round, length: Int, period: Period) -> Bool {
  opaque

  any path: Path {
    ends(links, path.ids, round, period) and path.ids.size == length
  }
}

spec fn are_runaway(links: Links, ids: [LinkId], search: Search, rounds: Rounds) -> Bool {
  opaque

  every id in ids {
    id < links.all.size and is_on_runaway_chain(links.all[id].use, search, rounds)
  }
}

// Any chain that ends with the round is part of a runaway one, if `ahead` more links are enough.
spec fn goes_on(
  links: Links,
  round: Round,
  ahead: Int,
  period: Period,
  search: Search,
  rounds: Rounds,
) -> Bool {
  opaque

  every path: Path {
    if ends(links, path.ids, round, period) and path.ids.size + ahead >= rounds * period {
      are_runaway(links, path.ids, search, rounds)
    }
  }
}

spec fn joins_runaways(links: Links, link: LinkId, search: Search, rounds: Rounds) -> Bool {
  link < links.all.size
    and is_on_runaway_chain(links.all[link].use, search, rounds)
    and links.all[link].producer is some(producer)
    and is_on_runaway_chain(producer, search, rounds)
}

pub spec fn ShortChains.is_sound(self, links: Links) -> Bool {
  every tail in @tails {
    tail.length > @period
      and is_round(links, tail.round, @period)
      and reaches(links, tail.round, tail.length, @period)
  }
}

proof fn chain_is_extended(
  links: Links,
  ids: [LinkId],
  first: Round,
  second: Round,
  period: Period,
) {
  require ends(links, ids, first, period)
  require is_round(links, second, period), is_step(links, first, second, period)
  claim ends(links, ids + [second.newest], second, period)
}

proof fn chain_is_witness(links: Links, path: Path, round: Round, period: Period) {
  require ends(links, path.ids, round, period)
  claim reaches(links, round, path.ids.size, period)
}

proof fn round_is_reached(links: Links, round: Round, period: Period) {
  require is_round(links, round, period)
  claim reaches(links, round, period, period)

  match period {
    1 => chain_is_witness(links, Path { ids: [round.newest] }, round, period)
    2 => chain_is_witness(links, Path { ids: [round.middle, round.newest] }, round, period)
    else => chain_is_witness(
      links,
      Path { ids: [round.oldest, round.middle, round.newest] },
      round,
      period,
    )
  }
}

proof fn step_is_reached(links: Links, first: Round, second: Round, length: Int, period: Period) {
  require reaches(links, first, length, period)
  require is_round(links, second, period), is_step(links, first, second, period)
  claim reaches(links, second, length + 1, period)

  prove every path: Path {
    if ends(links, path.ids, first, period) { reaches(links, second, path.ids.size + 1, period) }
  } by {
    chain_is_extended(links, path.ids, first, second, period)
    chain_is_witness(links, Path { ids: path.ids + [second.newest] }, second, period)
  }
}

proof fn long_chain_is_runaway(
  links: Links,
  ids: [LinkId],
  period: Period,
  search: Search,
  rounds: Rounds,
) {
  require links.are_true_to(search), is_steady(links, ids, period), ids.size >= rounds * period
  claim are_runaway(links, ids, search, rounds)

  some(first) = links.all.first() else return
  chain = Chain { links: ids.map(id => links.all.get(id) else first), period }
  prove every i, id in ids { chain.links[i] == links.all[id] }
  prove chain.is_runaway(search, rounds)
  prove every i, id in ids { is_on_runaway_chain(links.all[id].use, search, rounds) } by {
    prove chain.links[i].use == links.all[id].use
  }
}

proof fn round_goes_on(links: Links, round: Round, period: Period, search: Search, rounds: Rounds) {
  require links.are_true_to(search)
  claim goes_on(links, round, 0, period, search, rounds)

  prove every path: Path {
    if ends(links, path.ids, round, period) and path.ids.size >= rounds * period {
      are_runaway(links, path.ids, search, rounds)
    }
  } by {
    long_chain_is_runaway(links, path.ids, period, search, rounds)
  }
}

proof fn step_goes_on(
  links: Links,
  first: Round,
  second: Round,
  ahead: Int,
  period: Period,
  search: Search,
  rounds: Rounds,
) {
  require goes_on(links, second, ahead, period, search, rounds)
  require is_round(links, second, period), is_step(links, first, second, period)
  claim goes_on(links, first, ahead + 1, period, search, rounds)

  prove every path: Path {
    if ends(links, path.ids, first, period) and path.ids.size + ahead + 1 >= rounds * period {
      are_runaway(links, path.ids, search, rounds)
    }
  } by {
    chain_is_extended(links, path.ids, first, second, period)
    longer = Path { ids: path.ids + [second.newest] }
    prove are_runaway(links, longer.ids, search, rounds)
  }
}

proof fn round_is_runaway(
  links: Links,
  tail: Tail,
  ahead: Int,
  period: Period,
  search: Search,
  rounds: Rounds,
) {
  require tail.length > period, tail.length + ahead >= rounds * period
  require reaches(links, tail.round, tail.length, period)
  require goes_on(links, tail.round, ahead, period, search, rounds)

  spec is_joined = joins_runaways(links, tail.round.newest, search, rounds)
    and joins_runaways(links, tail.round.middle, search, rounds)
    and joins_runaways(links, tail.round.oldest, search, rounds)
  claim is_joined

  prove every path: Path {
    if ends(links, path.ids, tail.round, period) and path.ids.size == tail.length { is_joined }
  } by {
    prove are_runaway(links, path.ids, search, rounds)
  }
}
