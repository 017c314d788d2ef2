// Why the links that are called runaway are on runaway chains.
part of short_loops

// The second link's trigger was produced by the first link's use.
spec fn Links.leads_to(self, first: LinkId, second: LinkId) -> Bool {
  first < @all.size and second < @all.size and @all[second].producer == @all[first].use
}

spec fn Links.is_round(self, round: Round, period: Period) -> Bool {
  match period {
    1 => round.newest < @all.size and round.middle == round.newest and round.oldest == round.newest
    2 => @leads_to(round.middle, round.newest) and round.oldest == round.middle
    else => @leads_to(round.middle, round.newest) and @leads_to(round.oldest, round.middle)
  }
}

spec fn Links.can_precede(self, link: LinkId, round: Round) -> Bool {
  @leads_to(link, round.oldest) and round.newest < @all.size and @outgrows(round.newest, link)
}

// A chain that ends with the first round can go on for one link, to end with the second.
spec fn Links.is_step(self, first: Round, second: Round, period: Period) -> Bool {
  @can_precede(first.oldest, second) and first == second.back(first.oldest, period)
}

// A chain's links, oldest first.
spec data Path { ids: List<LinkId> }

spec fn last_round(ids: [LinkId], period: Period) -> Round {
  if ids.size < period { return Round { newest: 0, middle: 0, oldest: 0 } }

  Round {
    newest: ids[ids.size - 1],
    middle: ids[ids.size - min(period, 2)],
    oldest: ids[ids.size - period],
  }
}

// The chain has at least one round, and repeats and grows.
spec fn Links.is_steady(self, ids: [LinkId], period: Period) -> Bool {
  ids.size >= period
    and (every id in ids { id < @all.size })
    and (every i in 1..ids.size { @leads_to(ids[i - 1], ids[i]) })
    and every i in period..ids.size { @outgrows(ids[i], ids[i - period]) }
}

spec fn Links.ends(self, ids: [LinkId], round: Round, period: Period) -> Bool {
  opaque

  @is_steady(ids, period) and last_round(ids, period) == round
}

// Some chain of this length ends with the round.
spec fn Links.reaches(self, round: Round, length: Int, period: Period) -> Bool {
  opaque

  any path: Path { @ends(path.ids, round, period) and path.ids.size == length }
}

spec fn Links.are_runaway(self, ids: [LinkId], search: Search, rounds: Rounds) -> Bool {
  opaque

  every id in ids {
    id < @all.size and is_on_runaway_chain(@all[id].use, search, rounds)
  }
}

// Any chain that ends with the round is part of a runaway one, if `ahead` more links are enough.
spec fn Links.goes_on(
  self,
  round: Round,
  ahead: Int,
  period: Period,
  search: Search,
  rounds: Rounds,
) -> Bool {
  opaque

  every path: Path {
    if @ends(path.ids, round, period) and path.ids.size + ahead >= rounds * period {
      @are_runaway(path.ids, search, rounds)
    }
  }
}

spec fn Links.joins_runaways(self, link: LinkId, search: Search, rounds: Rounds) -> Bool {
  link < @all.size
    and is_on_runaway_chain(@all[link].use, search, rounds)
    and @all[link].producer is some(producer)
    and is_on_runaway_chain(producer, search, rounds)
}

pub spec fn Loops.is_sound(self, links: Links) -> Bool {
  every tail in @tails {
    tail.length > @period
      and links.is_round(tail.round, @period)
      and links.reaches(tail.round, tail.length, @period)
  }
}

proof fn chain_is_extended(
  links: Links,
  ids: [LinkId],
  first: Round,
  second: Round,
  period: Period,
) {
  require links.ends(ids, first, period)
  require links.is_round(second, period), links.is_step(first, second, period)
  claim links.ends(ids + [second.newest], second, period)
}

proof fn chain_is_witness(links: Links, path: Path, round: Round, period: Period) {
  require links.ends(path.ids, round, period)
  claim links.reaches(round, path.ids.size, period)
}

proof fn round_is_reached(links: Links, round: Round, period: Period) {
  require links.is_round(round, period)
  claim links.reaches(round, period, period)

  match period {
    1 => chain_is_witness(links, Path { ids: [round.newest] }, round, period)
    2 => chain_is_witness(links, Path { ids: [round.middle, round.newest] }, round, period)
    else => chain_is_witness(
      links,
      Path { ids: [round.oldest, round.middle, round.newest] },
      round,
      period,
    )
  }
}

proof fn step_is_reached(links: Links, first: Round, second: Round, length: Int, period: Period) {
  require links.reaches(first, length, period)
  require links.is_round(second, period), links.is_step(first, second, period)
  claim links.reaches(second, length + 1, period)

  prove every path: Path {
    if links.ends(path.ids, first, period) { links.reaches(second, path.ids.size + 1, period) }
  } by {
    chain_is_extended(links, path.ids, first, second, period)
    chain_is_witness(links, Path { ids: path.ids + [second.newest] }, second, period)
  }
}

proof fn long_chain_is_runaway(
  links: Links,
  ids: [LinkId],
  period: Period,
  search: Search,
  rounds: Rounds,
) {
  require links.are_true_to(search), links.is_steady(ids, period), ids.size >= rounds * period
  claim links.are_runaway(ids, search, rounds)

  some(first) = links.all.first() else return
  chain = Chain { links: ids.map(id => links.all.get(id) else first), period }
  prove every i, id in ids { chain.links[i] == links.all[id] }
  prove chain.is_runaway(search, rounds)
  prove every i, id in ids { is_on_runaway_chain(links.all[id].use, search, rounds) } by {
    prove chain.links[i].use == links.all[id].use
  }
}

proof fn round_goes_on(links: Links, round: Round, period: Period, search: Search, rounds: Rounds) {
  require links.are_true_to(search)
  claim links.goes_on(round, 0, period, search, rounds)

  prove every path: Path {
    if links.ends(path.ids, round, period) and path.ids.size >= rounds * period {
      links.are_runaway(path.ids, search, rounds)
    }
  } by {
    long_chain_is_runaway(links, path.ids, period, search, rounds)
  }
}

proof fn step_goes_on(
  links: Links,
  first: Round,
  second: Round,
  ahead: Int,
  period: Period,
  search: Search,
  rounds: Rounds,
) {
  require links.goes_on(second, ahead, period, search, rounds)
  require links.is_round(second, period), links.is_step(first, second, period)
  claim links.goes_on(first, ahead + 1, period, search, rounds)

  prove every path: Path {
    if links.ends(path.ids, first, period) and path.ids.size + ahead + 1 >= rounds * period {
      links.are_runaway(path.ids, search, rounds)
    }
  } by {
    chain_is_extended(links, path.ids, first, second, period)
    longer = Path { ids: path.ids + [second.newest] }
    prove links.are_runaway(longer.ids, search, rounds)
  }
}

proof fn round_is_runaway(
  links: Links,
  tail: Tail,
  ahead: Int,
  period: Period,
  search: Search,
  rounds: Rounds,
) {
  require tail.length > period, tail.length + ahead >= rounds * period
  require links.reaches(tail.round, tail.length, period)
  require links.goes_on(tail.round, ahead, period, search, rounds)

  spec is_joined = links.joins_runaways(tail.round.newest, search, rounds)
    and links.joins_runaways(tail.round.middle, search, rounds)
    and links.joins_runaways(tail.round.oldest, search, rounds)
  claim is_joined

  prove every path: Path {
    if links.ends(path.ids, tail.round, period) and path.ids.size == tail.length { is_joined }
  } by {
    prove links.are_runaway(path.ids, search, rounds)
  }
}
