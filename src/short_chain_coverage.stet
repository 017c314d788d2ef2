// Why no runaway chain with a short pattern is missed.
part of short_chains

// The round doesn't just repeat one step.
spec fn is_varied(links: Links, round: Round, period: Period) -> Bool {
  is_round(links, round, period)
    and (period == 1
      or not links.have_one_role(round.newest, round.middle)
      or not links.have_one_role(round.newest, round.oldest))
}

// No chain that ends with the round is longer than the round's tail says.
spec fn is_measured(links: Links, round: Round, tails: [Tail], period: Period) -> Bool {
  opaque

  every path: Path {
    if ends(links, path.ids, round, period) and path.ids.size > period {
      any tail in tails { tail.round == round and tail.length >= path.ids.size }
    }
  }
}

// The rounds that end with the first `count` links have been measured.
pub spec fn ShortChains.is_complete(self, links: Links, count: Int) -> Bool {
  every round: Round {
    if round.newest < count and is_varied(links, round, @period) {
      is_measured(links, round, @tails, @period)
    }
  }
}

proof fn chain_is_shortened(links: Links, ids: [LinkId], round: Round, period: Period) {
  require ends(links, ids, round, period), ids.size > period

  spec shorter = ids[..ids.size - 1]
  spec earlier = last_round(shorter, period)
  claim ends(links, shorter, earlier, period) and is_step(links, earlier, round, period)
  claim earlier.newest < round.newest
  claim is_varied(links, earlier, period) == is_varied(links, round, period)

  links.are_in_order(earlier.newest, round.newest)
}

proof fn round_is_measured(chains: ShortChains, links: Links, round: Round, length: u32) {
  require chains.is_complete(links, round.newest), is_varied(links, round, chains.period)
  require length >= chains.period
  require every tail in chains.tails {
    if is_step(links, tail.round, round, chains.period) { tail.length <= length }
  }

  claim every path: Path {
    if ends(links, path.ids, round, chains.period) and path.ids.size > chains.period {
      path.ids.size <= length + 1
    }
  } by {
    chain_is_shortened(links, path.ids, round, chains.period)
  }
}

// If the tail is on a runaway chain, its links are marked, and the tails before it have been told.
spec fn ShortChains.is_spread(
  self,
  at: Int,
  ahead: [u32],
  is_marked: [Bool],
  links: Links,
  rounds: Rounds,
) -> Bool {
  if not (0 <= at < @tails.size and ahead.size == @tails.size) { return false }

  tail = @tails[at]
  if tail.length + ahead[at] >= rounds * @period {
    is_marked.get(tail.round.newest) == true
      and is_marked.get(tail.round.middle) == true
      and is_marked.get(tail.round.oldest) == true
      and every i, earlier in @tails {
        if is_step(links, earlier.round, tail.round, @period) { ahead[i] > ahead[at] }
      }
  }
}

// Each runaway chain's links are marked, except perhaps its first.
spec fn are_marked(links: Links, is_marked: [Bool], period: Period, rounds: Rounds) -> Bool {
  opaque

  every path: Path {
    if is_steady(links, path.ids, period)
        and path.ids.size >= rounds * period
        and is_varied(links, last_round(path.ids, period), period) {
      every i in 1..path.ids.size { is_marked.get(path.ids[i]) == true }
    }
  }
}

proof fn chain_is_marked(
  chains: ShortChains,
  ahead: [u32],
  is_marked: [Bool],
  links: Links,
  rounds: Rounds,
  path: Path,
  further: Int,
) {
  decreases path.ids.size

  spec round = last_round(path.ids, chains.period)

  require chains.is_complete(links, links.all.size), ahead.size == chains.tails.size
  require every at in 0..chains.tails.size { chains.is_spread(at, ahead, is_marked, links, rounds) }
  require ends(links, path.ids, round, chains.period), is_varied(links, round, chains.period)
  require path.ids.size > chains.period, path.ids.size + further >= rounds * chains.period
  require every at, tail in chains.tails {
    if tail.round == round { ahead[at] >= further }
  }

  claim every i in 1..path.ids.size { is_marked.get(path.ids[i]) == true }

  shorter = Path { ids: path.ids[..path.ids.size - 1] }
  if shorter.ids.size > chains.period {
    chain_is_marked(chains, ahead, is_marked, links, rounds, shorter, further + 1)
  }
}

proof fn chains_are_marked(
  chains: ShortChains,
  ahead: [u32],
  is_marked: [Bool],
  links: Links,
  rounds: Rounds,
) {
  require chains.is_complete(links, links.all.size), ahead.size == chains.tails.size
  require every at in 0..chains.tails.size { chains.is_spread(at, ahead, is_marked, links, rounds) }
  claim are_marked(links, is_marked, chains.period, rounds)

  prove every path: Path {
    if is_steady(links, path.ids, chains.period)
        and path.ids.size >= rounds * chains.period
        and is_varied(links, last_round(path.ids, chains.period), chains.period) {
      every i in 1..path.ids.size { is_marked.get(path.ids[i]) == true }
    }
  } by {
    chain_is_marked(chains, ahead, is_marked, links, rounds, path, 0)
  }
}

// The marked links among the first `count` are among the feeds.
spec fn lists(links: Links, feeds: [Feed], is_marked: [Bool], count: Int) -> Bool {
  every id, link in links.all {
    if id < count and is_marked.get(id) == true and link.producer is some(producer) {
      feeds.has(Feed { producer, use: link.use })
    }
  }
}

// Each use on a runaway chain with this period is in one of the feeds.
pub spec fn are_listed(feeds: [Feed], period: Period, search: Search, rounds: Rounds) -> Bool {
  every chain: Chain {
    if chain.is_runaway(search, rounds) and chain.is_short() and chain.period == period {
      every link in chain.links { findings.is_listed(link.use, feeds) }
    }
  }
}

spec fn are_interchangeable(first: Link, second: Link) -> Bool {
  first.use == second.use
    and first.rule == second.rule
    and first.producer == second.producer
    and first.head == second.head
    and first.size == second.size
}

spec fn id_of(links: Links, link: Link) -> LinkId {
  LinkId.of(links.all.find_where(each => are_interchangeable(each, link)) else 0) else 0
}

proof fn link_has_id(links: Links, link: Link, search: Search) {
  require links.are_true_to(search), links.cover(search), link.is_true_to(search)
  claim id_of(links, link) < links.all.size
    and are_interchangeable(links.all[id_of(links, link)], link)
}

proof fn one_step_repeats(links: Links, ids: [LinkId], period: Period) {
  decreases ids.size
  require ends(links, ids, last_round(ids, period), period)
  require not is_varied(links, last_round(ids, period), period)
  claim period > 1 and every i in 1..ids.size { links.have_one_role(ids[i], ids[i - 1]) }

  if ids.size > period { one_step_repeats(links, ids[..ids.size - 1], period) }
}

proof fn chain_is_listed(
  links: Links,
  feeds: [Feed],
  is_marked: [Bool],
  chain: Chain,
  period: Period,
  search: Search,
  rounds: Rounds,
) {
  require links.are_true_to(search), links.cover(search)
  require are_marked(links, is_marked, period, rounds),
    lists(links, feeds, is_marked, links.all.size)
  require chain.is_runaway(search, rounds), chain.is_short(), chain.period == period
  claim every link in chain.links { findings.is_listed(link.use, feeds) }

  path = Path { ids: chain.links.map(link => id_of(links, link)) }
  prove every i, link in chain.links {
    path.ids[i] < links.all.size and are_interchangeable(links.all[path.ids[i]], link)
  } by {
    link_has_id(links, link, search)
  }

  prove every i in 1..path.ids.size { links.leads_to(path.ids[i - 1], path.ids[i]) }

  prove every i in period..path.ids.size { links.outgrows(path.ids[i], path.ids[i - period]) }

  if not is_varied(links, last_round(path.ids, period), period) {
    one_step_repeats(links, path.ids, period)

    prove runaway.repeats(chain.links, 1)
  }

  prove every i in 1..path.ids.size {
    feeds.has(Feed { producer: chain.links[i - 1].use, use: chain.links[i].use })
  }
}

proof fn chains_are_listed(
  links: Links,
  feeds: [Feed],
  is_marked: [Bool],
  period: Period,
  search: Search,
  rounds: Rounds,
) {
  require links.are_true_to(search), links.cover(search)
  require are_marked(links, is_marked, period, rounds),
    lists(links, feeds, is_marked, links.all.size)
  claim are_listed(feeds, period, search, rounds)

  prove every chain: Chain {
    if chain.is_runaway(search, rounds) and chain.is_short() and chain.period == period {
      every link in chain.links { findings.is_listed(link.use, feeds) }
    }
  } by {
    chain_is_listed(links, feeds, is_marked, chain, period, search, rounds)
  }
}
