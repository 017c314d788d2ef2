// Why the uses that are called runaway are on runaway chains.
part of long_chains

// The round ends with the link's own look, which isn't missing.
spec fn Ending.fits(self, looks: [Look], links: Links) -> Bool {
  @link < links.all.size
    and @missing < @round.size
    and @round.last() is some(look)
    and look < looks.size
    and looks[look].describes(links.all[@link])
}

spec fn Ending.leads_to(self, later: Ending, looks: [Look], links: Links) -> Bool {
  if not (@fits(looks, links) and later.fits(looks, links) and @round[0] < looks.size) {
    return false
  }

  link = links.all[later.link]
  before = looks[@round[0]]
  link.producer == links.all[@link].use
    and later.round.size == @round.size
    and later.round[..@round.size - 1] == @round[1..]
    and link.role() == before.role
    and later.missing == max(@missing - 1, 0)
    and (@missing > 0 or link.size > before.size)
}

spec fn Step.joins(self, endings: [Ending], looks: [Look], links: Links) -> Bool {
  @earlier < endings.size
    and @later < endings.size
    and endings[@earlier].leads_to(endings[@later], looks, links)
}

// The search has this chain, which repeats and grows, and its last links look as the round says.
spec fn Ending.ends(self, chain: Chain, looks: [Look], links: Links, search: Search) -> Bool {
  opaque

  size = chain.links.size
  @fits(looks, links)
    and chain.period == @round.size
    and (@missing == 0 or size + @missing <= chain.period)
    and chain.links.last() == links.all[@link]
    and runaway.is_fed(chain.links)
    and runaway.repeats(chain.links, chain.period)
    and runaway.grows(chain.links, chain.period)
    and (every link in chain.links { link.is_true_to(search) })
    and every at, look in @round {
      if at + size >= chain.period {
        look < looks.size and looks[look].describes(chain.links[at + size - chain.period])
      }
    }
}

// Some chain of this length has this ending.
spec fn Ending.is_reached(self, length: Int, looks: [Look], links: Links, search: Search) -> Bool {
  opaque

  any chain: Chain {
    @ends(chain, looks, links, search) and chain.links.size == length
  }
}

spec fn are_runaway(chain: Chain, search: Search, rounds: Rounds) -> Bool {
  opaque

  every link in chain.links { is_on_runaway_chain(link.use, search, rounds) }
}

// Any chain that has this ending is part of a runaway one, if `ahead` more links are enough.
spec fn Ending.goes_on(
  self,
  ahead: Int,
  looks: [Look],
  links: Links,
  search: Search,
  rounds: Rounds,
) -> Bool {
  opaque

  every chain: Chain {
    if @ends(chain, looks, links, search) and chain.links.size + ahead >= rounds * @round.size {
      are_runaway(chain, search, rounds)
    }
  }
}

pub spec fn LongChains.is_sound(self, links: Links, search: Search) -> Bool {
  @longest.size == @endings.size
    and (every step in @steps { step.joins(@endings, @looks, links) })
    and every at, ending in @endings {
      ending.is_reached(@longest[at].length, @looks, links, search)
    }
}

spec fn extended(chain: Chain, link: Link) -> Chain {
  Chain { links: chain.links + [link], period: chain.period }
}

proof fn chain_is_extended(
  chain: Chain,
  earlier: Ending,
  later: Ending,
  looks: [Look],
  links: Links,
  search: Search,
) {
  require links.are_true_to(search), earlier.leads_to(later, looks, links)
  require earlier.ends(chain, looks, links, search)
  claim later.ends(extended(chain, links.all[later.link]), looks, links, search)
}

proof fn chain_is_witness(
  chain: Chain,
  ending: Ending,
  looks: [Look],
  links: Links,
  search: Search,
) {
  require ending.ends(chain, looks, links, search)
  claim ending.is_reached(chain.links.size, looks, links, search)
}

proof fn ending_is_reached(ending: Ending, looks: [Look], links: Links, search: Search) {
  require links.are_true_to(search), ending.fits(looks, links)
  claim ending.is_reached(1, looks, links, search)

  chain = Chain { links: [links.all[ending.link]], period: ending.round.size }
  chain_is_witness(chain, ending, looks, links, search)
}

proof fn step_is_reached(
  earlier: Ending,
  later: Ending,
  length: Int,
  looks: [Look],
  links: Links,
  search: Search,
) {
  require links.are_true_to(search), earlier.leads_to(later, looks, links)
  require earlier.is_reached(length, looks, links, search)
  claim later.is_reached(length + 1, looks, links, search)

  prove every chain: Chain {
    if earlier.ends(chain, looks, links, search) {
      later.is_reached(chain.links.size + 1, looks, links, search)
    }
  } by {
    chain_is_extended(chain, earlier, later, looks, links, search)
  }
}

proof fn step_goes_on(
  earlier: Ending,
  later: Ending,
  ahead: Int,
  looks: [Look],
  links: Links,
  search: Search,
  rounds: Rounds,
) {
  require links.are_true_to(search), earlier.leads_to(later, looks, links)
  require later.goes_on(ahead, looks, links, search, rounds)
  claim earlier.goes_on(ahead + 1, looks, links, search, rounds)

  prove every chain: Chain {
    if earlier.ends(chain, looks, links, search)
        and chain.links.size + ahead + 1 >= rounds * earlier.round.size {
      are_runaway(chain, search, rounds)
    }
  } by {
    chain_is_extended(chain, earlier, later, looks, links, search)
    prove are_runaway(extended(chain, links.all[later.link]), search, rounds)
  }
}

proof fn step_is_runaway(
  earlier: Ending,
  later: Ending,
  length: Int,
  ahead: Int,
  looks: [Look],
  links: Links,
  search: Search,
  rounds: Rounds,
) {
  require links.are_true_to(search), earlier.leads_to(later, looks, links)
  require earlier.is_reached(length, looks, links, search)
  require later.goes_on(ahead, looks, links, search, rounds)
  require length + 1 + ahead >= rounds * later.round.size

  spec is_joined = is_on_runaway_chain(links.all[earlier.link].use, search, rounds)
    and is_on_runaway_chain(links.all[later.link].use, search, rounds)
  claim is_joined

  prove every chain: Chain {
    if earlier.ends(chain, looks, links, search) and chain.links.size == length { is_joined }
  } by {
    chain_is_extended(chain, earlier, later, looks, links, search)
    prove are_runaway(extended(chain, links.all[later.link]), search, rounds)
  }
}
