// Why the uses that are called runaway are on runaway chains.
part of long_loops

// The round ends with the link's own look.
spec fn Tail.fits(self, looks: [Look], links: Links) -> Bool {
  @link < links.all.size
    and @round.last() is some(look)
    and look < looks.size
    and looks[look].describes(links.all[@link])
}

spec fn Tail.leads_to(self, later: Tail, looks: [Look], links: Links) -> Bool {
  if not (@fits(looks, links) and later.fits(looks, links) and @round[0] < looks.size) {
    return false
  }

  link = links.all[later.link]
  before = looks[@round[0]]
  link.producer == links.all[@link].use
    and later.round.size == @round.size
    and later.round[..@round.size - 1] == @round[1..]
    and link.rule == before.rule
    and link.head == before.head
    and link.size > before.size
}

spec fn Step.joins(self, tails: [Tail], looks: [Look], links: Links) -> Bool {
  @earlier < tails.size
    and @later < tails.size
    and tails[@earlier].leads_to(tails[@later], looks, links)
}

// The search has this chain, which repeats and grows, and its last links look as the round says.
spec fn Tail.ends(self, chain: Chain, looks: [Look], links: Links, search: Search) -> Bool {
  opaque

  size = chain.links.size
  @fits(looks, links)
    and chain.period == @round.size
    and chain.links.last() == links.all[@link]
    and runaway.is_fed(chain.links)
    and runaway.repeats(chain.links, chain.period)
    and runaway.grows(chain.links, chain.period)
    and (every link in chain.links { link.is_true_to(search) })
    and every at, look in @round {
      if at + size >= chain.period {
        look < looks.size and looks[look].describes(chain.links[at + size - chain.period])
      }
    }
}

// Some chain of this length ends with the tail.
spec fn Tail.is_reached(self, length: Int, looks: [Look], links: Links, search: Search) -> Bool {
  opaque

  any chain: Chain {
    @ends(chain, looks, links, search) and chain.links.size == length
  }
}

spec fn are_runaway(chain: Chain, search: Search, rounds: Rounds) -> Bool {
  opaque

  every link in chain.links { is_on_runaway_chain(link.use, search, rounds) }
}

// Any chain that ends with the tail is part of a runaway one, if `ahead` more links are enough.
spec fn Tail.goes_on(
  self,
  ahead: Int,
  looks: [Look],
  links: Links,
  search: Search,
  rounds: Rounds,
) -> Bool {
  opaque

  every chain: Chain {
    if @ends(chain, looks, links, search) and chain.links.size + ahead >= rounds * @round.size {
      are_runaway(chain, search, rounds)
    }
  }
}

pub spec fn LongLoops.is_sound(self, links: Links, search: Search) -> Bool {
  @longest.size == @tails.size
    and (every step in @steps { step.joins(@tails, @looks, links) })
    and every at, tail in @tails { tail.is_reached(@longest[at].length, @looks, links, search) }
}

spec fn extended(chain: Chain, link: Link) -> Chain {
  Chain { links: chain.links + [link], period: chain.period }
}

proof fn chain_is_extended(
  chain: Chain,
  earlier: Tail,
  later: Tail,
  looks: [Look],
  links: Links,
  search: Search,
) {
  require links.are_true_to(search), earlier.leads_to(later, looks, links)
  require earlier.ends(chain, looks, links, search)
  claim later.ends(extended(chain, links.all[later.link]), looks, links, search)
}

proof fn chain_is_witness(chain: Chain, tail: Tail, looks: [Look], links: Links, search: Search) {
  require tail.ends(chain, looks, links, search)
  claim tail.is_reached(chain.links.size, looks, links, search)
}

proof fn tail_is_reached(tail: Tail, looks: [Look], links: Links, search: Search) {
  require links.are_true_to(search), tail.fits(looks, links)
  claim tail.is_reached(1, looks, links, search)

  chain = Chain { links: [links.all[tail.link]], period: tail.round.size }
  chain_is_witness(chain, tail, looks, links, search)
}

proof fn step_is_reached(
  earlier: Tail,
  later: Tail,
  length: Int,
  looks: [Look],
  links: Links,
  search: Search,
) {
  require links.are_true_to(search), earlier.leads_to(later, looks, links)
  require earlier.is_reached(length, looks, links, search)
  claim later.is_reached(length + 1, looks, links, search)

  prove every chain: Chain {
    if earlier.ends(chain, looks, links, search) {
      later.is_reached(chain.links.size + 1, looks, links, search)
    }
  } by {
    chain_is_extended(chain, earlier, later, looks, links, search)
  }
}

proof fn step_goes_on(
  earlier: Tail,
  later: Tail,
  ahead: Int,
  looks: [Look],
  links: Links,
  search: Search,
  rounds: Rounds,
) {
  require links.are_true_to(search), earlier.leads_to(later, looks, links)
  require later.goes_on(ahead, looks, links, search, rounds)
  claim earlier.goes_on(ahead + 1, looks, links, search, rounds)

  prove every chain: Chain {
    if earlier.ends(chain, looks, links, search)
        and chain.links.size + ahead + 1 >= rounds * earlier.round.size {
      are_runaway(chain, search, rounds)
    }
  } by {
    chain_is_extended(chain, earlier, later, looks, links, search)
    prove are_runaway(extended(chain, links.all[later.link]), search, rounds)
  }
}

proof fn step_is_runaway(
  earlier: Tail,
  later: Tail,
  length: Int,
  ahead: Int,
  looks: [Look],
  links: Links,
  search: Search,
  rounds: Rounds,
) {
  require links.are_true_to(search), earlier.leads_to(later, looks, links)
  require earlier.is_reached(length, looks, links, search)
  require later.goes_on(ahead, looks, links, search, rounds)
  require length + 1 + ahead >= rounds * later.round.size

  spec is_joined = is_on_runaway_chain(links.all[earlier.link].use, search, rounds)
    and is_on_runaway_chain(links.all[later.link].use, search, rounds)
  claim is_joined

  prove every chain: Chain {
    if earlier.ends(chain, looks, links, search) and chain.links.size == length { is_joined }
  } by {
    chain_is_extended(chain, earlier, later, looks, links, search)
    prove are_runaway(extended(chain, links.all[later.link]), search, rounds)
  }
}
