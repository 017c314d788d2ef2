// What it means for a chain to be runaway. Whatever finds a chain, only this module can call it
// one.
import ./expressions { UseId }
import ./links { Link }
import ./search { Search }

// Two rounds would be a single step of growth, which doesn't show that the growth repeats.
pub type Rounds = Int where it >= 3, "must be at least 3"

// The chain goes round a pattern of `period` uses at least three times.
pub type Runaway { pub readonly links: List<Link>, pub readonly period: Size }
  claim @period >= 1 and @links.size >= 3 * @period
  claim is_fed(@links) and repeats(@links, @period) and grows(@links, @period)

// Each use was triggered by an expression that the one before it produced.
pub spec fn is_fed(links: [Link]) -> Bool {
  every i in 1..links.size { links[i].producer == links[i - 1].use }
}

// Each round applies the same rules, in the same order, to the same function symbols.
pub spec fn repeats(links: [Link], period: Size) -> Bool {
  every i in period..links.size {
    links[i].rule == links[i - period].rule and links[i].head == links[i - period].head
  }
}

// Each expression is larger than the one in its place a round earlier.
pub spec fn grows(links: [Link], period: Size) -> Bool {
  every i in period..links.size { links[i].size > links[i - period].size }
}

pub spec data Chain { links: List<Link>, period: Size }

// The search has this chain, and it's runaway for at least this many rounds.
pub spec fn Chain.is_runaway(self, search: Search, rounds: Rounds) -> Bool {
  @period >= 1
    and @links.size >= rounds * @period
    and is_fed(@links)
    and repeats(@links, @period)
    and grows(@links, @period)
    and every link in @links { link.is_true_to(search) }
}

// The pattern has up to three uses, and isn't just a shorter one written several times.
pub spec fn Chain.is_short(self) -> Bool {
  @period <= 3 and every shorter in 1..@period { not repeats(@links, shorter) }
}

pub spec fn Runaway.is_in(self, search: Search, rounds: Rounds) -> Bool {
  Chain { links: @links, period: @period }.is_runaway(search, rounds)
}

pub spec fn is_on_runaway_chain(use: UseId, search: Search, rounds: Rounds) -> Bool {
  opaque

  any chain: Chain {
    chain.is_runaway(search, rounds) and any link in chain.links { link.use == use }
  }
}

pub fn Runaway.of(take links: List<Link>, period: Size, rounds: Rounds) -> Runaway? {
  claim (result is not none)
    == (period >= 1
      and links.size >= rounds * period
      and is_fed(links)
      and repeats(links, period)
      and grows(links, period))
  claim if result is some(chain) { chain.links == links and chain.period == period }

  if period == 0 or links.size / period < rounds { return none }

  for i in 1..links.size {
    if links[i].producer != links[i - 1].use { return none }
  }

  for i in period..links.size {
    now = links[i]
    before = links[i - period]
    if now.rule != before.rule or now.head != before.head or now.size <= before.size { return none }
  }

  Runaway { links, period }
}

pub fn Runaway.rounds(self) -> Int { @links.size / @period }

// However often rules are used, they aren't blamed unless the chain ends with a larger expression
// than one that it had before, and unless they really fed one another.
pub proof fn frequent_use_never_qualifies(links: [Link], period: Size, rounds: Rounds) {
  claim if every link in links { link.size == links[0].size } {
    Runaway.of(links, period, rounds) is none
  }

  claim if every link in links { link.size >= links[links.size - 1].size } {
    Runaway.of(links, period, rounds) is none
  }

  claim if every link in links { link.producer is none } {
    Runaway.of(links, period, rounds) is none
  }
}
