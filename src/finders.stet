// Runs the three searches for runaway chains, and gives what they find as one.
//
// Where uses have several triggers, there are too many lines of ancestors to try them all for a
// long pattern. So each search gives something up, and together they keep rule 7 of NOTES.md:
// - lineage_chains follows just one trigger of each use, and finds patterns of any length. It
//   misses nothing if there's no trigger to choose. Otherwise its lineages are only guesses, but
//   they're all that looks for a long pattern in which a second trigger changes its size.
// - short_chains tries every trigger, but only for patterns of up to three uses. It's proved to
//   miss none of those.
// - long_chains finds the longer patterns in which just one trigger of each use grows, the others
//   keep their sizes, and each use's last round is among its 64 latest ancestors. That it misses
//   none of those is only tested.
// All three are proved to find nothing that isn't runaway. They often find the same chain.
import ./ancestry { Lineage }
import ./findings { Feed, Run }
import ./lineage_chains { LineageChains }
import ./links { Link, Links }
import ./long_chains { LongChains }
import ./runaway { Chain, Rounds, Runaway }
import ./search { Search }
import ./short_chains { ShortChains }

type Finder = lineage(LineageChains) | short(ShortChains) | long(LongChains)

// The order of `all` matters: of two runs that rank the same, an episode shows the one that's
// first.
pub type Finders { links: Links, all: List<Finder> }

// A run, and the position of the finder that can give its chain.
pub type Found { pub readonly run: Run, finder: Size }

pub fn Finders.of(search: Search, rounds: Rounds) -> Finders {
  claim result.are_sound(search, rounds) and result.miss_no_short_chain(search)

  var all = List<Finder>()
  var lineages = Lineage.all.map(lineage => lineage.links(search))
  lineages.dedup()  // They often agree, and then one search is enough.
  for followed in take lineages {
    invariant every finder in all {
      finder is :lineage(chains) and chains.is_sound(search, rounds)
    }

    all.push(:lineage(LineageChains.find(followed, rounds, proof_only(search))))
  }

  links = Links.of(search)
  for period in 1..4 {
    invariant every finder in all { finder.is_sound(links, search, rounds) }
    invariant every done in 1..period {
      any finder in all { finder.is_complete_for(done, links) }
    }

    all.push(:short(ShortChains.find(links, period)))
  }

  all.push(:long(LongChains.find(search, links, rounds)))
  Finders { links, all }
}

// A feed is listed again by each search that finds it.
pub fn Finders.feeds(self, rounds: Rounds, search: ProofOnly<Search>) -> List<Feed> {
  proved require @are_sound(search, rounds) and @miss_no_short_chain(search)
  claim findings.are_on_chains(result, search, rounds)
  claim every period in 1..=3 { short_chains.are_listed(result, period, search, rounds) }

  var feeds = List<Feed>()
  for at, finder in @all {
    invariant findings.are_on_chains(feeds, search, rounds)
    invariant every done in @all[..at] {
      if done is :short(chains) and chains.is_complete(@links, @links.all.size) {
        short_chains.are_listed(feeds, chains.period, search, rounds)
      }
    }

    feeds.append(match finder {
      :lineage(chains) => chains.feeds(proof_only(rounds), search)
      :short(chains) => chains.feeds(@links, rounds, search)
      :long(chains) => chains.feeds(@links, rounds, search)
    })
  }

  feeds
}

pub fn Finders.runs(self, rounds: Rounds) -> List<Found> {
  var found = List<Found>()
  for at, finder in @all {
    runs = match finder {
      :lineage(chains) => chains.runs
      :short(chains) => chains.runs(@links, rounds)
      :long(chains) => chains.runs(@links, rounds)
    }

    for run in runs { found.push(Found { run, finder: at }) }
  }

  found
}

pub fn Finders.chain(self, found: Found, rounds: Rounds, search: ProofOnly<Search>) -> Runaway {
  proved require @are_sound(search, rounds)
  claim result.is_in(search, rounds)

  chain = match @all[found.finder] {
    :lineage(chains) => chains.chain(found.run)
    :short(chains) => chains.chain(@links, found.run)
    :long(chains) => chains.chain(@links, found.run)
  }

  Runaway.of(chain, found.run.period, rounds) else panic("a run meets the definition of runaway")
}

spec fn Finder.is_sound(self, links: Links, search: Search, rounds: Rounds) -> Bool {
  match self {
    :lineage(chains) => chains.is_sound(search, rounds)
    :short(chains) => chains.is_sound(links)
    :long(chains) => chains.is_sound(links, search)
  }
}

pub spec fn Finders.are_sound(self, search: Search, rounds: Rounds) -> Bool {
  @links.are_true_to(search) and every finder in @all { finder.is_sound(@links, search, rounds) }
}

spec fn Finder.is_complete_for(self, period: Int, links: Links) -> Bool {
  self is :short(chains) and chains.period == period and chains.is_complete(links, links.all.size)
}

pub spec fn Finders.miss_no_short_chain(self, search: Search) -> Bool {
  @links.cover(search) and every period in 1..=3 {
    any finder in @all { finder.is_complete_for(period, @links) }
  }
}
