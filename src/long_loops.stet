// Finds the runaway chains whose pattern has more than three uses, if just one trigger of each use
// grows and the others keep their sizes.
//
// As in short_loops, the chains that end alike are taken together. They're followed from their
// openings, to work out how long they can be, and then back, for how much further they can go.
part long_loop_proofs

import ./expressions { UseId }
import ./links { Link, LinkId, Links }
import ./openings { Look, LookId, Openings, Round }
import ./repetitions { Run }
import ./runaway { Chain, Rounds, is_on_runaway_chain }
import ./search { Search }

// The chains that end with this link and this round. Until a chain has a whole round, its pattern
// fills the rest.
data Tail { link: LinkId, round: Round }

// The chains of the earlier tail can go on for one link, to the later. Each is known by its
// position.
data Step { earlier: Size, later: Size }

// A tail's longest chain has `length` links, and comes through the `previous` tail.
data Longest { length: Size = 1, previous: Size? = none }

pub type LongLoops {
  looks: ProofOnly<List<Look>> = proof_only([]),
  tails: List<Tail> = [],
  steps: List<Step> = [],  // In the order of their later tails' links.
  longest: List<Longest> = [],
}

pub fn LongLoops.find(search: Search, links: Links, rounds: Rounds) -> LongLoops {
  proved require links.are_true_to(search)
  claim result.is_sound(links, search)

  // The lineages miss nothing if there's no trigger to choose.
  if search.uses.all(use => use.triggers.size < 2) { return LongLoops {} }

  found = openings.find(search, links, rounds)
  (tails, steps) = follow(found, links)
  var longest = List.filled(tails.size, Longest {})
  prove every tail in tails { tail.is_reached(1, found.looks, links, search) } by {
    tail_is_reached(tail, found.looks, links, search)
  }

  for step in steps {
    invariant longest.size == tails.size and every at, tail in tails {
      tail.is_reached(longest[at].length, found.looks, links, search)
    }

    length = longest[step.earlier].length
    if length >= longest[step.later].length {
      proof step_is_reached(
        tails[step.earlier],
        tails[step.later],
        length,
        found.looks,
        links,
        search,
      )
      longest[step.later] = Longest { length: length + 1, previous: step.earlier }
    }
  }

  LongLoops { looks: proof_only(found.looks), tails, steps, longest }
}

fn follow(found: Openings, links: Links) -> (List<Tail>, List<Step>) {
  proved require openings.are_described(links.all, found.of_link, found.looks)
  claim every tail in result.0 { tail.fits(found.looks, links) }
  claim every step in result.1 { step.joins(result.0, found.looks, links) }

  var tails = Set<Tail>(), steps = List<Step>()
  var starts: List<Size> = [0]  // Link n's tails are from starts[n] to starts[n + 1].
  for link in 0..LinkId(links.all.size) {
    invariant starts.size == link + 1 and starts[link] == tails.size
    invariant every start in starts { start <= tails.size }
    invariant every at, tail in tails.keys() {
      tail.fits(found.looks, links)
        and every other, start in starts { (at < start) == (tail.link < other) }
    }

    invariant every step in steps { step.joins(tails.keys(), found.looks, links) }

    look = found.of_link[link]
    if found.patterns.get(link) is some(patterns) {
      for pattern in patterns { _ = add_tail(edit tails, link, look, pattern) }
    }

    (first, end) = links.before(link)
    for earlier in starts[first]..starts[end] {
      if found.looks[look].follows(found.looks[tails.key_at(earlier).round[0]]) {
        later = add_tail(edit tails, link, look, copy tails.key_at(earlier).round)
        steps.push(Step { earlier, later })
      }
    }

    starts.push(tails.size)
  }

  (tails.into_list(), steps)
}

// Returns the position of the tail that the link makes, when it comes after this round.
fn add_tail(edit tails: Set<Tail>, link: LinkId, look: LookId, before: [LookId]) -> Size {
  tail = Tail { link, round: before[1..] + [look] }
  if tails.position(tail) is some(known) { return known }

  tails.put(tail)
  tails.size - 1
}

// The pairs of uses of which the first feeds the second on a runaway chain.
pub fn LongLoops.feeds(
  self,
  links: Links,
  rounds: Rounds,
  search: ProofOnly<Search>,
) -> List<(UseId, UseId)> {
  proved require @is_sound(links, search) and links.are_true_to(search)
  claim every feed in result {
    is_on_runaway_chain(feed.0, search, rounds) and is_on_runaway_chain(feed.1, search, rounds)
  }

  var feeds = List<(UseId, UseId)>()
  var ahead = List.filled(@tails.size, 0)  // How many more links can follow each tail.
  prove every tail in @tails { tail.goes_on(0, @looks, links, search, rounds) }

  for step in reverse @steps {
    invariant ahead.size == @tails.size
      and every at, tail in @tails { tail.goes_on(ahead[at], @looks, links, search, rounds) }
    invariant every feed in feeds {
      is_on_runaway_chain(feed.0, search, rounds) and is_on_runaway_chain(feed.1, search, rounds)
    }

    earlier = @tails[step.earlier]
    later = @tails[step.later]
    length = @longest[step.earlier].length
    further = ahead[step.later]
    proof step_goes_on(earlier, later, further, @looks, links, search, rounds)
    ahead[step.earlier] = max(ahead[step.earlier], further + 1)
    if (length + 1 + further) / later.round.size >= rounds {
      proof step_is_runaway(earlier, later, length, further, @looks, links, search, rounds)
      feeds.push((links.all[earlier.link].use, links.all[later.link].use))
    }
  }

  feeds
}

// The longest chain of each tail that ends a runaway one, with the tail's position.
pub fn LongLoops.runs(self, links: Links, rounds: Rounds) -> List<(Size, Run)> {
  var runs = List<(Size, Run)>()
  for at, tail in @tails {
    run = Run {
      last: links.all[tail.link].use,
      period: tail.round.size,
      length: @longest[at].length,
    }

    if run.length / run.period >= rounds { runs.push((at, run)) }
  }

  runs
}

// The longest chain that ends with this tail, oldest first.
pub fn LongLoops.chain(self, links: Links, last: Size) -> List<Link> {
  claim every link in result { links.all.has(link) }

  var chain = List<Link>(), next: Size? = last
  while next is some(at) {
    chain.push(links.all[@tails[at].link])
    next = @longest[at].previous
  }

  chain.reverse()
  chain
}
