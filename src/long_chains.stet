// Finds the runaway chains whose pattern has more than three uses, if just one trigger of each use
// grows and the others keep their sizes.
//
// As in short_chains, the chains that end alike are taken together. They're followed from their
// openings, to work out how long they can be, and then back, for how much further they can go.
part long_chain_proofs

import ./findings { Feed, Run }
import ./links { Link, LinkId, Links }
import ./looks { Look, LookId, Looks, RoundLooks }
import ./openings { Openings }
import ./runaway { Chain, Rounds, is_on_runaway_chain }
import ./search { Search }
import ./sets

// The chains that end with this link and this round. In their first round, they're still `missing`
// some links of a whole one, and so many looks at the start of `round` are those that they expect.
data Ending { link: LinkId, missing: u32, round: RoundLooks }

// The ending of a chain that has just begun with this link, and is to have this first round.
fn Ending.opened(link: LinkId, look: LookId, first_round: RoundLooks) -> Ending {
  Ending { link, missing: u32(first_round.size - 1), round: first_round[1..] + [look] }
}

// A link has to be as expected in a chain's first round, and after that it has to have grown.
fn Ending.accepts(self, look: Look, looks: Looks) -> Bool {
  in_its_place = looks.all[@round[0]]
  if @missing > 0 { look.matches(in_its_place) } else { look.follows(in_its_place) }
}

fn Ending.then(self, link: LinkId, look: LookId) -> Ending {
  Ending { link, missing: if @missing > 0 { @missing - 1 } else { 0 }, round: @round[1..] + [look] }
}

// The chains of the earlier ending can go on for one link, to the later. Each is known by its
// position.
data Step { earlier: Size, later: Size }

// An ending's longest chain has `length` links, and comes through the `previous` ending.
data Longest { length: Size = 1, previous: Size? = none }

pub type LongChains {
  looks: ProofOnly<List<Look>> = proof_only([]),
  endings: List<Ending> = [],  // In the order of their links.
  steps: List<Step> = [],      // In the order of their later endings' links.
  longest: List<Longest> = [],
}

pub fn LongChains.find(search: Search, links: Links, rounds: Rounds) -> LongChains {
  proved require links.are_true_to(search)
  claim result.is_sound(links, search)

  // The lineages miss nothing if there's no trigger to choose.
  if search.uses.all(use => use.triggers.size < 2) { return LongChains {} }

  looks = Looks.of(search, links)
  (endings, steps) = follow(openings.find(search, links, looks, rounds), links, looks)
  var longest = List.filled(endings.size, Longest {})
  prove every ending in endings { ending.is_reached(1, looks.all, links, search) } by {
    ending_is_reached(ending, looks.all, links, search)
  }

  for step in steps {
    invariant longest.size == endings.size and every at, ending in endings {
      ending.is_reached(longest[at].length, looks.all, links, search)
    }

    length = longest[step.earlier].length
    if length >= longest[step.later].length {
      proof step_is_reached(
        endings[step.earlier],
        endings[step.later],
        length,
        looks.all,
        links,
        search,
      )
      longest[step.later] = Longest { length: length + 1, previous: step.earlier }
    }
  }

  LongChains { looks: proof_only(looks.all), endings, steps, longest }
}

fn follow(first_rounds: Openings, links: Links, looks: Looks) -> (List<Ending>, List<Step>) {
  proved require looks.describe(links)
  claim every ending in result.0 { ending.fits(looks.all, links) }
  claim every step in result.1 { step.joins(result.0, looks.all, links) }

  var endings = Set<Ending>(), steps = List<Step>()
  var starts: List<Size> = [0]  // Link n's endings are from starts[n] to starts[n + 1].
  for link in 0..LinkId(links.all.size) {
    invariant starts.size == link + 1 and starts[link] == endings.size
    invariant every start in starts { start <= endings.size }
    invariant every at, ending in endings.keys() {
      ending.fits(looks.all, links)
        and every other, start in starts { (at < start) == (ending.link < other) }
    }

    invariant every step in steps { step.joins(endings.keys(), looks.all, links) }

    look = looks.of_link[link]
    if first_rounds.get(link) is some(own) {
      for round in own { endings.put(Ending.opened(link, look, round)) }
    }

    (first, end) = links.before(link)
    for earlier in starts[first]..starts[end] {
      if endings.key_at(earlier).accepts(looks.all[look], looks) {
        later = sets.intern(edit endings, endings.key_at(earlier).then(link, look))
        steps.push(Step { earlier, later })
      }
    }

    starts.push(endings.size)
  }

  (endings.into_list(), steps)
}

pub fn LongChains.feeds(
  self,
  links: Links,
  rounds: Rounds,
  search: ProofOnly<Search>,
) -> List<Feed> {
  proved require @is_sound(links, search) and links.are_true_to(search)
  claim findings.are_on_chains(result, search, rounds)

  var feeds = List<Feed>()
  var ahead = List.filled(@endings.size, 0)  // How many more links can follow each ending.

  for step in reverse @steps {
    invariant ahead.size == @endings.size
      and every at, ending in @endings { ending.goes_on(ahead[at], @looks, links, search, rounds) }
    invariant findings.are_on_chains(feeds, search, rounds)

    earlier = @endings[step.earlier]
    later = @endings[step.later]
    length = @longest[step.earlier].length
    further = ahead[step.later]
    proof step_goes_on(earlier, later, further, @looks, links, search, rounds)
    ahead[step.earlier] = max(ahead[step.earlier], further + 1)
    if (length + 1 + further) / later.round.size >= rounds {
      proof step_is_runaway(earlier, later, length, further, @looks, links, search, rounds)
      feeds.push(Feed { producer: links.all[earlier.link].use, use: links.all[later.link].use })
    }
  }

  feeds
}

// The longest chain that has the ending at this position.
fn LongChains.run_to(self, links: Links, at: Size) -> Run {
  ending = @endings[at]
  Run { last: links.all[ending.link].use, period: ending.round.size, length: @longest[at].length }
}

// Each ending's longest chain, if that's runaway.
pub fn LongChains.runs(self, links: Links, rounds: Rounds) -> List<Run> {
  var runs = List<Run>()
  for at in 0..@endings.size {
    run = @run_to(links, at)
    if run.length / run.period >= rounds { runs.push(run) }
  }

  runs
}

// The run's links, oldest first. If several endings have the same run, they're the first one's.
pub fn LongChains.chain(self, links: Links, run: Run) -> List<Link> {
  claim every link in result { links.all.has(link) }

  var last = @endings.partition_point(ending => links.all[ending.link].use < run.last)
  while @run_to(links, last) != run { last += 1 }

  var chain = List<Link>(), next: Size? = last
  while next is some(at) {
    chain.push(links.all[@endings[at].link])
    next = @longest[at].previous
  }

  chain.reverse()
  chain
}
