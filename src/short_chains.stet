// Finds every runaway chain whose pattern has up to three uses, whichever triggers it runs through.
//
// Whether a link can be added to a chain depends only on the chain's last round. So all the chains
// that end with the same round are taken together: one pass works out how long they can be, and a
// pass back, how much further they can go. With k triggers each, a use ends up to k^3 rounds.
part short_chain_proofs, short_chain_coverage

import ./expressions { UseId }
import ./findings { Feed, Run }
import ./links { Link, LinkId, Links }
import ./runaway { Chain, Rounds, is_on_runaway_chain }
import ./search { Search }

pub type Period = Int where 1 <= it <= 3

// The last `period` links of a chain. If that's fewer than three, the oldest is written again.
data Round { newest: LinkId, middle: LinkId, oldest: LinkId }

Round is Ordered

// The round that ends one link sooner, in a chain where `link` comes just before this round.
fn Round.back(self, link: LinkId, period: Period) -> Round {
  match period {
    1 => Round { newest: link, middle: link, oldest: link }
    2 => Round { newest: @middle, middle: link, oldest: link }
    else => Round { newest: @middle, middle: @oldest, oldest: link }
  }
}

// The rounds that end with this link, in order. Growth is judged by the shortest pattern, so those
// that just repeat one step are left out.
fn rounds_to(links: Links, newest: LinkId, period: Period) -> List<Round> {
  proved require newest < links.all.size
  claim every round: Round {
    if round.newest == newest and is_varied(links, round, period) { result.has(round) }
  }

  claim every round in result { round.newest == newest and is_round(links, round, period) }
  claim every i, round in result {
    every j in 0..i { result[j] < round }
  }

  if period == 1 { return [Round { newest, middle: newest, oldest: newest }] }

  var rounds = List<Round>()
  (first, end) = links.before(newest)
  for middle in first..end {
    (from, to) = if period == 3 { links.before(middle) } else { (middle, middle + 1) }
    for oldest in from..to {
      invariant every round: Round {
        if round.newest == newest
            and round < Round { newest, middle, oldest }
            and is_varied(links, round, period) {
          rounds.has(round)
        }
      }

      invariant every round in rounds {
        round.newest == newest
          and round < Round { newest, middle, oldest }
          and is_round(links, round, period)
      }

      invariant every i, round in rounds {
        every j in 0..i { rounds[j] < round }
      }

      if links.have_one_role(newest, middle) and links.have_one_role(newest, oldest) { continue }
      rounds.push(Round { newest, middle, oldest })
    }
  }

  rounds
}

// Of the chains that repeat and grow, the longest that ends with this round has `length` links.
data Tail { round: Round, length: u32 }

// The chains whose pattern has `period` uses.
pub type ShortChains {
  pub readonly period: Period,
  tails: List<Tail> = [],    // Sorted by round. A round that no link can come before has none.
  starts: List<Size> = [0],  // Those that end with link n are from starts[n] to starts[n + 1].
}
  claim every i, tail in @tails {
    every j in 0..i { @tails[j].round < tail.round }
  }
  claim every start in @starts { start <= @tails.size }
  claim every at, tail in @tails {
    every link, start in @starts { (at < start) == (tail.round.newest < link) }
  }

pub fn ShortChains.find(links: Links, period: Period) -> ShortChains {
  claim result.period == period
    and result.is_sound(links)
    and result.is_complete(links, links.all.size)

  var chains = ShortChains { period }
  for newest in 0..LinkId(links.all.size) {
    invariant every tail in chains.tails { tail.round.newest < newest }
    invariant chains.is_complete(links, newest)

    for round in rounds_to(links, newest, period) { chains.add(links, round) }
    chains.starts.push(chains.tails.size)
  }

  chains
}

// Gives the round its tail, if any link can come before it.
fn ShortChains.add(edit self, links: Links, round: Round) {
  proved require @is_sound(links) and is_round(links, round, @period)
  proved require @starts.size == round.newest + 1 and every tail in @tails { tail.round < round }
  proved require @is_complete(links, round.newest)
  claim if is_varied(links, round, @period) { is_measured(links, round, @tails, @period) }
  claim every other: Round {
    if is_measured(links, other, old @tails, @period) { is_measured(links, other, @tails, @period) }
  }

  claim @is_sound(links) and @period == old @period and @starts == old @starts
  claim every tail in @tails { tail.round <= round }

  (link, length) = @best_before(links, round) else return
  proof if is_varied(links, round, @period) { round_is_measured(self, links, round, length) }
  proof round_is_reached(links, round.back(link, @period), @period)
  proof step_is_reached(links, round.back(link, @period), round, length, @period)
  @tails.push(Tail { round, length: length + 1 })
}

// The link that comes just before the round in its longest chain, and that chain's length without
// the round's newest link.
fn ShortChains.best_before(self, links: Links, round: Round) -> (LinkId, u32)? {
  claim if result is none {
    every link: LinkId { not can_precede(links, link, round) }
  }

  claim if @is_sound(links) and is_round(links, round, @period) and result is some((_, length)) {
    length >= @period and every tail in @tails {
      if is_step(links, tail.round, round, @period) { tail.length <= length }
    }
  }

  claim if @is_sound(links) and is_round(links, round, @period) and result is some((link, length)) {
    can_precede(links, link, round)
      and (length == @period or any tail in @tails {
        tail.round == round.back(link, @period) and tail.length == length
      })
  }

  (from, to) = links.before(round.oldest)
  if from == to or links.all[from].rule != links.all[round.newest].rule { return none }

  var link = from
  while link < to and not links.outgrows(round.newest, link) { link += 1 }
  if link >= to { return none }

  // A chain can begin with that link, but one that's in a tail has more behind it.
  var length = u32(@period)
  (first, end) = @tails_before(links, round)
  for at in first..end {
    tail = @tails[at]
    if tail.length > length and links.outgrows(round.newest, tail.round.oldest) {
      link = tail.round.oldest
      length = tail.length
    }
  }

  (link, length)
}

// The range of tails whose rounds end one link before this one does.
fn ShortChains.tails_before(self, links: Links, round: Round) -> (Size, Size) {
  claim result.1 <= @tails.size
  claim if @is_sound(links) and is_round(links, round, @period) {
    every at, tail in @tails {
      (result.0 <= at < result.1)
        == (links.leads_to(tail.round.oldest, round.oldest)
          and tail.round == round.back(tail.round.oldest, @period))
    }
  }

  (from, to) = links.before(round.oldest)
  (@position(round.back(from, @period)), @position(round.back(to, @period)))
}

// How many tails have an earlier round than this.
fn ShortChains.position(self, round: Round) -> Size {
  claim result <= @tails.size
  claim every at, tail in @tails { (at < result) == (tail.round < round) }

  start = @starts[round.newest]
  end = @starts.get(round.newest + 1) else @tails.size
  start + @tails[start..end].partition_point(tail => tail.round < round)
}

// For each link, whether a runaway chain goes from its producer to its use.
fn ShortChains.runaway_links(
  self,
  links: Links,
  rounds: Rounds,
  search: ProofOnly<Search>,
) -> List<Bool> {
  proved require @is_sound(links) and links.are_true_to(search)
  claim every link: LinkId {
    if link < result.size and result[link] { joins_runaways(links, link, search, rounds) }
  }

  claim if @is_complete(links, links.all.size) { are_marked(links, result, @period, rounds) }

  var is_runaway = List.filled(links.all.size, false)
  var ahead = List.filled(@tails.size, u32(0))  // How many more links can follow each tail.
  prove every tail in @tails { goes_on(links, tail.round, 0, @period, search, rounds) } by {
    round_goes_on(links, tail.round, @period, search, rounds)
  }

  for at, tail in reverse @tails {
    // A tail only comes before later ones, so by its turn, its `ahead` is final.
    invariant every done in at..@tails.size { @is_spread(done, ahead, is_runaway, links, rounds) }
    invariant every link: LinkId {
      if link < is_runaway.size and is_runaway[link] { joins_runaways(links, link, search, rounds) }
    }

    invariant ahead.size == @tails.size and every i, each in @tails {
      goes_on(links, each.round, ahead[i], @period, search, rounds)
    }

    further = ahead[at]
    if (Int(tail.length) + further) / @period < rounds { continue }

    proof round_is_runaway(links, tail, further, @period, search, rounds)
    is_runaway[tail.round.newest] = true
    is_runaway[tail.round.middle] = true
    is_runaway[tail.round.oldest] = true

    (first, end) = @tails_before(links, tail.round)
    prove every i in first..end { i < at } by {
      links.are_in_order(@tails[i].round.newest, tail.round.newest)
    }

    for earlier in first..end {
      if links.outgrows(tail.round.newest, @tails[earlier].round.oldest) {
        proof step_goes_on(
          links,
          @tails[earlier].round,
          tail.round,
          further,
          @period,
          search,
          rounds,
        )
        ahead[earlier] = max(ahead[earlier], further + 1)
      }
    }
  }

  proof if @is_complete(links, links.all.size) {
    chains_are_marked(self, ahead, is_runaway, links, rounds)
  }

  is_runaway
}

pub fn ShortChains.feeds(
  self,
  links: Links,
  rounds: Rounds,
  search: ProofOnly<Search>,
) -> List<Feed> {
  proved require @is_sound(links) and links.are_true_to(search)
  claim findings.are_on_chains(result, search, rounds)

  claim if @is_complete(links, links.all.size) and links.cover(search) {
    are_listed(result, @period, search, rounds)
  }

  var feeds = List<Feed>()
  is_runaway = @runaway_links(links, rounds, search)
  for id in 0..LinkId(links.all.size) {
    invariant lists(links, feeds, is_runaway, id)

    if is_runaway[id] and links.all[id].producer is some(producer) {
      feeds.push(Feed { producer, use: links.all[id].use })
    }
  }

  proof if @is_complete(links, links.all.size) and links.cover(search) {
    chains_are_listed(links, feeds, is_runaway, @period, search, rounds)
  }

  feeds
}

fn ShortChains.longest_tail(self, links: Links, use: UseId) -> Tail? {
  (first, end) = links.of_use(use)
  @tails[@starts[first]..@starts[end]].max_by(tail => tail.length)
}

// For each use that ends a runaway chain, the longest that it ends.
pub fn ShortChains.runs(self, links: Links, rounds: Rounds) -> List<Run> {
  var runs = List<Run>()
  for last in 0..links.use_count() {
    tail = @longest_tail(links, last) else continue
    if tail.length / @period >= rounds {
      runs.push(Run { last, period: @period, length: tail.length })
    }
  }

  runs
}

// The run's links, oldest first.
pub fn ShortChains.chain(self, links: Links, run: Run) -> List<Link> {
  claim every link in result { links.all.has(link) }

  var round = (@longest_tail(links, run.last) else panic("the run was found here")).round
  var chain = [round.newest, round.middle, round.oldest][..@period].map(link => links.all[link])
  while @best_before(links, round) is some((link, _)) {
    chain.push(links.all[link])
    round = round.back(link, @period)
  }

  chain.reverse()
  chain
}
