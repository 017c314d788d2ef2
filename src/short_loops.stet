// Finds every runaway chain whose pattern has up to three uses, whichever triggers it runs through.
//
// Whether a link can be added to a chain depends only on the chain's last round. So all the chains
// that end with the same round are taken together: one pass works out how long they can be, and a
// pass back, how much further they can go. With k triggers each, a use ends up to k^3 rounds.
part short_loop_proofs, short_loop_coverage

import ./ancestry { Link }
import ./expressions { UseId }
import ./repetitions { Run }
import ./runaway { Chain, Rounds, is_on_runaway_chain }
import ./search { Search }

pub type Period = Int where 1 <= it <= 3

// A position in `Links.all`.
pub type LinkId = u32

// Every use's links, in the order of the log. Those of use n are from starts[n] to starts[n + 1].
pub type Links { pub readonly all: List<Link>, starts: List<LinkId> }
  claim every start in @starts { start <= @all.size }
  claim every id, link in @all {
    every use, start in @starts { (id < start) == (link.use < use) }
  }
  claim every link in @all {
    link.use + 1 < @starts.size and (link.producer else -1) < link.use and every other in @all {
      if other.use == link.use { other.rule == link.rule }
    }
  }

pub spec fn Links.are_true_to(self, search: Search) -> Bool {
  every link in @all { ancestry.is_true_to(link, search) }
}

pub fn Links.of(search: Search) -> Links {
  claim result.are_true_to(search) and result.cover(search)

  var all = List<Link>(), starts: List<LinkId> = [0]
  for id in 0..search.uses.size {
    invariant starts.size == id + 1 and every start in starts { start <= all.size }
    invariant every use in 0..id { covers(all, use, search) }
    invariant every link in all { link.use < id and ancestry.is_true_to(link, search) }
    invariant every at, link in all {
      every earlier, start in starts { (at < start) == (link.use < earlier) }
    }

    all.extend(distinct_links(search, id))
    starts.push(LinkId(all.size))
  }

  Links { all, starts }
}

// A match often lists an expression several times, or several that a chain can't tell apart.
fn distinct_links(search: Search, use: UseId) -> List<Link> {
  claim every link in result { link.use == use and ancestry.is_true_to(link, search) }
  claim covers(result, use, search)

  var links = search.uses[use].triggers.map(trigger => ancestry.link_of(search, use, trigger))
  links.sort_by(link => traits(link))
  proof dedup_keeps_traits(links)
  links.dedup_by(link => traits(link))
  links
}

pub fn traits(link: Link) -> (Int, Int, i128) { (link.producer else -1, link.head, link.size) }

pub fn Links.of_use(self, use: UseId) -> (LinkId, LinkId) { (@starts[use], @starts[use + 1]) }

// The range of links that can come just before this one in a chain.
pub fn Links.before(self, link: LinkId) -> (LinkId, LinkId) {
  claim result.1 <= @all.size
  claim every id: LinkId { (result.0 <= id < result.1) == @leads_to(id, link) }

  @of_use(@all[link].producer else return (0, 0))
}

fn Links.are_alike(self, first: LinkId, second: LinkId) -> Bool {
  @all[first].rule == @all[second].rule and @all[first].head == @all[second].head
}

fn Links.outgrows(self, later: LinkId, earlier: LinkId) -> Bool {
  @are_alike(later, earlier) and @all[later].size > @all[earlier].size
}

// The last `period` links of a chain. If that's fewer than three, the oldest is written again.
data Round { newest: LinkId, middle: LinkId, oldest: LinkId }

Round is Ordered

// The round that ends one link sooner, in a chain where `link` comes just before this round.
fn Round.back(self, link: LinkId, period: Period) -> Round {
  match period {
    1 => Round { newest: link, middle: link, oldest: link }
    2 => Round { newest: @middle, middle: link, oldest: link }
    else => Round { newest: @middle, middle: @oldest, oldest: link }
  }
}

// The rounds that end with this link, in order. Growth is judged by the shortest pattern, so those
// that just repeat one step are left out.
fn Links.rounds_to(self, newest: LinkId, period: Period) -> List<Round> {
  proved require newest < @all.size
  claim every round: Round {
    if round.newest == newest and @is_varied(round, period) { result.has(round) }
  }

  claim every round in result { round.newest == newest and @is_round(round, period) }
  claim every i, round in result {
    every j in 0..i { result[j] < round }
  }

  if period == 1 { return [Round { newest, middle: newest, oldest: newest }] }

  var rounds = List<Round>()
  (first, end) = @before(newest)
  for middle in first..end {
    (from, to) = if period == 3 { @before(middle) } else { (middle, middle + 1) }
    for oldest in from..to {
      invariant every round: Round {
        if round.newest == newest
            and round < Round { newest, middle, oldest }
            and @is_varied(round, period) {
          rounds.has(round)
        }
      }

      invariant every round in rounds {
        round.newest == newest
          and round < Round { newest, middle, oldest }
          and @is_round(round, period)
      }

      invariant every i, round in rounds {
        every j in 0..i { rounds[j] < round }
      }

      if @are_alike(newest, middle) and @are_alike(newest, oldest) { continue }
      rounds.push(Round { newest, middle, oldest })
    }
  }

  rounds
}

// Of the chains that repeat and grow, the longest that ends with this round has `length` links.
data Tail { round: Round, length: u32 }

// The chains whose pattern has `period` uses.
pub type Loops {
  pub readonly period: Period,
  tails: List<Tail> = [],    // Sorted by round. A round that no link can come before has none.
  starts: List<Size> = [0],  // Those that end with link n are from starts[n] to starts[n + 1].
}
  claim every i, tail in @tails {
    every j in 0..i { @tails[j].round < tail.round }
  }
  claim every start in @starts { start <= @tails.size }
  claim every at, tail in @tails {
    every link, start in @starts { (at < start) == (tail.round.newest < link) }
  }

pub fn Loops.find(links: Links, period: Period) -> Loops {
  claim result.period == period
    and result.is_sound(links)
    and result.is_complete(links, links.all.size)

  var loops = Loops { period }
  for newest in 0..LinkId(links.all.size) {
    invariant every tail in loops.tails { tail.round.newest < newest }
    invariant loops.is_complete(links, newest)

    for round in links.rounds_to(newest, period) { loops.add(links, round) }
    loops.starts.push(loops.tails.size)
  }

  loops
}

// Gives the round its tail, if any link can come before it.
fn Loops.add(edit self, links: Links, round: Round) {
  proved require @is_sound(links) and links.is_round(round, @period)
  proved require @starts.size == round.newest + 1 and every tail in @tails { tail.round < round }
  proved require @is_complete(links, round.newest)
  claim if links.is_varied(round, @period) { links.is_measured(round, @tails, @period) }
  claim every other: Round {
    if links.is_measured(other, old @tails, @period) { links.is_measured(other, @tails, @period) }
  }

  claim @is_sound(links) and @period == old @period and @starts == old @starts
  claim every tail in @tails { tail.round <= round }

  (link, length) = @best_before(links, round) else return
  proof if links.is_varied(round, @period) { round_is_measured(self, links, round, length) }
  proof round_is_reached(links, round.back(link, @period), @period)
  proof step_is_reached(links, round.back(link, @period), round, length, @period)
  @tails.push(Tail { round, length: length + 1 })
}

// The link that comes just before the round in its longest chain, and that chain's length without
// the round's newest link.
fn Loops.best_before(self, links: Links, round: Round) -> (LinkId, u32)? {
  claim if result is none {
    every link: LinkId { not links.can_precede(link, round) }
  }

  claim if @is_sound(links) and links.is_round(round, @period) and result is some((_, length)) {
    length >= @period and every tail in @tails {
      if links.is_step(tail.round, round, @period) { tail.length <= length }
    }
  }

  claim if @is_sound(links) and links.is_round(round, @period) and result is some((link, length)) {
    links.can_precede(link, round)
      and (length == @period or any tail in @tails {
        tail.round == round.back(link, @period) and tail.length == length
      })
  }

  (from, to) = links.before(round.oldest)
  if from == to or links.all[from].rule != links.all[round.newest].rule { return none }

  var link = from
  while link < to and not links.outgrows(round.newest, link) { link += 1 }
  if link >= to { return none }

  // A chain can begin with that link, but one that's in a tail has more behind it.
  var length = u32(@period)
  (first, end) = @tails_before(links, round)
  for at in first..end {
    tail = @tails[at]
    if tail.length > length and links.outgrows(round.newest, tail.round.oldest) {
      link = tail.round.oldest
      length = tail.length
    }
  }

  (link, length)
}

// The range of tails whose rounds end one link before this one does.
fn Loops.tails_before(self, links: Links, round: Round) -> (Size, Size) {
  claim result.1 <= @tails.size
  claim if @is_sound(links) and links.is_round(round, @period) {
    every at, tail in @tails {
      (result.0 <= at < result.1)
        == (links.leads_to(tail.round.oldest, round.oldest)
          and tail.round == round.back(tail.round.oldest, @period))
    }
  }

  (from, to) = links.before(round.oldest)
  (@position(round.back(from, @period)), @position(round.back(to, @period)))
}

// How many tails have an earlier round than this.
fn Loops.position(self, round: Round) -> Size {
  claim result <= @tails.size
  claim every at, tail in @tails { (at < result) == (tail.round < round) }

  start = @starts[round.newest]
  end = @starts.get(round.newest + 1) else @tails.size
  start + @tails[start..end].partition_point(tail => tail.round < round)
}

// For each link, whether a runaway chain goes from its producer to its use.
fn Loops.runaway_links(
  self,
  links: Links,
  rounds: Rounds,
  search: ProofOnly<Search>,
) -> List<Bool> {
  proved require @is_sound(links) and links.are_true_to(search)
  claim every link: LinkId {
    if link < result.size and result[link] { links.joins_runaways(link, search, rounds) }
  }

  claim if @is_complete(links, links.all.size) { links.are_marked(result, @period, rounds) }

  var is_runaway = List.filled(links.all.size, false)
  var ahead = List.filled(@tails.size, u32(0))  // How many more links can follow each tail.
  prove every tail in @tails { links.goes_on(tail.round, 0, @period, search, rounds) } by {
    round_goes_on(links, tail.round, @period, search, rounds)
  }

  for at, tail in reverse @tails {
    // A tail only comes before later ones, so by its turn, its `ahead` is final.
    invariant every done in at..@tails.size { @is_spread(done, ahead, is_runaway, links, rounds) }
    invariant every link: LinkId {
      if link < is_runaway.size and is_runaway[link] { links.joins_runaways(link, search, rounds) }
    }

    invariant ahead.size == @tails.size
      and every i, each in @tails { links.goes_on(each.round, ahead[i], @period, search, rounds) }

    further = ahead[at]
    if (Int(tail.length) + further) / @period < rounds { continue }

    proof round_is_runaway(links, tail, further, @period, search, rounds)
    is_runaway[tail.round.newest] = true
    is_runaway[tail.round.middle] = true
    is_runaway[tail.round.oldest] = true

    (first, end) = @tails_before(links, tail.round)
    prove every i in first..end { i < at } by {
      links_are_in_order(links, @tails[i].round.newest, tail.round.newest)
    }

    for earlier in first..end {
      if links.outgrows(tail.round.newest, @tails[earlier].round.oldest) {
        proof step_goes_on(
          links,
          @tails[earlier].round,
          tail.round,
          further,
          @period,
          search,
          rounds,
        )
        ahead[earlier] = max(ahead[earlier], further + 1)
      }
    }
  }

  proof if @is_complete(links, links.all.size) {
    chains_are_marked(self, ahead, is_runaway, links, rounds)
  }

  is_runaway
}

// The pairs of uses of which the first feeds the second on a runaway chain.
pub fn Loops.feeds(
  self,
  links: Links,
  rounds: Rounds,
  search: ProofOnly<Search>,
) -> List<(UseId, UseId)> {
  proved require @is_sound(links) and links.are_true_to(search)
  claim every feed in result {
    is_on_runaway_chain(feed.0, search, rounds) and is_on_runaway_chain(feed.1, search, rounds)
  }

  claim if @is_complete(links, links.all.size) and links.cover(search) {
    are_listed(result, @period, search, rounds)
  }

  var feeds = List<(UseId, UseId)>()
  is_runaway = @runaway_links(links, rounds, search)
  for id in 0..LinkId(links.all.size) {
    invariant links.lists(feeds, is_runaway, id)

    if is_runaway[id] and links.all[id].producer is some(producer) {
      feeds.push((producer, links.all[id].use))
    }
  }

  proof if @is_complete(links, links.all.size) and links.cover(search) {
    chains_are_listed(links, feeds, is_runaway, @period, search, rounds)
  }

  feeds
}

fn Loops.longest_tail(self, links: Links, use: UseId) -> Tail? {
  @tails[@starts[links.starts[use]]..@starts[links.starts[use + 1]]].max_by(tail => tail.length)
}

// For each use that ends a runaway chain, the longest that it ends.
pub fn Loops.runs(self, links: Links, rounds: Rounds) -> List<Run> {
  var runs = List<Run>()
  for last in 0..links.starts.size - 1 {
    tail = @longest_tail(links, last) else continue
    if tail.length / @period >= rounds {
      runs.push(Run { last, period: @period, length: tail.length })
    }
  }

  runs
}

// The longest chain that ends with this use, oldest first.
pub fn Loops.chain(self, links: Links, last: UseId) -> List<Link> {
  claim every link in result { links.all.has(link) }

  var round = (@longest_tail(links, last) else panic("the use ends a chain")).round
  var chain = [round.newest, round.middle, round.oldest][..@period].map(link => links.all[link])
  while @best_before(links, round) is some((link, _)) {
    chain.push(links.all[link])
    round = round.back(link, @period)
  }

  chain.reverse()
  chain
}
