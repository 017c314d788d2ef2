// Finds every runaway chain whose pattern has up to three uses, whichever triggers it runs through.
//
// Whether a link can be added to a chain depends only on the chain's last round. So all the chains
// that end with the same round are taken together: one pass works out how long they can be, and a
// pass back, how much further they can go. With k triggers each, a use ends up to k^3 rounds.
import ./ancestry { Link }
import ./expressions { UseId }
import ./repetitions { Run }
import ./runaway { Rounds }
import ./search { Search }

pub type Period = Int where 1 <= it <= 3

// A position in `Links.all`.
type LinkId = u32

// Every use's links, in the order of the log. Those of use n are from starts[n] to starts[n + 1].
pub type Links { all: List<Link>, starts: List<LinkId> }

pub fn Links.of(search: Search) -> Links {
  var all = List<Link>(), starts: List<LinkId> = [0]
  for id, use in search.uses {
    // A match often lists an expression several times, or several that a chain can't tell apart.
    var own = use.triggers.map(trigger => ancestry.link_of(search, id, trigger))
    own.sort_by(link => traits(link))
    own.dedup_by(link => traits(link))
    all.extend(own)
    starts.push(LinkId(all.size))
  }

  Links { all, starts }
}

fn traits(link: Link) -> (Int, Int, i128) { (link.producer else -1, link.head, link.size) }

// The range of links that can come just before this one in a chain.
fn Links.before(self, link: LinkId) -> (LinkId, LinkId) {
  producer = @all[link].producer else return (0, 0)
  (@starts[producer], @starts[producer + 1])
}

fn Links.are_alike(self, first: LinkId, second: LinkId) -> Bool {
  @all[first].rule == @all[second].rule and @all[first].head == @all[second].head
}

fn Links.outgrows(self, later: LinkId, earlier: LinkId) -> Bool {
  @are_alike(later, earlier) and @all[later].size > @all[earlier].size
}

// The last `period` links of a chain. If that's fewer than three, the oldest is written again.
data Round { newest: LinkId, middle: LinkId, oldest: LinkId }

Round is Ordered

// The round that ends one link sooner, in a chain where `link` comes just before this round.
fn Round.back(self, link: LinkId, period: Period) -> Round {
  match period {
    1 => Round { newest: link, middle: link, oldest: link }
    2 => Round { newest: @middle, middle: link, oldest: link }
    else => Round { newest: @middle, middle: @oldest, oldest: link }
  }
}

// The rounds that end with this link, in order. Growth is judged by the shortest pattern, so those
// that just repeat one step are left out.
fn Links.rounds_to(self, newest: LinkId, period: Period) -> List<Round> {
  if period == 1 { return [Round { newest, middle: newest, oldest: newest }] }

  var rounds = List<Round>()
  (first, end) = @before(newest)
  for middle in first..end {
    (from, to) = if period == 3 { @before(middle) } else { (middle, middle + 1) }
    for oldest in from..to {
      if @are_alike(newest, middle) and @are_alike(newest, oldest) { continue }
      rounds.push(Round { newest, middle, oldest })
    }
  }

  rounds
}

// Of the chains that repeat and grow, the longest that ends with this round has `length` links.
data Tail { round: Round, length: u32 }

// The chains whose pattern has `period` uses.
pub type Loops {
  period: Period,
  tails: List<Tail> = [],    // Sorted by round. A round that no link can come before has none.
  starts: List<Size> = [0],  // Those that end with link n are from starts[n] to starts[n + 1].
}

pub fn Loops.find(links: Links, period: Period) -> Loops {
  var loops = Loops { period }
  for newest in 0..LinkId(links.all.size) {
    for round in links.rounds_to(newest, period) {
      (_, length) = loops.best_before(links, round) else continue
      loops.tails.push(Tail { round, length: length + 1 })
    }

    loops.starts.push(loops.tails.size)
  }

  loops
}

// The link that comes just before the round in its longest chain, and that chain's length without
// the round's newest link.
fn Loops.best_before(self, links: Links, round: Round) -> (LinkId, u32)? {
  (from, to) = links.before(round.oldest)
  if from == to or links.all[from].rule != links.all[round.newest].rule { return none }

  var link = from
  while link < to and not links.outgrows(round.newest, link) { link += 1 }
  if link >= to { return none }

  var length = u32(@period)
  (first, end) = @tails_before(links, round)
  for tail in @tails[first..end] {
    if tail.length > length and links.outgrows(round.newest, tail.round.oldest) {
      link = tail.round.oldest
      length = tail.length
    }
  }

  (link, length)
}

// The range of tails whose rounds end one link before this one does.
fn Loops.tails_before(self, links: Links, round: Round) -> (Size, Size) {
  (from, to) = links.before(round.oldest)
  (@position(round.back(from, @period)), @position(round.back(to, @period)))
}

// How many tails have an earlier round than this.
fn Loops.position(self, round: Round) -> Size {
  start = @starts[round.newest]
  end = @starts.get(round.newest + 1) else @tails.size
  start + @tails[start..end].partition_point(tail => tail.round < round)
}

// For each link, whether a runaway chain goes from its producer to its use.
fn Loops.runaway_links(self, links: Links, rounds: Rounds) -> List<Bool> {
  var is_runaway = List.filled(links.all.size, false), ahead = List.filled(@tails.size, u32(0))
  for at, tail in reverse @tails {
    if (Int(tail.length) + ahead[at]) / @period < rounds { continue }

    for link in [tail.round.newest, tail.round.middle, tail.round.oldest] {
      is_runaway[link] = true
    }

    (first, end) = @tails_before(links, tail.round)
    for earlier in first..end {
      if links.outgrows(tail.round.newest, @tails[earlier].round.oldest) {
        ahead[earlier] = max(ahead[earlier], ahead[at] + 1)
      }
    }
  }

  is_runaway
}

// The pairs of uses of which the first feeds the second on a runaway chain.
pub fn Loops.feeds(self, links: Links, rounds: Rounds) -> List<(UseId, UseId)> {
  var feeds = List<(UseId, UseId)>()
  for id, is_runaway in @runaway_links(links, rounds) {
    if is_runaway and links.all[id].producer is some(producer) {
      feeds.push((producer, links.all[id].use))
    }
  }

  feeds
}

fn Loops.longest_tail(self, links: Links, use: UseId) -> Tail? {
  @tails[@starts[links.starts[use]]..@starts[links.starts[use + 1]]].max_by(tail => tail.length)
}

// For each use that ends a runaway chain, the longest that it ends.
pub fn Loops.runs(self, links: Links, rounds: Rounds) -> List<Run> {
  var runs = List<Run>()
  for last in 0..links.starts.size - 1 {
    tail = @longest_tail(links, last) else continue
    if tail.length / @period >= rounds {
      runs.push(Run { last, period: @period, length: tail.length })
    }
  }

  runs
}

// The longest chain that ends with this use, oldest first.
pub fn Loops.chain(self, links: Links, last: UseId) -> List<Link> {
  var round = (@longest_tail(links, last) else panic("the use ends a chain")).round
  var chain = [round.newest, round.middle, round.oldest][..@period].map(link => links.all[link])
  while @best_before(links, round) is some((link, _)) {
    chain.push(links.all[link])
    round = round.back(link, @period)
  }

  chain.reverse()
  chain
}
