// Finds where the long chains begin in which just one trigger of each use grows.
//
// A use and its last round differ in the size of one trigger, and that shows which to follow. So
// two tracks go back side by side, from a use and from an ancestor, until the first reaches the
// place where the second set out. That's two rounds, and the chain is then followed to its start.
import ./ancestry { Ancestors }
import ./expressions { UseId }
import ./links { LinkId, Links }
import ./looks { Look, LookId, Looks, RoundLooks }
import ./runaway { Rounds }
import ./search { Search }

// Shorter patterns are left to short_chains.
const min_period = 4

// Spans are slow to work out, and are only worth it once a walk has forked this often. They rule
// out the countless ways through triggers that grow for a round or two.
const forks_without_spans = 64

// A chain that begins with this link may have this as its first round.
data Start { link: LinkId, round: RoundLooks }

// For each link that begins a chain, the first rounds that it can have.
pub type Openings = Map<LinkId, List<RoundLooks>>

pub fn find(search: Search, links: Links, looks: Looks, rounds: Rounds) -> Openings {
  var tracks = Tracks { search, links, looks, rounds }, openings: Openings = Map()
  repeated = tracks.repeated_rounds()
  for start in tracks.earliest_starts(repeated) {
    openings.get_or_insert(start.link, []).push(start.round)
  }

  openings
}

// The most rounds that a link could have up to it, and from it on, judging each use alone.
data Span { before: Int = 1, after: Int = 1 }

data Tracks {
  search: read Search,
  links: read Links,
  looks: read Looks,
  rounds: Rounds,
  spans: List<Span>? = none,  // Each link's, once a walk has needed them.
}

// Where the two tracks stand.
data Pair { later: LinkId, earlier: LinkId }

fn Tracks.look(self, link: LinkId) -> read Look { @looks.all[@looks.of_link[link]] }

// The two links could be a round apart on a runaway chain.
fn Tracks.can_pair(self, pair: Pair) -> Bool {
  @look(pair.later).follows(@look(pair.earlier)) and not @is_ruled_out(pair)
}

// No chain through the two links has enough rounds. Without spans, that isn't known of any pair.
fn Tracks.is_ruled_out(self, pair: Pair) -> Bool {
  @spans is some(spans) and spans[pair.earlier].before + spans[pair.later].after < @rounds
}

// The links of the use and of its recent ancestors that could be a round apart.
fn Tracks.pairs(self, use: UseId) -> List<Pair> {
  var pairs = List<Pair>()
  (first, end) = @links.of_use(use)
  for ancestor in Ancestors.of(@search, @search.uses[use]) {
    (from, to) = @links.of_use(ancestor)
    for later in first..end {
      for earlier in from..to {
        pair = Pair { later, earlier }
        if @can_pair(pair) { pairs.push(pair) }
      }
    }
  }

  pairs
}

fn Tracks.find_spans(self) -> List<Span> {
  var spans = List.filled(@links.all.size, Span {})
  for use in 0..@search.uses.size {
    for Pair { later, earlier } in @pairs(use) {
      spans[later].before = max(spans[later].before, spans[earlier].before + 1)
    }
  }

  for use in reverse 0..@search.uses.size {
    for Pair { later, earlier } in @pairs(use) {
      spans[earlier].after = max(spans[earlier].after, spans[later].after + 1)
    }
  }

  spans
}

// Follows each start back, to those that no link can come before.
fn Tracks.earliest_starts(self, take starts: Set<Start>) -> List<Start> {
  var earliest = List<Start>(), at = 0
  while at < starts.size {
    start = copy starts.key_at(at)
    at += 1

    newest = @looks.all[start.round[start.round.size - 1]]
    var is_earliest = true
    (first, end) = @links.before(start.link)
    for link in first..end {
      if not newest.follows(@look(link)) { continue }
      is_earliest = false
      starts.put(Start {
        link,
        round: [@looks.of_link[link]] + start.round[..start.round.size - 1],
      })
    }

    if is_earliest { earliest.push(start) }
  }

  earliest
}

// Some rounds that follow another, including one of each chain that has enough of them.
fn Tracks.repeated_rounds(edit self) -> Set<Start> {
  generations = ancestry.generations(@search)
  max_periods = @links.all.map(link => {
    producer = link.producer else return 0
    max_period_between(generations[producer], generations[link.use], @rounds)
  })

  var found = Set<Start>()
  for use in 0..@search.uses.size {
    (first, end) = @links.of_use(use)
    if max_periods[first..end].all(period => period < min_period) { continue }

    for pair in @pairs(use) { @walk_back(pair, max_periods[pair.later], edit found) }
  }

  found
}

// The longest pattern that a link between these generations has to look for. A chain can be found
// from any link after its first two rounds, and of any 2^n links in a row, one passes a multiple
// of 2^n. So the longer patterns are left to those links, and most links look for none.
fn max_period_between(earlier: Int, later: Int, rounds: Rounds) -> Int {
  var step = 1
  while earlier / step != later / step { step *= 2 }
  (step - 1) / (rounds - 2)
}

// Puts in `found` each round that takes the later track to the use where the earlier one set out.
fn Tracks.walk_back(edit self, first: Pair, max_period: Int, edit found: Set<Start>) {
  goal = @links.all[first.earlier].use
  var walk = Walk {}, next: Pair? = first
  while next is some(pair) {
    walk.passed.push(@looks.of_link[pair.later])
    producer = @links.all[pair.later].producer
    if producer == goal and @is_long_pattern(walk.passed) {
      found.put(Start { link: pair.later, round: walk.passed.reversed() })
    } else if producer is some(use) and use > goal and walk.passed.size < max_period {
      walk.add_ways_on(pair, self)
    }

    next = walk.take_next_way(self)

    // The walk goes on from where it is. To start it again could change which loops are found, of
    // those that aren't promised.
    if walk.forks.size > forks_without_spans and @spans is none { @spans = @find_spans() }
  }
}

// A pair that a walk can go on to, from where it had passed `depth` links.
data Way { pair: Pair, depth: Size }

data Walk {
  passed: List<LookId> = [],  // The later track's looks, newest first.
  untried: List<Way> = [],    // The one to try next is last.
  // The ways that it backed up for, and what it had passed.
  forks: Set<(Pair, List<LookId>)> = Set(),
}

// There's only more than one way on where two of a use's triggers have one size.
fn Walk.add_ways_on(edit self, from: Pair, tracks: Tracks) {
  (first_later, end_later) = tracks.links.before(from.later)
  (first_earlier, end_earlier) = tracks.links.before(from.earlier)
  for later in reverse first_later..end_later {
    for earlier in reverse first_earlier..end_earlier {
      pair = Pair { later, earlier }
      if tracks.can_pair(pair) { @untried.push(Way { pair, depth: @passed.size }) }
    }
  }
}

// Backs up as far as it has to. It never backs up twice for one pair with the same looks behind it.
fn Walk.take_next_way(edit self, tracks: Tracks) -> Pair? {
  while @untried.pop() is some(way) {
    if tracks.is_ruled_out(way.pair) { continue }  // The spans can be newer than the way.

    is_fork = way.depth < @passed.size
    if is_fork and not @forks.put((way.pair, copy @passed[..way.depth])) { continue }

    @passed.truncate(way.depth)
    return way.pair
  }

  none
}

// Growth is judged by the shortest pattern, so one that's a shorter one written again doesn't
// count.
fn Tracks.is_long_pattern(self, round: [LookId]) -> Bool {
  if round.size < min_period { return false }

  for shorter in 1..=round.size / 2 {
    if round.size % shorter != 0 { continue }
    var at = shorter
    while at < round.size and @looks.all[round[at]].role == @looks.all[round[at - shorter]].role {
      at += 1
    }

    if at == round.size { return false }
  }

  true
}
