// Finds where the long chains begin in which just one trigger of each use grows.
//
// A use and its last round differ in the size of one trigger, and that shows which to follow. So
// two tracks go back side by side, from a use and from an ancestor, until the first reaches the
// place where the second set out. That's two rounds, and the chain is then followed to its start.
import ./ancestry { Ancestors }
import ./expressions { UseId }
import ./links { LinkId, Links }
import ./looks { Look, LookId, Looks, RoundLooks }
import ./runaway { Rounds }
import ./search { Search }

// Shorter patterns are left to short_chains.
const min_period = 4

// Spans are slow to work out, and are only worth it once a walk has forked this often. They rule
// out the countless ways through triggers that grow for a round or two.
const forks_without_spans = 64

// A chain that begins with this link may have this as its first round.
data Start { link: LinkId, round: RoundLooks }

// For each link that begins a chain, the first rounds that it can have.
pub type Openings = Map<LinkId, List<RoundLooks>>

pub fn find(search: Search, links: Links, looks: Looks, rounds: Rounds) -> Openings {
  var tracks = Tracks { search, links, looks, rounds }, openings: Openings = Map()
  repeated = tracks.repeated_rounds()
  for start in tracks.earliest_starts(repeated) {
    openings.get_or_insert(start.link, []).push(start.round)
  }

  openings
}

// The most rounds that a link could have up to it, and from it on, judging each use alone.
data Span { before: Int = 1, after: Int = 1 }

data Tracks {
  search: read Search,
  links: read Links,
  looks: read Looks,
  rounds: Rounds,
  spans: List<Span> = [],  // Each link's, once they've been worked out.
}

fn Tracks.look(self, link: LinkId) -> read Look { @looks.all[@looks.of_link[link]] }

// The two links could be a round apart on a runaway chain.
fn Tracks.can_pair(self, later: LinkId, earlier: LinkId) -> Bool {
  @look(later).follows(@look(earlier))
    and (@spans.is_empty() or @spans[earlier].before + @spans[later].after >= @rounds)
}

// The links of the use and of its recent ancestors that could be a round apart, later first.
fn Tracks.pairs(self, use: UseId) -> List<(LinkId, LinkId)> {
  var pairs = List<(LinkId, LinkId)>()
  (first, end) = @links.of_use(use)
  for ancestor in Ancestors.of(@search, @search.uses[use]) {
    (from, to) = @links.of_use(ancestor)
    for later in first..end {
      for earlier in from..to {
        if @can_pair(later, earlier) { pairs.push((later, earlier)) }
      }
    }
  }

  pairs
}

fn Tracks.find_spans(self) -> List<Span> {
  var spans = List.filled(@links.all.size, Span {})
  for use in 0..@search.uses.size {
    for (later, earlier) in @pairs(use) {
      spans[later].before = max(spans[later].before, spans[earlier].before + 1)
    }
  }

  for use in reverse 0..@search.uses.size {
    for (later, earlier) in @pairs(use) {
      spans[earlier].after = max(spans[earlier].after, spans[later].after + 1)
    }
  }

  spans
}

// Follows each start back, to those that no link can come before.
fn Tracks.earliest_starts(self, take starts: Set<Start>) -> List<Start> {
  var earliest = List<Start>(), at = 0
  while at < starts.size {
    start = copy starts.key_at(at)
    at += 1

    newest = @looks.all[start.round[start.round.size - 1]]
    var is_earliest = true
    (first, end) = @links.before(start.link)
    for link in first..end {
      if not newest.follows(@look(link)) { continue }
      is_earliest = false
      starts.put(Start {
        link,
        round: [@looks.of_link[link]] + start.round[..start.round.size - 1],
      })
    }

    if is_earliest { earliest.push(start) }
  }

  earliest
}

// The first track has to reach the `goal` within `max_period` links. `passed` is newest first.
data Walk {
  goal: UseId,
  max_period: Int,
  passed: List<LookId> = [],
  forks: Set<(LinkId, LinkId, List<LookId>)> = Set(),
}

// Some rounds that follow another, including one of each chain that has enough of them.
fn Tracks.repeated_rounds(edit self) -> Set<Start> {
  generations = ancestry.generations(@search)
  max_periods = @links.all.map(link => {
    producer = link.producer else return 0
    max_period_between(generations[producer], generations[link.use], @rounds)
  })

  var found = Set<Start>()
  for use in 0..@search.uses.size {
    (first, end) = @links.of_use(use)
    if max_periods[first..end].all(period => period < min_period) { continue }

    for (later, earlier) in @pairs(use) {
      var walk = Walk { goal: @links.all[earlier].use, max_period: max_periods[later] }
      @go_back(later, earlier, edit walk, edit found)
    }
  }

  found
}

// The longest pattern that a link between these generations has to look for. A chain can be found
// from any link after its first two rounds, and of any 2^n links in a row, one passes a multiple
// of 2^n. So the longer patterns are left to those links, and most links look for none.
fn max_period_between(earlier: Int, later: Int, rounds: Rounds) -> Int {
  var step = 1
  while earlier / step != later / step { step *= 2 }
  (step - 1) / (rounds - 2)
}

fn Tracks.go_back(
  edit self,
  later: LinkId,
  earlier: LinkId,
  edit walk: Walk,
  edit found: Set<Start>,
) {
  producer = @links.all[later].producer else return
  walk.passed.push(@looks.of_link[later])
  if producer == walk.goal and @is_long_pattern(walk.passed) {
    found.put(Start { link: later, round: walk.passed.reversed() })
  } else if producer > walk.goal and walk.passed.size < walk.max_period {
    // There's only more than one way on where two of a use's triggers have one size.
    var is_fork = false
    (first, end) = @links.before(later)
    (from, to) = @links.before(earlier)
    for next in first..end {
      for other in from..to {
        if not @can_pair(next, other) { continue }
        if is_fork and not walk.forks.add((next, other, copy walk.passed)) { continue }
        if walk.forks.size > forks_without_spans and @spans.is_empty() { @spans = @find_spans() }
        is_fork = true
        @go_back(next, other, edit walk, edit found)
      }
    }
  }

  _ = walk.passed.pop()
}

// Growth is judged by the shortest pattern, so one that's a shorter one written again doesn't
// count.
fn Tracks.is_long_pattern(self, round: [LookId]) -> Bool {
  if round.size < min_period { return false }

  for shorter in 1..=round.size / 2 {
    if round.size % shorter != 0 { continue }
    var at = shorter
    while at < round.size and @looks.all[round[at]].role == @looks.all[round[at - shorter]].role {
      at += 1
    }

    if at == round.size { return false }
  }

  true
}
