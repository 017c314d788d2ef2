// Finds where the long loops begin in which just one trigger of each use grows.
//
// A use and its last round differ in the size of one trigger, and that shows which to follow. So
// two tracks go back side by side, from a use and from an ancestor, until the first reaches the
// place where the second set out. That's two rounds, and the chain is then followed to its start.
import splitmix
import ./ancestry { Ancestors }
import ./expressions { UseId }
import ./links { Link, LinkId, Links, Role }
import ./runaway { Rounds }
import ./search { Search }
import ./sets

// Shorter patterns are left to short_chains.
const min_period = 4

// Spans are slow to work out, and are only worth it once a walk has forked this often. They rule
// out the countless ways through triggers that grow for a round or two.
const forks_without_spans = 64

// All that matters about a link to the one that comes a round before or after it. The hashes only
// choose which chains are followed, so a collision can't make a chain runaway.
pub data Look {
  role: Role,
  size: i128,
  listings: Size,  // How many of the use's triggers a chain can't tell from this one.
  own_hash: u64,   // Of its size.
  use_hash: u64,   // The sum of that for all the use's triggers.
}

pub spec fn Look.describes(self, link: Link) -> Bool { @role == link.role() and @size == link.size }

fn Look.of(search: Search, link: Link) -> Look {
  claim result.describes(link)

  var listings = 0, use_hash: u64 = 0
  for trigger in search.uses[link.use].triggers {
    other = Link.of(search, link.use, trigger)
    if other.traits() == link.traits() { listings += 1 }
    use_hash = use_hash +% hash(other.size)
  }

  own_hash = hash(link.size)
  Look { role: link.role(), size: link.size, listings, own_hash, use_hash }
}

fn hash(size: i128) -> u64 {
  splitmix.mix(u64.wrap(size) +% splitmix.mix(u64.wrap(size >> 64)))
}

// This trigger has grown since the earlier round, and the use's others have kept their sizes. A
// look whose size was set to 0 stands before a first round, and is only followed by what it was.
pub fn Look.follows(self, earlier: Look) -> Bool {
  claim if result { @role == earlier.role and @size > earlier.size }

  if @role != earlier.role or @size <= earlier.size { return false }
  if earlier.size == 0 {
    return @own_hash == earlier.own_hash and @use_hash == earlier.use_hash
  }

  change = @use_hash -% earlier.use_hash
  for listings in 1..=min(@listings, earlier.listings) {
    if change == u64(listings) *% (@own_hash -% earlier.own_hash) { return true }
  }

  false
}

// A position in `Openings.looks`.
pub type LookId = u32

// The looks of one round's links, oldest first. Chains that only differ in which of two like
// triggers they run through have the same rounds, so they're followed together.
pub type RoundLooks = List<LookId>

// A chain that begins with this link may have this as its first round.
data Start { link: LinkId, round: RoundLooks }

pub data Openings {
  looks: List<Look>,
  of_link: List<LookId>,
  // For each link that begins a chain, the first rounds that it can have, with their sizes set
  // to 0.
  patterns: Map<LinkId, List<RoundLooks>>,
}

pub spec fn are_described(links: [Link], of_link: [LookId], looks: [Look]) -> Bool {
  of_link.size == links.size
    and every link, look in of_link { look < looks.size and looks[look].describes(links[link]) }
}

pub fn find(search: Search, links: Links, rounds: Rounds) -> Openings {
  claim are_described(links.all, result.of_link, result.looks)

  var looks = Set<Look>(), of_link = List<LookId>()
  for at, link in links.all {
    invariant are_described(links.all[..at], of_link, looks.keys())

    of_link.push(LookId(sets.intern(edit looks, Look.of(search, link))))
  }

  var tracks = Tracks { search, links, rounds, looks, of_link }
  repeated = tracks.repeated_rounds()
  var patterns = Map<LinkId, List<RoundLooks>>()
  for start in tracks.earliest_starts(repeated) {
    invariant are_described(links.all, of_link, looks.keys())

    var pattern = List<LookId>()
    for id in start.round {
      pattern.push(LookId(sets.intern(edit looks, Look { ..looks.key_at(id), size: 0 })))
    }

    patterns.get_or_insert(start.link, []).push(pattern)
  }

  Openings { looks: looks.into_list(), of_link, patterns }
}

// The most rounds that a link could have up to it, and from it on, judging each use alone.
data Span { before: Int = 1, after: Int = 1 }

data Tracks {
  search: read Search,
  links: read Links,
  rounds: Rounds,
  looks: read Set<Look>,
  of_link: [LookId],
  spans: List<Span> = [],  // Each link's, once they've been worked out.
}

fn Tracks.look(self, link: LinkId) -> read Look { @looks.key_at(@of_link[link]) }

// The two links could be a round apart on a runaway chain.
fn Tracks.can_pair(self, later: LinkId, earlier: LinkId) -> Bool {
  @look(later).follows(@look(earlier))
    and (@spans.is_empty() or @spans[earlier].before + @spans[later].after >= @rounds)
}

// The links of the use and of its recent ancestors that could be a round apart, later first.
fn Tracks.pairs(self, use: UseId) -> List<(LinkId, LinkId)> {
  var pairs = List<(LinkId, LinkId)>()
  (first, end) = @links.of_use(use)
  for ancestor in Ancestors.of(@search, @search.uses[use]) {
    (from, to) = @links.of_use(ancestor)
    for later in first..end {
      for earlier in from..to {
        if @can_pair(later, earlier) { pairs.push((later, earlier)) }
      }
    }
  }

  pairs
}

fn Tracks.find_spans(self) -> List<Span> {
  var spans = List.filled(@of_link.size, Span {})
  for use in 0..@search.uses.size {
    for (later, earlier) in @pairs(use) {
      spans[later].before = max(spans[later].before, spans[earlier].before + 1)
    }
  }

  for use in reverse 0..@search.uses.size {
    for (later, earlier) in @pairs(use) {
      spans[earlier].after = max(spans[earlier].after, spans[later].after + 1)
    }
  }

  spans
}

// Follows each start back, to those that no link can come before.
fn Tracks.earliest_starts(self, take starts: Set<Start>) -> List<Start> {
  var earliest = List<Start>(), at = 0
  while at < starts.size {
    start = copy starts.key_at(at)
    at += 1

    newest = @looks.key_at(start.round[start.round.size - 1])
    var is_earliest = true
    (first, end) = @links.before(start.link)
    for link in first..end {
      if not newest.follows(@look(link)) { continue }
      is_earliest = false
      starts.put(Start { link, round: [@of_link[link]] + start.round[..start.round.size - 1] })
    }

    if is_earliest { earliest.push(start) }
  }

  earliest
}

// The first track has to reach the `goal` within `max_period` links. `passed` is newest first.
data Walk {
  goal: UseId,
  max_period: Int,
  passed: List<LookId> = [],
  forks: Set<(LinkId, LinkId, List<LookId>)> = Set(),
}

// Some rounds that follow another, including one of each chain that has enough of them.
fn Tracks.repeated_rounds(edit self) -> Set<Start> {
  generations = ancestry.generations(@search)
  max_periods = @links.all.map(link => {
    producer = link.producer else return 0
    max_period_between(generations[producer], generations[link.use], @rounds)
  })

  var found = Set<Start>()
  for use in 0..@search.uses.size {
    (first, end) = @links.of_use(use)
    if max_periods[first..end].all(period => period < min_period) { continue }

    for (later, earlier) in @pairs(use) {
      var walk = Walk { goal: @links.all[earlier].use, max_period: max_periods[later] }
      @go_back(later, earlier, edit walk, edit found)
    }
  }

  found
}

// The longest pattern that a link between these generations has to look for. A chain can be found
// from any link after its first two rounds, and of any 2^n links in a row, one passes a multiple
// of 2^n. So the longer patterns are left to those links, and most links look for none.
fn max_period_between(earlier: Int, later: Int, rounds: Rounds) -> Int {
  var step = 1
  while earlier / step != later / step { step *= 2 }
  (step - 1) / (rounds - 2)
}

fn Tracks.go_back(
  edit self,
  later: LinkId,
  earlier: LinkId,
  edit walk: Walk,
  edit found: Set<Start>,
) {
  producer = @links.all[later].producer else return
  walk.passed.push(@of_link[later])
  if producer == walk.goal and @is_long_pattern(walk.passed) {
    found.put(Start { link: later, round: walk.passed.reversed() })
  } else if producer > walk.goal and walk.passed.size < walk.max_period {
    // There's only more than one way on where two of a use's triggers have one size.
    var is_fork = false
    (first, end) = @links.before(later)
    (from, to) = @links.before(earlier)
    for next in first..end {
      for other in from..to {
        if not @can_pair(next, other) { continue }
        if is_fork and not walk.forks.add((next, other, copy walk.passed)) { continue }
        if walk.forks.size > forks_without_spans and @spans.is_empty() { @spans = @find_spans() }
        is_fork = true
        @go_back(next, other, edit walk, edit found)
      }
    }
  }

  _ = walk.passed.pop()
}

// Growth is judged by the shortest pattern, so one that's a shorter one written again doesn't
// count.
fn Tracks.is_long_pattern(self, round: [LookId]) -> Bool {
  if round.size < min_period { return false }

  for shorter in 1..=round.size / 2 {
    if round.size % shorter != 0 { continue }
    var at = shorter
    while at < round.size
        and @looks.key_at(round[at]).role == @looks.key_at(round[at - shorter]).role {
      at += 1
    }

    if at == round.size { return false }
  }

  true
}
