// How links look to the search for long chains, which has to tell which of a use's triggers grew.
import splitmix
import ./links { Link, Links, Role }
import ./search { Search }
import ./sets

// All that matters about a link to the one that comes a round before or after it. The hashes only
// choose which chains are followed, so a collision can't make a chain runaway.
pub data Look {
  role: Role,
  size: i128,
  listings: Size,  // How many of the use's triggers a chain can't tell from this one.
  own_hash: u64,   // Of its size.
  use_hash: u64,   // The sum of that for all the use's triggers.
}

pub spec fn Look.describes(self, link: Link) -> Bool { @role == link.role() and @size == link.size }

fn Look.of(search: Search, link: Link) -> Look {
  claim result.describes(link)

  var listings = 0, use_hash: u64 = 0
  for trigger in search.uses[link.use].triggers {
    other = Link.of(search, link.use, trigger)
    if other.traits() == link.traits() { listings += 1 }
    use_hash = use_hash +% hash(other.size)
  }

  own_hash = hash(link.size)
  Look { role: link.role(), size: link.size, listings, own_hash, use_hash }
}

fn hash(size: i128) -> u64 {
  splitmix.mix(u64.wrap(size) +% splitmix.mix(u64.wrap(size >> 64)))
}

// This trigger has grown since the earlier round, and the use's others have kept their sizes.
pub fn Look.follows(self, earlier: Look) -> Bool {
  claim if result { @role == earlier.role and @size > earlier.size }

  if @role != earlier.role or @size <= earlier.size { return false }

  change = @use_hash -% earlier.use_hash
  for listings in 1..=min(@listings, earlier.listings) {
    if change == u64(listings) *% (@own_hash -% earlier.own_hash) { return true }
  }

  false
}

// Either could take the other's place in a round, since none of their uses' triggers differs in
// size.
pub fn Look.matches(self, other: Look) -> Bool {
  @role == other.role and @size == other.size and @use_hash == other.use_hash
}

// A position in `Looks.all`.
pub type LookId = u32

// The looks of one round's links, oldest first. Chains that only differ in which of two like
// triggers they run through have the same rounds, so they're followed together.
pub type RoundLooks = List<LookId>

// Each distinct look once, and the one that each link has.
pub type Looks { pub readonly all: List<Look>, pub readonly of_link: List<LookId> }

spec fn are_described(links: [Link], of_link: [LookId], looks: [Look]) -> Bool {
  of_link.size == links.size
    and every link, look in of_link { look < looks.size and looks[look].describes(links[link]) }
}

pub spec fn Looks.describe(self, links: Links) -> Bool { are_described(links.all, @of_link, @all) }

pub fn Looks.of(search: Search, links: Links) -> Looks {
  claim result.describe(links)

  var all = Set<Look>(), of_link = List<LookId>()
  for link in links.all {
    of_link.push(LookId(sets.intern(edit all, Look.of(search, link))))
  }

  Looks { all: all.into_list(), of_link }
}
