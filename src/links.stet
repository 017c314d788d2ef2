// The links that chains are made of. A use has one for each trigger that a chain could run through.
part link_proofs

import ./expressions { UseId }
import ./rules { RuleId }
import ./search { Search, Trigger }
import ./terms { TermId }

// A use, seen through one of its triggers.
pub data Link { use: UseId, rule: RuleId, producer: UseId?, term: TermId, head: Int, size: i128 }

pub fn Link.of(search: Search, use: UseId, trigger: Trigger) -> Link {
  Link {
    use,
    rule: search.uses[use].rule,
    producer: trigger.producer,
    term: trigger.term,
    head: search.terms.head(trigger.term),
    size: search.terms.size(trigger.term),
  }
}

// The link says of its use just what the search does.
pub spec fn Link.is_true_to(self, search: Search) -> Bool {
  @use < search.uses.size
    and @rule == search.uses[@use].rule
    and (any trigger in search.uses[@use].triggers {
      trigger.term == @term and trigger.producer == @producer
    })
    and @head == search.terms.head(@term)
    and @size == search.terms.size(@term)
}

// A rule that's applied to a function symbol. A pattern repeats if its links' roles do.
pub data Role { rule: RuleId, head: Int }

pub fn Link.role(self) -> Role { Role { rule: @rule, head: @head } }

// All that a chain can tell about one of a use's links.
pub fn Link.traits(self) -> (Int, Int, i128) { (@producer else -1, @head, @size) }

// A position in `Links.all`.
pub type LinkId = u32

// Every use's links, in the order of the log. Those of use n are from starts[n] to starts[n + 1].
pub type Links { pub readonly all: List<Link>, starts: List<LinkId> }
  claim every start in @starts { start <= @all.size }
  claim every id, link in @all {
    every use, start in @starts { (id < start) == (link.use < use) }
  }
  claim every link in @all {
    link.use + 1 < @starts.size and (link.producer else -1) < link.use and every other in @all {
      if other.use == link.use { other.rule == link.rule }
    }
  }

pub spec fn Links.are_true_to(self, search: Search) -> Bool {
  every link in @all { link.is_true_to(search) }
}

pub fn Links.of(search: Search) -> Links {
  claim result.are_true_to(search) and result.cover(search)

  var all = List<Link>(), starts: List<LinkId> = [0]
  for id in 0..search.uses.size {
    invariant starts.size == id + 1 and every start in starts { start <= all.size }
    invariant every use in 0..id { covers(all, use, search) }
    invariant every link in all { link.use < id and link.is_true_to(search) }
    invariant every at, link in all {
      every earlier, start in starts { (at < start) == (link.use < earlier) }
    }

    all.extend(distinct_links(search, id))
    starts.push(LinkId(all.size))
  }

  Links { all, starts }
}

// A match often lists an expression several times, or several that a chain can't tell apart.
fn distinct_links(search: Search, use: UseId) -> List<Link> {
  claim every link in result { link.use == use and link.is_true_to(search) }
  claim covers(result, use, search)

  var links = search.uses[use].triggers.map(trigger => Link.of(search, use, trigger))
  links.sort_by(link => link.traits())
  proof dedup_keeps_traits(links)
  links.dedup_by(link => link.traits())
  links
}

pub fn Links.use_count(self) -> Int { @starts.size - 1 }

pub fn Links.of_use(self, use: UseId) -> (LinkId, LinkId) { (@starts[use], @starts[use + 1]) }

// The range of links that can come just before this one in a chain.
pub fn Links.before(self, link: LinkId) -> (LinkId, LinkId) {
  claim result.1 <= @all.size
  claim every id: LinkId { (result.0 <= id < result.1) == @leads_to(id, link) }

  @of_use(@all[link].producer else return (0, 0))
}

pub fn Links.have_one_role(self, first: LinkId, second: LinkId) -> Bool {
  @all[first].role() == @all[second].role()
}

pub fn Links.outgrows(self, later: LinkId, earlier: LinkId) -> Bool {
  @have_one_role(later, earlier) and @all[later].size > @all[earlier].size
}
