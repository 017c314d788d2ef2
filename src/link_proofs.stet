// Why no trigger is left without a link, and why a chain's links are in order.
part of links

// Each of the use's triggers has a link that a chain can't tell from its own.
spec fn covers(links: [Link], use: Int, search: Search) -> Bool {
  0 <= use < search.uses.size and every trigger in search.uses[use].triggers {
    any link in links {
      link.use == use
        and link.producer == trigger.producer
        and link.head == search.terms.head(trigger.term)
        and link.size == search.terms.size(trigger.term)
    }
  }
}

pub spec fn Links.cover(self, search: Search) -> Bool {
  @all.size < 1 << 32 and every use in 0..search.uses.size { covers(@all, use, search) }
}

proof fn dedup_keeps_traits(links: [Link]) {
  spec kept = links.deduped_by(link => link.traits())
  claim every link in links {
    any other in kept { other.traits() == link.traits() }
  }

  if links.size > 0 { dedup_keeps_traits(links[..links.size - 1]) }
}

// The second link's trigger was produced by the first link's use.
pub spec fn Links.leads_to(self, first: LinkId, second: LinkId) -> Bool {
  first < @all.size and second < @all.size and @all[second].producer == @all[first].use
}

pub proof fn Links.are_in_order(self, first: LinkId, second: LinkId) {
  require @leads_to(first, second)
  claim first < second

  prove first < @starts[@all[second].use] <= second
}
