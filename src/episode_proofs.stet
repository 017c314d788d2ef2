// Why every use that an episode counts is on a runaway chain, and why its side effects are right.
part of episodes

spec fn are_on_chains(is_runaway: [Bool], search: Search, rounds: Rounds) -> Bool {
  every use, is_set in is_runaway {
    if is_set { is_on_runaway_chain(use, search, rounds) }
  }
}

spec fn has_short_chains(
  is_runaway: [Bool],
  max_period: Int,
  search: Search,
  rounds: Rounds,
) -> Bool {
  every chain: Chain {
    if chain.is_runaway(search, rounds) and chain.is_short() and chain.period <= max_period {
      every link in chain.links { link.use < is_runaway.size and is_runaway[link.use] }
    }
  }
}

// Each node has its link's producer and size, and links of one kind have one rule and one head.
spec fn stand_for(nodes: [Node], links: [Link?]) -> Bool {
  nodes.size == links.size and every use, node in nodes {
    if links[use] is some(link) {
      node.parent == link.producer
        and node.size == link.size
        and node.kind >= 0
        and every other in 0..nodes.size {
          if nodes[other].kind == node.kind and links[other] is some(alike) {
            alike.rule == link.rule and alike.head == link.head
          }
        }
    } else {
      node.parent is none and node.kind == -1
    }
  }
}

proof fn runs_are_runaway(
  runs: [Run],
  nodes: [Node],
  links: [Link?],
  search: Search,
  rounds: Rounds,
) {
  require ancestry.are_true_to(links, search), stand_for(nodes, links)
  require every run in runs { run.is_in(nodes, rounds) }
  claim every run in runs {
    every use in repetitions.path_to(run.last, run.length, nodes) {
      is_on_runaway_chain(use, search, rounds)
    }
  } by {
    run_is_runaway(run, nodes, links, search, rounds)
  }
}

proof fn run_is_runaway(run: Run, nodes: [Node], links: [Link?], search: Search, rounds: Rounds) {
  require ancestry.are_true_to(links, search), stand_for(nodes, links), run.is_in(nodes, rounds)

  spec uses = repetitions.path_to(run.last, run.length, nodes)
  claim every use in uses { is_on_runaway_chain(use, search, rounds) }

  // A use with no triggers has no link. It has no parent either, so it could only come first, and
  // the first has the kind of the use that comes a round later.
  prove every i in 1..uses.size { links[uses[i]] is not none }
  prove nodes[uses[0]].kind == nodes[uses[run.period]].kind
  some(last) = links[run.last] else return
  chain = Chain {
    links: uses.map(use => if use < links.size { links[use] else last } else { last }),
    period: run.period,
  }

  prove every i, use in uses { links[use] == chain.links[i] }
  prove chain.is_runaway(search, rounds)
  prove every i, use in uses { is_on_runaway_chain(use, search, rounds) } by {
    prove chain.links[i].use == use
  }
}

spec fn Episode.is_uncounted(self) -> Bool {
  @uses.is_empty() and @left_out == 0 and @side_effects == 0
}

// `members` lists each episode's uses, and `owners` says the same from each use's side.
spec fn are_owned(members: [[Int]], owners: [Size?]) -> Bool {
  (every at, uses in members {
    every use in uses { 0 <= use < owners.size and owners[use] == at }
  })
    and every use, owner in owners {
      if owner is some(at) { at < members.size and members[at].has(use) }
    }
}

spec fn are_latest(latest: [Size?], members: [[Int]], search: Search) -> Bool {
  every use, found in latest {
    (if found is some(at) { at < members.size and stems_from(use, members[at], search) })
      and every at, uses in members {
        if stems_from(use, uses, search) { found is some(last) and at <= last }
      }
  }
}

proof fn short_chains_are_owned(
  episodes: [Episode],
  owners: [Size?],
  is_runaway: [Bool],
  search: Search,
  rounds: Rounds,
) {
  require has_short_chains(is_runaway, 3, search, rounds)
  require are_owned(episodes.map(episode => episode.uses), owners), owners.size == is_runaway.size
  require every use, owner in owners { (owner is not none) == is_runaway[use] }
  claim count_short_chains(episodes, search, rounds)

  prove every use, is_set in is_runaway {
    if is_set {
      any episode in episodes { episode.uses.has(use) }
    }
  } by {
    if owners[use] is some(at) { prove episodes[at].uses.has(use) }
  }
}
