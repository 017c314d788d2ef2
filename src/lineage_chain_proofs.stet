// Why the uses of each run are on a runaway chain.
part of lineage_chains

// Each node has its link's producer and size, and links of one kind have one rule and one head.
spec fn stand_for(nodes: [Node], links: [Link?]) -> Bool {
  nodes.size == links.size and every use, node in nodes {
    if links[use] is some(link) {
      node.parent == link.producer
        and node.size == link.size
        and node.kind >= 0
        and every other in 0..nodes.size {
          if nodes[other].kind == node.kind and links[other] is some(alike) {
            alike.rule == link.rule and alike.head == link.head
          }
        }
    } else {
      node.parent is none and node.kind == -1
    }
  }
}

pub spec fn LineageChains.is_sound(self, search: Search, rounds: Rounds) -> Bool {
  ancestry.are_true_to(@links, search)
    and stand_for(@nodes, @links)
    and every run in @runs { repetitions.is_run(run, @nodes, rounds) }
}

proof fn runs_are_runaway(
  runs: [Run],
  nodes: [Node],
  links: [Link?],
  search: Search,
  rounds: Rounds,
) {
  require ancestry.are_true_to(links, search), stand_for(nodes, links)
  require every run in runs { repetitions.is_run(run, nodes, rounds) }
  claim every run in runs {
    every use in repetitions.path_to(run.last, run.length, nodes) {
      is_on_runaway_chain(use, search, rounds)
    }
  } by {
    run_is_runaway(run, nodes, links, search, rounds)
  }
}

proof fn run_is_runaway(run: Run, nodes: [Node], links: [Link?], search: Search, rounds: Rounds) {
  require ancestry.are_true_to(links, search),
    stand_for(nodes, links),
    repetitions.is_run(run, nodes, rounds)

  spec uses = repetitions.path_to(run.last, run.length, nodes)
  claim every use in uses { is_on_runaway_chain(use, search, rounds) }

  // A use with no triggers has no link. It has no parent either, so it could only come first, and
  // the first has the kind of the use that comes a round later.
  prove every i in 1..uses.size { links[uses[i]] is not none }
  prove nodes[uses[0]].kind == nodes[uses[run.period]].kind
  some(last) = links[run.last] else return
  chain = Chain {
    links: uses.map(use => if use < links.size { links[use] else last } else { last }),
    period: run.period,
  }

  prove every i, use in uses { links[use] == chain.links[i] }
  prove chain.is_runaway(search, rounds)
  prove every i, use in uses { is_on_runaway_chain(use, search, rounds) } by {
    prove chain.links[i].use == use
  }
}
