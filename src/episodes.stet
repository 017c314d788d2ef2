// Gathers runaway chains into episodes. Chains that share a use are one episode, and so are
// chains of the same rules that go back to the same first one.
part episode_proofs

import graph
import ./ancestry { Lineage, Link }
import ./expressions { UseId }
import ./repetitions { Node, Run }
import ./runaway { Chain, Rounds, Runaway, is_on_runaway_chain }
import ./search { RuleId, Search, Use }

pub data Episode {
  longest: Runaway,
  uses: List<UseId> = [],  // Those that are on its chains, in the order of the log.
  side_effects: Int = 0,   // How many uses descend from those, and are on no runaway chain.
}

pub fn Episode.cost(self) -> Int { @uses.size + @side_effects }

// A run, with the position of the lineage that it was found in.
data Found { lineage: Size, run: Run }

// Returns the episodes in the order that they began.
pub fn find(search: Search, rounds: Rounds) -> List<Episode> {
  // The chain that's shown is one that the search has, and so is a chain through each counted use.
  claim every episode in result {
    Chain { links: episode.longest.links, period: episode.longest.period }.is_runaway(
      search, rounds,
    )
  }

  claim every episode in result {
    every use in episode.uses { is_on_runaway_chain(use, search, rounds) }
  }

  lineages = Lineage.all.map(lineage => ancestry.links(search, lineage))
  var groups = graph.UnionFind.new(), found = List<Found>()
  var is_runaway = List.filled(search.uses.size, false)
  for lineage, links in lineages {
    invariant are_on_chains(is_runaway, search, rounds)

    nodes = nodes_of(links)
    runs = repetitions.find(nodes, rounds)
    proof runs_are_runaway(runs, nodes, links, search, rounds)
    join_runs(edit groups, edit is_runaway, links, runs, proof_only(nodes))
    for run in runs { found.push(Found { lineage, run }) }
  }

  join_offshoots(edit groups, search, found)

  // A group is known by its first use.
  var longest = Map<UseId, Found>()
  for each in found {
    edit best = longest.get_or_insert(groups.find(each.run.last), each)
    if (each.run.length, -each.run.last) > (best.run.length, -best.run.last) { best = each }
  }

  var episodes = List<Episode>(), positions = Map<UseId, Size>()
  for group in longest.keys().sorted() {
    best = longest[group]
    positions[group] = episodes.size
    episodes.push(Episode { longest: confirm(lineages[best.lineage], best.run, rounds) })
  }

  var owners = List<Size?>()
  for id in 0..search.uses.size {
    invariant every use, owner in owners {
      if owner is not none { is_runaway[use] }
    }

    owners.push(if is_runaway[id] { positions[groups.find(id)] } else { none })
  }

  count_uses(edit episodes, search, owners)
  episodes
}

// `owners` has the episode of each use that's on a runaway chain.
fn count_uses(edit episodes: List<Episode>, search: Search, owners: [Size?]) {
  claim episodes.size == old episodes.size
  claim every at, episode in episodes {
    episode.longest == (old episodes)[at].longest and every use in episode.uses {
      (old episodes)[at].uses.has(use) or use < owners.size and owners[use] == at
    }
  }

  latest = latest_sources(search, owners)
  for id, owner in owners {
    if owner is some(at) {
      episodes[at].uses.push(id)
    } else if latest[id] is some(at) {
      episodes[at].side_effects += 1
    }
  }
}

// For each use, the episode that began last of those that it's in or descends from.
fn latest_sources(search: Search, owners: [Size?]) -> List<Size?> {
  var latest = List<Size?>()
  for id, use in search.uses {
    var sources = use.triggers.filter_map(trigger => latest[try trigger.producer])
    if owners[id] is some(own) { sources.push(own) }
    latest.push(sources.max())
  }

  latest
}

// Two uses are of one kind if they apply the same rule to the same function symbol. A use with no
// triggers is a root and has a kind that only such roots have, so it's never part of a run.
fn nodes_of(links: [Link?]) -> List<Node> {
  claim stand_for(result, links)

  var kinds = Map<(RuleId, Int), ()>(), nodes = List<Node>()
  for at, each in links {
    invariant nodes.size == at and stand_for(nodes, links[..at])
    invariant every use, earlier in links[..at] {
      if earlier is some(link) { kinds.position((link.rule, link.head)) == nodes[use].kind }
    }

    nodes.push(match each {
      some(link) => Node {
        parent: link.producer,
        kind: kinds.position_or_insert((link.rule, link.head), ()),
        size: link.size,
      }
      none => Node { parent: none, kind: -1, size: 0 }
    })
  }

  nodes
}

// Runs overlap heavily, so this remembers how far back from each use the joining has been done.
fn join_runs(
  edit groups: graph.UnionFind,
  edit is_joined: List<Bool>,
  links: [Link?],
  runs: [Run],
  nodes: ProofOnly<List<Node>>,
) {
  proved require stand_for(nodes, links)
  claim is_joined.size == old is_joined.size
  claim every use, is_set in is_joined {
    if is_set {
      (old is_joined)[use]
        or any run in runs { repetitions.path_to(run.last, run.length, nodes).has(use) }
    }
  }

  var joined = List.filled(links.size, 1)
  for run in runs {
    var use = run.last, length = run.length
    is_joined[use] = true
    while joined[use] < length {
      invariant repetitions.path_to(use, length, nodes)
        .is_prefix_of(repetitions.path_to(run.last, run.length, nodes))
      invariant every each in joined { each >= 1 }

      joined[use] = length
      producer = links[use]?.producer else panic("a run lies along one path")
      _ = groups.union(use, producer)
      is_joined[producer] = true
      use = producer
      length -= 1
    }
  }
}

// Rules that can feed each other in several orders make a tree, with a short chain in every corner.
// That's one explosion, which would otherwise be reported as thousands of episodes.
fn join_offshoots(edit groups: graph.UnionFind, search: Search, found: [Found]) {
  var rules = Map<UseId, List<RuleId>>()
  for each in found { rules[groups.find(each.run.last)] = [] }

  // For each use, the earliest group that it's in or descends from.
  var sources = List<UseId?>()
  for id, use in search.uses {
    var candidates = use.triggers.filter_map(trigger => sources[try trigger.producer])
    group = groups.find(id)
    if edit rules.get(group) is some(used) {
      used.push_unique(use.rule)
      candidates.push(group)
    }

    sources.push(candidates.min())
  }

  var first_alike = Map<(UseId?, List<RuleId>), UseId>()
  for group, used in rules {
    _ = groups.union(first_alike.get_or_insert((sources[group], used.sorted()), group), group)
  }
}

fn confirm(links: [Link?], run: Run, rounds: Rounds) -> Runaway {
  chain = ancestry.chain(links, run.last, run.length).filter_map(use => links[use])
  Runaway.of(chain, run.period, rounds) else panic("a run meets the definition of runaway")
}
