// Gathers runaway chains into episodes. Chains that share a use are one episode, and so are
// chains of the same rules that go back to the same first one.
import graph
import ./ancestry { Lineage, Link }
import ./expressions { UseId }
import ./repetitions { Node, Run }
import ./runaway { Rounds, Runaway }
import ./search { RuleId, Search, Use }

pub data Episode {
  longest: Runaway,
  uses: List<UseId> = [],  // Those that are on its chains, in the order of the log.
  side_effects: Int = 0,   // How many uses descend from those, and are on no runaway chain.
}

pub fn Episode.cost(self) -> Int { @uses.size + @side_effects }

spec fn is_in_search(chain: Runaway, search: Search, rounds: Rounds) -> Bool {
  chain.links.size >= rounds * chain.period
    and every link in chain.links { ancestry.is_true_to(link, search) }
}

// A run, with the position of the lineage that it was found in.
data Found { lineage: Size, run: Run }

// Returns the episodes in the order that they began.
pub fn find(search: Search, rounds: Rounds) -> List<Episode> {
  claim every episode in result { is_in_search(episode.longest, search, rounds) }

  lineages = Lineage.all.map(lineage => ancestry.links(search, lineage))
  var groups = graph.UnionFind.new(), found = List<Found>()
  for lineage, links in lineages {
    runs = repetitions.find(nodes_of(links), rounds)
    join_runs(edit groups, links, runs)
    for run in runs { found.push(Found { lineage, run }) }
  }

  join_offshoots(edit groups, search, found)

  // A group is known by its first use.
  var longest = Map<UseId, Found>()
  for each in found {
    edit best = longest.get_or_insert(groups.find(each.run.last), each)
    if (each.run.length, -each.run.last) > (best.run.length, -best.run.last) { best = each }
  }

  var episodes = List<Episode>(), positions = Map<UseId, Size>()
  for group in longest.keys().sorted() {
    best = longest[group]
    positions[group] = episodes.size
    episodes.push(Episode { longest: confirm(lineages[best.lineage], best.run, rounds) })
  }

  var blame = List<Size?>()
  for id, use in search.uses {
    own: Size? = positions.get(groups.find(id))
    inherited = inherited_blame(use, blame)
    if own is some(at) {
      episodes[at].uses.push(id)
    } else if inherited is some(at) {
      episodes[at].side_effects += 1
    }

    blame.push([own, inherited].filter_map(episode => episode).max())
  }

  episodes
}

// A use that descends from several episodes is counted once, for the one that began last.
fn inherited_blame(use: Use, blame: [Size?]) -> Size? {
  use.triggers.filter_map(trigger => blame[try trigger.producer]).max()
}

// Two uses are of one kind if they apply the same rule to the same function symbol. A use with no
// triggers is a root and has a kind that only such roots have, so it's never part of a run.
fn nodes_of(links: [Link?]) -> List<Node> {
  var kinds = Map<(RuleId, Int), ()>(), nodes = List<Node>()
  for each in links {
    nodes.push(match each {
      some(link) => Node {
        parent: link.producer,
        kind: kinds.position_or_insert((link.rule, link.head), ()),
        size: link.size,
      }
      none => Node { parent: none, kind: -1, size: 0 }
    })
  }

  nodes
}

// Runs overlap heavily, so this remembers how far back from each use the joining has been done.
fn join_runs(edit groups: graph.UnionFind, links: [Link?], runs: [Run]) {
  var joined = List.filled(links.size, 1)
  for run in runs {
    var use = run.last, length = run.length
    while joined[use] < length {
      joined[use] = length
      producer = links[use]?.producer else panic("a run lies along one path")
      _ = groups.union(use, producer)
      use = producer
      length -= 1
    }
  }
}

// Rules that can feed each other in several orders make a tree, with a short chain in every corner.
// That's one explosion, which would otherwise be reported as thousands of episodes.
fn join_offshoots(edit groups: graph.UnionFind, search: Search, found: [Found]) {
  var rules = Map<UseId, List<RuleId>>()
  for each in found { rules[groups.find(each.run.last)] = [] }

  // For each use, the earliest group that it's in or descends from.
  var sources = List<UseId?>()
  for id, use in search.uses {
    var candidates = use.triggers.filter_map(trigger => sources[try trigger.producer])
    group = groups.find(id)
    if edit rules.get(group) is some(used) {
      used.push_unique(use.rule)
      candidates.push(group)
    }

    sources.push(candidates.min())
  }

  var first_alike = Map<(UseId?, List<RuleId>), UseId>()
  for group, used in rules {
    _ = groups.union(first_alike.get_or_insert((sources[group], used.sorted()), group), group)
  }
}

fn confirm(links: [Link?], run: Run, rounds: Rounds) -> Runaway {
  chain = ancestry.chain(links, run.last, run.length).filter_map(use => links[use])
  Runaway.of(chain, run.period, rounds) else panic("a run meets the definition of runaway")
}
