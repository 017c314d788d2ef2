// Finds the runaway chains that follow one lineage, whatever the length of their pattern.
part lineage_chain_proofs

import ./ancestry
import ./findings { Feed, Run }
import ./links { Link, Role }
import ./repetitions { Node }
import ./runaway { Chain, Rounds, is_on_runaway_chain }
import ./search { Search }
import ./sets

pub type LineageChains {
  pub readonly links: List<Link?>,  // Each use's link in the lineage.
  nodes: ProofOnly<List<Node>>,
  pub readonly runs: List<Run>,
}

pub fn LineageChains.find(
  take links: List<Link?>,
  rounds: Rounds,
  search: ProofOnly<Search>,
) -> LineageChains {
  proved require ancestry.are_true_to(links, search)
  claim result.is_sound(search, rounds)

  nodes = nodes_of(links)
  LineageChains { runs: repetitions.find(nodes, rounds), nodes: proof_only(nodes), links }
}

// Two uses are of one kind if their links have the same role. A use with no triggers is a root and
// has a kind that only such roots have, so it's never part of a run.
fn nodes_of(links: [Link?]) -> List<Node> {
  claim stand_for(result, links)

  var kinds = Set<Role>(), nodes = List<Node>()
  for at, each in links {
    invariant every use, earlier in links[..at] {
      if earlier is some(link) { kinds.position(link.role()) == nodes[use].kind }
    }

    nodes.push(match each {
      some(link) => Node {
        parent: link.producer,
        kind: sets.intern(edit kinds, link.role()),
        size: link.size,
      }
      none => Node { parent: none, kind: -1, size: 0 }
    })
  }

  nodes
}

// Runs overlap heavily, so this remembers how far back from each use their feeds have been listed.
pub fn LineageChains.feeds(
  self,
  rounds: ProofOnly<Rounds>,
  search: ProofOnly<Search>,
) -> List<Feed> {
  proved require @is_sound(search, rounds)
  claim findings.are_on_chains(result, search, rounds)

  proof runs_are_runaway(@runs, @nodes, @links, search, rounds)
  var feeds = List<Feed>(), listed = List.filled(@links.size, 0)
  for run in @runs {
    var use = run.last, left = run.length - 1
    while listed[use] < left {
      invariant repetitions.path_to(use, left + 1, @nodes)
        .is_prefix_of(repetitions.path_to(run.last, run.length, @nodes))
      invariant every each in listed { each >= 0 }
      invariant findings.are_on_chains(feeds, search, rounds)

      producer = @links[use]?.producer else panic("a run lies along one path")
      if listed[use] == 0 { feeds.push(Feed { producer, use }) }
      listed[use] = left
      use = producer
      left -= 1
    }
  }

  feeds
}

// The run's links, oldest first.
pub fn LineageChains.chain(self, run: Run) -> List<Link> {
  claim every link in result { @links.has(link) }

  ancestry.chain(@links, run.last, run.length).filter_map(use => @links[use])
}
