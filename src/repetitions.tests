import random

fn line_of(kinds: Str, size_at: fn(Int) -> Int) -> List<Node> {
  List.filled_by(kinds.size, at => Node {
    parent: Size.of(at - 1),
    kind: kinds[at],
    size: size_at(at),
  })
}

expect find(line_of("AAA", at => at), 3) == [Run { last: 2, period: 1, length: 3 }]
expect find(line_of("xAABBAABBAABBy", at => at), 3) == [Run { last: 12, period: 4, length: 12 }]
expect find(line_of("ABABA", at => at), 3) == []
expect find(line_of("AB".repeat(500), _ => 7), 3) == []
expect find(line_of("A".repeat(500), at => 500 - at), 3) == []
expect find([], 3) == []

test "a pattern can be long" {
  kinds = "xyz" + ("A".repeat(300) + "B").repeat(3)
  runs = find(line_of(kinds, at => at / 301), 3)
  expect runs == [Run { last: kinds.size - 1, period: 301, length: 903 }]
}

// Tries every period and every length at every node.
fn plain_runs(nodes: [Node], rounds: Int) -> List<Run> {
  var runs = List<Run>()
  for last in 0..nodes.size {
    var back: List<Node> = [nodes[last]]
    while back[back.size - 1].parent is some(parent) { back.push(nodes[parent]) }

    for period in 1..=back.size / rounds {
      var length = period
      while length < back.size
          and back[length].kind == back[length - period].kind
          and back[length].size < back[length - period].size {
        length += 1
      }

      kinds = back[..length].map(node => node.kind)
      var has_shorter = false
      for shorter in 1..period {
        if kinds[shorter..] == kinds[..length - shorter] { has_shorter = true }
      }

      if length >= rounds * period and not has_shorter { runs.push(Run { last, period, length }) }
    }
  }

  runs
}

// Nodes mostly copy the kind from one period back and mostly grow, so that runs start and break.
fn random_forest(seed: u32) -> List<Node> {
  var rng = random.new(seed), nodes = List<Node>(), period = 1
  for id in 0..120 {
    if rng.below(25) == 0 { period = 1 + rng.below(6) }
    parent = Size.of(if rng.below(30) == 0 { rng.below(id + 1) - 1 } else { id - 1 })
    kind = if id >= period and rng.below(15) > 0 { nodes[id - period].kind } else { rng.below(3) }
    nodes.push(Node { parent, kind, size: if rng.below(30) == 0 { id - rng.below(8) } else { id } })
  }

  nodes
}

test "the runs are exactly those that a plain search finds" (seed: u32) {
  nodes = random_forest(seed)
  for rounds in 3..=4 {
    expect find(nodes, rounds).sorted_by(run => (run.last, run.period)) == plain_runs(nodes, rounds)
  }
}

test "the random forests have runs of every period that they aim for" {
  var periods = Set<Int>()
  for seed in 0..50 {
    for run in find(random_forest(u32(seed)), 3) { periods.add(run.period) }
  }

  expect periods.has_all(Set.of([1, 2, 3, 4, 5, 6]))
}
