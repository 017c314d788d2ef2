// Finds the paths in a forest along which a pattern repeats while sizes grow. The pattern can have
// any length, and a path of n nodes takes about n log n steps.
//
// The walk keeps the patterns that the current path ends with twice or more, and each child either
// continues a pattern or drops it. It only looks for a new pattern of p nodes when the path's
// length is a multiple of p. That happens between the end of the pattern's second round and the
// end of its third, so it's known by the time that it matters.
part repetition_proofs

import ./findings { Run }
import ./runaway { Rounds }

pub data Node { parent: Size?, kind: Int, size: i128 }

// The `length` nodes that end with `last`, oldest first, or as many of them as there are.
pub spec fn path_to(last: Size, length: Int, nodes: [Node]) -> [Size] {
  decreases length
  claim result.last() == last

  if length <= 1 or last >= nodes.size { return [last] }
  parent = nodes[last].parent else return [last]
  path_to(parent, length - 1, nodes) + [last]
}

pub spec fn is_path(ids: [Size], nodes: [Node]) -> Bool {
  (every id in ids { id < nodes.size })
    and every i in 1..ids.size { nodes[ids[i]].parent == ids[i - 1] }
}

pub spec fn is_run(run: Run, nodes: [Node], rounds: Rounds) -> Bool {
  ids = path_to(run.last, run.length, nodes)
  run.period >= 1
    and ids.size == run.length
    and run.length >= rounds * run.period
    and ids.last() == run.last
    and is_path(ids, nodes)
    and every i in run.period..run.length {
      now = nodes[ids[i]]
      before = nodes[ids[i - run.period]]
      now.kind == before.kind and now.size > before.size
    }
}

// How many nodes at the end of the path repeat with this period, and how many of those also grow.
data Pattern { period: Size, repeating: Size, growing: Size }

// `hash` covers the kinds from the root to here, and `power` is hash_base to the power of their
// number. The path begins with a frame that has no node, so a frame's position is that number.
data Frame { kind: Int, size: i128, hash: u64, power: u64, patterns: List<Pattern> }

const hash_base: u64 = 0x9e37_79b9_7f4a_7c15

// A run's nodes repeat their kinds every `period` nodes, and no sooner. Each is larger than the one
// a period before it, and no longer path that ends there does that.
pub fn find(nodes: [Node], rounds: Rounds) -> List<Run> {
  claim every run in result { is_run(run, nodes, rounds) }

  forest = Forest.of(nodes)
  periods = periods_to_try(forest.depths.max() else 0)
  var waiting = copy forest.roots, runs = List<Run>()
  var path: List<Frame> = [Frame { kind: 0, size: 0, hash: 0, power: 1, patterns: [] }]
  spec var ids = List<Size>()  // The path's nodes.
  while waiting.pop() is some(id) {
    invariant mirrors(path, ids, nodes) and patterns_hold(path)
    invariant forest.can_resume(waiting, ids, nodes)
    invariant every run in runs { is_run(run, nodes, rounds) }

    depth = forest.depths[id]
    path.truncate(depth)
    descend(edit path, nodes[id], periods[depth])
    spec ids = ids[..depth - 1] + [id]
    for pattern in path[depth].patterns {
      if pattern.growing / pattern.period >= rounds {
        proof path_is_found(ids[depth - pattern.growing..], nodes)
        runs.push(Run { last: id, period: pattern.period, length: pattern.growing })
      }
    }

    waiting.extend(forest.children[id])
  }

  runs
}

data Forest { roots: List<Size>, children: List<List<Size>>, depths: List<Size> }

fn Forest.of(nodes: [Node]) -> Forest {
  claim result.describes(nodes)

  var forest = Forest { roots: [], children: List.filled(nodes.size, List<Size>()), depths: [] }
  for id, node in nodes {
    if node.parent is some(parent) {
      forest.children[parent].push(id)
      forest.depths.push(forest.depths[parent] + 1)  // A parent comes before its children.
    } else {
      forest.roots.push(id)
      forest.depths.push(1)
    }
  }

  forest
}

// For each depth, its divisors that fit into it at least twice, smallest first.
fn periods_to_try(max_depth: Size) -> List<List<u32>> {
  var periods = List.filled(max_depth + 1, List<u32>())
  for period in 1..=max_depth / 2 {
    for rounds in 2..=max_depth / period { periods[rounds * period].push(u32(period)) }
  }

  periods
}

fn descend(edit path: List<Frame>, node: Node, periods: [u32]) {
  proved require patterns_hold(path)
  claim patterns_hold(path)
  claim path.size == old path.size + 1 and (old path).is_prefix_of(path)
  claim path[old path.size].kind == node.kind and path[old path.size].size == node.size

  depth = path.size
  path.push(Frame {
    kind: node.kind,
    size: node.size,
    hash: path[depth - 1].hash *% hash_base +% u64.wrap(node.kind),
    power: path[depth - 1].power *% hash_base,
    patterns: [],
  })

  var patterns = path[depth - 1].patterns.filter_map(pattern => continued(path, pattern))
  for period in periods {
    // This skips a pattern that's known, or that's just a shorter one written several times.
    if patterns.any(known => period % known.period == 0 and known.repeating >= period) { continue }
    if new_pattern(path, period) is some(pattern) { patterns.push(pattern) }
  }

  path[depth].patterns = patterns
}

fn continued(path: [Frame], pattern: Pattern) -> Pattern? {
  claim if pattern.holds(path, path.size - 2) and result is some(next) {
    next.holds(path, path.size - 1)
  }

  now = path[path.size - 1]
  before = path[path.size - 1 - pattern.period]
  if now.kind != before.kind { return none }

  Pattern {
    period: pattern.period,
    repeating: pattern.repeating + 1,
    growing: if now.size > before.size { pattern.growing + 1 } else { pattern.period },
  }
}

// The hashes only rule patterns out quickly. The kinds themselves decide.
fn new_pattern(path: [Frame], period: Size) -> Pattern? {
  require 1 <= period < path.size
  claim if result is some(pattern) { pattern.holds(path, path.size - 1) }

  end = path.size - 1
  if round_hash(path, end, period) != round_hash(path, end - period, period) { return none }

  repeating = span(path, period, (now, before) => now.kind == before.kind)
  if repeating < 2 * period { return none }

  growing = span(path, period, (now, before) => now.kind == before.kind and now.size > before.size)
  Pattern { period, repeating, growing }
}

fn round_hash(path: [Frame], end: Size, period: Size) -> u64 {
  path[end].hash -% path[end - period].hash *% path[period].power
}

// The length of the longest end of the path in which each node follows the one a period before it.
fn span(path: [Frame], period: Size, follows: fn(Frame, Frame) -> Bool) -> Size {
  var at = path.size - 1
  while at > period and follows(path[at], path[at - period]) { at -= 1 }
  period + (path.size - 1 - at)
}
