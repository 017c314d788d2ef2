// Why each run that's found is a path that repeats and grows.
part of repetitions

proof fn path_is_found(ids: [Size], nodes: [Node]) {
  require ids.size >= 1, is_path(ids, nodes)
  claim path_to(ids[ids.size - 1], ids.size, nodes) == ids

  if ids.size > 1 { path_is_found(ids[..ids.size - 1], nodes) }
}

// The pattern is as it says, at the end of the path's first `depth` nodes.
spec fn Pattern.holds(self, path: [Frame], depth: Int) -> Bool {
  1 <= @period <= @growing <= depth < path.size
    and every i in depth - @growing + @period + 1..=depth {
      path[i].kind == path[i - @period].kind and path[i].size > path[i - @period].size
    }
}

spec fn patterns_hold(path: [Frame]) -> Bool {
  every depth, frame in path {
    every pattern in frame.patterns { pattern.holds(path, depth) }
  }
}

// The path has a frame for each of these nodes, which go down from a root.
spec fn mirrors(path: [Frame], ids: [Size], nodes: [Node]) -> Bool {
  path.size == ids.size + 1 and is_path(ids, nodes) and every i, id in ids {
    path[i + 1].kind == nodes[id].kind and path[i + 1].size == nodes[id].size
  }
}

// Each waiting node hangs from the path, and the deepest are taken first.
spec fn Forest.can_resume(self, waiting: [Size], ids: [Size], nodes: [Node]) -> Bool {
  (every id in waiting {
    id < nodes.size
      and id < @depths.size
      and 1 <= @depths[id] <= ids.size + 1
      and (@depths[id] == 1 or nodes[id].parent == ids[@depths[id] - 2])
  })
    and every i, id in waiting {
      every j in 0..i { @depths[waiting[j]] <= @depths[id] }
    }
}

spec fn Forest.describes(self, nodes: [Node]) -> Bool {
  @depths.size == nodes.size
    and @children.size >= nodes.size
    and (every root in @roots { root < nodes.size and @depths[root] == 1 })
    and every parent, children in @children {
      every child in children {
        parent < child < nodes.size
          and nodes[child].parent == parent
          and @depths[child] == @depths[parent] + 1
      }
    }
}
