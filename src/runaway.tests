import ./terms { Terms }

// A chain in which each use feeds the next. Each letter is a rule.
fn fed_chain(rules: Str, sizes: [Int]) -> List<Link> {
  var terms = Terms.new()
  term = terms.intern("a", [])
  List.filled_by(sizes.size, use => Link {
    use,
    rule: rules[use],
    producer: Size.of(use - 1),
    term,
    head: 0,
    size: sizes[use],
  })
}

expect Runaway.of(fed_chain("AAA", [1, 2, 3]), 1, 3)?.rounds() == 3
expect Runaway.of(fed_chain("ABABABA", [5, 1, 6, 2, 7, 3, 8]), 2, 3)?.rounds() == 3
expect Runaway.of(fed_chain("AAA", [1, 2, 3]), 1, 4) is none
expect Runaway.of(fed_chain("AAA", [1, 2, 2]), 1, 3) is none
expect Runaway.of(fed_chain("AAA", [3, 2, 1]), 1, 3) is none
expect Runaway.of(fed_chain("ABC", [1, 2, 3]), 1, 3) is none
expect Runaway.of([], each(0, 1), 3) is none

test "uses that grow but don't feed one another aren't runaway" {
  var links = fed_chain("AAA", [1, 2, 3])
  links[2].producer = 0
  expect Runaway.of(links, 1, 3) is none
}
