test "terms that read the same are one term" {
  var terms = Terms.new()
  a = terms.intern("a", [])
  b = terms.intern("b", [])
  pair = terms.intern("f", [a, b])
  expect terms.intern("f", [a, b]) == pair

  swapped = terms.intern("f", [b, a])
  expect swapped != pair and terms.head(swapped) == terms.head(pair)
  expect terms.intern("g", [a, b]) != pair
}

test "a shared argument counts each time it's written" {
  var terms = Terms.new()
  a = terms.intern("a", [])
  inner = terms.intern("g", [a])
  outer = terms.intern("f", [inner, inner])
  expect terms.show(outer) == "(f (g a) (g a))" and terms.size(outer) == 5
}

test "a term that doubles keeps growing, and is still shown in one line" {
  var terms = Terms.new()
  var term = terms.intern("a", [])
  for _ in 0..500 {
    doubled = terms.intern("f", [term, term])
    expect terms.size(doubled) > terms.size(term)
    term = doubled
  }

  expect terms.size(term) > max_counted_size
  expect terms.show(term) == "(f ".repeat(24) + "…"
}

type Part = heap | small(depth: u8)

// A function's other arguments, on each side of the one that grows.
data Layer { left: List<Part>, right: List<Part> }

fn Terms.nest(edit self, take inner: TermId, depth: Int, copies: Size) -> TermId {
  for _ in 0..depth { inner = @intern("g", List.filled(copies, inner)) }
  inner
}

fn Terms.surround(edit self, take inner: TermId, layers: [Layer], heap: TermId) -> TermId {
  leaf = @intern("a", [])
  for layer in layers {
    var arguments = List<TermId>()
    for part in layer.left + layer.right {
      arguments.push(if part is :small(depth) { @nest(leaf, depth, 1) } else { heap })
    }

    arguments.insert(layer.left.size, inner)
    inner = @intern("f", arguments)
  }

  inner
}

test "a term grows with any part of it, beside a heap of any size" (
  layers: List<Layer>,
  updates: u8,
  depth: u8,
) {
  var terms = Terms.new()
  leaf = terms.intern("a", [])
  heap = terms.nest(leaf, updates, 2)
  part = terms.nest(leaf, depth, 1)
  before = terms.surround(part, layers, heap)
  after = terms.surround(terms.intern("g", [part]), layers, heap)
  expect terms.size(after) > terms.size(before)
}
