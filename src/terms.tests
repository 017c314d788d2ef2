test "terms that read the same are one term" {
  var terms = Terms.new()
  a = terms.intern("a", [])
  b = terms.intern("b", [])
  pair = terms.intern("f", [a, b])
  expect terms.intern("f", [a, b]) == pair

  swapped = terms.intern("f", [b, a])
  expect swapped != pair and terms.head(swapped) == terms.head(pair)
  expect terms.intern("g", [a, b]) != pair
}

test "a shared argument counts each time it's written" {
  var terms = Terms.new()
  a = terms.intern("a", [])
  inner = terms.intern("g", [a])
  outer = terms.intern("f", [inner, inner])
  expect terms.show(outer) == "(f (g a) (g a))" and terms.size(outer) == 5
}

test "a term that doubles keeps growing, and is still shown in one line" {
  var terms = Terms.new()
  var term = terms.intern("a", [])
  for _ in 0..500 {
    doubled = terms.intern("f", [term, term])
    expect terms.size(doubled) > terms.size(term)
    term = doubled
  }

  expect terms.size(term) > max_counted_size
  expect terms.show(term) == "(f ".repeat(24) + "…"
}
