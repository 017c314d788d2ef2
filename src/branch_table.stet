// The output of `lost branches`. It's flat, since a search can be thousands of guesses deep.
import unicode
import ./branches { Branch }
import ./search { Search }

pub fn render(search: Search) -> Text {
  subtree_uses = search.branches.subtree_uses()
  var repeats = List.filled(search.branches.all.size, 0)
  for id, use in search.uses {
    if use.is_repeat() { repeats[search.branches.charges[id]] += 1 }
  }

  var rows: List<List<Text>> = [
    ["branch", "parent", "line", "uses", "repeats", "subtree", "outcome", "guess"],
  ]
  for id, branch in search.branches.all {
    rows.push([
      "{id}",
      if branch.parent is some(parent) { "{parent}" } else { "-" },
      "{branch.line}",
      "{branch.uses}",
      "{repeats[id]}",
      "{subtree_uses[id]}",
      outcome(branch),
      guess(search, branch),
    ])
  }

  unicode.format_table(rows, [:right, :right, :right, :right, :right, :right])
}

fn outcome(branch: Branch) -> Text {
  fate: Text = if branch.discarded_at is some(line) { "discarded at {line}" } else { "open" }
  if branch.has_conflict { "conflict, {fate}" } else { fate }
}

fn guess(search: Search, branch: Branch) -> Text {
  literal = branch.guess else return "-"
  atom = search.terms.show(literal.atom)
  if literal.is_negated { "(not {atom})" } else { atom }
}
