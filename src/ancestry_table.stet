// The output of `lost ancestry`: the longest chain of uses that led to one, with all their
// triggers.
import unicode
import ./ancestry { Lineage }
import ./expressions { UseId }
import ./search { Search, Trigger }

pub fn render(search: Search, last: UseId) -> Text {
  var rows: List<List<Text>> = [["line", "branch", "rule", "from", "trigger"]]
  for id in ancestry.chain(Lineage.longest.links(search), last, search.uses.size) {
    use = search.uses[id]
    heading: List<Text> = [
      "{use.line}",
      "{search.branches.charges[id]}",
      search.rule_name(use.rule),
    ]
    if use.triggers.is_empty() { rows.push(heading) }
    for at, trigger in use.triggers {
      var row: List<Text> = if at == 0 { heading } else { ["", "", ""] }
      row.push(source(search, trigger))
      row.push(search.terms.show(trigger.term))
      rows.push(row)
    }
  }

  unicode.format_table(rows, [:right, :right, :left, :right])
}

fn source(search: Search, trigger: Trigger) -> Text {
  if trigger.producer is some(producer) { "{search.uses[producer].line}" } else { "-" }
}
