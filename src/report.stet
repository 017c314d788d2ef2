// The output of `lost report`.
import printf
import unicode { Align }
import ./episodes { Episode }
import ./expressions { UseId }
import ./loops { Loop }
import ./rules { RuleId }
import ./runaway { Rounds, Runaway }
import ./search { Search }
import ./tables { Top }
import ./terms

// What comes before a report that only covers the uses from this line on.
pub fn preface(line: Int, left_out: Int) -> Text {
  "From line {line}: {left_out.with_noun("earlier rule use")} left out.\n\n"
}

// The report covers the uses from the `first` on, and `found` has to be the episodes for those.
pub fn render(
  search: Search,
  found: [Episode],
  rounds: Rounds,
  top: Top,
  first: UseId = 0,
) -> Text {
  covered = search.uses[first..]
  var sections: List<Text> = [verdict(found, covered.size, rounds)]
  ranked = loops.gather(search, found)
  for at, each in ranked.first_items(top) { sections.push(loop_section(search, at + 1, each, top)) }
  if ranked.size > top {
    sections.push("… and {(ranked.size - top).with_noun("more loop")}\n")
  }

  sections.push(search_section(search, first))
  if not covered.is_empty() { sections.push(rules_section(search, found, top, first)) }
  if covered.any(use => use.is_repeat()) { sections.push(repeats_section(search, top, first)) }

  sections.join("\n")
}

fn verdict(found: [Episode], uses: Int, rounds: Rounds) -> Text {
  if found.is_empty() {
    return "No runaway episodes: no chain was found to repeat and grow for {rounds} rounds.\n"
  }

  cost = found.sum(episode => episode.cost())
  "Found {found.size.with_noun("runaway episode")}, behind {share(cost, uses)}.\n"
}

fn share(part: Int, uses: Int) -> Text {
  "{part.with_commas()} of {uses.with_noun("rule use")} ({100 * part / uses}%)"
}

fn loop_section(search: Search, number: Int, found: Loop, top: Top) -> Text {
  chain = found.episodes[0].longest
  pattern = chain.links[..chain.period + 1].map(link => link.rule)
  "Loop {number}: {names(search, found.rules, ", ")}\n"
    + "  Pattern: {names(search, pattern, " → ")}\n\n"
    + chain_table(search, chain)
    + "\n"
    + episode_table(search, found.episodes, top)
}

fn names(search: Search, rules: [RuleId], separator: Str) -> Text {
  printf.replace_control_chars(rules.map(rule => search.rule_name(rule)).join(separator))
}

// The first two rounds show how the expressions grow, and the last shows how far they got.
fn chain_table(search: Search, chain: Runaway) -> Text {
  var rows: List<List<Text>> = [["round", "line", "size", "rule", "triggered by"]]
  for round in [1, 2, chain.rounds()] {
    if round > 3 { rows.push(["…"]) }
    for link in chain.links[(round - 1) * chain.period..round * chain.period] {
      rows.push([
        "{round}",
        "{search.uses[link.use].line}",
        if link.size > terms.max_counted_size { ">10^18" } else { Int(link.size).with_commas() },
        search.rule_name(link.rule),
        search.terms.show(link.term),
      ])
    }
  }

  tables.indented(rows, [:right, :right, :right])
}

fn episode_table(search: Search, found: [Episode], top: Top) -> Text {
  var rows: List<List<Text>> = [
    ["lines", "branch", "rounds", "uses", "side effects", "discarded", "repeats"],
  ]
  for episode in found.first_items(top) {
    first = episode.uses[0]
    last = episode.uses[episode.uses.size - 1]
    covered = episode.covered_uses()
    rows.push([
      "{search.uses[first].line}-{search.uses[last].line}",
      "{search.branches.charges[first]}",
      episode.longest.rounds().with_commas(),
      covered.size.with_commas(),
      episode.side_effects.with_commas(),
      covered.count(use => search.is_discarded(use)).with_commas(),
      covered.count(use => search.uses[use].is_repeat()).with_commas(),
    ])
  }

  tables.indented(rows, List.filled(7, Align.right))
    + tables.omitted(found.size, top, "more episode")
}

fn search_section(search: Search, first: UseId) -> Text {
  all = search.branches.all
  charges = search.branches.charges[first..]
  discarded = charges.count(branch => search.branches.is_discarded(branch))
  repeats = search.repeat_count(first)
  conflicts = all.count(branch => branch.has_conflict)
  "Search\n"
    + "  {all.size.with_noun("branch", "branches")}: {search.branches.path.size.with_commas()} "
    + "still open, {conflicts.with_commas()} with a conflict\n"
    + "  {charges.size.with_noun("rule use")}: {discarded.with_commas()} discarded, "
    + "{repeats.with_commas()} repeating discarded work\n"
}

data RuleTotals {
  rule: RuleId,
  uses: Int = 0,
  runaway: Int = 0,
  discarded: Int = 0,
  repeats: Int = 0,
}

fn rules_section(search: Search, found: [Episode], top: Top, first: UseId) -> Text {
  var by_rule = Map<RuleId, RuleTotals>()
  for id in first..search.uses.size {
    use = search.uses[id]
    edit totals = by_rule.get_or_insert(use.rule, RuleTotals { rule: use.rule })
    totals.uses += 1
    if search.is_discarded(id) { totals.discarded += 1 }
    if use.is_repeat() { totals.repeats += 1 }
  }

  for episode in found {
    for id in episode.covered_uses() { by_rule[search.uses[id].rule].runaway += 1 }
  }

  var rows: List<List<Text>> = [["uses", "runaway", "discarded", "repeats", "rule"]]
  for totals in by_rule.values().sorted_by(each => -each.uses).first_items(top) {
    rows.push([
      totals.uses.with_commas(),
      totals.runaway.with_commas(),
      totals.discarded.with_commas(),
      totals.repeats.with_commas(),
      search.rule_name(totals.rule),
    ])
  }

  "Most used rules\n"
    + tables.indented(rows, [:right, :right, :right, :right])
    + tables.omitted(by_rule.size, top, "more rule")
}

fn repeats_section(search: Search, top: Top, first: UseId) -> Text {
  var counts = Map<UseId, Int>()
  for use in search.uses[first..] {
    if use.repeat_of is some(original) { counts.increment(original) }
  }

  var rows: List<List<Text>> = [["repeats", "first line", "rule", "triggered by"]]
  for (id, count) in counts.into_list().sorted_by(((id, count)) => (-count, id)).first_items(top) {
    use = search.uses[id]
    rows.push([
      count.with_commas(),
      "{use.line}",
      search.rule_name(use.rule),
      if use.triggers.first() is some(trigger) { search.terms.show(trigger.term) } else { "-" },
    ])
  }

  "Work repeated after being discarded\n"
    + tables.indented(rows, [:right, :right])
    + tables.omitted(counts.size, top, "more repeated use")
}
