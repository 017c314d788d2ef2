// The output of `lost compare`.
import printf
import unicode { Align }
import ./changes { Change, Costs, Status }
import ./departures { Departure }
import ./episodes
import ./loops
import ./partners { Partners }
import ./rules { RuleId }
import ./runaway { Rounds }
import ./search { Search }
import ./tables { Top }

pub type Comparison {
  before: read Search,
  after: read Search,
  partners: Partners,
  loops: List<Change>,
}

pub fn Comparison.of(before: Search, after: Search, rounds: Rounds) -> Comparison {
  partners = Partners.of(before, after)
  loops = changes.line_up(loop_costs(before, rounds), loop_costs(after, rounds), partners)
  Comparison { before, after, partners, loops }
}

fn loop_costs(search: Search, rounds: Rounds) -> Costs {
  Map.of(loops.gather(search, episodes.find(search, rounds)), each => (each.rules, each.cost()))
}

// A rule is lined up as a set of one, which costs its number of uses.
fn rule_costs(search: Search) -> Costs {
  var counts = Map<RuleId, Int>()
  for use in search.uses { counts.increment(use.rule) }
  Map.of_pairs(counts.map((rule, count) => ([rule], count)))
}

pub fn Comparison.has_regressed(self) -> Bool { @loops.any(each => each.status() is :new | :worse) }

pub fn Comparison.render(self, top: Top) -> Text {
  sections = [@totals(), @loops_section(top), @departures_section(top), @rules_section(top)]
  sections.filter(section => not section.is_empty()).join("\n")
}

fn Comparison.totals(self) -> Text {
  counts = Status.all.map(
    status => "{@loops.count(each => each.status() == status).with_commas()} {status.name}"
  )
  "Loops: {counts.join(", ")}\n"
    + "Rule uses: {@before.uses.size.with_commas()} → {@after.uses.size.with_commas()}\n"
    + "Repeats: {@before.repeat_count().with_commas()} → {@after.repeat_count().with_commas()}\n"
}

fn Comparison.loops_section(self, top: Top) -> Text {
  rows =
    @ranked(@loops).map(((change, names)) => cost_cells(change) + ["{change.status().name}", names])
  section("Loops", ["before", "after", "change", "status", "rules"], 3, rows, top, "more loop")
}

fn Comparison.departures_section(self, top: Top) -> Text {
  rows = departures.find(@before, @after, @partners)
    .values()
    .sorted_by(departure => (-departure.uses, departure.first))
    .map(departure => @departure_cells(departure))
  section(
    "Where the search departs",
    ["uses", "first line", "rule", "why"],
    2,
    rows,
    top,
    "more rule",
  )
}

fn Comparison.departure_cells(self, departure: Departure) -> List<Text> {
  first = @after.uses[departure.first]
  why: Text = if @partners.of_after.has(first.rule) {
    "fed by {listed(departure.feeders.map(rule => @name(rule)))}"
  } else {
    "new rule"
  }

  [departure.uses.with_commas(), "{first.line}", @name(first.rule), why]
}

fn Comparison.rules_section(self, top: Top) -> Text {
  rules = changes.line_up(rule_costs(@before), rule_costs(@after), @partners)
  rows = @ranked(rules.filter(change => change.rise() != 0))
    .map(((change, name)) => cost_cells(change) + [name])
  section("Rules that changed", ["before", "after", "change", "rule"], 3, rows, top, "more rule")
}

// Each change with its rules' names, from the largest rise to the largest fall.
fn Comparison.ranked(self, found: [Change]) -> List<(Change, Text)> {
  found
    .map(change => (change, @names_in(change)))
    .sorted_by(((change, names)) => (-change.rise(), names[..]))
}

fn Comparison.names_in(self, change: Change) -> Text {
  if change.status() is :gone {
    listed(change.before.rules.map(rule => @name_from_before(rule)))
  } else {
    listed(change.after.rules.map(rule => @name(rule)))
  }
}

// How a rule of the later trace is shown.
fn Comparison.name(self, rule: RuleId) -> Text {
  name = shown(@after, rule)
  was = shown(@before, @partners.of_after.get(rule) else return name)
  if was == name { name } else { "{name} (was {was})" }
}

fn Comparison.name_from_before(self, rule: RuleId) -> Text {
  if @partners.of_before.get(rule) is some(partner) { @name(partner) } else { shown(@before, rule) }
}

// A table would replace control characters too, but only after the names had been sorted.
fn shown(search: Search, rule: RuleId) -> Text {
  printf.replace_control_chars(search.rule_name(rule))
}

fn listed(names: [Text]) -> Text { names.sorted().join(", ") }

fn cost_cells(change: Change) -> List<Text> {
  sign = if change.rise() > 0 { "+" } else { "" }
  [
    change.before.cost.with_commas(),
    change.after.cost.with_commas(),
    "{sign}{change.rise().with_commas()}",
  ]
}

// A table whose first columns are numbers, or nothing if it has no rows.
fn section(
  title: Str,
  headings: List<Text>,
  numbers: Size,
  rows: [List<Text>],
  top: Top,
  noun: Str,
) -> Text {
  if rows.is_empty() { return "" }

  "{title}\n"
    + tables.indented([headings] + rows.first_items(top), List.filled(numbers, Align.right))
    + tables.omitted(rows.size, top, noun)
}
