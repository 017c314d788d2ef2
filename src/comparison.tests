// Compares the whole output with a plain model, which follows "Comparing two traces" in README.md
// and works on names. Each trace's loops and repeats are read from its own report.
import random
import ./logs { Log, nested, replay }
import ./report

const names: List<Text> = ["k!1", "k!2", "k!3", "a", "a !", "b", "theory:arith"]

data Step { rule: Text, body: Text, line: Int, producers: List<Int> }
data Trace { text: Text, steps: List<Step> }

// Each use wraps its first trigger, and often goes on from the use before it, so loops are common.
// A made-up name always has one body here, so that report never adds an @LINE.
fn random_trace(seed: u32, size: Int) -> Trace {
  var rng = random.new(seed), steps = List<Step>(), live = List<Int>(), scopes = List<Size>()
  var lines: List<Text> = ["[mk-var] #1 0", "[mk-app] given#0 f", "[attach-enode] given#0 0"]
  var turns = [0, 0]
  for _ in 0..size {
    if rng.below(8) == 0 {
      lines.push("[push] {scopes.size}")
      scopes.push(live.size)
    } else if rng.below(8) == 0 and scopes.pop() is some(kept) {
      lines.push("[pop] 1 {scopes.size + 1}")
      live.truncate(kept)
    }

    if rng.below(7) == 0 {
      turns = [rng.below(names.size); 2]
      if rng.below(2) == 0 { turns[1] = rng.below(names.size) }
    }

    at = turns[steps.size % 2]
    var producers = List<Int>()
    if rng.below(8) > 0 and live.last() is some(last) { producers.push(last) }
    if rng.below(3) == 0 and rng.choice(live) is some(other) { producers.push(other) }

    rule = names[at]
    variant = if rule.starts_with("k!") { (Int(seed) >> at) % 2 } else { rng.below(3) }
    body: Text = if rule == "theory:arith" { "" } else { "p{variant}" }
    triggers = producers.map(producer => "made#{producer}") + ["given#0"]
    if body == "" {
      lines.push("[inst-discovered] theory-solving 0 arith# ; {triggers.join(" ")}")
    } else {
      lines.extend(["[mk-app] #2 {body} #1", "[mk-quant] #3 {rule} 1 #2"])
      lines.push("[new-match] 0 #3 #2 {triggers[0]} ; {triggers.join(" ")}")
    }

    lines.extend(["[mk-app] made#{steps.size} f {triggers[0]}", "[instance] 0"])
    live.push(steps.size)
    steps.push(Step { rule, body, line: lines.size, producers })
    lines.extend(["[attach-enode] made#{steps.size - 1} 0", "[end-of-instance]"])
  }

  Trace { text: lines.join("\n"), steps }
}

// Half of the pairs are one search that's stopped at two points, so that they have loops in common.
fn random_pair(seed: u32) -> (Trace, Trace) {
  var rng = random.new(seed)
  other = if rng.below(2) == 0 { seed } else { u32(rng.below(1 << 32)) }
  (random_trace(seed, rng.below(40)), random_trace(other, rng.below(40)))
}

fn Trace.rules(self) -> List<Text> { Set.of(@steps.map(step => step.rule)).keys() }

fn Trace.count(self, rule: Str?) -> Int { @steps.count(step => step.rule == rule) }

fn Trace.body(self, rule: Str) -> Str {
  (@steps.first_where(step => step.rule == rule) else panic("it has uses")).body
}

fn Trace.has_fed(self, feeder: Str?, rule: Str?) -> Bool {
  @steps.any(step => step.rule == rule and step.producers.any(at => @steps[at].rule == feeder))
}

fn cells(line: Str) -> List<Text> {
  line.split_text("  ").map(cell => Text(cell.trim())).filter(cell => cell != "")
}

fn number(word: Str) -> Int { word.to_int() else panic("it's a small count") }

// The report's loops with their costs, and its count of repeats.
fn Trace.reported(self) -> (List<(List<Text>, Int)>, Int) {
  search = replay(@text)
  var loops = List<(List<Text>, Int)>(), repeats = 0
  for line in report.render(search, episodes.find(search, 3), 3, 99).lines() {
    if line.starts_with("Loop ") and line.cut(':').1 is some(rules) {
      loops.push((rules.split(',').map(rule => Text(rule.trim())), 0))
    } else if cells(line) is [_, _, _, uses, effects, _, _] and uses != "uses" {
      loops[loops.size - 1].1 += number(uses) + number(effects)
    } else if line.words().list() is [_, "rule", _, _, _, count, "repeating", ..] {
      repeats = number(count)
    }
  }

  (loops, repeats)
}

// `pairs` has each rule of the later trace that has a partner.
data Model { before: Trace, after: Trace, pairs: Map<Text, Text> = Map() }

fn model_of(take before: Trace, take after: Trace) -> Model {
  var pairs = Map<Text, Text>()
  for rule in after.rules() {
    if not rule.starts_with("k!") and before.count(rule) > 0 { pairs[rule] = rule }
  }

  for rule in after.rules() {
    if pairs.has(rule) or after.body(rule) == "" { continue }
    free = before.rules().filter(other => not pairs.values().has(other))
    pairs[rule] = free.first_where(other => before.body(other) == after.body(rule)) else continue
  }

  Model { before, after, pairs }
}

fn Model.shown(self, rule: Str) -> Text {
  if @pairs.get(rule) is some(was) and was != rule { "{rule} (was {was})" } else { rule }
}

fn Model.shown_before(self, rule: Str) -> Text {
  @pairs.keys().first_where(later => @pairs[later] == rule).map(later => @shown(later)) else rule
}

fn Model.new_feeders(self, step: Step) -> List<Text> {
  @after.rules().filter(feeder => {
    step.producers.any(at => @after.steps[at].rule == feeder)
      and not @before.has_fed(@pairs.get(feeder), @pairs.get(step.rule))
  })
}

fn Model.charge(self, use: Int) -> Int? {
  var family = Set.of([use])
  for at in reverse 0..=use {
    if family.has(at) { family.extend(@after.steps[at].producers) }
  }

  family.keys().sorted().first_where(at => {
    not @pairs.has(@after.steps[at].rule) or not @new_feeders(@after.steps[at]).is_empty()
  })
}

fn Model.departure_rows(self) -> List<List<Text>> {
  charges = List.filled_by(@after.steps.size, use => @charge(use)).filter_map(charge => charge)
  var rows = List<List<Text>>()
  for rule in @after.rules() {
    own = charges.filter(at => @after.steps[at].rule == rule)
    first = @after.steps[own.min() else continue]
    feeders = @new_feeders(first).map(feeder => @shown(feeder)).sorted().join(", ")
    why: Text = if @pairs.has(rule) { "fed by {feeders}" } else { "new rule" }
    rows.push(["{own.size}", "{first.line}", @shown(rule), why])
  }

  rows.sorted_by(row => (-number(row[0]), number(row[1])))
}

fn change_row(before: Int, after: Int, rest: List<Text>) -> List<Text> {
  sign = if after > before { "+" } else { "" }
  row: List<Text> = ["{before}", "{after}", "{sign}{after - before}"]
  row + rest
}

fn by_change(rows: [List<Text>]) -> List<List<Text>> {
  rows.sorted_by(row => (-number(row[2]), row[row.size - 1][..]))
}

fn Model.loop_rows(self) -> List<List<Text>> {
  var left = @before.reported().0, rows = List<List<Text>>()
  for (rules, cost) in @after.reported().0 {
    shown_rules = rules.map(rule => @shown(rule)).sorted().join(", ")
    wanted = rules.map(rule => Text(@pairs.get(rule) else "no partner")).sorted()
    if left.find_where(each => each.0.sorted() == wanted) is some(at) {
      was = left.remove(at).1
      rows.push(change_row(was, cost, [
        if cost - was >= was { "worse" } else { "old" },
        shown_rules,
      ]))
    } else {
      rows.push(change_row(0, cost, ["new", shown_rules]))
    }
  }

  for (rules, cost) in left {
    rows.push(change_row(cost, 0, [
      "gone",
      rules.map(rule => @shown_before(rule)).sorted().join(", "),
    ]))
  }

  by_change(rows)
}

fn Model.rule_rows(self) -> List<List<Text>> {
  later = @after.rules().map(rule => {
    change_row(@before.count(@pairs.get(rule)), @after.count(rule), [@shown(rule)])
  })

  dropped = @before.rules().filter(rule => not @pairs.values().has(rule))
  by_change(
    later.filter(row => row[2] != "0")
      + dropped.map(rule => change_row(@before.count(rule), 0, [rule]))
  )
}

fn Model.output(self) -> List<List<Text>> {
  loops = @loop_rows()
  counts =
    ["new", "worse", "old", "gone"][..].map(word => "{loops.count(row => row[3] == word)} {word}")
  var lines: List<List<Text>> = [
    ["Loops: {counts.join(", ")}"],
    ["Rule uses: {@before.steps.size} → {@after.steps.size}"],
    ["Repeats: {@before.reported().1} → {@after.reported().1}"],
  ]
  for (title, headings, rows) in [
    ("Loops", "before  after  change  status  rules", loops),
    ("Where the search departs", "uses  first line  rule  why", @departure_rows()),
    ("Rules that changed", "before  after  change  rule", @rule_rows()),
  ] {
    if not rows.is_empty() { lines.extend([[], [title], cells(headings)] + rows) }
  }

  lines
}

// The output, and whether the exit code is 1.
fn compare(earlier: Str, later: Str, top: Top = 99) -> (Text, Bool) {
  before = replay(earlier)
  after = replay(later)
  compared = Comparison.of(before, after, 3)
  (compared.render(top), compared.has_regressed())
}

test "a comparison agrees with a plain model that reads the two reports" (seed: u32) {
  (before, after) = random_pair(seed)
  model = model_of(before, after)
  (output, has_regressed) = compare(before.text, after.text)
  expect output.lines().map(cells) == model.output()
  expect has_regressed == model.loop_rows().any(row => row[3] == "new" or row[3] == "worse")
  expect compare(before.text, after.text, top: 1).1 == has_regressed
}

test "the random traces have every status, both reasons to depart, renamed rules and repeats" {
  outputs = List.filled_by(100, seed => {
    (before, after) = random_pair(u32(seed))
    compare(before.text, after.text).0
  })

  for words in ["  new  ", "  worse  ", "  old  ", "  gone  ", "new rule", "fed by", "(was"] {
    expect outputs.any(output => output.contains(words))
  }

  expect outputs.any(output => not output.contains("Repeats: 0"))

  // Some loops have several rules, and some departures have several feeders.
  for words in ["  old  ", "  gone  ", "fed by"] {
    expect outputs.any(output => output.lines().any(line => line.contains(words) and line.has(',')))
  }
}

test "a trace that's compared with itself shows no change, however it's renumbered" (seed: u32) {
  // With k!3 merged into k!2, one name can have two shapes.
  text = random_trace(seed, 40).text.replace("k!3", ["k!3", "k!2"][seed % 2])
  for (first, second, third) in [(1, 2, 3), (2, 1, 3), (3, 1, 2), (2, 10, 1)] {
    renumbered =
      text.replace("k!1", "K!{first}").replace("k!2", "K!{second}").replace("k!3", "K!{third}")
    (output, has_regressed) = compare(text, renumbered.replace("K!", "k!"))
    lines = output.lines()
    expect not has_regressed
      and lines[0].starts_with("Loops: 0 new, 0 worse,")
      and lines[0].ends_with(" 0 gone")
    for line in lines[1..3] {
      expect line.words().list() is [.., was, "→", now] and was == now
    }

    // All that can follow is the table of loops, after a blank line, its title and its headings.
    expect lines.size == 3 or lines[4] == "Loops"
    for line in lines[min(6, lines.size)..] {
      expect cells(line) is [was, now, "0", "old", _] and was == now
    }
  }
}

test "renumbering the quantifiers inside a rule doesn't change it" {
  var text = "[mk-var] #1 0\n"
  for inner in ["k!2", "k!3"] {
    text.add("[mk-quant] #2 {inner} 1 #1\n[mk-quant] #3 k!1 1 #2\n")
    text.add(
      "[inst-discovered] MBQI 0 #3\n[instance] 0\n".repeat(if inner == "k!2" { 1 } else { 2 })
    )
  }

  renumbered = text.replace("k!3", "k!4").replace("k!2", "k!3")
  expect compare(text, renumbered)
    == ("Loops: 0 new, 0 worse, 0 old, 0 gone\nRule uses: 3 → 3\nRepeats: 0 → 0\n", false)
}

test "a rule is shown with its old name if only its @LINE has moved" {
  first = "[mk-var] #1 0\n[mk-quant] #2 k!1 1 #1\n[mk-quant] #3 k!1 1 #1 #1\n"
  uses = "[inst-discovered] MBQI 2 #2\n[instance] 2\n[inst-discovered] MBQI 3 #3\n[instance] 3\n"
  expect compare(first + uses, "\n" + first + uses + "[instance] 3").0
    .ends_with("+1  k!1@4 (was k!1@3)\n")
}

test "a comparison's counts have commas, and its lines don't" {
  var long = Log.new(), none_used = Log.new()
  none_used.given(["a"])
  long.line("\n".repeat(1000))
  for _ in 0..1200 { long.use("A", ["a"], []) }

  expect compare(none_used.text, long.text).0 == """
    Loops: 0 new, 0 worse, 0 old, 0 gone
    Rule uses: 0 → 1,200
    Repeats: 0 → 0

    Where the search departs
       uses  first line  rule  why
      1,200        1006  A     new rule

    Rules that changed
      before  after  change  rule
           0  1,200  +1,200  A

    """
  expect compare(long.text, none_used.text).0.ends_with("   1,200      0  -1,200  A\n")
}

test "names are sorted as they're shown, and can't send commands to the terminal" {
  var log = Log.new()
  for n in 0..3 {
    log.use("\u{1b}[2J", [nested("f", n)], [nested("h", n)])
    log.use("z", [nested("h", n)], [nested("f", n + 1)])
  }

  output = compare("", log.text).0
  expect output.contains("  new     z, \u{fffd}[2J\n") and not output.contains("\u{1b}")
  expect output.ends_with("+3  z\n       0      3      +3  \u{fffd}[2J\n")
}
