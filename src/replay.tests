// Compares the replay with a plain model of NOTES.md, on traces that mix every kind of step.
import random
import ./logs { replay }
import ./search

// Few names and values, so that steps often meet. A value is one of #0 to #2, and a quantifier is
// #10 or #11. Any of them can be declared again at any time, or come back without that.
type Few = Int where 0 <= it < 3

type Source = pattern(Bool) | model_based(Bool) | theory(Bool)

type Step =
  | declare(id: Few, symbol: Bool, argument: Few?)
  | meaning(id: Few, value: Bool)
  | quantify(id: Bool, name: Bool, body: Few)
  | matched(fingerprint: Few, source: Source, bindings: List<Few>, triggers: List<Few>)
  | begin(fingerprint: Few, fact: Few?)
  | attach(id: Few)
  | end
  | guess
  | helper
  | abandon(then_retreat: Few?)  // The helper ends with no [pop], and its caller goes on.
  | retreat(count: Few)

// What the replay should say of a use. Each trigger is its producer.
data Seen { rule: Text, line: Int, branch: Int, producers: List<Int?>, repeat_of: Int? }

data Arrival { branch: Int, use: Int?, is_theory: Bool }
data Expression { text: Text, arrival: Arrival? = none }
data Pending { rule: Text, is_theory: Bool, work: List<Text>, triggers: List<Int> }
data Scope { branch: Int, level: Int, attached: List<Int> = [] }

data Model {
  lines: List<Text> = [],
  expressions: List<Expression> = [],
  names: Map<Int, Int> = Map(),
  rule_names: Map<Int, Text> = Map(),
  pending: Map<Int, Pending> = Map(),
  scopes: List<Scope> = [Scope { branch: 0, level: 0 }],
  branch_count: Int = 1,
  open: List<Arrival> = [],  // The uses that haven't ended.
  works: List<List<Text>> = [],
  uses: List<Seen> = [],
  absent: List<Int> = [],  // The line of each pattern's trigger that wasn't in the search.
}

fn Model.scope(self) -> Scope { @scopes[@scopes.size - 1] }

fn Model.is_live(self, branch: Int) -> Bool { @scopes.any(scope => scope.branch == branch) }

fn Model.text(self, id: Int) -> Text { @expressions[@names[id]].text }

fn Model.declare(edit self, id: Int, text: Str) {
  @names[id] = @expressions.size
  @expressions.push(Expression { text })
}

fn written(ids: [Few]) -> Text { ids.map(id => " #{id}").join("") }

fn quantifier_id(which: Bool) -> Int {
  if which { 11 } else { 10 }
}

fn Model.take_step(edit self, step: Step) {
  match step {
    :declare(id, symbol, some(argument)) => {
      @lines.push("[mk-app] #{id} {symbol} #{argument}")
      @declare(id, "({symbol} {@text(argument)})")
    }
    :declare(id, symbol, none) => {
      @lines.push("[mk-app] #{id} {symbol}")
      @declare(id, "{symbol}")
    }
    :meaning(id, value) => {
      @lines.push("[attach-meaning] #{id} arith value-{value}")
      @expressions[@names[id]].text = "value-{value}"
    }
    :quantify(which, name, body) => {
      id = quantifier_id(which)
      @lines.push("[mk-quant] #{id} rule-{name} 1 #{body}")
      @declare(id, "(rule-{name} {@text(body)})")
      @rule_names[id] = "rule-{name}"
    }
    :matched(fingerprint, source, bindings, triggers) => {
      @add_match(fingerprint, source, bindings, triggers)
    }
    :begin(fingerprint, fact) => @begin(fingerprint, fact)
    :attach(id) => @attach(id)
    :end => if not @open.is_empty() {
      @lines.push("[end-of-instance]")
      _ = @open.pop()
    }
    :guess => @enter(@scope().level)
    :helper => @enter(0)
    :abandon(then_retreat) => @abandon(then_retreat)
    :retreat(count) => @retreat(min(count, @scope().level))
  }
}

fn Model.add_match(edit self, fingerprint: Few, source: Source, bindings: [Few], triggers: [Few]) {
  heading: Text = match source {
    :pattern(which) => "[new-match] {fingerprint} #{quantifier_id(which)} #0"
    :model_based(which) => "[inst-discovered] MBQI {fingerprint} #{quantifier_id(which)}"
    :theory(name) => "[inst-discovered] theory-solving {fingerprint} {name}#"
  }

  @lines.push("{heading}{written(bindings)} ;{written(triggers)}")

  for id in triggers {
    is_attached = @scopes.any(scope => scope.attached.has(@names[id]))
    if source is :pattern(_) and not is_attached { @absent.push(@lines.size) }
  }

  values = bindings.map(id => @text(id))
  (rule, work) = match source {
    :pattern(which) | :model_based(which) => {
      id = quantifier_id(which)
      (@rule_names[id], values + [@text(id)])
    }
    :theory(name) => ("theory:{name}", values + triggers.map(id => "trigger {@text(id)}"))
  }

  @pending[fingerprint] = Pending {
    rule,
    is_theory: source is :theory(_),
    work,
    triggers: triggers.map(id => @names[id]),
  }
}

fn Model.begin(edit self, fingerprint: Few, fact: Few?) {
  found = @pending.get(fingerprint) else return
  @lines.push("[instance] {fingerprint}{fact.map(id => " #{id}") else ""} ; 1")

  // A quantifier's line names a proof, which doesn't tell one piece of work from another.
  var work = found.work
  if found.is_theory and fact is some(id) { work.push("fact {@text(id)}") }
  is_known = not work.is_empty()
  work.push(found.rule)

  var earlier = List<Int>()
  for use, done in @works {
    if is_known and done == work { earlier.push(use) }
  }

  branch = @scope().branch
  @open.push(Arrival { branch, use: @uses.size, is_theory: found.is_theory })
  @works.push(work)
  @uses.push(Seen {
    rule: found.rule,
    line: @lines.size,
    branch,
    producers: found.triggers.map(trigger => @expressions[trigger].arrival?.use),
    repeat_of: if earlier.any(use => @is_live(@uses[use].branch)) { none } else { earlier.first() },
  })
}

fn Model.is_unfed_step(self, arrival: Arrival) -> Bool {
  arrival.is_theory
    and arrival.use is some(use)
    and @uses[use].producers.all(producer => producer is none)
}

fn Model.attach(edit self, id: Few) {
  @lines.push("[attach-enode] #{id} 0")
  @scopes[@scopes.size - 1].attached.push(@names[id])

  var arrival = Arrival { branch: @scope().branch, use: none, is_theory: false }
  for _, open in reverse @open {
    if open.branch != arrival.branch { break }
    arrival = open
    if not @is_unfed_step(open) { break }
  }

  edit expression = @expressions[@names[id]]
  if expression.arrival is some(first) and (not first.is_theory or arrival.is_theory) { return }
  expression.arrival = arrival
}

fn Model.enter(edit self, level: Int) {
  @lines.push("[push] {level}")
  @scopes.push(Scope { branch: @branch_count, level: level + 1 })
  @branch_count += 1
}

// The trace only shows that the helper has ended if its caller is at another level.
fn Model.abandon(edit self, then_retreat: Few?) {
  first = @scopes.find_last_where(scope => scope.level == 1) else return
  level = @scopes[first - 1].level
  if first == 1 or level == @scope().level { return }

  @scopes.truncate(first)
  @forget_discarded()
  if then_retreat is some(count) { @retreat(min(count, level)) } else { @enter(level) }
}

fn Model.retreat(edit self, count: Int) {
  @lines.push("[pop] {count} {@scope().level}")
  @scopes.truncate(@scopes.size - count)
  @forget_discarded()
}

// The model forgets at once where a discarded expression came from, which the replay puts off.
fn Model.forget_discarded(edit self) {
  for at in 0..@expressions.size {
    if @expressions[at].arrival is some(arrival) and not @is_live(arrival.branch) {
      @expressions[at].arrival = none
    }
  }
}

fn modeled(steps: [Step]) -> Model {
  var model = Model {}
  for id in 0..3 { model.take_step(:declare(id, id == 0, none)) }
  for which in [false, true] { model.take_step(:quantify(which, which, 0)) }
  for step in steps { model.take_step(step) }
  model
}

fn expect_agreement(model: Model) {
  found = replay(model.lines.join("\n"))
  expect found.uses.size == model.uses.size
  for id, use in found.uses {
    expect model.uses[id] == Seen {
      rule: found.rule_name(use.rule),
      line: use.line,
      branch: found.branches.charges[id],
      producers: use.triggers.map(trigger => trigger.producer),
      repeat_of: use.repeat_of,
    }

    expect found.is_discarded(id) == not model.is_live(model.uses[id].branch)
  }

  count = model.absent.size.with_noun("trigger")
  expect found.warnings().first_where(warning => warning.contains("[attach-enode]"))
    == model.absent.first()
      .map(line => "found {count} with no [attach-enode], starting at line {line}")
}

test "the replay agrees with the model when any steps are taken three times" (steps: List<Step>) {
  expect_agreement(modeled(steps + steps + steps))
}

fn random_step(edit rng: random.Rng) -> Step {
  id: Few = rng.below(3)
  other: Few = rng.below(3)
  maybe: Few? = if rng.below(2) == 0 { other } else { none }
  first = rng.below(2) == 0
  match rng.below(32) {
    0 => :declare(id, first, maybe)
    1 => :meaning(id, first)
    2 => :quantify(first, other == 0, id)
    3..=6 => {
      source = [Source.pattern(first), :model_based(first), :theory(first)][other]
      bindings: List<Few> = List.filled_by(rng.below(2), _ => rng.below(3))
      :matched(id, source, bindings, List.filled_by(rng.below(3), _ => rng.below(3)))
    }
    7..=13 => :begin(id, maybe)
    14..=18 => :attach(id)
    19..=22 => :end
    23..=25 => :guess
    26 | 27 => :helper
    28 => :abandon(maybe)
    else => :retreat(id)
  }
}

fn long_model(seed: u32) -> Model {
  var rng = random.new(seed)
  modeled(List.filled_by(500, _ => random_step(edit rng)))
}

test "the replay agrees with the model on long traces" (seed: u32) {
  expect_agreement(long_model(seed))
}

// This doesn't ask the model, which could share a mistake with the replay.
test "helper solvers that come and go between the lines change no use's ancestry" (seed: u32) {
  lines = long_model(seed).lines
  plain = replay(lines.join("\n"))
  visited = replay(lines.join("\n[push] 0\n[push] 1\n[pop] 2 2\n"))
  for id, use in plain.uses { expect visited.uses[id].triggers == use.triggers }
}

// Each use's producers, by their lines.
fn producer_lines(found: search.Search) -> List<List<Int?>> {
  found.uses.filter(use => found.rule_name(use.rule) != "theory:extra").map(use => {
    use.triggers.map(trigger => trigger.producer.map(producer => found.uses[producer].line))
  })
}

// Nor does this. Blank lines leave room for the steps, so that no use changes its line.
test "a theory's steps that nothing feeds take no product from the use around them" (seed: u32) {
  depth = each(1, 2)
  begin = "[inst-discovered] theory-solving 9 extra#\n[instance] 9\n".repeat(depth)
  end = "[end-of-instance]\n".repeat(depth)
  var plain = "", wrapped = "", is_in_use = false
  for line in long_model(seed).lines {
    tag = line.cut(' ').0
    if tag is "[instance]" | "[end-of-instance]" | "[push]" | "[pop]" {
      is_in_use = tag == "[instance]"
    }

    is_wrapped = is_in_use and tag == "[attach-enode]"
    spaced = "{"\n".repeat(2 * depth)}{line}\n{"\n".repeat(depth)}"
    plain.add(spaced)
    wrapped.add(if is_wrapped { "{begin}{line}\n{end}" } else { spaced })
  }

  expect producer_lines(replay(wrapped)) == producer_lines(replay(plain))
}

test "the long traces have rules and theories that are fed or not, and repeated or not" {
  var kinds = Set<(Bool, Bool, Bool)>()
  for seed in 0..20 {
    for use in long_model(u32(seed)).uses {
      is_fed = use.producers.any(producer => producer is not none)
      kinds.add((use.rule.starts_with("theory"), is_fed, use.repeat_of is not none))
    }
  }

  expect kinds.size == 8
}
