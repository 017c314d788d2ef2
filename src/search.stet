// Replays a log, one line at a time, to rebuild the prover's branches and its uses of rules.
part search_rules

import ./branches { Branches, Helpers, Literal }
import ./doubts { Doubt, Tally }
import ./expressions { ExpressionId, Expressions, Origin, UseId }
import ./names
import ./records { Record }
import ./repeats { Repeats, Work }
import ./rules { Identity, RuleId, Rules }
import ./terms { TermId, Terms }

pub data Trigger { term: TermId, producer: UseId? }

pub data Use {
  rule: RuleId,
  line: Int,
  triggers: List<Trigger>,
  // The first use to do the same work, if every use that had done it had been discarded.
  repeat_of: UseId?,
}

pub fn Use.is_repeat(self) -> Bool { @repeat_of is not none }

// Identifiers are looked up when the match is logged, since they can be reused before it's used.
data Match {
  work: Work,
  quantifier: ExpressionId?,
  triggers: List<ExpressionId>,
  last_use: UseId? = none,
}

// A use that still awaits its [end-of-instance], and the origin of what's attached during it.
data OpenUse { id: UseId, origin: Origin }

pub type Problem =
  | malformed(tag: Text)
  | undeclared(id: List<u8>)
  | unmatched(fingerprint: List<u8>)
  | wrong_level(logged: Int, open: Int)
  | too_far(count: Int, open: Int)
  | nothing_to_end

pub fn Problem.message(self) -> Text {
  match self {
    :malformed(tag) => "this {tag} record has the wrong fields"
    :undeclared(id) => "{names.shown(id)} hasn't been declared"
    :unmatched(fingerprint) => "no match has the fingerprint {names.shown(fingerprint)}"
    :wrong_level(logged, open) => "the log is at level {logged} here, but was at level {open}"
    :too_far(count, open) => "can't retreat by {count} from level {open}"
    :nothing_to_end => "this [end-of-instance] has no [instance] to end"
  }
}

pub data Damage { line: Int, problem: Problem }

pub type Search {
  pub readonly terms: Terms = Terms.new(),
  pub readonly branches: Branches = Branches.new(),
  pub readonly uses: List<Use> = [],
  pub readonly line_count: Int = 0,
  expressions: Expressions = Expressions.new(),
  rules: Rules = Rules.new(),
  matches: Map<List<u8>, Match> = Map(),
  repeats: Repeats = Repeats.new(),
  unended: List<OpenUse> = [],  // A theory's step can happen in the middle of another use.
  doubts: Map<Doubt, Tally> = Map(),
}
  // Every use has its one charge.
  claim @uses.size == @branches.charges.size
  claim @repeats.tracks(@branches)

  // Uses are in the order of their lines.
  claim every id, use in @uses {
    use.line <= @line_count and every earlier in 0..id { @uses[earlier].line <= use.line }
  }

  // A use is only fed by earlier ones.
  claim every id, use in @uses {
    every trigger in use.triggers {
      if trigger.producer is some(producer) { producer < id }
    }
  }

pub fn Search.new() -> Search { Search {} }

pub fn Search.read_line(edit self, line: [u8]) {
  spec tag = records.tag_of(line)
  spec first_field = records.fields_of(line).get(0) else []

  // An [instance] line adds exactly one use. No other line adds any, and none changes one.
  claim if succeeds and tag == "[instance]" {
    adds_use(old self, self, old @line_count + 1)
  } else {
    keeps_uses(old self, self)
  }

  // A declaration makes a new expression, and no other line changes what an identifier stands for.
  claim if succeeds and records.is_declaration(line) {
    declares(old @expressions, @expressions, first_field)
  } else {
    keeps_names(old @expressions, @expressions)
  }

  // A [push] enters a new branch, and a [pop] leaves as many as it says. Either first leaves the
  // helpers that its level shows to have ended. No other line enters or leaves a branch.
  claim if succeeds and tag == "[push]" {
    records.parse(line) returns :open_branch(level) and enters(old @branches, @branches, level)
  } else if succeeds and tag == "[pop]" {
    records.parse(line) returns :retreat(_, level)
      and parsed_int(first_field) is some(count)
      and leaves(old @branches, @branches, count, level)
  } else {
    @branches.path == old @branches.path
  }

  // A line is refused exactly when its fields are wrong, or it doesn't fit the lines before it.
  claim succeeds == (records.parse(line) returns record and (old self).fits(record))
  claim if succeeds and records.parse(line) returns record { remembers(old self, self, record) }

  @line_count += 1
  record = records.parse(line) catch e {
    fail Damage { line: @line_count, problem: :malformed(e.tag) }
  }

  @apply(record) catch problem { fail Damage { line: @line_count, problem } }
  if record is not :unknown and records.has_second_tag(line) { @note_doubt(:joined_line) }
  if line.has(0) { @note_doubt(:zero_byte) }
}

fn Search.apply(edit self, record: Record) {
  claim if succeeds and record is :begin_use(_, _) {
    adds_use(old self, self, old @line_count)
  } else {
    keeps_uses(old self, self)
  }

  claim if succeeds and record is :expression(id, _, _, _) {
    declares(old @expressions, @expressions, id)
  } else {
    keeps_names(old @expressions, @expressions)
  }

  claim if succeeds and record is :open_branch(level) {
    enters(old @branches, @branches, level)
  } else if succeeds and record is :retreat(count, level) {
    leaves(old @branches, @branches, count, level)
  } else {
    @branches.path == old @branches.path
  }

  claim succeeds == (old self).fits(record)
  claim if succeeds { remembers(old self, self, record) }

  match record {
    :expression(id, kind, symbol, arguments) => {
      parts = arguments.map(argument => @find(argument))
      term = @terms.intern(symbol, parts.map(part => @expressions.all[part].term))
      @rules.declare(@expressions.all.size, kind, symbol, parts, @line_count)
      @expressions.declare(id, term)
      if records.is_broken_name(symbol) { @note_doubt(:broken_name) }
    }
    :meaning(id, value) => @expressions.set_term(@find(id), @terms.intern(value, []))
    :matched(found) => @add_match(found)
    :begin_use(fingerprint, fact) => @begin_use(fingerprint, fact.map(id => @term_of(id)))
    :produced(id) => @expressions.introduce(@find(id), @current_origin(), @branches)
    :end_use => @end_use()
    :open_branch(level) => @open_branch(level)
    :guess(id, is_negated) => @note_guess(Literal { atom: @term_of(id), is_negated })
    :conflict(ids) => {
      @check_declared(ids)
      @branches.note_conflict()
    }
    :retreat(count, level) => @retreat(count, level)
    :mention(ids) => @check_declared(ids)
    :irrelevant => {}
    :unknown => @note_doubt(:unknown_line)
  }
}

fn Search.note_doubt(edit self, doubt: Doubt, count: Size = 1) {
  @doubts.get_or_insert(doubt, Tally { count: 0, first_line: @line_count }).count += count
}

fn Search.find(self, id: [u8]) -> ExpressionId {
  @expressions.find(id) else fail Problem.undeclared(id)
}

fn Search.check_declared(self, ids: [[u8]]) {
  for id in ids { _ = @find(id) }
}

fn Search.term_of(self, id: [u8]) -> TermId { @expressions.all[@find(id)].term }

fn Search.add_match(edit self, found: records.Match) {
  bindings = found.bindings.map(id => @term_of(id))
  work = match found.source {
    :quantifier(id, pattern) => {
      formula = @term_of(id)
      if pattern is some(pattern_id) { _ = @find(pattern_id) }
      Work { rule: @rules.of_quantifier(@find(id), @terms.symbol(formula)), formula, bindings }
    }
    // A theory often binds nothing, and then only its triggers say what it worked on.
    :theory(name, axiom) => Work {
      rule: @rules.of_theory(name),
      formula: none,
      bindings,
      axiom,
      triggers: found.triggers.map(id => @term_of(id)),
    }
  }

  triggers = found.triggers.map(id => @find(id))
  if found.source is :quantifier(_, _) and triggers.is_empty() { @note_doubt(:no_triggers) }
  if found.source is :quantifier(_, some(_)) {
    for id in triggers {
      if not @expressions.is_in_search(id, @branches) { @note_doubt(:unattached_trigger) }
    }
  }

  quantifier = if found.source is :quantifier(id, _) { @find(id) } else { none }
  @matches[found.fingerprint] = Match { work, quantifier, triggers }
}

fn Search.begin_use(edit self, fingerprint: [u8], fact: TermId?) {
  claim if succeeds {
    @branches.charges == old @branches.charges + [old @branches.current()]
  }

  // The work that the use is judged by is its match's.
  claim if succeeds {
    (old @matches).get(fingerprint) is some(known)
      and @repeats.works
        == old @repeats.works + [Work { ..known.work, formula: known.work.formula else fact }]
  }

  edit found = @matches.get(fingerprint) else fail Problem.unmatched(fingerprint)
  triggers = found.triggers.map(id => Trigger {
    term: @expressions.all[id].term,
    producer: @expressions.producer(id, @branches),
  })

  use = @uses.size
  is_theory = found.work.formula is none
  last_use = replace(edit found.last_use, use)
  repeat_of = @repeats.note(Work { ..found.work, formula: found.work.formula else fact }, @branches)

  @uses.push(Use { rule: found.work.rule, line: @line_count, triggers, repeat_of })
  @rules.note_use(found.work.rule, found.quantifier)
  @branches.charge_use()
  origin = if is_theory { @origin_in_step(use) } else { Origin.rule(use) }
  @unended.push(OpenUse { id: use, origin })

  // A quantifier's match can be used again after a retreat, but a theory logs one for every step.
  if last_use is some(earlier) and (is_theory or not @is_discarded(earlier)) {
    @note_doubt(:spent_match)
  }
}

fn Search.end_use(edit self) { _ = @unended.pop() else fail Problem.nothing_to_end }

// A use only produces in its own branch, so it waits while a helper solver runs.
fn Search.current_origin(self) -> Origin {
  branch = @branches.current()
  if @unended.last() is some(open) and @branches.charges[open.id] == branch {
    open.origin
  } else {
    :given(branch)
  }
}

// A theory's step that no use feeds would cut the chain of the use that it's inside.
fn Search.origin_in_step(self, step: UseId) -> Origin {
  outer = @current_origin()
  is_fed = @uses[step].triggers.any(trigger => trigger.producer is not none)
  if is_fed or outer is :given(_) { :theory(step) } else { outer }
}

// A helper solver writes to the same log and counts its own scopes from 0. Its search hangs below
// the branch that called it.
fn Search.open_branch(edit self, level: Size) {
  if level != 0 { @end_helpers(@helpers_inside(level)) }

  parent = @branches.current()
  if parent != 0 and @branches.all[parent].has_conflict { @note_doubt(:missing_retreat) }

  @branches.open(level + 1, @line_count)
}

fn Search.helpers_inside(self, level: Size) -> Helpers {
  @branches.helpers_inside(level) else fail Problem.wrong_level(level, @branches.level())
}

// A helper needn't pop its scopes, but a lost [pop] looks the same.
fn Search.end_helpers(edit self, helpers: Helpers) {
  if helpers.count > 0 { @note_doubt(:ended_helper, helpers.count) }
  @branches.retreat(helpers.branches, @line_count)
}

fn Search.note_guess(edit self, guess: Literal) {
  branch = @branches.current()
  if branch == 0 or @branches.all[branch].guess is not none { @note_doubt(:stray_guess) }
  @branches.note_guess(guess)
}

fn Search.retreat(edit self, count: Size, level: Size) {
  claim if succeeds { leaves(old @branches, @branches, count, level) }

  helpers = @helpers_inside(level)
  if count > level { fail Problem.too_far(count, level) }

  @end_helpers(helpers)
  @branches.retreat(count, @line_count)
}

pub fn Search.rule_name(self, rule: RuleId) -> Text { @rules.name(rule) }

pub fn Search.rule_identities(self, edit shapes: Terms) -> List<Identity> {
  @rules.identities(edit shapes)
}

// The first use on this line or a later one, which is also how many uses come before the line.
pub fn Search.first_use_from(self, line: Int) -> UseId {
  claim result <= @uses.size and every id, use in @uses { (id >= result) == (use.line >= line) }

  @uses.partition_point(use => use.line < line)
}

pub fn Search.repeat_count(self, first: UseId = 0) -> Int {
  @uses[first..].count(use => use.is_repeat())
}

pub fn Search.is_discarded(self, use: UseId) -> Bool {
  @branches.is_discarded(@branches.charges[use])
}

// Z3 declares `true` and `false` before it does anything else, so every real log has expressions.
pub fn Search.has_expressions(self) -> Bool { not @expressions.all.is_empty() }

// One line for each kind of damage that's suspected, if the trace ends here.
pub fn Search.warnings(self) -> List<Text> {
  var warnings = @doubts.map((doubt, tally) => doubt.warning(tally))
  if @unended.first() is some(first) {
    tally = Tally { count: @unended.size, first_line: @uses[first.id].line }
    warnings.push(Doubt.unended_use.warning(tally))
  }

  warnings
}
