// Decides which quantifiers are one rule, and what each rule is called.
//
// A nested quantifier is declared anew for each outer use, so a rule is known by its name. But Z3
// gives one made-up name to unrelated quantifiers, so those are told apart by their shapes too. A
// shape has a blank for each largest part with no bound variable in it.
import ./expressions { ExpressionId }
import ./records { Kind }
import ./terms { TermId, Terms }

// Rules are numbered from 0, in the order that they were first matched.
pub type RuleId = Size

// A quantifier with a made-up name has the first line that declared that name and shape.
data Rule { name: Text, line: Int? }

pub type Rules {
  all: Set<Rule> = Set(),
  used: Map<Text, Set<RuleId>> = Map(),  // The rules that have uses, by their names.
  shape_terms: Terms = Terms.new(),
  shapes: Map<ExpressionId, TermId> = Map(),  // Of the expressions that have a bound variable.
  first_lines: Map<TermId, Int> = Map(),      // For each made-up name and shape.
  lines: Map<ExpressionId, Int> = Map(),      // That line, for each quantifier that has one.
}

pub fn Rules.new() -> Rules { Rules {} }

fn is_made_up(name: Str) -> Bool {
  digits = name.strip_prefix("k!") else return false
  not digits.is_empty() and digits.bytes.all(byte => byte.is_digit())
}

// Has to be told of every expression, since any could become part of a quantifier.
pub fn Rules.declare(
  edit self,
  id: ExpressionId,
  kind: Kind,
  symbol: Str,
  arguments: [ExpressionId],
  line: Int,
) {
  has_variable = kind is :variable or arguments.any(argument => @shapes.has(argument))
  needs_line = kind is :quantifier and is_made_up(symbol)
  if not has_variable and not needs_line { return }

  blank = @shape_terms.intern("_", [])
  shape = @shape_terms.intern(symbol, arguments.map(argument => @shapes.get(argument) else blank))
  if has_variable { @shapes[id] = shape }
  if needs_line { @lines[id] = @first_lines.get_or_insert(shape, line) }
}

pub fn Rules.of_quantifier(edit self, id: ExpressionId, name: Str) -> RuleId {
  @id_of(Rule { name, line: @lines.get(id) })
}

pub fn Rules.of_theory(edit self, name: Str) -> RuleId {
  @id_of(Rule { name: "theory:{name}", line: none })
}

fn Rules.id_of(edit self, rule: Rule) -> RuleId {
  @all.add(rule)
  @all.position(rule) else panic("it was just added")
}

pub fn Rules.note_use(edit self, id: RuleId) {
  @used.get_or_insert(@all.key_at(id).name, Set()).add(id)
}

// The name of a rule that has uses.
pub fn Rules.name(self, id: RuleId) -> Text {
  rule = @all.key_at(id)
  if rule.line is some(line) and @used[rule.name].size > 1 {
    "{rule.name}@{line}"
  } else {
    rule.name
  }
}
