// Decides which quantifiers are one rule, and what each rule is called.
//
// A nested quantifier is declared anew for each outer use, so a rule is known by its name. But Z3
// gives one made-up name to unrelated quantifiers, so those are told apart by their shapes too. A
// shape has a blank for each largest part with no bound variable in it.
import ./expressions { ExpressionId }
import ./names { Name }
import ./records { Kind }
import ./sets
import ./terms { TermId, Terms }

// Rules are numbered from 0, in the order that they were first matched.
pub type RuleId = Size

// A quantifier with a made-up name has the first line that declared that name and shape.
data Rule { name: Name, line: Int? }

// A comparison leaves out the names of quantifiers, since an edit can change them all.
data Shape { named: TermId, unnamed: TermId }

// What a rule can be recognized by in another trace. A made-up name is no use, and a theory has no
// shape.
pub data Identity { rule: RuleId, name: Name?, shape: TermId? }

pub type Rules {
  all: Set<Rule> = Set(),                // A rule's position is its RuleId.
  used: Map<Name, Set<RuleId>> = Map(),  // The rules that have uses, by their names.
  shape_terms: Terms,
  blank: Shape,
  shapes: Map<ExpressionId, Shape> = Map(),  // Of the expressions that have a bound variable.
  first_lines: Map<TermId, Int> = Map(),  // For each made-up name and shape.
  lines: Map<ExpressionId, Int> = Map(),  // That line, for each quantifier that has one.
  unnamed_shapes: Map<ExpressionId, TermId> = Map(),  // Of every quantifier.
  first_shapes: Map<RuleId, TermId?> = Map(),  // The unnamed shape in each rule's first use.
}

pub fn Rules.new() -> Rules {
  var shape_terms = Terms.new()
  blank = shape_terms.intern("_", [])
  Rules { shape_terms, blank: Shape { named: blank, unnamed: blank } }
}

fn is_made_up(name: [u8]) -> Bool {
  digits = name.strip_prefix("k!") else return false
  not digits.is_empty() and digits.all(byte => byte.is_digit())
}

// Has to be told of every expression, since any could become part of a quantifier.
pub fn Rules.declare(
  edit self,
  id: ExpressionId,
  kind: Kind,
  symbol: [u8],
  arguments: [ExpressionId],
  line: Int,
) {
  has_variable = kind is :variable or arguments.any(argument => @shapes.has(argument))
  is_quantifier = kind is :quantifier
  if not has_variable and not is_quantifier { return }

  parts = arguments.map(argument => @shapes.get(argument) else @blank)
  named = @shape_terms.intern(symbol, parts.map(part => part.named))

  // No function has an empty name.
  unnamed =
    @shape_terms.intern(if is_quantifier { "" } else { symbol }, parts.map(part => part.unnamed))
  if has_variable { @shapes[id] = Shape { named, unnamed } }
  if is_quantifier { @unnamed_shapes[id] = unnamed }
  if is_quantifier and is_made_up(symbol) { @lines[id] = @first_lines.get_or_insert(named, line) }
}

pub fn Rules.of_quantifier(edit self, id: ExpressionId, name: [u8]) -> RuleId {
  sets.intern(edit @all, Rule { name, line: @lines.get(id) })
}

pub fn Rules.of_theory(edit self, name: [u8]) -> RuleId {
  sets.intern(edit @all, Rule { name: concat(["theory:", name]), line: none })
}

pub fn Rules.note_use(edit self, id: RuleId, quantifier: ExpressionId?) {
  if @first_shapes.has(id) { return }

  @used.get_or_insert(@all.key_at(id).name, Set()).add(id)

  // A match is accepted even if what it names isn't a quantifier.
  @first_shapes[id] = quantifier.map(matched => @unnamed_shapes.get(matched) else @blank.unnamed)
}

// The rules that have uses, in order of first use. Their shapes are added to `shapes`, where they
// can be compared with another trace's.
pub fn Rules.identities(self, edit shapes: Terms) -> List<Identity> {
  added = shapes.intern_all(@shape_terms)
  @first_shapes.map((rule, shape) => {
    name = @all.key_at(rule).name
    Identity {
      rule,
      name: if is_made_up(name) { none } else { name },
      shape: shape.map(term => added[Int(term)]),
    }
  })
}

// The name of a rule that has uses.
pub fn Rules.name(self, id: RuleId) -> Text {
  rule = @all.key_at(id)
  name = names.shown(rule.name)
  if rule.line is some(line) and @used[rule.name].size > 1 { "{name}@{line}" } else { name }
}
