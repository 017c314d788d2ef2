// Compares the rules and their names with a plain reading of NOTES.md, which works on text.
import random
import ./logs { replay }

const made_up_names: List<Text> = ["k!1", "k!02"]
const other_names: List<Text> = ["k!", "k!1a", "k!+1", "ak!1", "step"]

// Something that's been declared. Its shape is written out, with □ for a blank, and then again with
// ∀ for each quantifier's name.
data Part { id: Text, shape: Text, unnamed: Text }

data Model {
  rng: random.Rng,
  lines: List<Text> = [],
  declared: List<(Text, Text, Int)> = [],  // Each quantifier's name, shape and line.
  used: List<(Text, Text)> = [],           // Each use's name, and its shape if that counts.
  unnamed: List<Text> = [],                // The shape of each use's quantifier, without names.
}

fn Model.declare(edit self, tag: Str, fields: Str, parts: [Part], symbol: Str) -> Part {
  id = "#{@lines.size}"
  @lines.push("{tag} {id} {fields}{parts.map(part => " {part.id}").join("")}")
  if tag == "[mk-var]" { return Part { id, shape: symbol, unnamed: symbol } }
  if not written(parts).contains("?") { return Part { id, shape: "□", unnamed: "□" } }

  head = if tag == "[mk-quant]" { "∀" } else { symbol }
  Part { id, shape: "({symbol} {written(parts)})", unnamed: "({head} {without_names(parts)})" }
}

fn written(parts: [Part]) -> Text { parts.map(part => part.shape).join(" ") }

fn without_names(parts: [Part]) -> Text { parts.map(part => part.unnamed).join(" ") }

fn Model.parts(edit self, depth: Int) -> List<Part> {
  var parts = List<Part>()
  for _ in 0..1 + @rng.below(4) / 3 { parts.push(@part(depth)) }
  parts
}

// A constant can look like a variable, and a function can have a quantifier's name.
fn Model.part(edit self, depth: Int) -> Part {
  match @rng.below(if depth > 0 { 9 } else { 5 }) {
    0..=2 => {
      index = @rng.below(3) / 2
      @declare("[mk-var]", "{index}", [], "?{index}")
    }
    3 | 4 => {
      name = ["a", "?0", "k!1"][@rng.below(3)]
      @declare("[mk-app]", name, [], name)
    }
    5..=7 => {
      symbol = ["f", "f", "k!02"][@rng.below(3)]
      parts = @parts(depth - 1)
      @declare("[mk-app]", symbol, parts, symbol)
    }
    else => @quantifier(["k!1", "k!1", "step"][@rng.below(3)], depth - 1).0
  }
}

// Also returns the quantifier's own shape without names, which is never a blank.
fn Model.quantifier(edit self, name: Str, depth: Int) -> (Part, Text) {
  parts = @parts(depth)
  variables = 1 + @rng.below(2)
  @declared.push((name, written(parts), @lines.size + 1))
  (@declare("[mk-quant]", "{name} {variables}", parts, name), without_names(parts))
}

// Each quantifier is used, only matched, or neither. Its identifier is reused before it's used.
fn random_model(seed: u32) -> Model {
  var model = Model { rng: random.new(seed) }
  for _ in 0..1 + model.rng.below(40) {
    names = if model.rng.below(3) > 0 { made_up_names } else { other_names }
    name = names[model.rng.below(names.size)]
    (Part { id, .. }, unnamed) = model.quantifier(name, 2)
    if model.rng.below(4) == 0 { continue }

    model.lines.push("[new-match] 0x1 {id} {id} ; {id}")
    model.lines.push("[mk-app] {id} reused")
    if model.rng.below(4) == 0 { continue }

    model.lines.extend(["[instance] 0x1", "[end-of-instance]"])
    shape = model.declared[model.declared.size - 1].1
    model.used.push((name, if made_up_names.has(name) { shape } else { "" }))
    model.unnamed.push(unnamed)
  }

  model
}

fn Model.shown(self, name: Str, shape: Str) -> Text {
  if @used.all(other => other.0 != name or other.1 == shape) { return name }

  first = @declared.first_where(each => each.0 == name and each.1 == shape) else panic("it's used")
  "{name}@{first.2}"
}

test "two uses have one rule, and one name, exactly when they should" (seed: u32) {
  model = random_model(seed)
  found = replay(model.lines.join("\n"))
  expect found.uses.map(use => "{found.rule_name(use.rule)}")
    == model.used.map(((name, shape)) => model.shown(name, shape))

  for id, use in found.uses {
    for other in 0..id {
      expect (use.rule == found.uses[other].rule) == (model.used[id] == model.used[other])
    }
  }
}

test "rules of two traces have one shape exactly when their first uses do" (seed: u32, other: u32) {
  var shapes = Terms.new(), seen = List<(TermId?, Text)>()
  for model in [random_model(seed), random_model(other)] {
    found = replay(model.lines.join("\n"))
    identities = found.rule_identities(edit shapes)
    first_uses = Set.of(model.used).keys().filter_map(rule => model.used.find(rule))
    expect identities.map(each => each.rule) == first_uses.map(use => found.uses[use].rule)

    for at, use in first_uses {
      name = model.used[use].0
      expect identities[at].name == if made_up_names.has(name) { none } else { name }
      seen.push((identities[at].shape, model.unnamed[use]))
    }
  }

  for first in seen {
    for second in seen { expect (first.0 == second.0) == (first.1 == second.1) }
  }
}

test "a shape loses the name of an inner quantifier, but not of a function that shares it" {
  var text = "[mk-var] #1 0\n", shapes = Terms.new()
  for at, inner in [
    "[mk-quant] #2 k!1 1",
    "[mk-lambda] #2 b 2",
    "[mk-app] #2 k!1",
    "[mk-app] #2 b",
  ] {
    text.add(
      "{inner} #1\n[mk-quant] #3 outer{at} 1 #2\n[inst-discovered] MBQI 0 #3\n[instance] 0\n"
    )
  }

  found = replay(text).rule_identities(edit shapes).map(each => each.shape)
  expect found.map(shape => found.find(shape) else panic("it's there")) == [0, 0, 2, 3]
}

test "the random quantifiers have made-up names that are shared or not, and used again or not" {
  var kinds = Set<(Bool, Bool)>()
  for seed in 0..50 {
    model = random_model(u32(seed))
    for use in model.used.filter(use => made_up_names.has(use.0)) {
      kinds.add((model.shown(use.0, use.1).has('@'), model.used.count(each => each == use) > 1))
    }
  }

  expect kinds.size == 4
}

test "a quantifier that's named after a theory is one rule with it" {
  found = replay("""
    [mk-app] #1 a
    [mk-quant] #2 theory:arith 1 #1
    [inst-discovered] MBQI 0x1 #2 #1
    [instance] 0x1
    [inst-discovered] theory-solving 0x2 arith# ; #1
    [instance] 0x2
    """)
  expect found.uses[0].rule == found.uses[1].rule
}
